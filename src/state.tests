// These tests need no server, so they can stop between the steps of a merge, and break the rules
// on purpose.
import ./samples { decoded, dunes }

const entry = Entry {
  instrument: 1,
  packets: 3,
  packet_size: 100,
  first_counter: 0,
  start: dunes.start,
  end: dunes.start + 2,
  wraps: [],
}

fn packet(number: Int, data: Str = "good") -> Packet { decoded(dunes.packet(number, data)) }

test "an observation isn't erasable until its merge has seen every early packet" {
  var state = State {}
  for early in [packet(0), packet(1), packet(2), packet(2, "rival")] { _ = state.receive(early) }
  state.add_observation("dunes", 1, entry)

  expect not state.merge_step("dunes", 3)
  expect state.observation("dunes").missing.is_empty()
  expect state.observation("dunes").status() == :merging
  expect state.merge_step("dunes", 3)
  expect state.observation("dunes").status() == :disputed
}

test "a packet that's delivered during a merge doesn't dispute itself" {
  var state = State {}
  for number in [0, 1] { _ = state.receive(packet(number)) }
  state.add_observation("dunes", 1, entry)

  expect not state.merge_step("dunes", 1)
  expect [0, 1, 2].map(number => state.receive(packet(number))) == [:duplicate, :duplicate, :new]
  expect state.observation("dunes").missing.is_empty()
  while not state.merge_step("dunes", 1) {}
  expect state.observation("dunes").status() == :erasable
}

test "a merge stops if its observation is withdrawn" {
  var state = State {}
  state.add_observation("dunes", 1, entry)
  state.withdraw("dunes")
  expect state.merge_step("dunes", 1) and state.observations.size() == 0
}

test "a version can't be chosen if the entry that it was found for has been replaced" {
  var state = State {}
  large = packet(1, "much larger")
  for early in [packet(1), packet(1, "more"), large] { _ = state.receive(early) }
  state.add_observation("dunes", 1, entry)
  id = state.find_version("dunes", 1, large.id().2)

  state.withdraw("dunes")
  state.add_observation("dunes", 1, Entry { ..entry, packet_size: 20 })
  expect state.merge_step("dunes", 9)
  expect state.trust_version("dunes", 1, id) fails :version
}

fn deliver_long(edit state: State, first: Int, end: Int) {
  for number in first..end { _ = state.receive(decoded(samples.long.packet(number, ""))) }
}

test "a wrong wrap time can't complete an observation, even if the team trusts it" {
  var state = State {}
  state.add_observation("long", 1, Entry {
    ..entry,
    packets: 20_000,
    start: 1_000,
    end: 20_999,
    wraps: [17_484],
  })

  expect state.merge_step("long", 1)
  deliver_long(edit state, 100, 20_000)
  long = state.observation("long")
  expect long.status() == :disputed and long.has_misfit
  expect long.missing.has(0) and long.disputed.list() == [99, 100]

  deliver_long(edit state, 0, 100)
  state.edit_observation("long", observation => observation.trust())
  for number in state.observation("long").disputed.list() {
    id = state.counted("long", number) else panic("nothing was retried")
    _ = state.trust_version("long", number, id)
  }

  expect state.observation("long").status() == :incomplete
}

// README.md warns of this.
test "an entry that leaves out a whole wrap is only found out by a packet from that wrap" {
  var state = State {}
  state.add_observation("long", 1, Entry { ..entry, packets: 4, start: 1_000, end: 17_387 })
  expect state.merge_step("long", 1)
  deliver_long(edit state, 0, 2)
  deliver_long(edit state, 16_386, 16_388)
  expect state.observation("long").status() == :erasable

  number = each(2, 9_000, 16_384, 16_385)
  deliver_long(edit state, number, number + 1)
  expect state.observation("long").status() == :disputed
}

// Returns whether the rules allow this edit, starting from an observation that has its first
// packet.
fn is_allowed(make_edit: fn(edit State) fails Rejection) -> Bool {
  var before = State {}
  before.add_observation("dunes", 1, entry)
  _ = before.receive(packet(0))

  var after = copy before, tx = saved_state.fake_tx("", Moment.epoch())
  make_edit(edit after)
  saved_state.run_rules(before, after, edit tx)
  tx.broken_rule is none
}

test "the rules keep the archive as it is" {
  expect not is_allowed(state => state.archive.remove(packet(0).id()))
  expect not is_allowed(state => state.archive.put(packet(0).id(), Archived { bytes: [] }))
}

test "the rules don't let a hole be filled without its packet" {
  id = packet(1).id()
  expect is_allowed(state => { _ = state.receive(packet(1)) })
  expect not is_allowed(state => { _ = state.record("dunes", id, :hole(1)) })
  expect not is_allowed(state => state.edit_observation("dunes", it => it.record(id)))
  expect not is_allowed(state => {
    _ = state.receive(packet(1))
    state.placed.put(("dunes", 1), Placed { id: packet(0).id() })
  })
}
