// The team's commands that only read. Each returns its reply.
import bitset { BitSet }
import codec
import ./observations { Name, Observation }
import ./protocol { Query }
import ./replays { Wanted }
import ./state { State }

const page_size = 1 << 20  // A FETCH ends with the packet that brings it to this many bytes.

pub fn run(state: State, query: Query) -> Text {
  claim if query is :erasable { succeeds and result == listing(erasable_names(state)) }

  match query {
    :status(name) => "OK {describe(name, state.observation(name))}"
    :list => listing(state.observations.all().map(row => describe(row.key(), row.value())))
    :holes(name) => listing(holes(state.observation(name)))
    :erasable => listing(erasable_names(state))
    :plan(budget, overhead) => replay_list(state, overhead, budget)
    :fetch(name, first) => listing(page_of_packets(state, name, first))
  }
}

fn listing(lines: [Text], summary: Str = "") -> Text {
  claim result == "OK {lines.size}{summary}".bytes + lines.flat_map(line => "\n{line}".bytes)

  var reply = "OK {lines.size}{summary}"
  for line in lines { reply.add("\n{line}") }
  reply
}

fn erasable_names(state: State) -> List<Name> {
  // **Erasing.** A name is only listed if each of its packets is intact in the archive.
  claim if state.is_valid() {
    every name in result { state.has_every_packet(name) }
  }

  claim every name: Name {
    result.has(name) == (state.observations.row(name) is some(it) and it.status() is :erasable)
  }

  state.names_with(:erasable)
}

fn describe(name: Name, observation: Observation) -> Text {
  counts = "packets={observation.entry.packets} missing={observation.missing.count()}"
  "{name} {observation.status().name} priority={observation.priority} {counts}"
}

fn holes(observation: Observation) -> List<Text> {
  var lines = runs("missing", observation.missing) + runs("disputed", observation.disputed)
  if observation.has_misfit { lines.push("misfit") }
  lines
}

// Returns a line for each run of consecutive numbers, with its first number and its length.
fn runs(label: Str, numbers: BitSet) -> List<Text> {
  var lines = List<Text>(), end = 0
  while numbers.first_from(end) is some(first) {
    end = first + 1
    while numbers.has(end) { end += 1 }
    lines.push("{label} {first} {end - first}")
  }

  lines
}

fn replay_list(state: State, overhead: Size, budget: Size) -> Text {
  wanted = state.observations.all().filter_map(row => wanted_from(row.key(), row.value()))
  var lines = List<Text>(), cost = 0
  for replay in replays.plan(wanted, overhead, budget) {
    cost += replay.cost
    for range in replay.ranges {
      lines.push("{replay.wanted.name} {range.first} {range.end - range.first}")
    }
  }

  listing(lines, " cost={cost}")
}

fn wanted_from(name: Name, observation: Observation) -> Wanted? {
  if observation.missing.is_empty() { return none }
  Wanted {
    name,
    priority: observation.priority,
    packet_size: observation.entry.packet_size,
    missing: observation.missing,
  }
}

fn page_of_packets(state: State, name: Name, first: Int) -> List<Text> {
  observation = state.observation(name)
  var lines = List<Text>(), size = 0
  for number in first..observation.entry.packets {
    if observation.missing.has(number) { continue }
    bytes = state.packet_bytes(name, number)
    lines.push("{number} {codec.base64(bytes)}")
    size += bytes.size
    if size >= page_size { break }
  }

  lines
}
