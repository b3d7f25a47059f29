// Runs generated requests on the accounting and on a plain model, which knows which packet was
// really sent and so never has to work that out from a counter.
import ./commands
import ./packets { Stamp }
import ./protocol
import ./queries
import ./state { State }

// All three are from one instrument. The first two cross a wrap, and the last has the same counters
// in two wraps.
table Recording | packets: Int | counter: Int | start: Int | wraps: Str     | priority: Int {
  a             | 2            | 16_383       | 0          | " wraps=1"     | 5
  b             | 3            | 16_382       | 2          | " wraps=4"     | 9
  c             | 16_387       | 0            | 5          | " wraps=16389" | 1
}

type Pick = Int where 0 <= it < 6
type Budget = Int where 0 <= it <= 2_000

type Step =
  | catalog(Recording)
  | withdraw(Recording)
  | deliver(Recording, Pick)
  | deliver_rival(Recording)
  | deliver_first_three(Recording)

type Model { cataloged: Set<Recording> = Set(), sent: Set<(Recording, Int, Text)> = Set() }

fn Model.has(self, recording: Recording, number: Int) -> Bool {
  @sent.any(sent => sent.0 == recording and sent.1 == number)
}

fn Model.missing(self, recording: Recording) -> Int {
  recording.packets - [0, 1, 2, 16_384, 16_385, 16_386].count(number => @has(recording, number))
}

fn Model.status(self, recording: Recording) -> Text {
  if not @cataloged.has(recording) { return "ERR missing" }
  missing = @missing(recording)
  has_two_versions = @sent.has((recording, 0, "real")) and @sent.has((recording, 0, "rival"))
  status = if has_two_versions {
    "disputed"
  } else if missing > 0 {
    "incomplete"
  } else {
    "erasable"
  }

  "OK {recording.name} {status} priority={recording.priority} packets={recording.packets} missing={missing}"
}

fn ask(edit state: State, line: Str) -> Text {
  {
    match protocol.parse(line) {
      :query(query) => return queries.run(state, query)
      :command(command) => commands.run(edit state, command)
      :catalog(name, priority, entry) => {
        state.add_observation(name, priority, entry)
        while not state.merge_step(name, 2) {}
      }
    }

    "OK"
  } catch reason {
    "ERR {reason.name}"
  }
}

fn deliver(edit state: State, edit model: Model, recording: Recording, number: Int, data: Str) {
  if number >= recording.packets { return }
  stamp = Stamp {
    instrument: 1,
    time: recording.start + number,
    counter: (recording.counter + number) % 16_384,
  }

  _ = state.receive(packets.decode(packets.encode(stamp, data)) else panic("it was just encoded"))
  model.sent.add((recording, number, data))
}

fn take_step(edit state: State, edit model: Model, step: Step) {
  match step {
    :catalog(it) => {
      sizes = "packets={it.packets} size=100 counter={it.counter}"
      times = "start={it.start} end={it.start + it.packets - 1}{it.wraps}"
      expect ask(
        edit state,
        "CATALOG {it.name} priority={it.priority} instrument=1 {sizes} {times}",
      ) == "OK"
      model.cataloged.add(it)
    }
    :withdraw(it) => {
      expect (ask(edit state, "WITHDRAW {it.name}") == "OK") == model.cataloged.has(it)
      model.cataloged.swap_remove(it)
    }
    :deliver(it, pick) => deliver(edit state, edit model, it, pick % 3 + pick / 3 * 16_384, "real")
    :deliver_rival(it) => deliver(edit state, edit model, it, 0, "rival")
    :deliver_first_three(it) => for number in 0..3 {
      deliver(edit state, edit model, it, number, "real")
    }
  }
}

// With no overhead, a replay list is just the most important missing packets.
fn Model.first_missing(self, count: Int) -> List<(Text, Int)> {
  var found = List<(Text, Int)>()
  for recording in [Recording.b, :a, :c] {
    if not @cataloged.has(recording) { continue }
    for number in 0..recording.packets {
      if found.size == count { return found }
      if not @has(recording, number) { found.push((recording.name, number)) }
    }
  }

  found
}

// Returns each packet that a replay list asks for.
fn asked_for(reply: Str) -> List<(Text, Int)> {
  var found = List<(Text, Int)>()
  for line in reply.lines()[1..] {
    [name, first, count] = line.words().list()[..] else panic("a range has three words")
    for offset in 0..(count.to_int() else panic("no count")) {
      found.push((name, (first.to_int() else panic("no number")) + offset))
    }
  }

  found
}

test "the accounting agrees with a plain model" (
  steps: List<Step>,
  budget: Budget,
  overhead: Budget,
) {
  var state = State.new(), model = Model {}
  for step in steps {
    take_step(edit state, edit model, step)
    for recording in Recording.all {
      expect ask(edit state, "STATUS {recording.name}") == model.status(recording)
    }

    expect asked_for(ask(edit state, "PLAN budget={budget} overhead=0"))
      == model.first_missing(budget / 100)

    plan = ask(edit state, "PLAN budget={budget} overhead={overhead}")
    ranges = plan.lines().size - 1
    cost = 100 * asked_for(plan).size + overhead * ranges
    expect cost <= budget and plan.lines()[0] == "OK {ranges} cost={cost}"
  }
}
