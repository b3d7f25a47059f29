// These tests use the store without a server, so nothing else finishes the merges that they leave.
import runtime
import system { FakeDisk }
import tasks
import server/saved_state_disk
import ./damage
import ./samples { Recording, a, b, decoded }
import ./team { respond }

with Fs, Disk, FileInfo, FileControl = FakeDisk.new(), damage.Monitor = damage.Findings.new()

// Adds an entry for three packets, after the first two have arrived, and doesn't merge it.
fn add_unmerged(recording: Recording, priority: Int) {
  early = recording.first_packets(2).map(bytes => decoded(bytes))
  :catalog(name, _, entry) = protocol.parse(recording.entry(3)) else panic("that's an entry")
  database.change(rules.no_caller(), (state, _) => {
    _ = state.receive_all(early)
    state.add_observation(name, priority, entry)
  })
}

test "a replay list finishes every merge that had begun" {
  with saved_state.Store = saved_state_disk.open_in(database, "data") {
    add_unmerged(a, priority: 9)
    add_unmerged(b, priority: 200)
    expect database.state().merging_names() == ["a", "b"]
    request = "{each("PLAN", "BOOK mon")} budget=200 overhead=0"
    expect respond(protocol.parse(request)) == "OK 2 cost=200\nb 2 1\na 2 1"
  }
}

fn ask(request: Str) -> Text {
  storage.attempt(() => respond(protocol.parse(request))) catch reason { "ERR {reason.name}" }
}

test "a query whose entry is corrected as it waits is answered from a finished merge" {
  with saved_state.Store = saved_state_disk.open_in(database, "data") {
    add_unmerged(a, priority: 9)
    query = each("HOLES a", "FETCH a from=1", "VERSIONS a packet=1")
    entry = a.entry(3)
    replies = simulate(only: [], () => tasks.map([query, "WITHDRAW a", entry], line => ask(line)))
    expect ask(entry) == "OK"
    if replies[0] != "ERR missing" { expect replies[0] == ask(query) }
  }
}

test "a merge waits for room in memory, which isn't damage, and holds up only what needs it" {
  with saved_state.Store = saved_state_disk.open_in(database, "data") {
    add_unmerged(a, priority: 9)
    add_unmerged(b, priority: 9)
    expect ask("HOLES b") == "OK 1\nmissing 2 1"

    runtime.simulate_memory_shortage(true)
    resume()
    for request in ["PLAN budget=100 overhead=0", "BOOK mon budget=100 overhead=0", "HOLES a"] {
      expect ask(request) == "ERR down"
    }

    expect ask("STATUS a") == "OK a merging priority=9 packets=3 missing=3"
    expect ask("ERASABLE") == "OK 0"
    expect ask("TRUST b packet=0 version={"0".repeat(64)}") == "ERR version"
    expect ask("WITHDRAW b") == "OK"

    runtime.simulate_memory_shortage(false)
    expect ask("PLAN budget=100 overhead=0") == "OK 1 cost=100\na 2 1"
  }
}
