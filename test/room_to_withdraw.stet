// Gives the built server random work on packets while entries fill its memory. However much of that
// is refused, the team has to be able to see the catalog, and to make room.
import random
import tasks
import ./support/driver { Client, connect, entry, packet, stop_server }
import ./support/filling {
  deliver_many, delivered, fill_memory, last_instrument, start_small_server,
}

table Work    | per_round: Size {
  new_packets | 1_000
  repeats     | 1_000
  merge       | 20
  fetch       | 2
  versions    | 5
}

fn Work.run(self, edit team: Client, edit station: Client, edit rng: random.Rng) -> Text {
  number = rng.below(delivered)
  match self {
    :new_packets => station.play_once(List.filled_by(50, i => packet(2_000, 50 * number + i)))
    :repeats => station.play_once(List.filled_by(50, i => packet(last_instrument, number + i)))
    :merge => team.ask(entry("unmerged", last_instrument, delivered, 16))
    :fetch => team.ask("FETCH merged from={number}")
    :versions => team.ask("VERSIONS merged packet={number}")
  }
}

fn deliver() {
  server = start_small_server()
  var team = connect("team"), station = connect("station")
  team.check(entry("merged", last_instrument - 1, delivered, 16), "OK")
  for instrument in [last_instrument - 1, last_instrument] {
    deliver_many(edit station, instrument)
  }

  stop_server(server)
}

fn add_entries() {
  server = start_small_server()
  var team = connect("team")
  _ = fill_memory(edit team)
  stop_server(server)
}

fn main() {
  deliver()
  add_entries()
  server = start_small_server()
  var team = connect("team"), station = connect("station"), rng = random.new(1)
  var mixture = Work.all.flat_map(work => List.filled(work.per_round, work))
  for round in 0..5 {
    rng.shuffle(edit mixture)
    for work in mixture {
      reply = work.run(edit team, edit station, edit rng)
      if reply != "ERR down" and not reply.starts_with("OK") { panic("{work.name} got {reply}") }
    }

    // The store can hold on to the memory of a burst of playbacks for about two seconds after it
    // has saved them, and README.md allows ERR down until then.
    _ = tasks.sleep(4s)

    name = "long-{round}"
    team.check("ERASABLE", "OK 1")
    team.check("STATUS {name}", "OK {name} incomplete priority=1 packets=1000000 missing=1000000")
    team.check("WITHDRAW {name}", "OK")
  }

  stop_server(server)
}
