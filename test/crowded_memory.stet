// Gives the built server random work on packets while entries fill its memory. However much of that
// is refused, the team has to be able to see the catalog, and to make room.
import random
import ./support/driver { Client, connect, entry, packet, start_server, stop_server }

const largest = 1_000_000
const delivered = 400_000  // That's more than the store's caches hold.
const instrument = 2_047

table Work    | per_round: Size {
  new_packets | 1_000
  repeats     | 1_000
  merge       | 20
  fetch       | 2
  versions    | 5
}

fn Work.run(self, edit team: Client, edit station: Client, edit rng: random.Rng) -> Text {
  number = rng.below(delivered)
  match self {
    :new_packets => station.play_once(List.filled_by(50, i => packet(2_000, 50 * number + i)))
    :repeats => station.play_once(List.filled_by(50, i => packet(instrument, number + i)))
    :merge => team.ask(entry("unmerged", instrument, delivered, 16))
    :fetch => team.ask("FETCH merged from={number}")
    :versions => team.ask("VERSIONS merged packet={number}")
  }
}

fn deliver() {
  server = start_server(memory_limit: "64M")
  var team = connect("team"), station = connect("station")
  team.check(entry("merged", instrument - 1, delivered, 16), "OK")
  for source in [instrument - 1, instrument] {
    for first in 0..delivered by 10_000 { station.play(10_000, i => packet(source, first + i)) }
  }

  stop_server(server)
}

fn fill_memory() {
  server = start_server(memory_limit: "64M")
  var team = connect("team"), entries = 0
  while team.ask(entry("long-{entries}", entries, largest, 16)) == "OK" { entries += 1 }
  stop_server(server)
}

fn main() {
  deliver()
  fill_memory()
  server = start_server(memory_limit: "64M")
  var team = connect("team"), station = connect("station"), rng = random.new(1)
  var mixture = Work.all.flat_map(work => List.filled(work.per_round, work))
  for round in 0..5 {
    rng.shuffle(edit mixture)
    for work in mixture {
      reply = work.run(edit team, edit station, edit rng)
      if reply != "ERR down" and not reply.starts_with("OK") { panic("{work.name} got {reply}") }
    }

    name = "long-{round}"
    team.check("ERASABLE", "OK 1")
    team.check("STATUS {name}", "OK {name} incomplete priority=1 packets=1000000 missing=1000000")
    team.check("WITHDRAW {name}", "OK")
  }

  stop_server(server)
}
