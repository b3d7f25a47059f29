// Runs the largest observation and the largest packets through the built server.
import codec
import exec
import sha256
import /test/support/driver { Client, connect, entry, packet, start_server, stop_server }

const largest = 1_000_000

fn check_largest_observation(edit team: Client, edit station: Client) {
  station.play(largest / 2, i => packet(1, 2 * i))
  team.check(entry("long", 1, largest, 16), "OK")
  team.check("HOLES long", "OK 500000")
  team.check("PLAN budget=99000000 overhead=10", "OK 500000 cost=13000000")
  team.check("PLAN budget=99000000 overhead=16", "OK 1 cost=16000000")
  team.check("PLAN budget=99000000 overhead=10 ranges=1", "OK 1 cost=15999994")
  team.check("PLAN budget=99000000 overhead=10 ranges=100000", "OK 100000 cost=15400000")

  station.play(largest / 2 - 1, i => packet(1, 2 * i + 1))
  team.check("ERASABLE", "OK 0")
  station.play(1, _ => packet(1, largest - 1))
  team.check("ERASABLE", "OK 1")
}

fn check_largest_packets(edit team: Client, edit station: Client) {
  team.check(entry("wide", 2, 100, 65_542), "OK")
  station.play(100, i => packet(2, i, List.filled(65_526, u8(i))))
  team.check("ERASABLE", "OK 2")
}

fn check_choice(edit team: Client, edit station: Client, name: Str, number: Int, rival: [u8]) {
  station.play(1, _ => rival)
  team.check("RETRY {name}", "OK")
  station.play(1, _ => rival)
  team.check("ERASABLE", "OK 1")
  team.check("VERSIONS {name} packet={number}", "OK 2")
  team.check("TRUST {name} packet={number} version={codec.hex(sha256.sha256(rival))}", "OK")
}

fn main() {
  first_run = start_server()
  var team = connect("team"), station = connect("station")
  check_largest_observation(edit team, edit station)
  check_largest_packets(edit team, edit station)
  check_choice(edit team, edit station, "long", 999_000, packet(1, 999_000, ticks_late: 1))
  check_choice(edit team, edit station, "wide", 99, packet(2, 99, List.filled(65_526, u8(0))))
  _ = exec.stop(first_run, :kill, 10s)

  second_run = start_server()
  team = connect("team")
  team.check("ERASABLE", "OK 2")
  team.check("FETCH long from=900000", "OK 65536")
  team.check("FETCH wide from=0", "OK 16")
  stop_server(second_run)
}
