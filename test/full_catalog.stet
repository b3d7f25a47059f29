// Fills the built server's catalog.
import tasks
import ./support/driver { Client, connect, entry, packet, start_server, stop_server }

// These observations' rows come to more than one change may write.
fn check_interleaved_playback(edit team: Client, edit station: Client) {
  for i in 0..600 { team.check(entry("mixed-{i}", 100 + i, 1_000_000, 16), "OK") }
  station.play(600, i => packet(100 + i, 0))
  team.check(
    "STATUS mixed-599",
    "OK mixed-599 incomplete priority=1 packets=1000000 missing=999999",
  )
}

fn check_full_catalog(edit team: Client, cataloged: Int) {
  clients = 50
  _ = tasks.map_index(clients, first => {
    var client = connect("team")
    for i in cataloged + first..100_000 by clients {
      client.check(entry("small-{i}", 3, 1, 16, start: i), "OK")
    }
  })

  team.check(entry("extra", 4, 1, 16), "ERR full")
  team.check("LIST", "OK 100000")
  team.check("PLAN budget=2600000 overhead=10", "OK 99401 cost=2599994")
  team.check("PLAN budget=2600000 overhead=10 ranges=1", "OK 99401 cost=2599994")
  team.check("BOOK mon budget=2600000 overhead=10", "OK 99401 cost=2599994")
  team.check("PLAN budget=26 overhead=10", "OK 1 cost=26 booked=100374")
  team.check("CLOSE mon", "OK mon ranges=99401 cost=2599994 asked=100374 missing=100374")
}

fn main() {
  server = start_server()
  var team = connect("team"), station = connect("station")
  check_interleaved_playback(edit team, edit station)
  check_full_catalog(edit team, cataloged: 600)
  stop_server(server)
}
