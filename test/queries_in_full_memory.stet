// Fills the built server's memory with entries, and checks that each query is still answered, and
// that a contact can still be closed.
import ./support/driver { Client, connect, entry, packet, start_server, stop_server }
import ./support/filling { fill_memory, last_instrument }

// This leaves two holes unbooked.
fn book_every_range(edit team: Client) {
  var station = connect("station")
  team.check(entry("booked", last_instrument, 200_003, 16), "OK")
  station.play(100_001, i => packet(last_instrument, 2 * i + 1))
  team.check("BOOK mon budget=48 overhead=0", "OK 3 cost=48")
  team.check("BOOK tue budget=1599952 overhead=0", "OK 99997 cost=1599952 booked=3")
}

fn main() {
  server = start_server(memory_limit: "256M")
  var team = connect("team")
  book_every_range(edit team)
  entries = fill_memory(edit team).size
  if entries < 1_000 { panic("only {entries} entries fit") }

  team.check("LIST", "OK {1 + entries}")
  team.check("ERASABLE", "OK 0")
  team.check("STATUS long-0", "OK long-0 incomplete priority=1 packets=1000000 missing=1000000")
  team.check("HOLES long-0", "OK 1")
  team.check("FETCH long-0 from=0", "OK 0")
  team.check("VERSIONS long-0 packet=999999", "OK 0")
  team.check("CONTACTS", "OK 2")
  team.check("CONTACT mon", "OK 3 cost=48")
  team.check("BOOK mon budget=48 overhead=0", "OK 3 cost=48")
  team.check("PLAN budget=1000 overhead=8", "OK 3 cost=1000 booked=100000")
  team.check("PLAN budget=1000 overhead=8 ranges=1", "OK 2 cost=992 booked=100000")
  team.check("CLOSE mon", "OK mon ranges=3 cost=48 asked=3 missing=3")
  stop_server(server)
}
