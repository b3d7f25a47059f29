// Queries a catalog that takes much of the built server's memory.
import ./support/driver { connect, entry, start_server, stop_server }

fn main() {
  server = start_server(memory_limit: "256M")
  var team = connect("team")
  for i in 0..700 { team.check(entry("long-{i}", i, 1_000_000, 16), "OK") }
  team.check("PLAN budget=1000 overhead=8", "OK 1 cost=1000")
  stop_server(server)
}
