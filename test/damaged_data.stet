// Flips a bit in the built server's data, and meets it while an ERASED waits behind a long BOOK.
// A scene can't do that, since its work takes no time.
import io
import random
import tasks
import ./support/driver { connect, entry, packet, start_server, stop_server }

fn data_of(number: Int) -> List<u8> {
  var rng = random.new(number)
  List.filled_by(1_008, _ => u8(rng.below(256)))
}

fn deliver() {
  server = start_server()
  var team = connect("team"), station = connect("station")
  team.check(entry("a", 0, 60_000, 1_024), "OK")
  station.play(60_000, number => packet(0, number, data_of(number)))
  stop_server(server)
}

fn damage(number: Int) {
  for name in io.list_names("data/store").filter(name => name.ends_with(".table")) {
    var contents = io.read("data/store/{name}")
    at = contents.find_bytes(data_of(number)[100..200]) else continue
    contents[at] ^= 1
    return io.save("data/store/{name}", contents)
  }

  panic("the packet isn't in any table")
}

fn main() {
  deliver()
  damage(7_500)
  server = start_server()
  var booker = connect("team"), eraser = connect("team"), reader = connect("team")
  for i in 1..=1_000 { booker.check(entry("long-{i}", i, 1_000_000, 16), "OK") }
  reader.check("ERASABLE", "OK 1")

  // This takes several seconds.
  booker.send_without_waiting("BOOK mon budget=16000000000 overhead=0")
  _ = tasks.sleep(200ms)
  eraser.send_without_waiting("ERASED a")
  _ = tasks.sleep(200ms)
  reader.check("FETCH a from=7500", "ERR down")
  if eraser.read_reply() != "ERR unsafe" { panic("the ERASED wasn't refused") }
  if booker.read_reply() != "OK 1000 cost=16000000000" { panic("the BOOK didn't go on") }

  reader.check("STATUS a", "OK a unsafe priority=1 packets=60000 missing=0")
  reader.check("FETCH a from=20000", "OK 1024")
  stop_server(server)
}
