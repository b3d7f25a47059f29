// Fills the built server's memory with entries, and its caches with packets.
import exec
import ./driver { Client, entry, packet, start_server }

pub const largest = 1_000_000
pub const delivered = 400_000  // That's more than the store's caches hold.

// The entries that fill the memory take an instrument each, from 0 up, and stop well short of this.
pub const last_instrument = 2_047

pub fn start_small_server() -> exec.Child { start_server(memory_limit: "64M") }

// The playbacks are small enough for a small server to take.
pub fn deliver_many(edit station: Client, instrument: Int) {
  for first in 0..delivered by 10_000 { station.play(10_000, i => packet(instrument, first + i)) }
}

// Adds the largest entries until one is refused. Returns their names, from long-0 on.
pub fn fill_memory(edit team: Client) -> List<Text> {
  var names = List<Text>()
  for instrument in 0..=last_instrument {
    name = "long-{instrument}"
    reply = team.ask(entry(name, instrument, largest, 16))
    if reply == "ERR down" { return names }
    if reply != "OK" { panic("{name} got {reply}") }
    names.push(name)
  }

  panic("the memory never filled")
}
