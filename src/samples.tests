// Sample recordings, with their entries and their packets, for any test to use.
import ./packets { Packet, Stamp }

// Its packets are stamped one tick apart from `start`, and their counters begin at 0.
pub data Recording { name: Text, instrument: Int, start: Int, priority: Int = 1 }

pub fn Recording.new(name: Str, instrument: Int, start: Int) -> Recording {
  Recording { name, instrument, start }
}

pub const a = Recording { name: "a", instrument: 1, start: 10, priority: 9 }
pub const b = Recording { name: "b", instrument: 2, start: 10 }
pub const dunes = Recording { name: "dunes", instrument: 1, start: 100 }
pub const crater = Recording { name: "crater", instrument: 2, start: 100 }

// The tests give it enough packets for its counter to wrap, which happens at time 17,384.
pub const long = Recording { name: "long", instrument: 1, start: 1_000 }

// The line that catalogs its first `count` packets. It lists no wraps.
pub fn Recording.entry(self, count: Int, priority: Int? = none, size: Int = 100) -> Text {
  sizes = "instrument={@instrument} packets={count} size={size} counter=0"
  times = "start={@start} end={@start + count - 1}"
  "CATALOG {@name} priority={priority else @priority} {sizes} {times}"
}

// Other data makes another version of the same packet.
pub fn Recording.packet(self, number: Int, data: Str = "good") -> List<u8> {
  stamped(@instrument, @start + number, number % 16_384, data)
}

pub fn Recording.packets(self, numbers: [Int]) -> List<List<u8>> {
  numbers.map(number => @packet(number))
}

pub fn Recording.first_packets(self, count: Int) -> List<List<u8>> {
  List.filled_by(count, number => @packet(number))
}

// A packet whose time and counter needn't be those of any recording.
pub fn stamped(instrument: Int, time: Int, counter: Int, data: Str = "good") -> List<u8> {
  packets.encode(Stamp { instrument, time, counter }, data)
}

// What the server makes of an intact packet, for a test that goes straight to the state.
pub fn decoded(bytes: [u8]) -> Packet {
  packets.decode(bytes) else panic("a test's packet isn't intact")
}

// The data that brings a packet to that many bytes in all.
pub fn padding_to(size: Int) -> Text { "x".repeat(size - 16) }

pub fn with_flipped_bit(take bytes: List<u8>, at: Int) -> List<u8> {
  bytes[at] ^= 0x10
  bytes
}
