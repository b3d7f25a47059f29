// What the recorder's catalog says about an observation.
import ./packets { Counter, Instrument, PacketSize, Time, wrap_size }

pub const max_packets = 1_000_000

pub type PacketCount = Int where 1 <= it <= max_packets

pub data Entry {
  instrument: Instrument,
  packets: PacketCount,
  packet_size: PacketSize,  // The size of its largest packet.
  first_counter: Counter,
  start: Time,        // The time of its first packet.
  end: Time,          // The time of its last packet.
  wraps: List<Time>,  // The time of each packet after the first whose counter is 0.
}

// Returns whether it lists one time for each wrap of the counter, with all of its times in order.
pub fn Entry.is_consistent(self) -> Bool {
  @start <= @end
    and @wraps.size == (@first_counter + @packets - 1) / wrap_size
    and @wraps.all(time => @start <= time <= @end)
    and every i in 1..@wraps.size { @wraps[i - 1] < @wraps[i] }
}
