// What the recorder's catalog says about an observation, and where a packet belongs in it.
import ./packets { Counter, Instrument, PacketId, PacketSize, Stamp, Time, wrap_size }

pub const max_packets = 1_000_000
const half_wrap = wrap_size / 2

pub type PacketCount = Int where 1 <= it <= max_packets

// A packet's place in its observation, counted from 0. Unlike its counter, this never wraps.
pub type PacketNumber = Int where 0 <= it < max_packets

pub data Entry {
  instrument: Instrument,
  packets: PacketCount,
  packet_size: PacketSize,  // The size of its largest packet.
  first_counter: Counter,
  start: Time,        // The time of its first packet.
  end: Time,          // The time of its last packet.
  wraps: List<Time>,  // The time of each packet after the first whose counter is 0.
}

// Returns whether it lists one time for each wrap of the counter, with all of its times in order,
// and its first and last packets would be given their own numbers.
pub fn Entry.is_consistent(self) -> Bool {
  @start <= @end
    and @wraps.size == (@first_counter + @packets - 1) / wrap_size
    and @wraps.all(time => @start <= time <= @end)
    and every i in 1..@wraps.size { @wraps[i - 1] < @wraps[i] }
    and @gives_own_number(0, @start)
    and @gives_own_number(@packets - 1, @end)
}

fn Entry.gives_own_number(self, number: PacketNumber, time: Time) -> Bool {
  counter = (@first_counter + number) % wrap_size
  @number_of(Stamp { instrument: @instrument, time, counter }) == number
}

// Returns which of this observation's packets has that stamp, or none if none of them could.
pub fn Entry.number_of(self, stamp: Stamp) -> PacketNumber? {
  claim if result is some(number) {
    number < @packets
      and stamp.instrument == @instrument
      and @start <= stamp.time <= @end
      and stamp.counter == (@first_counter + number) % 16_384
  }

  // Even if the entry is false, a packet can't stand in for one that it gives another time for.
  claim if result is some(number) {
    (number > 0 or stamp.time == @start)
      and (number < @packets - 1 or stamp.time == @end)
      and every i, wrap in @wraps {
        if number == (i + 1) * 16_384 - @first_counter { stamp.time == wrap }
      }
  }

  if stamp.instrument != @instrument or stamp.time < @start or stamp.time > @end { return none }
  number = @wraps_before(stamp) * wrap_size + stamp.counter - @first_counter
  if 0 <= number < @packets and @allows_time(number, stamp.time) { number } else { none }
}

// Whether that packet has this number, and is no larger than the entry allows.
pub spec fn Entry.fits(self, id: PacketId, number: Int) -> Bool {
  id.1 <= @packet_size and @number_of(id.0) is some(own) and own == number
}

pub fn Entry.accepts_as(self, id: PacketId, number: PacketNumber) -> Bool {
  (stamp, size, _) = id
  size <= @packet_size and @number_of(stamp) == number
}

// Returns the first and last times of the wrap that a packet with this number is in.
pub fn Entry.times_for(self, number: PacketNumber) -> (Time, Time) {
  claim every stamp: Stamp {
    if @number_of(stamp) == number { result.0 <= stamp.time <= result.1 }
  }

  wrap = (@first_counter + number) / wrap_size
  (@wraps.get(wrap - 1) else @start, @wraps.get(wrap) else @end)
}

// Returns false if the entry gives some other time for that packet.
fn Entry.allows_time(self, number: PacketNumber, time: Time) -> Bool {
  if number == 0 and time != @start { return false }
  if number == @packets - 1 and time != @end { return false }
  count = @first_counter + number
  number == 0 or count % wrap_size != 0 or @wraps.get(count / wrap_size - 1) == time
}

// Returns how many times the counter had wrapped by that packet. Packets on both sides of a wrap
// can share its tick, and then the low counters are the ones that came after it.
fn Entry.wraps_before(self, stamp: Stamp) -> Size {
  @wraps.find_where(
    wrap => wrap > stamp.time or (wrap == stamp.time and stamp.counter >= half_wrap)
  ) else @wraps.size
}

// Whether this is the entry of a recording whose packets had these times, by a clock that never
// goes back and stamps no more than 8,192 packets with one time.
spec fn Entry.describes(self, times: [Time]) -> Bool {
  times.size == @packets
    and times[0] == @start
    and times[times.size - 1] == @end
    and @wraps.size == (@first_counter + @packets - 1) / 16_384
    and (every i in 0..@wraps.size { @wraps[i] == times[(i + 1) * 16_384 - @first_counter] })
    and every later in 0..times.size {
      every earlier in 0..later {
        times[earlier] <= times[later]
          and (later - earlier < 8_192 or times[earlier] < times[later])
      }
    }
}

// **Wraps are never confused.** However unevenly an instrument sends, each packet that it recorded
// is given its own number, and so never that of a packet from another wrap.
pub proof fn each_packet_gets_its_own_number(
  entry: Entry,
  times: [Time],
  number: PacketNumber,
  stamp: Stamp,
) {
  require entry.describes(times), number < entry.packets
  require stamp.instrument == entry.instrument, stamp.time == times[number]
  require stamp.counter == (entry.first_counter + number) % 16_384

  claim entry.number_of(stamp) == number
}

// A true entry is never refused as inconsistent.
pub proof fn a_true_entry_is_consistent(entry: Entry, times: [Time]) {
  require entry.describes(times)

  claim entry.is_consistent()
}

// **An accepted entry can be completed.** It has no hole that no packet could fill.
pub proof fn each_hole_can_be_filled(entry: Entry, number: PacketNumber, stamp: Stamp) {
  require entry.is_consistent(), number < entry.packets
  require stamp.instrument == entry.instrument, stamp.time == entry.nearby_time(number)
  require stamp.counter == (entry.first_counter + number) % 16_384

  claim entry.number_of(stamp) == number
}

// A time that the packet with this number could have: that of the nearer end of its wrap.
spec fn Entry.nearby_time(self, number: PacketNumber) -> Time {
  if number == 0 { return @start }
  if number == @packets - 1 { return @end }
  nearest_wrap = (@first_counter + number + 8_192) / 16_384
  if nearest_wrap == 0 { @start } else { @wraps.get(nearest_wrap - 1) else @end }
}
