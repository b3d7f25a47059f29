// What a replay list is made for, and what it's made of. All sizes are in bytes.
import ./observations { Name, Priority }
import ./packets { PacketSize }

// The most ranges that one list may have for each observation.
pub type RangeLimit = Int where 1 <= it <= 100_000

// What a PLAN or a BOOK asks for.
pub data Terms { budget: Size, overhead: Size, limit: RangeLimit? }

// The packets numbered from `first` up to, but not including, `end`.
pub data Range { first: Size, end: Size }

// An observation that has holes. The holes themselves stay in the state, since a copy of them all
// would take as much memory as the catalog does.
pub data Wanted {
  name: Name,
  priority: Priority,
  packet_size: PacketSize,
  missing_count: Size,  // This leaves out the holes that are booked.
  booked: List<Range>,  // Its ranges in open contacts, in order.
}

// What to ask for from one observation, which may be nothing.
pub data Replay { wanted: Wanted, ranges: List<Range>, cost: Size }

// Whether each range has a packet, and they're in order of their first packets.
pub spec fn is_in_order(ranges: [Range]) -> Bool {
  every later, range in ranges {
    range.first < range.end and every earlier in 0..later { ranges[earlier].first <= range.first }
  }
}
