// One observation on the recorder, and how much of it has reached Earth. Other modules can't
// write which packets are missing or disputed.
import bitset { BitSet }
import server/store
import ./catalog { Entry, PacketNumber }
import ./packets { PacketId, PacketSize }
import ./rejection { Rejection }

pub type Name = Text where is_name(it)
pub type Priority = Int where 0 <= it <= 255  // A higher number is more important.

fn is_name(text: Str) -> Bool {
  1 <= text.size <= 64
    and text.bytes.all(c => c is 'a'..='z' | 'A'..='Z' | '0'..='9' | '-' | '_' | '.')
}

pub type Status = merging | incomplete | disputed | erasable | erased

// Where a packet from an observation's instrument and time belongs. A misfit is one that the entry
// has no number for, or that's larger than the entry allows. It's `oversized` if it would otherwise
// fill a hole.
pub type Place = hole(PacketNumber) | filled(PacketNumber) | misfit | oversized

// Whether a packet's time is before that of the one before it, or after that of the one after it.
pub data Disorder { is_too_early: Bool = false, is_too_late: Bool = false }

// Packets can arrive before their entry does, so a new observation first goes through the archive.
pub type Merge = pending(after: PacketId?) | done

pub type Observation {
  pub readonly entry: Entry,
  pub priority: Priority,
  pub readonly merge: Merge = :pending(none),
  pub readonly missing: BitSet,  // The packets that haven't arrived intact.

  // The packets whose version the team has to choose. One that has been retried stays here while
  // it's missing, and its dispute is only *open* again once it has arrived.
  pub readonly disputed: BitSet = BitSet.new(),

  pub readonly has_misfit: Bool = false,  // If so, the entry may be wrong.
  pub readonly is_erased: Bool = false,
  pub readonly oversize: PacketSize? = none,  // The largest packet that is holding it, if any.
}
  claim @missing.first_from(@entry.packets) is none
  claim @disputed.first_from(@entry.packets) is none
  claim not @is_erased or @missing.first_from(0) is none
  claim @has_misfit or @oversize is none
  // A misfit or a hold stands until the team vouches for the entry.
  claim every method except [trust] {
    (@has_misfit or not old @has_misfit) and (@oversize else 0) >= (old @oversize else 0)
  }
  // A dispute stands until the team chooses that packet's version.
  claim every method except [settle] {
    every n: Int {
      if (old @disputed).has(n) { @disputed.has(n) }
    }
  }

pub Observation is store.Row

pub fn Observation.new(entry: Entry, priority: Priority) -> Observation {
  claim every n: Int { result.missing.has(n) == (0 <= n < entry.packets) }

  Observation { entry, priority, missing: BitSet.new().complement(entry.packets) }
}

pub fn Observation.status(self) -> Status {
  // **Erasing.** An observation is safe to erase exactly when it's on the recorder, its merge is
  // done, and no packet is missing or in doubt.
  claim (result is :erasable)
    == (not @is_erased
      and @merge is :done
      and not @has_misfit
      and every n in 0..@entry.packets { not @missing.has(n) and not @disputed.has(n) })

  if @is_erased { return :erased }
  if @is_merging() { return :merging }
  if @has_misfit or @has_open_disputes() { return :disputed }
  if @missing.first_from(0) is not none { :incomplete } else { :erasable }
}

pub fn Observation.is_merging(self) -> Bool { @merge is :pending(_) }

// A held observation isn't replayed, since that would take more room than its entry says.
pub fn Observation.is_held(self) -> Bool { @oversize is not none }

// Records that the recorder has freed it. Saying so again changes nothing.
pub fn Observation.mark_erased(edit self) {
  claim succeeds == ((old self).status() is :erasable | :erased)

  if @status() is not :erasable | :erased { fail Rejection.unsafe }
  @missing = BitSet.new()  // An empty set may still be holding its memory.
  @is_erased = true
}

// ## Packets

pub fn Observation.has_arrived(self, number: Int) -> Bool {
  0 <= number < @entry.packets and not @missing.has(number)
}

pub fn Observation.place_of(self, id: PacketId) -> Place {
  (stamp, size, _) = id
  number = @entry.number_of(stamp) else return :misfit
  if size > @entry.packet_size {
    return if @missing.has(number) { :oversized } else { :misfit }
  }

  if @missing.has(number) { :hole(number) } else { :filled(number) }
}

// Counts a packet. If its hole is already filled, that has to be by a different packet.
pub fn Observation.record(edit self, id: PacketId) {
  // A packet fills its own hole and no other. One that can't raises a doubt.
  spec own = if id.1 <= old @entry.packet_size { (old @entry).number_of(id.0) } else { none }
  claim every n: Int {
    @missing.has(n) == ((old self).missing.has(n) and not (own is some(number) and number == n))
  }

  claim @has_misfit == (old @has_misfit or own is none)
  claim if own is some(number) and not (old self).missing.has(number) { @disputed.has(number) }

  // **Holds.** A packet holds its observation exactly when it would fill a hole, but for its size.
  claim if id.1 > @entry.packet_size
      and @entry.number_of(id.0) is some(number)
      and (old self).missing.has(number) {
    @oversize is some(size) and size == max(id.1, old @oversize else 0)
  } else {
    @oversize == old @oversize
  }

  match @place_of(id) {
    :hole(number) => @missing.remove(number)
    :filled(number) => @disputed.add(number)
    :misfit => @has_misfit = true
    :oversized => {
      @has_misfit = true
      if id.1 > (@oversize else 0) { @oversize = id.1 }
    }
  }
}

// `State.rules` has the caller prove that it counted the packets that this passes.
pub fn Observation.advance_merge(edit self, merge: Merge) { @merge = merge }

// Returns the packets that were missing from an earlier version of this observation, and aren't
// now.
pub fn Observation.filled_since(self, earlier: Observation?) -> List<Size> {
  var filled = earlier?.missing else BitSet.new().complement(@entry.packets)
  filled.remove_all(@missing)
  filled.list()
}

// ## Disputes

// Returns the disputed packets, apart from those that have been retried and are still missing.
pub fn Observation.open_disputes(self) -> BitSet {
  var numbers = copy @disputed
  numbers.remove_all(@missing)
  numbers
}

// Whether `open_disputes` would return any, without making the copy.
fn Observation.has_open_disputes(self) -> Bool { not @missing.has_all(@disputed) }

// Puts a packet in doubt with each neighbor that it's out of order with, since either may be wrong.
pub fn Observation.dispute_order(edit self, number: PacketNumber, disorder: Disorder) {
  if disorder.is_too_early { @dispute_with_next(number - 1) }
  if disorder.is_too_late { @dispute_with_next(number) }
}

fn Observation.dispute_with_next(edit self, number: PacketNumber) {
  require @has_arrived(number), @has_arrived(number + 1)

  @disputed.add(number)
  @disputed.add(number + 1)
}

// Ends the dispute about one packet, once the team has chosen its version.
pub fn Observation.settle(edit self, number: PacketNumber) {
  require @has_arrived(number)

  @disputed.remove(number)
  if @disputed.first_from(0) is none { @disputed = BitSet.new() }  // This frees its memory.
}

// Accepts the entry, despite the packets that didn't fit it, and releases any hold.
pub fn Observation.trust(edit self) {
  claim identical(@missing, old @missing)

  @oversize = none
  @has_misfit = false
}

// Turns the disputed packets back into holes, so that they're played again. A replay can't be told
// from a repeat, so their disputes are kept, and open again when any version arrives.
pub fn Observation.retry(edit self) {
  claim succeeds == not old @is_erased
  claim if succeeds {
    every n: Int {
      @missing.has(n) == ((old self).missing.has(n) or (old self).disputed.has(n))
    }
  }

  claim @has_misfit == old @has_misfit

  if @is_erased { fail Rejection.erased }
  @missing.add_all(@disputed)
}
