// One observation on the recorder, and how much of it has reached Earth. Other modules can't
// write the fields that decide whether it's safe to erase.
import bitset { BitSet }
import server/store
import ./catalog { Entry, PacketNumber }
import ./packets { PacketId }

pub type Name = Text where is_name(it)
pub type Priority = Int where 0 <= it <= 255  // A higher number is more important.

fn is_name(text: Str) -> Bool {
  1 <= text.size <= 64
    and text.bytes.all(c => c is 'a'..='z' | 'A'..='Z' | '0'..='9' | '-' | '_' | '.')
}

pub type Status = incomplete | erasable

pub type Observation {
  pub readonly entry: Entry,
  pub priority: Priority,
  pub readonly missing: BitSet,  // The numbers of the packets that haven't arrived intact.
}
  claim @missing.first_from(@entry.packets) is none

pub Observation is store.Row

pub fn Observation.new(entry: Entry, priority: Priority) -> Observation {
  claim every n: Int { result.missing.has(n) == (0 <= n < entry.packets) }

  Observation { entry, priority, missing: BitSet.new().complement(entry.packets) }
}

pub fn Observation.status(self) -> Status {
  // **Erasing.** An observation is safe to erase only when none of its packets is missing.
  claim (result is :erasable) == every n in 0..@entry.packets { not @missing.has(n) }

  if @missing.first_from(0) is not none { :incomplete } else { :erasable }
}

// Returns the packet's number, or none if it doesn't fit the entry.
pub fn Observation.number_of(self, id: PacketId) -> PacketNumber? {
  (stamp, size, _) = id
  if size > @entry.packet_size { none } else { @entry.number_of(stamp) }
}

pub fn Observation.fill_hole(edit self, id: PacketId) {
  // A packet fills its own hole, and no other.
  claim every n: Int {
    @missing.has(n)
      == ((old self).missing.has(n) and not (@entry.number_of(id.0) is some(own) and own == n))
  }

  number = @number_of(id) else panic("the packet was checked against the entry")
  @missing.remove(number)
}
