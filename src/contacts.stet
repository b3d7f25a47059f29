// The open contacts, and the ranges that each has booked. Other modules can't write them.
import server/store
import ./catalog { PacketCount, PacketNumber }
import ./observations { Name }
import ./rejection { Rejection }
import ./replays { Range, Replay }

const max_contacts = 1_000
const max_bookings = 100_000

// What a contact was booked with, which tells a repeated BOOK from a different one.
pub data Terms { budget: Size, overhead: Size }

// An observation, and the first packet of one of its ranges.
pub type BookingKey = (Name, PacketNumber)

pub data Booking {
  contact: Name,
  rank: Size,  // Its observation's place in the contact's list.
  count: PacketCount,
  cost: Size,
}

pub data BookingIndexes { contact: store.Index<Name> }

pub BookingIndexes is store.Indexes<BookingKey, Booking> {
  fn add_keys(edit self, _key: BookingKey, booking: Booking) { @contact.add(booking.contact) }
}

pub type Contacts {
  pub readonly open: store.Table<Name, Terms> = store.Table(max_rows: max_contacts),
  pub readonly bookings: store.Table<BookingKey, Booking, store.InMemory, BookingIndexes> =
    store.Table(max_rows: max_bookings),
}

pub Contacts is store.Tables

pub fn Contacts.new() -> Contacts { Contacts {} }

// Returns an observation's ranges in all of the open contacts.
pub fn Contacts.booked_ranges(self, name: Name) -> List<Range> {
  @bookings.all().under(name).map(row => {
    first = row.key().1
    Range { first, end: first + row.value().count }
  })
}

// Returns a contact's ranges, in the order that they were listed.
pub fn Contacts.list_of(self, contact: Name) -> List<(BookingKey, Booking)> {
  if not @open.has(contact) { fail Rejection.missing }
  @bookings.all_with_key(it => it.contact, contact).to_list().sorted_by(((_, it)) => it.rank)
}

// Opens a new contact with that list.
pub fn Contacts.book(edit self, contact: Name, terms: Terms, planned: [Replay]) {
  if @open.size() >= max_contacts { fail Rejection.full }
  if planned.sum(replay => replay.ranges.size) > max_bookings - @bookings.size() {
    fail Rejection.full
  }

  @open.insert(contact, terms)
  for rank, replay in planned {
    for range in replay.ranges {
      count = range.end - range.first
      cost = terms.overhead + count * replay.wanted.packet_size
      @bookings.insert((replay.wanted.name, range.first), Booking { contact, rank, count, cost })
    }
  }
}

// Forgets a contact, so that its packets can be asked for again.
pub fn Contacts.close(edit self, contact: Name) {
  for key in @bookings.all_with_key(it => it.contact, contact).keys() { @bookings.remove(key) }
  @open.remove(contact)
}

// Takes an observation's ranges out of every contact.
pub fn Contacts.release(edit self, name: Name) { _ = @bookings.remove_range(:under(name)) }
