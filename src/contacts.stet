// The open contacts, and the ranges that each has booked. Other modules can't write them.
import server/store
import ./catalog { PacketCount, PacketNumber }
import ./observations { Name }
import ./rejection { Rejection }
import ./replays { Range, Replay, Terms }

const max_contacts = 1_000
const max_bookings = 100_000

// An observation, and the first packet of one of its ranges.
pub type BookingKey = (Name, PacketNumber)

pub data Booking {
  contact: Name,
  rank: Size,  // Its observation's place in the contact's list.
  count: PacketCount,
  cost: Size,
}

pub data BookingIndexes { contact: store.Index<Name> }

pub BookingIndexes is store.Indexes<BookingKey, Booking> {
  fn add_keys(edit self, _key: BookingKey, booking: Booking) { @contact.add(booking.contact) }
}

pub type Contacts {
  // A contact keeps its terms, to tell a repeated BOOK from a different one.
  pub readonly open: store.Table<Name, Terms> = store.Table(max_rows: max_contacts),
  pub readonly bookings: store.Table<BookingKey, Booking, store.InMemory, BookingIndexes> =
    store.Table(max_rows: max_bookings),
}

pub Contacts is store.Tables

pub fn Contacts.new() -> Contacts { Contacts {} }

// Returns an observation's ranges in all of the open contacts.
pub fn Contacts.booked_ranges(self, name: Name) -> List<Range> {
  claim @are_ranges_of(name, result)

  var ranges = List<Range>()
  for row in @bookings.all().under(name) {
    invariant every range in ranges { @booking_of(name, range) is not none }
    invariant every first: PacketNumber {
      if @bookings.row((name, first)) is some(it) and _rest.rows_left().get((name, first)) is none {
        any range in ranges { range.first == first and range.end == first + it.count }
      }
    }

    invariant replays.is_in_order(ranges)
    invariant every first: PacketNumber {
      if _rest.rows_left().get((name, first)) is not none {
        every range in ranges { range.first <= first }
      }
    }

    (_, number) = row.key()
    ranges.push(Range { first: number, end: number + row.value().count })
  }

  ranges
}

// Returns a contact's ranges, in the order that they were listed.
pub fn Contacts.list_of(self, contact: Name) -> List<(BookingKey, Booking)> {
  if not @open.has(contact) { fail Rejection.missing }
  @bookings.all_with_key(it => it.contact, contact).to_list().sorted_by(((_, it)) => it.rank)
}

// Opens a new contact with that list.
pub fn Contacts.book(edit self, contact: Name, terms: Terms, planned: [Replay]) {
  // Its ranges can't overlap each other, or any that's booked.
  proved require planned.all_distinct(replay => replay.wanted.name)
  proved require every replay in planned { @are_free(replay.wanted.name, replay.ranges) }
  claim if (old self).has_no_overlaps() { @has_no_overlaps() }

  // **Limits.** A list is booked exactly when it's within both, and otherwise nothing is.
  claim succeeds == (old self).has_room_for(planned)
  claim if fails { identical(self, old self) }
  claim if succeeds { @adds_to(old self, contact, terms, planned) }

  if @open.size() >= max_contacts { fail Rejection.full }
  if planned.sum(replay => replay.ranges.size) > max_bookings - @bookings.size() {
    fail Rejection.full
  }

  @open.insert(contact, terms)
  for rank, replay in planned {
    // So far, the contact has just the ranges of the earlier observations.
    invariant @adds_to(old self, contact, terms, planned[..rank])

    @add_ranges(contact, rank, replay, terms.overhead)
  }

  proof free_ranges_add_no_overlap(old self, self, contact, terms, planned)
}

fn Contacts.add_ranges(edit self, contact: Name, rank: Size, replay: Replay, overhead: Size) {
  claim identical(@open, old @open)
  claim @adds_ranges_to(old self, contact, replay.wanted.name, replay.ranges)

  for range in replay.ranges {
    count = range.end - range.first
    cost = overhead + count * replay.wanted.packet_size
    @bookings.insert((replay.wanted.name, range.first), Booking { contact, rank, count, cost })
  }
}

// Forgets a contact, so that its packets can be asked for again.
pub fn Contacts.close(edit self, contact: Name) {
  claim @open.row(contact) is none and @open.differs_only_at(old @open, contact)
  claim every key: BookingKey {
    was = (old @bookings).row(key)
    if was is some(it) and it.contact == contact {
      @bookings.row(key) is none
    } else {
      identical(@bookings.row(key), was)
    }
  }

  keys = @bookings.all_with_key(it => it.contact, contact).keys()
  prove every key: BookingKey {
    keys.has(key) == (@bookings.row(key) is some(it) and it.contact == contact)
  }

  for key in keys { @bookings.remove(key) }

  @open.remove(contact)
}

// Takes an observation's ranges out of every contact.
pub fn Contacts.release(edit self, name: Name) {
  claim identical(@open, old @open)
  claim every key: BookingKey {
    if key.0 == name {
      @bookings.row(key) is none
    } else {
      identical(@bookings.row(key), (old @bookings).row(key))
    }
  }

  _ = @bookings.remove_range(:under(name))
}

// ## What's proved

// Whether these are just that observation's booked ranges, in order.
pub spec fn Contacts.are_ranges_of(self, name: Name, ranges: [Range]) -> Bool {
  replays.is_in_order(ranges)
    and (every range in ranges { @booking_of(name, range) is not none })
    and every first: PacketNumber {
      if @bookings.row((name, first)) is some(it) {
        any range in ranges { range.first == first and range.end == first + it.count }
      }
    }
}

// The booking for exactly that range, if there is one.
spec fn Contacts.booking_of(self, name: Name, range: Range) -> Booking? {
  if range.first >= 1_000_000 { return none }
  booking = try @bookings.row((name, range.first))
  if booking.count == range.end - range.first { booking } else { none }
}

pub spec fn Contacts.has_room_for(self, planned: [Replay]) -> Bool {
  @open.size() < 1_000 and @bookings.size() + planned.sum(replay => replay.ranges.size) <= 100_000
}

// Whether there's one new contact, which has just the planned ranges, and the rest is as it was.
pub spec fn Contacts.adds_to(
  self,
  before: Contacts,
  contact: Name,
  terms: Terms,
  planned: [Replay],
) -> Bool {
  before.open.row(contact) is none
    and @open.row(contact) == terms
    and @open.differs_only_at(before.open, contact)
    and (every replay in planned {
      every range in replay.ranges {
        @booking_of(replay.wanted.name, range) is some(it) and it.contact == contact
      }
    })
    and every key: BookingKey {
      identical(@bookings.row(key), before.bookings.row(key))
        or (before.bookings.row(key) is none
          and @bookings.row(key) is some(it)
          and it.contact == contact
          and is_planned(planned, key, it.count))
    }
}

// Whether that contact has gained just those ranges of one observation, and no other row has
// changed.
spec fn Contacts.adds_ranges_to(
  self,
  before: Contacts,
  contact: Name,
  name: Name,
  ranges: [Range],
) -> Bool {
  (every range in ranges {
    @booking_of(name, range) is some(it) and it.contact == contact
  })
    and every key: BookingKey {
      identical(@bookings.row(key), before.bookings.row(key))
        or (before.bookings.row(key) is none
          and @bookings.row(key) is some(it)
          and it.contact == contact
          and key.0 == name
          and any range in ranges { range.first == key.1 and range.end == key.1 + it.count })
    }
}

spec fn is_planned(planned: [Replay], key: BookingKey, count: Int) -> Bool {
  any replay in planned {
    replay.wanted.name == key.0
      and any range in replay.ranges { range.first == key.1 and range.end == key.1 + count }
  }
}

// Whether none of these ranges shares a packet with another, or with one that's booked.
pub spec fn Contacts.are_free(self, name: Name, ranges: [Range]) -> Bool {
  (every later in 0..ranges.size {
    every earlier in 0..later { ranges[earlier].end <= ranges[later].first }
  })
    and every range in ranges {
      every first: PacketNumber {
        if @bookings.row((name, first)) is some(it) {
          range.end <= first or first + it.count <= range.first
        }
      }
    }
}

pub spec fn Contacts.has_no_overlaps(self) -> Bool {
  every one: BookingKey {
    every later: BookingKey {
      if one.0 == later.0
          and one.1 < later.1
          and @bookings.row(one) is some(it)
          and @bookings.row(later) is not none {
        one.1 + it.count <= later.1
      }
    }
  }
}

proof fn free_ranges_add_no_overlap(
  before: Contacts,
  after: Contacts,
  contact: Name,
  terms: Terms,
  planned: [Replay],
) {
  require after.adds_to(before, contact, terms, planned)
  require planned.all_distinct(replay => replay.wanted.name)
  require every replay in planned { before.are_free(replay.wanted.name, replay.ranges) }

  claim if before.has_no_overlaps() { after.has_no_overlaps() }
}
