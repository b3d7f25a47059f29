// What's proved of the stored data. `State.rules` has every change keep these promises.
part of state

pub spec fn State.is_valid(self) -> Bool {
  @has_no_overlaps() and @has_only_intact_packets() and @has_what_arrived()
}

pub proof fn a_new_state_is_valid() {
  claim State.new().is_valid() and State.new().has_valid_bookings()
}

// ## One observation at a time

// Whether that instrument was making this observation at any time from `start` through `end`.
spec fn is_during(entry: Entry, instrument: Int, start: Int, end: Int) -> Bool {
  entry.instrument == instrument and entry.start <= end and start <= entry.end
}

// Whether the catalog has no observation by that instrument from `start` through `end`.
spec fn State.is_idle(self, instrument: Int, start: Int, end: Int) -> Bool {
  every name: Name {
    if @observations.row(name) is some(it) { not is_during(it.entry, instrument, start, end) }
  }
}

spec fn State.has_no_overlaps(self) -> Bool {
  every name: Name {
    if @observations.row(name) is some(one) {
      one.entry.start <= one.entry.end and every other_name: Name {
        if other_name != name and @observations.row(other_name) is some(other) {
          not is_during(other.entry, one.entry.instrument, one.entry.start, one.entry.end)
        }
      }
    }
  }
}

// **Observations are never confused.** No two of them have a number for the same packet.
pub proof fn a_packet_has_one_observation(state: State, stamp: Stamp, one: Name, other: Name) {
  require state.is_valid()
  require state.observations.row(one) is some(it) and it.entry.number_of(stamp) is not none
  require state.observations.row(other) is some(it) and it.entry.number_of(stamp) is not none

  claim one == other
}

// ## What has arrived is in the archive

spec fn State.has_only_intact_packets(self) -> Bool {
  every id: PacketId {
    if @archive.row(id) is some(saved) {
      packets.is_intact_with(saved.bytes, id.0) and saved.bytes.size == id.1
    }
  }
}

spec fn State.keeps_archive_of(self, before: State) -> Bool {
  @archive.has_same_origin(before.archive) and every id: PacketId {
    if before.archive.row(id) is not none { identical(@archive.row(id), before.archive.row(id)) }
  }
}

// Whether that packet is in the archive, and fits the observation's entry as that number.
spec fn State.has_version(self, name: Name, number: PacketNumber, id: PacketId) -> Bool {
  @archive.row(id) is not none and @observations.row(name) is some(it) and it.entry.fits(id, number)
}

// Whether the packet that's counted under that number is in the archive, and has that number.
spec fn State.has_own_packet(self, name: Name, entry: Entry, number: PacketNumber) -> Bool {
  @placed.row((name, number)) is some(placed)
    and @archive.row(placed.id) is not none
    and entry.fits(placed.id, number)
}

spec fn State.has_what_arrived(self) -> Bool {
  every name: Name {
    every number: PacketNumber {
      if @observations.row(name) is some(it) and it.has_arrived(number) {
        @has_own_packet(name, it.entry, number)
      }
    }
  }
}

// Whether the archive holds an intact packet for each of that observation's numbers.
pub spec fn State.has_every_packet(self, name: Name) -> Bool {
  @observations.row(name) is some(it) and every number in 0..it.entry.packets {
    @placed.row((name, number)) is some(placed)
      and @archive.row(placed.id) is some(saved)
      and packets.is_intact_with(saved.bytes, placed.id.0)
      and it.entry.number_of(placed.id.0) == number
  }
}

// An observation is only recorded as erased if all of its packets are on Earth.
pub proof fn what_is_erased_has_arrived(state: State, name: Name) {
  require state.is_valid()
  require state.observations.row(name) is some(it) and it.status() is :erasable | :erased

  claim state.has_every_packet(name)
}

// ## No conflict is hidden

// Whether that packet is from this observation's instrument and time.
spec fn spans(entry: Entry, id: PacketId) -> Bool {
  is_during(entry, id.0.instrument, id.0.time, id.0.time)
}

spec fn is_through(cursor: PacketId?, id: PacketId) -> Bool { cursor is some(last) and id <= last }

spec fn has_reached(merge: Merge, id: PacketId) -> Bool {
  match merge {
    :pending(cursor) => is_through(cursor, id)
    :done => true
  }
}

// Whether none of that observation's archived packets is still waiting for its merge.
pub spec fn State.has_counted_archive(self, name: Name) -> Bool {
  @observations.row(name) is some(it) and every id: PacketId {
    if @archive.row(id) is not none and spans(it.entry, id) { has_reached(it.merge, id) }
  }
}

// Whether that packet's number is disputed, or it doesn't fit and the observation shows that.
spec fn State.doubts(self, name: Name, id: PacketId) -> Bool {
  @observations.row(name) is some(it) and match it.place_of(id) {
    :hole(_) => false
    :filled(number) => it.disputed.has(number)
    :misfit => it.has_misfit
    :oversized => it.oversize is some(size) and size >= id.1
  }
}

// Whether that packet is the one that filled its hole, or else is holding up the erasing.
spec fn State.accounts_for(self, name: Name, id: PacketId) -> Bool {
  @doubts(name, id)
    or (@observations.row(name) is some(it)
      and it.place_of(id) is :filled(number)
      and @placed.row((name, number)) is some(placed)
      and placed.id == id)
}

// Whether the observation should have counted that packet by now, and shows no sign of it.
spec fn State.overlooks(self, name: Name, id: PacketId) -> Bool {
  @archive.row(id) is not none
    and @observations.row(name) is some(it)
    and spans(it.entry, id)
    and has_reached(it.merge, id)
    and not @accounts_for(name, id)
}

// Whether the packet with that number has a later time than the next one, and isn't disputed.
spec fn State.hides_disorder(self, name: Name, number: PacketNumber) -> Bool {
  @observations.row(name) is some(it)
    and it.has_arrived(number)
    and it.has_arrived(number + 1)
    and @placed.row((name, number)) is some(first)
    and @placed.row((name, number + 1)) is some(second)
    and first.id.0.time > second.id.0.time
    and not it.disputed.has(number)
}

spec fn State.hides_no_more_than(self, before: State) -> Bool {
  every name: Name {
    (every id: PacketId {
      if @overlooks(name, id) { before.overlooks(name, id) }
    })
      and every number: PacketNumber {
        if @hides_disorder(name, number) { before.hides_disorder(name, number) }
      }
  }
}

// **Every packet is counted,** whether it arrives before its entry or after, and compared with its
// neighbors. A conflict can only be set aside by settling the doubt that it raised.
spec fn State.hides_only_doubts_of(self, before: State) -> Bool {
  every name: Name {
    (every id: PacketId {
      if @overlooks(name, id) { before.overlooks(name, id) or before.doubts(name, id) }
    })
      and every number: PacketNumber {
        if @hides_disorder(name, number) {
          before.hides_disorder(name, number)
            or (before.observations.row(name) is some(was) and was.disputed.has(number))
        }
      }
  }
}

// ## The team chooses among versions

// Whether that packet is the one that's counted under that number.
spec fn State.counts(self, name: Name, number: PacketNumber, id: PacketId) -> Bool {
  @observations.row(name) is some(it)
    and it.has_arrived(number)
    and @placed.row((name, number)) is some(placed)
    and placed.id == id
}

pub spec fn State.disputes(self, name: Name, number: PacketNumber) -> Bool {
  @observations.row(name) is some(it) and it.disputed.has(number)
}

spec fn State.has_open_dispute(self, name: Name, number: PacketNumber) -> Bool {
  @observations.row(name) is some(it) and it.disputed.has(number) and it.has_arrived(number)
}

// **Choosing.** The team can choose any version of a disputed packet, or repeat its choice.
pub spec fn State.allows_choice(self, name: Name, number: PacketNumber, id: PacketId) -> Bool {
  @has_version(name, number, id) and (@has_open_dispute(name, number) or @counts(name, number, id))
}

// Whether that packet is still disputed if it was, and any version that was counted still is.
spec fn State.keeps_count_and_dispute_of(
  self,
  before: State,
  name: Name,
  number: PacketNumber,
) -> Bool {
  (@disputes(name, number) or not before.disputes(name, number)) and every id: PacketId {
    if before.counts(name, number, id) { @counts(name, number, id) }
  }
}

// **Only a choice settles a dispute.** Whatever is sent or merged keeps every one.
pub spec fn State.keeps_counts_and_disputes_of(self, before: State) -> Bool {
  every name: Name {
    every number: PacketNumber { @keeps_count_and_dispute_of(before, name, number) }
  }
}

// **A choice stands.** A counted version only gives way if it's disputed, or its entry is
// withdrawn.
spec fn State.keeps_choices_of(self, before: State) -> Bool {
  every name: Name {
    every number: PacketNumber {
      if @observations.row(name) is not none and not before.disputes(name, number) {
        @keeps_count_and_dispute_of(before, name, number)
      }
    }
  }
}

// ## Contacts

// No two booked ranges overlap, and each has an open contact and an observation in the catalog.
pub spec fn State.has_valid_bookings(self) -> Bool {
  @contacts.has_no_overlaps() and every key: BookingKey {
    if @contacts.bookings.row(key) is some(it) {
      @contacts.open.row(it.contact) is not none and @observations.row(key.0) is not none
    }
  }
}

spec fn State.keeps_entries_of(self, before: State) -> Bool {
  every name: Name {
    if before.observations.row(name) is not none { @observations.row(name) is not none }
  }
}

// **No packet is in two open contacts,** or twice in one.
pub proof fn a_packet_has_one_booking(
  state: State,
  name: Name,
  number: Int,
  one: PacketNumber,
  other: PacketNumber,
) {
  require state.has_valid_bookings()
  require state.contacts.bookings.row((name, one)) is some(it) and one <= number < one + it.count
  require state.contacts.bookings.row((name, other)) is some(it)
    and other <= number < other + it.count

  claim one == other
}

// **A booking stands.** An open contact gains no range, and only loses one with its observation.
spec fn State.keeps_bookings_of(self, before: State) -> Bool {
  every key: BookingKey {
    (was, now) = (before.contacts.bookings.row(key), @contacts.bookings.row(key))
    identical(now, was)
      or (was is none and now is some(added) and before.contacts.open.row(added.contact) is none)
      or (now is none
        and was is some(lost)
        and (@contacts.open.row(lost.contact) is none or @observations.row(key.0) is none))
  }
}

// ## How the store orders the archive

// The store's claims about a walk are in these terms.
spec fn follows(bound: store.Prefix<PacketId>, id: PacketId) -> Bool { bound.follows(id) }
spec fn covers(bound: store.Prefix<PacketId>, id: PacketId) -> Bool { bound.covers(id) }

proof fn stamps_bound_a_walk(bound: Stamp, id: PacketId) {
  claim follows(bound, id) == (id.0 < bound)
  claim covers(bound, id) == (id.0 == bound)
}

proof fn ids_bound_a_walk(bound: PacketId, id: PacketId) {
  claim if follows(bound, id) or covers(bound, id) { id <= bound }

  ids_follow_in_order(id, bound)
}

proof fn ids_follow_in_order(bound: PacketId, id: PacketId) {
  claim follows(bound, id) == (id < bound)
}
