// The stored data, and the rules that every change to it has to follow.
part promises

import server/saved_state
import server/store
import ./catalog { Entry, PacketNumber }
import ./contacts { BookingKey, Contacts }
import ./observations { Disorder, Merge, Name, Observation, Place, Priority }
import ./packets { Instrument, Packet, PacketId, Stamp, Time }
import ./playbacks { Arrival }
import ./rejection { Rejection }

const max_observations = 100_000

pub data ObservationIndexes { start: store.Index<(Instrument, Time)> }

pub ObservationIndexes is store.Indexes<Name, Observation> {
  fn add_keys(edit self, _name: Name, observation: Observation) {
    @start.add_unique((observation.entry.instrument, observation.entry.start))
  }
}

data Archived { bytes: List<u8> }
data Placed { id: PacketId }

pub type State {
  // Every intact packet that has arrived, whether or not the catalog knows of it.
  archive: store.Table<PacketId, Archived, store.OnDisk> = store.Table(),

  // Which packet filled each hole. A row means nothing while its number is missing.
  placed: store.Table<(Name, PacketNumber), Placed, store.OnDisk> = store.Table(),

  pub readonly observations: store.Table<Name, Observation, store.InMemory, ObservationIndexes> =
    store.Table(max_rows: max_observations),

  pub contacts: Contacts = Contacts.new(),
}

pub State is store.Tables

pub const database = saved_state.Database<State>.new()

pub fn State.new() -> State { State {} }

pub State is saved_state.Stored {
  // This runs after every change, and nothing is saved if a rule is broken.
  fn rules(before: State, after: State, edit tx: saved_state.Tx) {
    archive_is_fixed = after.archive.all_old_rows(before.archive, _ => false)
    kept_archive =
      tx.keeps_rule("a packet in the archive is never changed or removed", archive_is_fixed)
    proved require kept_archive

    holes_are_filled = after.observations.all_changes(
      before.observations,
      (name, earlier, later) => {
        observation = later else return true
        filled = observation.filled_since(earlier)
        filled.all(number => after.has_archived_packet_for(name, observation, number))
      },
    )
    tx.guard_rule("a hole is only filled by its own packet, from the archive", holes_are_filled)

    // These never run. They're proved of every change, including any that's added later.
    if not tx.skips_proof {
      proved require if before.is_valid() { after.is_valid() }
      proved require if before.is_valid() { after.hides_only_doubts_of(before) }
      proved require after.keeps_choices_of(before)
      proved require if before.has_valid_bookings() { after.has_valid_bookings() }
      proved require after.keeps_bookings_of(before)
    }
  }
}

// Whether the packet that's counted under that number is in the archive, and belongs there.
fn State.has_archived_packet_for(
  self,
  name: Name,
  observation: Observation,
  number: PacketNumber,
) -> Bool {
  @placed.get((name, number)) is some(placed)
    and @archive.has(placed.id)
    and observation.place_of(placed.id) == :filled(number)
}

// ## The catalog

pub fn State.observation(self, name: Name) -> Observation {
  @observations.get(name) else fail Rejection.missing
}

pub fn State.is_merging(self, name: Name) -> Bool {
  @observations.read(name, observation => observation.is_merging()) == true
}

pub fn State.merging_names(self) -> List<Name> {
  claim every name: Name {
    result.has(name) == (@observations.row(name) is some(it) and it.merge is :pending(_))
  }

  @observations.all().filter_map(row => if row.value().is_merging() { row.key() } else { none })
}

pub fn State.edit_observation(
  edit self,
  name: Name,
  make_edit: fn(edit Observation) fails Rejection,
) {
  if not @observations.update(name, observation => make_edit(edit observation)) {
    fail Rejection.missing
  }
}

// Repeating an entry changes nothing, so a client that got no reply can send it again.
pub fn State.add_observation(edit self, name: Name, priority: Priority, entry: Entry) {
  // A consistent entry with a new name is accepted if there's room, and the instrument was idle.
  claim if (old self).has_no_overlaps() and (old @observations).row(name) is none {
    succeeds
      == (entry.is_consistent()
        and (old self).is_idle(entry.instrument, entry.start, entry.end)
        and (old @observations).size() < 100_000)
  }

  claim if succeeds {
    @observations.row(name) is some(added) and added.entry == entry
  }

  claim @keeps_counts_and_disputes_of(old self)

  if not entry.is_consistent() { fail Rejection.inconsistent }
  if @observations.read(name, known => known.entry == entry) is some(is_repeat) {
    if is_repeat { return }
    fail Rejection.exists
  }

  if @observation_during(entry.instrument, entry.start, entry.end) is not none {
    fail Rejection.overlap
  }

  if @observations.size() >= max_observations { fail Rejection.full }
  @observations.insert(name, Observation(entry, priority))
}

// Its packets stay in the archive, where a corrected entry will find them. That may number them
// differently, so its ranges don't stay booked.
pub fn State.withdraw(edit self, name: Name) {
  if not @observations.has(name) { fail Rejection.missing }
  @observations.remove(name)
  @contacts.release(name)
}

// Finds an observation that the instrument was making at any time from `start` through `end`. Its
// observations never overlap, so only the latest to start by `end` has to be tried.
pub fn State.observation_during(self, instrument: Instrument, start: Time, end: Time) -> Name? {
  claim if result is some(name) {
    @observations.row(name) is some(found) and is_during(found.entry, instrument, start, end)
  }

  claim if result is none and @has_no_overlaps() { @is_idle(instrument, start, end) }

  name = try @latest_to_start(instrument, end).pop()
  is_found =
    @observations.read(name, it => it.entry.instrument == instrument and it.entry.end >= start)
  if is_found == true { name } else { none }
}

// Lists at most one name, which is the last in the index up to that instrument and time.
fn State.latest_to_start(self, instrument: Instrument, time: Time) -> List<Name> {
  claim result.size <= 1
  claim every name in result {
    @observations.row(name) is some(found)
      and (found.entry.instrument, found.entry.start) <= (instrument, time)
  }

  claim every name: Name {
    if @starts_by(name, instrument, time) { result.size > 0 }
  }

  claim every name: Name {
    if @starts_by(name, instrument, time)
        and not result.has(name)
        and @observations.row(name) is some(other) {
      every latest in result {
        if @observations.row(latest) is some(found) {
          found.entry.instrument >= instrument
            and (found.entry.instrument > instrument or found.entry.start >= other.entry.start)
        }
      }
    }
  }

  walk = @observations.all_by(it => it.start).through((instrument, time)).reversed().limit(1)
  prove every name: Name {
    if @starts_by(name, instrument, time) { walk.plan.rows.get(name) is not none }
  }

  walk.keys()
}

spec fn State.starts_by(self, name: Name, instrument: Int, time: Int) -> Bool {
  @observations.row(name) is some(it)
    and it.entry.instrument == instrument
    and it.entry.start <= time
}

// ## Packets

pub fn State.receive_all(edit self, batch: [Packet]) -> List<Arrival> {
  claim @keeps_counts_and_disputes_of(old self)
  claim if (old self).is_valid() { @is_valid() and @hides_no_more_than(old self) }

  // **Nothing is lost.** Each packet is archived, whatever the catalog says, and no other is
  // changed.
  claim every packet in batch { @archive.row(packet.id()) is not none }
  claim @keeps_archive_of(old self)

  batch.map(packet => @receive(packet))
}

pub fn State.receive(edit self, packet: Packet) -> Arrival {
  claim @keeps_counts_and_disputes_of(old self)
  claim if (old self).is_valid() { @is_valid() and @hides_no_more_than(old self) }
  claim @keeps_archive_of(old self) and @archive.row(packet.id()) is not none

  // It fills the hole that an entry has for it, in whichever observation that is.
  claim every name: Name {
    if (old self).is_valid()
        and (old @observations).row(name) is some(was)
        and was.place_of(packet.id()) is :hole(number) {
      @observations.row(name) is some(now)
        and now.has_arrived(number)
        and @placed.row((name, number)) is some(placed)
        and placed.id == packet.id()
    }
  }

  // If it's too large for that hole, it holds the observation, even as a repeat.
  claim every name: Name {
    if (old self).is_valid()
        and (old @observations).row(name) is some(was)
        and was.place_of(packet.id()) is :oversized {
      @observations.row(name) is some(now) and now.oversize is not none
    }
  }

  // A saved packet isn't called new just because its merge hasn't reached it.
  claim every name: Name {
    if (old self).is_valid()
        and (old @observations).row(name) is some(was)
        and was.merge is :pending(_)
        and spans(was.entry, packet.id())
        and (old @archive).row(packet.id()) is not none {
      result is not :new
    }
  }

  id = packet.id()
  is_new = not @archive.has(id)
  if is_new { @archive.insert(id, Archived { bytes: packet.bytes }) }

  Stamp { instrument, time, .. } = packet.stamp
  name = @observation_during(instrument, time, time)
    else return if is_new { :unmatched } else { :duplicate }
  place = @place_of(name, id)

  // A repeat can fill a hole that RETRY opened, or renew a hold, but it doesn't raise a settled
  // dispute again.
  if not is_new and place is not :hole(_) | :oversized { return :duplicate }
  is_in_doubt = @record(name, id, place)
  if is_in_doubt { return :disputed }

  // During a merge, a repeat's hole may only have been open because the merge hadn't reached it.
  if is_new or not @is_merging(name) { :new } else { :duplicate }
}

// Counts up to `limit` more of the packets that arrived before an observation's entry. Returns true
// if there are none left, or the observation has been withdrawn.
pub fn State.merge_step(edit self, name: Name, limit: Int) -> Bool {
  claim result == not (@observations.row(name) is some(it) and it.merge is :pending(_))
  claim @keeps_counts_and_disputes_of(old self)
  claim if (old self).is_valid() { @is_valid() }
  claim @hides_no_more_than(old self)
  claim @keeps_entries_of(old self)

  observation = @observations.get(name) else return true
  :pending(after) = observation.merge else return true
  ids = @archived_during(observation.entry, after, limit)
  for at, id in ids {
    invariant @observations.row(name) is some(it)
      and identical(it.entry, observation.entry)
      and identical(it.merge, observation.merge)
    invariant every earlier in ids[..at] { @accounts_for(name, earlier) }
    invariant @keeps_entries_of(old self)

    place = @place_of(name, id)

    // A station may have delivered it since the merge began.
    if place is :filled(number) and @placed.get((name, number))?.id == id { continue }
    _ = @record(name, id, place)
  }

  is_done = ids.size < limit
  merge: Merge = if is_done { :done } else { :pending(ids.last()) }
  prove every id: PacketId {
    if @archive.row(id) is not none and spans(observation.entry, id) and has_reached(merge, id) {
      is_through(after, id) or ids.has(id)
    }
  }

  prove every id: PacketId {
    if ids.has(id) { @accounts_for(name, id) }
  }

  @advance_merge(name, merge)
  is_done
}

fn State.advance_merge(edit self, name: Name, merge: Merge) {
  proved require @observations.row(name) is some(it) and every id: PacketId {
    if @archive.row(id) is not none and spans(it.entry, id) and has_reached(merge, id) {
      has_reached(it.merge, id) or @accounts_for(name, id)
    }
  }

  claim if (old self).is_valid() { @is_valid() }
  claim @hides_no_more_than(old self)
  claim @keeps_counts_and_disputes_of(old self)

  _ = @observations.update(name, observation => observation.advance_merge(merge))
}

// Returns the first `limit` packets from an observation's instrument and time that follow `after`.
fn State.archived_during(self, entry: Entry, after: PacketId?, limit: Int) -> List<PacketId> {
  claim every id in result { @archive.row(id) is not none }
  claim every id: PacketId {
    if @archive.row(id) is not none
        and spans(entry, id)
        and not is_through(after, id)
        and not result.has(id) {
      result.size >= limit and every earlier in result { earlier < id }
    }
  }

  walk = @walk_archive(entry.instrument, entry.start, entry.end).after(after).limit(limit)
  prove every id: PacketId {
    if @archive.row(id) is not none and spans(entry, id) and not is_through(after, id) {
      walk.plan.rows.get(id) is not none
    }
  } by {
    if after is some(cursor) { ids_bound_a_walk(cursor, id) }
  }

  walk.keys()
}

// Walks an instrument's saved packets from `start` through `end`, in order of time.
fn State.walk_archive(
  self,
  instrument: Instrument,
  start: Time,
  end: Time,
) -> store.Iter<PacketId, Archived, store.OnDisk> {
  claim not result.has_started

  first = Stamp { instrument, time: start, counter: 0 }
  last = Stamp { instrument, time: end, counter: packets.wrap_size - 1 }
  walk = @archive.all().from(first).through(last)
  prove every id: PacketId {
    if @archive.row(id) is not none
        and id.0.instrument == instrument
        and start <= id.0.time <= end {
      walk.plan.rows.get(id) is not none
    }
  } by {
    stamps_bound_a_walk(first, id)
    stamps_bound_a_walk(last, id)
  }

  walk
}

// Returns the bytes that are counted under that number, which mustn't be missing.
pub fn State.packet_bytes(self, name: Name, number: PacketNumber) -> List<u8> {
  claim if @is_valid() and @observations.row(name) is some(it) and it.has_arrived(number) {
    @placed.row((name, number)) is some(placed)
      and @archive.row(placed.id) is some(saved)
      and result == saved.bytes
      and packets.is_intact_with(result, placed.id.0)
      and it.entry.fits(placed.id, number)
  }

  placed = @placed.get((name, number)) else panic("a hole is placed as it's filled")
  @archived_bytes(placed.id)
}

pub fn State.archived_bytes(self, id: PacketId) -> List<u8> {
  archived = @archive.get(id) else panic("the id came from the archive, which only grows")
  archived.bytes
}

fn State.place_of(self, name: Name, id: PacketId) -> Place {
  @observations.read(name, observation => observation.place_of(id))
    else panic("the observation was just found")
}

// Counts a packet. Returns true if it's disputed or a misfit.
fn State.record(edit self, name: Name, id: PacketId, place: Place) -> Bool {
  proved require @observations.row(name) is some(it) and place == it.place_of(id)
  claim identical(@archive, old @archive)
  claim @keeps_counts_and_disputes_of(old self)
  claim @observations.differs_only_at(old @observations, name)
  claim @observations.row(name) is some(now)
    and (old @observations).row(name) is some(was)
    and identical(now.entry, was.entry)
    and identical(now.merge, was.merge)
  claim if (old self).has_no_overlaps() { @has_no_overlaps() }
  claim if (old self).has_what_arrived() and @archive.row(id) is not none { @has_what_arrived() }
  claim if place is :hole(number) {
    @observations.row(name) is some(now)
      and now.has_arrived(number)
      and @placed.row((name, number)) is some(placed)
      and placed.id == id
  }

  claim every any_name: Name {
    every first: PacketNumber {
      if @hides_disorder(any_name, first) { (old self).hides_disorder(any_name, first) }
    }
  }

  claim @accounts_for(name, id)
  claim every any_name: Name {
    every other: PacketId {
      if (old self).accounts_for(any_name, other) { @accounts_for(any_name, other) }
    }
  }

  :hole(number) = place else {
    _ = @observations.update(name, observation => observation.record(id))
    return true
  }

  disorder = @compare_with_neighbors(name, number, id.0.time)
  @placed.put((name, number), Placed { id })
  var is_disputed = false
  _ = @observations.update(name, observation => {
    observation.record(id)
    observation.dispute_order(number, disorder)
    is_disputed = observation.disputed.has(number)
  })

  // These steps keep the proof short.
  prove not @hides_disorder(name, number)
  prove number == 0 or not @hides_disorder(name, number - 1)

  is_disputed
}

// The clock never goes back. If it seems to, the entry may have put a packet in the wrong wrap.
fn State.compare_with_neighbors(self, name: Name, number: Int, time: Time) -> Disorder {
  Disorder {
    is_too_early: @counted(name, number - 1) is some(previous) and time < previous.0.time,
    is_too_late: @counted(name, number + 1) is some(next) and time > next.0.time,
  }
}

// Returns the packet that's counted under that number, if one has arrived.
pub fn State.counted(self, name: Name, number: Int) -> PacketId? {
  claim if @observations.row(name) is some(it) and it.has_arrived(number) {
    @placed.row((name, number)) is some(placed) and result == placed.id
  } else {
    result is none
  }

  if @observations.read(name, observation => observation.has_arrived(number)) != true {
    return none
  }

  placed = @placed.get((name, number)) else panic("a hole is placed as it's filled")
  placed.id
}

// ## Versions

pub fn State.versions(self, name: Name, number: PacketNumber) -> List<PacketId> {
  // **Versions.** They're exactly the saved packets that fit the entry as that number.
  claim succeeds == (@observations.row(name) is some(it) and number < it.entry.packets)
  claim if succeeds {
    every id: PacketId { result.has(id) == @has_version(name, number, id) }
  }

  entry = @observation(name).entry
  if number >= entry.packets { fail Rejection.bad }

  // A version may have any time in its wrap.
  (start, end) = entry.times_for(number)
  walk = @walk_archive(entry.instrument, start, end)
  var found = List<PacketId>()
  for row in walk {
    invariant every id: PacketId {
      found.has(id) == (@has_version(name, number, id) and _rest.rows_left().get(id) is none)
    }

    id = row.key()
    if entry.accepts_as(id, number) { found.push(id) }
  }

  found
}

pub fn State.find_version(self, name: Name, number: PacketNumber, digest: [u8]) -> PacketId {
  claim if succeeds { @has_version(name, number, result) and result.2 == digest }
  claim every id: PacketId {
    if @has_version(name, number, id) and id.2 == digest { succeeds }
  }

  @versions(name, number).first_where(id => id.2 == digest) else fail Rejection.version
}

// Counts that version of a disputed packet. Returns true if that puts a neighbor in dispute.
pub fn State.trust_version(edit self, name: Name, number: PacketNumber, id: PacketId) -> Bool {
  // Whether a packet is disputed is only known once the merge is done.
  proved require not @is_merging(name)

  claim succeeds == (old self).allows_choice(name, number, id)
  claim if fails or not (old self).has_open_dispute(name, number) { identical(self, old self) }

  // That settles one packet, and no other.
  claim if succeeds { @counts(name, number, id) and not @disputes(name, number) }
  claim every any_name: Name {
    every other: PacketNumber {
      if any_name != name or other != number {
        @keeps_count_and_dispute_of(old self, any_name, other)
      }
    }
  }

  claim if succeeds and not (old self).counts(name, number, id) {
    every neighbor: PacketNumber {
      every other: PacketId {
        if @counts(name, neighbor, other)
            and ((neighbor == number - 1 and other.0.time > id.0.time)
              or (neighbor == number + 1 and other.0.time < id.0.time)) {
          @disputes(name, neighbor)
        }
      }
    }
  }

  // The entry may have been replaced since the version was found.
  observation = @observation(name)
  if not @archive.has(id) or not observation.entry.accepts_as(id, number) { fail Rejection.version }

  is_counted = @counted(name, number) == id
  if not observation.open_disputes().has(number) {
    if is_counted { return false }
    fail Rejection.undisputed
  }

  disorder = if is_counted { Disorder {} } else { @compare_with_neighbors(name, number, id.0.time) }
  @placed.put((name, number), Placed { id })
  _ = @observations.update(name, it => {
    it.dispute_order(number, disorder)
    it.settle(number)
  })

  disorder.is_too_early or disorder.is_too_late
}
