// The stored data, and the rules that every change to it has to follow.
import server/saved_state
import server/store
import ./catalog { Entry, PacketNumber }
import ./observations { Name, Observation, Priority }
import ./packets { Instrument, Packet, PacketId, Time }
import ./playbacks { Arrival }
import ./rejection { Rejection }

const max_observations = 100_000

pub data ObservationIndexes { start: store.Index<(Instrument, Time)> }

pub ObservationIndexes is store.Indexes<Name, Observation> {
  fn add_keys(edit self, _name: Name, observation: Observation) {
    @start.add_unique((observation.entry.instrument, observation.entry.start))
  }
}

data Archived { bytes: List<u8> }
data Placed { id: PacketId }

pub type State {
  // Every intact packet that has arrived, whether or not the catalog knows of it.
  archive: store.Table<PacketId, Archived, store.OnDisk> = store.Table(),

  // Which packet filled each hole. A row means nothing while its number is missing.
  placed: store.Table<(Name, PacketNumber), Placed, store.OnDisk> = store.Table(),

  pub readonly observations: store.Table<Name, Observation, store.InMemory, ObservationIndexes> =
    store.Table(max_rows: max_observations),
}

pub State is store.Tables

pub const database = saved_state.Database<State>.new()

pub State is saved_state.Stored {
  // This runs after every change, and nothing is saved if a rule is broken.
  fn rules(before: State, after: State, edit tx: saved_state.Tx) {
    archive_is_fixed = after.archive.all_old_rows(before.archive, _ => false)
    tx.guard_rule("a packet in the archive is never changed or removed", archive_is_fixed)
  }
}

// ## The catalog

pub fn State.observation(self, name: Name) -> Observation {
  @observations.get(name) else fail Rejection.missing
}

pub fn State.erasable(self) -> List<Name> {
  @observations.all()
    .filter_map(row => if row.value().status() is :erasable { row.key() } else { none })
}

// Repeating an entry changes nothing, so a client that got no reply can send it again.
pub fn State.add_observation(edit self, name: Name, priority: Priority, entry: Entry) {
  if not entry.is_consistent() { fail Rejection.inconsistent }
  if @observations.read(name, known => known.entry == entry) is some(is_repeat) {
    if is_repeat { return }
    fail Rejection.exists
  }

  if @observation_during(entry.instrument, entry.start, entry.end) is not none {
    fail Rejection.overlap
  }

  if @observations.size() >= max_observations { fail Rejection.full }
  @observations.insert(name, Observation(entry, priority))
}

// Finds an observation that the instrument was making at any time from `start` through `end`. Its
// observations never overlap, so only the latest to start by `end` has to be tried.
fn State.observation_during(self, instrument: Instrument, start: Time, end: Time) -> Name? {
  started = @observations.all_by(it => it.start).under(instrument).through((instrument, end))
  name = try started.reversed().limit(1).keys().pop()
  if @observations.read(name, latest => latest.entry.end >= start) == true { name } else { none }
}

// ## Packets

pub fn State.receive(edit self, packet: Packet) -> Arrival {
  id = packet.id()
  is_new = not @archive.has(id)
  if is_new { @archive.insert(id, Archived { bytes: packet.bytes }) }

  time = packet.stamp.time
  if @observation_during(packet.stamp.instrument, time, time) is some(name)
      and @fill_hole(name, id) {
    return :new
  }

  if is_new { :unmatched } else { :duplicate }
}

// Returns false if the observation has no hole for this packet, which has to be in the archive.
fn State.fill_hole(edit self, name: Name, id: PacketId) -> Bool {
  hole = @observations.read(name, observation => {
    number = try observation.number_of(id)
    if observation.missing.has(number) { some(number) } else { none }
  })

  some(some(number)) = hole else return false
  @placed.put((name, number), Placed { id })
  @observations.update(name, observation => observation.fill_hole(id))
}
