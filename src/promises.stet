// What's proved of the stored data. `State.rules` has every change keep these promises.
part of state

spec fn State.is_valid(self) -> Bool { @has_no_overlaps() }

pub proof fn a_new_state_is_valid() { claim State.new().is_valid() }

// ## One observation at a time

// Whether that instrument was making this observation at any time from `start` through `end`.
spec fn is_during(entry: Entry, instrument: Int, start: Int, end: Int) -> Bool {
  entry.instrument == instrument and entry.start <= end and start <= entry.end
}

// Whether the catalog has no observation by that instrument from `start` through `end`.
spec fn State.is_idle(self, instrument: Int, start: Int, end: Int) -> Bool {
  every name: Name {
    if @observations.row(name) is some(it) { not is_during(it.entry, instrument, start, end) }
  }
}

spec fn State.has_no_overlaps(self) -> Bool {
  every name: Name {
    if @observations.row(name) is some(one) {
      one.entry.start <= one.entry.end and every other_name: Name {
        if other_name != name and @observations.row(other_name) is some(other) {
          not is_during(other.entry, one.entry.instrument, one.entry.start, one.entry.end)
        }
      }
    }
  }
}

// **Observations are never confused.** No two of them have a number for the same packet.
pub proof fn a_packet_has_one_observation(state: State, stamp: Stamp, one: Name, other: Name) {
  require state.is_valid()
  require state.observations.row(one) is some(it) and it.entry.number_of(stamp) is not none
  require state.observations.row(other) is some(it) and it.entry.number_of(stamp) is not none

  claim one == other
}
