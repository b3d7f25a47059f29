// Saves what a station delivers. It gets its receipt only once the packets are safely on disk.
import server/rules
import server/saved_state
import ./memory
import ./observations { Name }
import ./packets { Packet, Stamp }
import ./playbacks { Arrival }
import ./state { State, database }

// Other writers wait for a change, so a long playback takes several. A change may write 64 MiB, and
// each packet could be for a different observation, whose row takes up to 250 KB.
const received_per_change = 200

// Returns the receipt.
pub fn save_playback(station: Str, body: [u8]) -> Text {
  // There's no receipt if a change wasn't saved.
  claim if succeeds { saved_state.Database.change never failed }

  var playback = playbacks.decode(body)

  // Each change saves the whole row of any observation that it edits, so keep their packets
  // together.
  playback.intact.sort_by(packet => (packet.stamp.instrument, packet.stamp.time))
  var arrivals = List<Arrival>()
  for batch in playback.intact.chunks(received_per_change) {
    memory.check_room_for(:playback)
    arrivals += database.change(rules.no_caller(), (state, _) => {
      received = state.receive_all(batch)
      log_disputes(state, station, batch, received)
      received
    })
  }

  playbacks.receipt(arrivals, playback.damaged)
}

// Logs each observation's first disputed packet. This is done before they're saved, since the log
// is the only warning of a dispute about an erased observation, and a repeat doesn't raise it
// again.
fn log_disputes(state: State, station: Str, batch: [Packet], arrivals: [Arrival]) {
  var logged = Set<Name>()
  for at, packet in batch {
    if arrivals[at] != :disputed { continue }
    Stamp { instrument, time, .. } = packet.stamp
    name = state.observation_during(instrument, time, time)
      else panic("a disputed packet has an observation")
    if logged.add(name) {
      Log.line(
        "{name}: {station} sent disputed packets, first from instrument {instrument} at time {time}"
      )
    }
  }
}
