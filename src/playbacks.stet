// What a station sends, and what it's told.
import cursor
import ./packets { Packet }
import ./rejection { Rejection }

pub const max_playback_size = 1 << 20

pub type PlaybackSize = Int where 0 <= it <= max_playback_size

pub data Playback { intact: List<Packet>, damaged: Size }

// Each packet follows its size in four bytes. The station adds those, so a packet whose own header
// is damaged doesn't take the rest with it.
pub fn decode(body: [u8]) -> Playback {
  var playback = Playback { intact: [], damaged: 0 }, frames = cursor.new(body)
  while not frames.is_at_end() {
    size = frames.be32() catch _ { fail Rejection.framing }
    frame = frames.bytes(size) catch _ { fail Rejection.framing }
    match packets.decode(frame) {
      some(packet) => playback.intact.push(packet)
      none => playback.damaged += 1
    }
  }

  playback
}

// What became of an intact packet.
pub type Arrival =
  | new        // It filled a hole.
  | unmatched  // It has been saved, but the catalog has no observation at its time.
  | disputed   // It has been saved, but it disagrees with another packet or with the catalog.
  | duplicate  // The same bytes had arrived before.

pub fn receipt(arrivals: [Arrival], damaged: Size) -> Text {
  counts = Arrival.all.map(kind => "{kind.name}={arrivals.count(arrival => arrival == kind)}")
  "OK {counts.join(" ")} damaged={damaged}"
}
