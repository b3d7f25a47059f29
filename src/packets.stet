// The packets that the spacecraft sends. The ranges here are those of a CCSDS space packet.

pub const wrap_size = 16_384  // The counter goes back to 0 after this many packets.

const header_size = 12
const checksum_size = 4
pub const min_packet_size = header_size + checksum_size
pub const max_packet_size = 65_542

pub type Instrument = Int where 0 <= it < 2_048
pub type Counter = Int where 0 <= it < wrap_size
pub type Time = Int where 0 <= it < 1 << 48  // In ticks of the spacecraft's clock.
pub type PacketSize = Int where min_packet_size <= it <= max_packet_size
