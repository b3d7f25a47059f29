// The packets that the spacecraft sends. Each is a CCSDS space packet, with big-endian numbers:
//
//     2 bytes   the bits 00001 (telemetry with a time), and then the instrument
//     2 bytes   two grouping bits, which aren't used here, and then the counter
//     2 bytes   the packet's size, less 7
//     6 bytes   the spacecraft's time
//     any size  the data
//     4 bytes   the CRC-32 of all that comes before it
import crc
import sha256

pub const wrap_size = 16_384  // The counter goes back to 0 after this many packets.

const instruments = 2_048
const header_size = 12
const checksum_size = 4
pub const min_packet_size = header_size + checksum_size
pub const max_packet_size = 65_542

pub type Instrument = Int where 0 <= it < instruments
pub type Counter = Int where 0 <= it < wrap_size
pub type Time = Int where 0 <= it < 1 << 48  // In ticks of the spacecraft's clock.
pub type PacketSize = Int where min_packet_size <= it <= max_packet_size

// What a packet says about itself.
pub data Stamp { instrument: Instrument, time: Time, counter: Counter }

pub Stamp is Ordered

// Two packets have the same id only if they have the same bytes. Ids sort by instrument and time.
pub type PacketId = (Stamp, PacketSize, [u8; 32])

// An intact packet. Only `decode` makes one.
pub type Packet { pub readonly stamp: Stamp, pub readonly bytes: List<u8> }
  claim is_intact_with(@bytes, @stamp)

pub fn Packet.id(self) -> PacketId {
  claim result.0 == @stamp and result.1 == @bytes.size

  (@stamp, @bytes.size, sha256.sha256(@bytes))
}

// Whether these bytes are an intact packet that says so about itself.
pub spec fn is_intact_with(bytes: [u8], stamp: Stamp) -> Bool {
  opaque

  is_intact(bytes)
    and stamp.instrument == big_endian(bytes[0..2]) % 2_048
    and stamp.counter == big_endian(bytes[2..4]) % 16_384
    and stamp.time == big_endian(bytes[6..12])
}

spec fn is_intact(bytes: [u8]) -> Bool {
  bytes.size >= 16
    and 0x08 <= bytes[0] <= 0x0f
    and big_endian(bytes[4..6]) + 7 == bytes.size
    and big_endian(bytes[bytes.size - 4..]) == crc.crc32_of(0, bytes[..bytes.size - 4])
}

// Returns none for a packet that's damaged.
pub fn decode(bytes: [u8]) -> Packet? {
  claim never panics
  claim (result is not none) == is_intact(bytes)
  claim if result is some(packet) {
    packet.bytes == bytes
      and packet.stamp.instrument == big_endian(bytes[0..2]) % 2_048
      and packet.stamp.counter == big_endian(bytes[2..4]) % 16_384
      and packet.stamp.time == big_endian(bytes[6..12])
  }

  if bytes.size < min_packet_size { return none }
  checksum_at = bytes.size - checksum_size
  if bytes.be32(checksum_at) != crc.crc32(0, bytes[..checksum_at]) { return none }
  if Int(try bytes.be16(4)) + 7 != bytes.size { return none }

  identity = Int(try bytes.be16(0))
  if identity / instruments != 1 { return none }
  stamp = Stamp {
    instrument: identity % instruments,
    time: (Int(try bytes.be16(6)) << 32) + Int(try bytes.be32(8)),
    counter: Int(try bytes.be16(2)) % wrap_size,
  }

  Packet { stamp, bytes }
}

// Builds a packet as the spacecraft does. The server doesn't need this, but simulations do.
pub fn encode(stamp: Stamp, data: [u8]) -> List<u8> {
  require min_packet_size + data.size <= max_packet_size

  var bytes = List<u8>()
  bytes.put_be16(u16(instruments + stamp.instrument))
  bytes.put_be16(u16(0xc000 + stamp.counter))
  bytes.put_be16(u16(min_packet_size + data.size - 7))
  bytes.put_be16(u16(stamp.time >> 32))
  bytes.put_be32(u32.wrap(stamp.time))
  bytes.extend(data)
  bytes.put_be32(crc.crc32(0, bytes))
  bytes
}
