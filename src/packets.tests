import codec

// This was made by another program, with zlib's CRC-32.
fn sample() -> List<u8> {
  codec.from_hex("0cd2ffff000d0102030405a64d6172730ac395bd") else panic("that's hex")
}

test "a packet from another program is read, and written the same way" {
  stamp = Stamp { instrument: 1_234, time: 0x0102_0304_05a6, counter: 16_383 }
  expect decode(sample())?.stamp == stamp
  expect encode(stamp, "Mars") == sample()
}

test "what's encoded is decoded" (stamp: Stamp, data: List<u8>) {
  expect decode(encode(stamp, data))?.stamp == stamp
}

test "the smallest and the largest packets are read" {
  stamp = Stamp { instrument: 2_047, time: (1 << 48) - 1, counter: 0 }
  size = each(min_packet_size, max_packet_size)
  expect decode(encode(stamp, List.filled(size - min_packet_size, u8(7))))?.bytes.size == size
}

test "a packet with a flipped bit is damaged" {
  var bytes = sample()
  bytes[each(0..20)] ^= u8(1) << each(0..8)
  expect decode(bytes) is none
}

test "a packet that's cut short or padded is damaged" {
  for size in 0..20 { expect decode(sample()[..size]) is none }
  expect decode(concat([sample(), "\0"])) is none
  expect decode(List.filled(20, u8(0))) is none
}

test "a good checksum doesn't excuse a wrong size or kind of packet" {
  var bytes = copy sample()[..16]
  (at, byte) = each((5, u8(0x0e)), (0, u8(0x04)), (0, u8(0x1c)), (0, u8(0x2c)))
  bytes[at] = byte
  bytes.put_be32(crc.crc32(0, bytes))
  expect decode(bytes) is none
}
