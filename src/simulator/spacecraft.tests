import ../protocol

test "the catalog gives each recorded packet its own number" {
  var rng = random.new(each(1, 2))
  for recording in record(edit rng, 4, 20_000) {
    :catalog(_, _, entry) = protocol.parse(recording.catalog_line()) else panic("it's an entry")
    expect entry.is_consistent()
    for number in 0..entry.packets by 97 {
      packet = packets.decode(recording.packet(number)) else panic("it's intact")
      expect entry.number_of(packet.stamp) == number and packet.bytes.size == entry.packet_size
    }
  }
}

test "a link loses some packets and damages others" {
  var link = Link(1)
  sent: List<u8> = [1, 2, 3]
  heard = List.filled_by(20_000, _ => link.hear(sent))
  expect 100 < heard.count(packet => packet is none) < 4_000
  expect 20 < heard.count(packet => packet is some(bytes) and bytes != sent) < 400
}
