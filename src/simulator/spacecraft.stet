// A made-up orbiter, and the noisy link that its playbacks come down.
import random
import ../catalog { PacketCount }
import ../packets { Counter, Instrument, PacketSize, Stamp, Time, wrap_size }

table Sensor   | instrument: Instrument | packet_size: PacketSize {
  camera       | 17                     | 1_024
  radar        | 33                     | 256
  spectrometer | 42                     | 64
}

pub data Recording {
  name: Text,
  priority: Int,
  sensor: Sensor,
  first_counter: Counter,
  times: List<Time>,  // One for each packet.
}

// Makes observations of between half of `max_packets` and all of it. Each instrument's counter runs
// on from one to the next, and it sends in bursts, with pauses between them.
pub fn record(
  edit rng: random.Rng,
  observations: Int,
  max_packets: PacketCount,
) -> List<Recording> {
  var recordings = List<Recording>(), now = 0
  var counters = Sensor.all.map(_ => rng.below(wrap_size))
  for index in 0..observations {
    sensor = Sensor.all[index % Sensor.all.size]
    size = max_packets - rng.below(max_packets / 2 + 1)
    var times = List<Time>()
    while times.size < size {
      now += 1 + rng.below(if rng.below(50) == 0 { 1_000_000 } else { 100 })
      times.grow_by(min(1 + rng.below(20), size - times.size), now)
    }

    edit counter = counters[Int(sensor)]
    name = "{sensor.name}-{index + 1}"
    recordings.push(Recording {
      name,
      priority: rng.below(10),
      sensor,
      first_counter: counter,
      times,
    })

    counter = (counter + size) % wrap_size
  }

  recordings
}

pub fn Recording.packet_size(self) -> PacketSize { @sensor.packet_size }

pub fn Recording.catalog_line(self) -> Text {
  var wraps = List<Text>()
  for number in wrap_size - @first_counter..@times.size by wrap_size {
    wraps.push("{@times[number]}")
  }

  source = "priority={@priority} instrument={@sensor.instrument}"
  sizes = "packets={@times.size} size={@packet_size()} counter={@first_counter}"
  line = "CATALOG {@name} {source} {sizes} start={@times[0]} end={@times[@times.size - 1]}"
  if wraps.is_empty() { line } else { "{line} wraps={wraps.join(",")}" }
}

// Each packet's data names it, so one that's filed in the wrong place can't go unnoticed.
pub fn Recording.packet(self, number: Int) -> List<u8> {
  counter = (@first_counter + number) % wrap_size
  data = "{@name} {number}".pad_end(@packet_size() - packets.min_packet_size)
  packets.encode(Stamp { instrument: @sensor.instrument, time: @times[number], counter }, data)
}

// One station's reception.
pub type Link { rng: random.Rng, fade_left: Size = 0 }

pub fn Link.new(seed: Int) -> Link { Link { rng: random.new(seed) } }

// Returns a packet as the station heard it, or none if the signal had faded.
pub fn Link.hear(edit self, take packet: List<u8>) -> List<u8>? {
  if @rng.below(2_000) == 0 { @fade_left = @rng.below(200) }
  if @fade_left > 0 {
    @fade_left -= 1
    return none
  }

  if @rng.below(200) == 0 { packet[@rng.below(packet.size)] ^= u8(1) << @rng.below(8) }
  packet
}
