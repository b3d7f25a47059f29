import random

// Three wraps' worth, starting 10 packets before a wrap.
const long = Entry {
  instrument: 7,
  packets: 32_790,
  packet_size: 100,
  first_counter: 16_374,
  start: 1_000,
  end: 9_000,
  wraps: [1_100, 1_200, 8_000],
}

fn number_at(time: Time, counter: Counter) -> Int? {
  long.number_of(Stamp { instrument: 7, time, counter })
}

test number_at {
  1_000, 16_374 => 0
  1_150, 5      => 15
  1_250, 5      => 16_399
  8_500, 5      => 32_783
  9_000, 11     => 32_789

  // These share a tick with a wrap.
  1_200, 16_383 => 16_393
  1_200, 8_192  => 8_202
  1_200, 0      => 16_394
  1_200, 8_191  => 24_585

  // These are before its first packet or after its last.
  999, 16_374   => none
  1_000, 16_373 => none
  9_000, 12     => none
  9_001, 11     => none

  // The entry gives other times for its first packet, its last and those at its wraps.
  1_001, 16_374 => none
  8_999, 11     => none
  1_101, 0      => none
  8_001, 0      => none
}

expect long.is_consistent()
expect long.number_of(Stamp { instrument: 8, time: 1_000, counter: 16_374 }) is none

test "an instrument that bursts and pauses has each packet numbered in order" (
  seed: u32,
  first_counter: Counter,
) {
  var rng = random.new(seed), times = List<Time>(), now = 0
  while times.size < 40_000 {
    now += [1, 2, 1_000_000_000][rng.below(3)]
    times.grow_by([1, 3, 500, 8_192][rng.below(4)], now)
  }

  var wraps = List<Time>()
  for number in 1..times.size {
    if (first_counter + number) % 16_384 == 0 { wraps.push(times[number]) }
  }

  entry = Entry { ..long, packets: times.size, first_counter, start: times[0], end: now, wraps }
  expect entry.is_consistent()
  for number, time in times {
    counter = (first_counter + number) % 16_384
    expect entry.number_of(Stamp { instrument: 7, time, counter }) == number
  }
}
