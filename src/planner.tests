// Packets take 100 bytes here. Its name, its priority and its count don't affect its ranges.
fn wanted_with(take booked: List<Range>) -> Wanted {
  Wanted { name: "a", priority: 1, packet_size: 100, missing_count: 0, booked }
}

// Returns each range as its first number and its end.
fn chosen(missing: [Size], overhead: Size, budget: Size) -> List<(Int, Int)> {
  chosen_around(missing, [], overhead, budget)
}

fn chosen_around(
  missing: [Size],
  booked: [(Size, Size)],
  overhead: Size,
  budget: Size,
) -> List<(Int, Int)> {
  wanted = wanted_with(booked.map(((first, end)) => Range { first, end }))
  (ranges, _) = choose_ranges(BitSet.of(missing), wanted, Terms { budget, overhead, limit: none })
  ranges.map(range => (range.first, range.end))
}

test chosen {
  [], 50, 1_000                  => []
  [3, 4, 5], 50, 350             => [(3, 6)]
  [3, 4, 5], 50, 349             => [(3, 5)]
  [3, 4, 5], 50, 149             => []
  [3, 4, 6], 0, 300              => [(3, 5), (6, 7)]
  [0, 3], 199, 1_000             => [(0, 1), (3, 4)]
  [0, 3], 200, 1_000             => [(0, 4)]
  [0, 3], 250, 649               => [(0, 1)]
  [0, 999_999], 1 << 56, 1 << 56 => []
}

test chosen_around {
  [3, 4, 5], [(0, 9)], 50, 1_000             => []
  [3, 4, 5], [(3, 4)], 50, 250               => [(4, 6)]
  [3, 4, 5], [(4, 5)], 500, 1_200            => [(3, 4), (5, 6)]
  [3, 5], [(4, 5)], 500, 1_200               => [(3, 4), (5, 6)]
  [3, 5], [(4, 5)], 500, 1_199               => [(3, 4)]
  [3, 5], [(0, 1), (2, 3), (6, 7)], 500, 800 => [(3, 6)]
}

// Tries every set of unbooked packets that includes the missing ones.
fn cheapest_cover(missing: u8, booked: u8, overhead: Int) -> Int {
  var best = Int.max_value()
  for asked in u8(0)..=255 {
    if (asked & missing) != missing or (asked & booked) != 0 { continue }
    range_starts = asked & ~(asked <<% 1)
    best = min(best, 100 * Int(asked.count_ones()) + overhead * Int(range_starts.count_ones()))
  }

  best
}

// Returns a range for each run of ones.
fn ranges_in(bits: u8) -> List<Range> {
  firsts = BitSet.of_words([u64(bits & ~(bits <<% 1))]).list()
  lasts = BitSet.of_words([u64(bits & ~(bits >> 1))]).list()
  List.filled_by(firsts.size, i => Range { first: firsts[i], end: lasts[i] + 1 })
}

test "no other ranges would fetch the same holes for less, whichever packets are booked" {
  overhead = each(0, 99, 100, 250, 1_000)
  terms = Terms { budget: 1_000_000, overhead, limit: none }
  for booked in u8(0)..=255 {
    wanted = wanted_with(ranges_in(booked))
    for holes in u8(0)..=255 {
      (_, cost) = choose_ranges(BitSet.of_words([u64(holes)]), wanted, terms)
      expect cost == cheapest_cover(holes & ~booked, booked, overhead)
    }
  }
}

// ## Limits

// A range's overhead is 10 here.
fn chosen_within(
  missing: [Size],
  booked: [(Size, Size)],
  limit: RangeLimit,
  budget: Size,
) -> List<(Int, Int)> {
  wanted = wanted_with(booked.map(((first, end)) => Range { first, end }))
  (ranges, _) =
    choose_within_limit(BitSet.of(missing), wanted, Terms { budget, overhead: 10, limit })
  ranges.map(range => (range.first, range.end))
}

test chosen_within {
  [], [], 1, 1_000                         => []
  [0, 2, 90], [], 2, 419                   => [(0, 1), (2, 3)]
  [0, 2, 90, 91], [], 2, 420               => [(0, 3), (90, 91)]
  [0, 2, 90, 91], [], 2, 1 << 56           => [(0, 3), (90, 92)]
  [0, 2, 4], [], 2, 1_000                  => [(0, 1), (2, 5)]
  [0, 2, 9], [(1, 2)], 2, 1_000            => [(0, 1), (2, 10)]
  [0, 5, 7], [(6, 7)], 2, 1_000            => [(0, 6), (7, 8)]
  [0, 2, 4, 6], [(1, 2), (3, 4)], 2, 1_000 => [(0, 1), (2, 3)]
}

// One way to ask for some of eight packets.
data Choice { asked: u8, cost: Int }

fn choices_within(limit: Int, booked: u8, overhead: Int) -> List<Choice> {
  List.filled_by(256, bits => u8(bits)).filter_map(asked => {
    count = ranges_in(asked).size
    if (asked & booked) != 0 or count > limit { return none }
    Choice { asked, cost: 100 * Int(asked.count_ones()) + overhead * count }
  })
}

// Returns the first hole that isn't asked for, or 8 if they all are.
fn reach(asked: u8, holes: u8) -> Int { Int((holes & ~asked).trailing_zeros()) }

test "no other list within the limit would reach more holes, or the same ones for less" {
  (limit, overhead, budget) = (each(1, 2, 3), each(0, 10, 100), each(330, 420, 520, 630, 2_000))
  for booked in u8(0)..=255 {
    (wanted, choices) = (wanted_with(ranges_in(booked)), choices_within(limit, booked, overhead))
    affordable = choices.filter(it => it.cost <= budget)
    for holes in u8(0)..=255 {
      if (holes & booked) != 0 { continue }
      missing = BitSet.of_words([u64(holes)])
      (ranges, cost) = choose_within_limit(missing, wanted, Terms { budget, overhead, limit })
      asked = u8(ranges.sum(range => (1 << range.end) - (1 << range.first)))
      best = affordable.map(it => (-reach(it.asked, holes), it.cost)).min()
      expect (-reach(asked, holes), cost) == best and ranges.size <= limit
    }
  }
}
