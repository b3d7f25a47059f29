// Packets take 100 bytes here. Returns each range as its first number and its end.
fn chosen(missing: [Size], overhead: Size, budget: Size) -> List<(Int, Int)> {
  choose_ranges(BitSet.of(missing), 100, overhead, budget).0.map(range => (range.first, range.end))
}

test chosen {
  [], 50, 1_000                  => []
  [3, 4, 5], 50, 350             => [(3, 6)]
  [3, 4, 5], 50, 349             => [(3, 5)]
  [3, 4, 5], 50, 149             => []
  [3, 4, 6], 0, 300              => [(3, 5), (6, 7)]
  [0, 3], 199, 1_000             => [(0, 1), (3, 4)]
  [0, 3], 200, 1_000             => [(0, 4)]
  [0, 3], 250, 649               => [(0, 1)]
  [0, 999_999], 1 << 56, 1 << 56 => []
}

// Tries every set of packets that includes the missing ones.
fn cheapest_cover(missing: u8, overhead: Int) -> Int {
  var best = Int.max_value()
  for asked in u8(0)..=255 {
    if (asked & missing) != missing { continue }
    range_starts = asked & ~(asked <<% 1)
    best = min(best, 100 * Int(asked.count_ones()) + overhead * Int(range_starts.count_ones()))
  }

  best
}

test "no other ranges would fetch the same holes for less" {
  overhead = each(0, 99, 100, 250, 1_000)
  for holes in u8(0)..=255 {
    (_, cost) = choose_ranges(BitSet.of_words([u64(holes)]), 100, overhead, 1_000_000)
    expect cost == cheapest_cover(holes, overhead)
  }
}
