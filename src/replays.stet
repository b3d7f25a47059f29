// Chooses which ranges of packets to ask for in the next contact. All sizes are in bytes.
import bitset { BitSet }
import ./observations { Name, Priority }
import ./packets { PacketSize }

// The packets numbered from `first` up to, but not including, `end`.
pub data Range { first: Size, end: Size }

// An observation that has holes.
pub data Wanted { name: Name, priority: Priority, packet_size: PacketSize, missing: BitSet }

// What to ask for from one observation, which may be nothing.
pub data Replay { wanted: Wanted, ranges: List<Range>, cost: Size }

// Shares the budget among the observations, most important first. Among equals, the one with the
// fewest bytes missing goes first, since it frees recorder space soonest.
pub fn plan(wanted: [Wanted], overhead: Size, budget: Size) -> List<Replay> {
  // **The budget.** The ranges fit in it, with the overhead of each.
  claim result.sum(replay => replay.cost) <= budget
  claim every replay in result {
    replay.cost == cost_of(replay.ranges, replay.wanted.packet_size, overhead)
      and every range in replay.ranges { range.first < range.end }
  }

  // **Priority.** Every observation is considered, in order. If one of its missing packets is left
  // out, then all that remained for the later ones was too little to ask for that packet.
  claim is_permutation(result.map(replay => replay.wanted), wanted)
  claim every i in 1..result.size { result[i - 1].wanted.priority >= result[i].wanted.priority }
  claim every i, replay in result {
    covers_all(replay.ranges, replay.wanted.missing)
      or budget - result[..i + 1].sum(earlier => earlier.cost)
        < overhead + replay.wanted.packet_size
  }

  in_order = wanted.sorted_by(it => (-it.priority, it.missing.count() * it.packet_size))
  var replays = List<Replay>(), left = budget
  for at, next in in_order {
    invariant identical(replays.map(replay => replay.wanted), in_order[..at])

    (ranges, cost) = choose_ranges(next.missing, next.packet_size, overhead, left)
    replays.push(Replay { wanted: next, ranges, cost })
    left -= cost
  }

  replays
}

spec fn cost_of(ranges: [Range], packet_size: Int, overhead: Int) -> Int {
  ranges.sum(range => overhead + (range.end - range.first) * packet_size)
}

spec fn covers(ranges: [Range], number: Int) -> Bool {
  any range in ranges { range.first <= number < range.end }
}

spec fn covers_all(ranges: [Range], missing: BitSet) -> Bool {
  every n: Size {
    if missing.has(n) { covers(ranges, n) }
  }
}

// Returns ranges for as many of an observation's missing packets as the budget allows, from the
// first on, and what they cost. Two holes share a range if playing the packets between them again
// costs no more than the overhead of another.
fn choose_ranges(
  missing: BitSet,
  packet_size: PacketSize,
  overhead: Size,
  budget: Size,
) -> (List<Range>, Size) {
  claim result.1 == cost_of(result.0, packet_size, overhead) and result.1 <= budget
  claim every range in result.0 {
    range.first < range.end and missing.has(range.first) and missing.has(range.end - 1)
  }

  claim every i in 1..result.0.size { result.0[i - 1].end <= result.0[i].first }
  claim covers_all(result.0, missing) or budget - result.1 < overhead + packet_size

  var ranges = List<Range>(), spent: Size = 0, end: Size = 0
  while missing.first_from(end) is some(number) {
    // Each packet is paid for as it's added, and the ranges cover every hole before `end`.
    invariant spent == cost_of(ranges, packet_size, overhead) and spent <= budget
    invariant end == if ranges.is_empty() { 0 } else { ranges[ranges.size - 1].end }
    invariant every range in ranges {
      range.first < range.end and missing.has(range.first) and missing.has(range.end - 1)
    }

    invariant every n in 0..end {
      if missing.has(n) { covers(ranges, n) }
    }

    to_extend = (number + 1 - end) * packet_size
    to_begin = overhead + packet_size
    extends = not ranges.is_empty() and to_extend <= to_begin
    price = if extends { to_extend } else { to_begin }
    if price > budget - spent { break }

    spent += price
    end = number + 1
    if extends {
      ranges[ranges.size - 1].end = end
    } else {
      ranges.push(Range { first: number, end })
    }
  }

  (ranges, spent)
}
