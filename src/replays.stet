// Chooses which ranges of packets to ask for in the next contact. All sizes are in bytes.
import bitset { BitSet }
import ./packets { PacketSize }

// The packets numbered from `first` up to, but not including, `end`.
pub data Range { first: Size, end: Size }

spec fn cost_of(ranges: [Range], packet_size: Int, overhead: Int) -> Int {
  ranges.sum(range => overhead + (range.end - range.first) * packet_size)
}

spec fn covers(ranges: [Range], number: Int) -> Bool {
  any range in ranges { range.first <= number < range.end }
}

// Returns ranges for as many of an observation's missing packets as the budget allows, from the
// first on, and what they cost. Two holes share a range if playing the packets between them again
// costs no more than the overhead of another.
fn choose_ranges(
  missing: BitSet,
  packet_size: PacketSize,
  overhead: Size,
  budget: Size,
) -> (List<Range>, Size) {
  claim result.1 == cost_of(result.0, packet_size, overhead) and result.1 <= budget
  claim every range in result.0 {
    range.first < range.end and missing.has(range.first) and missing.has(range.end - 1)
  }

  claim every i in 1..result.0.size { result.0[i - 1].end <= result.0[i].first }
  claim budget - result.1 < overhead + packet_size or every n: Size {
    if missing.has(n) { covers(result.0, n) }
  }

  var ranges = List<Range>(), spent: Size = 0, end: Size = 0
  while missing.first_from(end) is some(number) {
    invariant spent == cost_of(ranges, packet_size, overhead) and spent <= budget
    invariant end == if ranges.is_empty() { 0 } else { ranges[ranges.size - 1].end }
    invariant every range in ranges {
      range.first < range.end and missing.has(range.first) and missing.has(range.end - 1)
    }

    invariant every i in 1..ranges.size { ranges[i - 1].end <= ranges[i].first }
    invariant every n in 0..end {
      if missing.has(n) { covers(ranges, n) }
    }

    to_extend = (number + 1 - end) * packet_size
    to_begin = overhead + packet_size
    extends = not ranges.is_empty() and to_extend <= to_begin
    price = if extends { to_extend } else { to_begin }
    if price > budget - spent { break }

    spent += price
    end = number + 1
    if extends {
      ranges[ranges.size - 1].end = end
    } else {
      ranges.push(Range { first: number, end })
    }
  }

  (ranges, spent)
}
