// Chooses which ranges of packets to ask for in the next contact. All sizes are in bytes.
import bitset { BitSet }
import ./contacts { RangeLimit, Terms }
import ./observations { Name, Priority }
import ./packets { PacketSize }
import ./state { State }

// The packets numbered from `first` up to, but not including, `end`.
pub data Range { first: Size, end: Size }

// An observation that has holes. The holes themselves stay in the state, since a copy of them all
// would take as much memory as the catalog does.
pub data Wanted {
  name: Name,
  priority: Priority,
  packet_size: PacketSize,
  missing_count: Size,  // This leaves out the holes that are booked.
  booked: List<Range>,  // Its ranges in open contacts, in order.
}

// What to ask for from one observation, which may be nothing.
pub data Replay { wanted: Wanted, ranges: List<Range>, cost: Size }

// Shares the budget among the observations, most important first. Among equals, the one with the
// fewest bytes missing goes first, since it frees recorder space soonest.
pub fn plan(state: State, take wanted: List<Wanted>, terms: Terms) -> List<Replay> {
  proved require every it in wanted { is_in_order(it.booked) }
  claim is_permutation(result.map(replay => replay.wanted), old wanted)
  claim fits_budget(result, terms.overhead, terms.budget)
  claim respects_priority(state, result, terms)
  claim every replay in result {
    asks_for_holes(replay.ranges, missing_from(state, replay.wanted.name))
      and avoids(replay.ranges, replay.wanted.booked)
      and is_within(terms.limit, replay.ranges.size)
  }

  wanted.sort_by(it => (-it.priority, it.missing_count * it.packet_size))
  var replays = List<Replay>(), left = terms.budget
  spec in_order = wanted
  for at, next in take wanted {
    invariant identical(replays.map(replay => replay.wanted), in_order[..at])

    (ranges, cost) = state.observations.read(
      next.name,
      it => choose_within_limit(
        it.missing, next.booked, next.packet_size, terms.overhead, terms.limit, left,
      ),
    ) else panic("only a stored observation is wanted")
    replays.push(Replay { wanted: next, ranges, cost })
    left -= cost
  }

  replays
}

pub spec fn missing_from(state: State, name: Name) -> BitSet {
  state.observations.row(name)?.missing else BitSet.new()
}

// **The budget.** The ranges fit in it, with the overhead of each.
pub spec fn fits_budget(replays: [Replay], overhead: Int, budget: Int) -> Bool {
  replays.sum(replay => replay.cost) <= budget and every replay in replays {
    replay.cost == cost_of(replay.ranges, replay.wanted.packet_size, overhead)
  }
}

// **Priority.** The observations are in order, and each leaves only what it can't use.
pub spec fn respects_priority(state: State, replays: [Replay], terms: Terms) -> Bool {
  (every i in 1..replays.size { replays[i - 1].wanted.priority >= replays[i].wanted.priority })
    and every i, replay in replays {
      has_no_use_for(
        terms.budget - replays[..i + 1].sum(earlier => earlier.cost),
        replay.ranges,
        missing_from(state, replay.wanted.name),
        replay.wanted.booked,
        replay.wanted.packet_size,
        terms.overhead,
        terms.limit,
      )
    }
}

// **No waste.** The ranges are in order and don't overlap, and each begins and ends with a missing
// packet.
pub spec fn asks_for_holes(ranges: [Range], missing: BitSet) -> Bool {
  (every range in ranges {
    range.first < range.end and missing.has(range.first) and missing.has(range.end - 1)
  }) and every i in 1..ranges.size { ranges[i - 1].end <= ranges[i].first }
}

// **No packet is asked for twice.** None of the ranges includes a booked packet.
pub spec fn avoids(ranges: [Range], booked: [Range]) -> Bool {
  every range in ranges { not overlaps(booked, range.first, range.end) }
}

// **The limit.** One observation may have that many ranges in a list.
pub spec fn is_within(limit: RangeLimit?, count: Int) -> Bool {
  if limit is some(most) { count <= most } else { true }
}

// Whether each range has a packet, and they're in order of their first packets.
pub spec fn is_in_order(ranges: [Range]) -> Bool {
  every later, range in ranges {
    range.first < range.end and every earlier in 0..later { ranges[earlier].first <= range.first }
  }
}

spec fn overlaps(ranges: [Range], first: Int, end: Int) -> Bool {
  any range in ranges { range.first < end and first < range.end }
}

spec fn cost_of(ranges: [Range], packet_size: Int, overhead: Int) -> Int {
  ranges.sum(range => overhead + (range.end - range.first) * packet_size)
}

spec fn covers(ranges: [Range], number: Int) -> Bool {
  any range in ranges { range.first <= number < range.end }
}

spec fn end_of(ranges: [Range]) -> Int { ranges.last()?.end else 0 }

// Whether each unbooked hole that's left out comes after all of the ranges, and would take more
// than `room`, both in a range of its own and by making the last range longer, where each is
// allowed.
spec fn has_no_use_for(
  room: Int,
  ranges: [Range],
  missing: BitSet,
  booked: [Range],
  packet_size: Int,
  overhead: Int,
  limit: RangeLimit?,
) -> Bool {
  every n: Size {
    if missing.has(n) and not covers(booked, n) and not covers(ranges, n) {
      n >= end_of(ranges)
        and (not is_within(limit, ranges.size + 1) or room < overhead + packet_size)
        and (ranges.is_empty()
          or overlaps(booked, end_of(ranges), n)
          or room < (n + 1 - end_of(ranges)) * packet_size)
    }
  }
}

// Returns ranges for as many of an observation's unbooked holes as the budget and the limit allow,
// from the first on, and what they cost. If there'd be too many ranges, some are joined. Stopping
// at the limit would give away room that this observation could use.
fn choose_within_limit(
  missing: BitSet,
  booked: [Range],
  packet_size: PacketSize,
  overhead: Size,
  limit: RangeLimit?,
  budget: Size,
) -> (List<Range>, Size) {
  proved require is_in_order(booked)
  claim result.1 == cost_of(result.0, packet_size, overhead) and result.1 <= budget
  claim asks_for_holes(result.0, missing) and avoids(result.0, booked)
  claim is_within(limit, result.0.size)
  claim has_no_use_for(budget - result.1, result.0, missing, booked, packet_size, overhead, limit)

  // Ranges that are already within the limit are left as they are.
  spec unlimited = choose_ranges(missing, booked, packet_size, overhead, budget)
  claim if is_within(limit, unlimited.0.size) { result == unlimited }

  (ranges, cost) = choose_ranges(missing, booked, packet_size, overhead, budget)
  if limit is some(most) and ranges.size > most {
    joins = choose_joins(ranges, booked, packet_size, overhead, most, budget)
    return choose_ranges(missing, booked, packet_size, overhead, budget, limit, joins)
  }

  (ranges, cost)
}

// The packets between two ranges. `end` is the first packet of the later one.
data Gap { width: Int, end: Size }

fn is_joined_before(one: Gap, other: Gap) -> Bool {
  (one.width, -one.end) < (other.width, -other.end)
}

// Chooses which ranges to join to the one before, so that the list gets as far as it can within the
// limit and the budget. Returns their first packets.
fn choose_joins(
  ranges: [Range],
  booked: [Range],
  packet_size: PacketSize,
  overhead: Size,
  limit: RangeLimit,
  budget: Size,
) -> BitSet {
  var joins = BitSet.new(), gaps = Heap<Gap>(), spent = 0
  for at, range in ranges {
    if at > 0 and not is_booked_between(booked, ranges[at - 1], range) {
      gaps.push(Gap { width: range.first - ranges[at - 1].end, end: range.first }, is_joined_before)
    }

    spent += overhead
    if at >= limit {
      // A join is only worth making if there's still room for this range's first packet.
      narrowest = gaps.pop(is_joined_before) else break
      spent += narrowest.width * packet_size - overhead
      if spent + packet_size > budget { break }
      joins.add(narrowest.end)
    }

    spent += (range.end - range.first) * packet_size
  }

  joins
}

fn is_booked_between(booked: [Range], earlier: Range, later: Range) -> Bool {
  at = booked.partition_point(range => range.first < earlier.end)
  booked.get(at) is some(next) and next.first < later.first
}

// Asks for an observation's unbooked holes in order, until the next is out of reach. A hole shares
// the range before it if none of the packets between them is booked, and either playing those again
// costs no more than the overhead of another, the limit allows no other, or it's among `joins`.
// The claims hold whatever `joins` is.
fn choose_ranges(
  missing: BitSet,
  booked: [Range],
  packet_size: PacketSize,
  overhead: Size,
  budget: Size,
  limit: RangeLimit? = none,
  joins: BitSet = BitSet.new(),
) -> (List<Range>, Size) {
  proved require is_in_order(booked)
  claim result.1 == cost_of(result.0, packet_size, overhead) and result.1 <= budget
  claim asks_for_holes(result.0, missing) and avoids(result.0, booked)
  claim is_within(limit, result.0.size)
  claim has_no_use_for(budget - result.1, result.0, missing, booked, packet_size, overhead, limit)

  var ranges = List<Range>(), spent: Size = 0, end: Size = 0
  var from: Size = 0, passed: Size = 0, may_extend = false
  while missing.first_from(from) is some(number) {
    // Each packet is paid for as it's added, and each hole before `from` is asked for or booked.
    invariant spent == cost_of(ranges, packet_size, overhead) and spent <= budget
    invariant end == end_of(ranges) and asks_for_holes(ranges, missing)
    invariant is_within(limit, ranges.size)
    invariant every n in 0..end {
      if missing.has(n) { covers(ranges, n) or covers(booked, n) }
    }

    // The booked ranges that have been passed are behind `from`, and the others are ahead of `end`.
    invariant end <= from and passed <= booked.size and avoids(ranges, booked)
    invariant every i in 0..passed { booked[i].end <= from }
    invariant every i in passed..booked.size { end <= booked[i].first }
    invariant every n in end..from {
      if missing.has(n) { covers(booked, n) }
    }

    invariant if may_extend {
      from == end and not ranges.is_empty()
    } else {
      ranges.is_empty() or overlaps(booked, end, from)
    }

    if booked.get(passed) is some(next) and next.first <= number {
      from = max(number, next.end)
      passed += 1
      may_extend = false
      continue
    }

    may_begin = ranges.size != limit
    if not may_begin and not may_extend { break }

    to_extend = (number + 1 - end) * packet_size
    to_begin = overhead + packet_size
    is_join = joins.has(number) and to_extend <= budget - spent
    extends = may_extend and (to_extend <= to_begin or not may_begin or is_join)
    price = if extends { to_extend } else { to_begin }
    if price > budget - spent { break }

    spent += price
    end = number + 1
    from = end
    may_extend = true
    if extends {
      ranges[ranges.size - 1].end = end
    } else {
      ranges.push(Range { first: number, end })
    }
  }

  (ranges, spent)
}
