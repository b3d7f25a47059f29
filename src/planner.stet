// Chooses which ranges of packets to ask for in the next contact. All sizes are in bytes.
import bitset { BitSet }
import ./observations { Name, Observation }
import ./replays { Range, RangeLimit, Replay, Terms, Wanted, is_in_order }
import ./state { State }

// ## Sharing the budget

pub fn plan_contact(state: State, terms: Terms) -> List<Replay> {
  // **The replay list** is made from each observation that has a hole and isn't held, once, as it's
  // stored.
  claim every replay in result { is_as_stored(replay.wanted, state) }
  claim result.all_distinct(replay => replay.wanted.name)
  claim every name: Name {
    if needs_replay(state, name) {
      any replay in result { replay.wanted.name == name }
    }
  }

  claim fits_budget(result, terms.overhead, terms.budget)
  claim respects_priority(state, result, terms)
  claim every replay in result { is_within(terms.limit, replay.ranges.size) }
  claim every replay in result {
    state.observations.row(replay.wanted.name) is some(it)
      and asks_for_holes(replay.ranges, it.missing)
      and every range in replay.ranges { range.end <= it.entry.packets }
  }

  // No packet that's on Earth is taken for a hole just because it hasn't been counted yet.
  claim every replay in result { state.has_counted_archive(replay.wanted.name) }

  // A booked packet is never asked for.
  claim every replay in result { state.contacts.are_free(replay.wanted.name, replay.ranges) }

  // A held observation is never asked for.
  claim every replay in result {
    state.observations.row(replay.wanted.name) is some(it) and it.oversize is none
  }

  share_budget(state, all_wanted(state), terms)
}

fn all_wanted(state: State) -> List<Wanted> {
  claim every wanted in result { is_as_stored(wanted, state) }
  claim result.all_distinct(wanted => wanted.name)
  claim every name: Name {
    if needs_replay(state, name) {
      any wanted in result { wanted.name == name }
    }
  }

  var found = List<Wanted>()
  for row in state.observations.all() {
    invariant every wanted in found {
      is_as_stored(wanted, state) and _rest.rows_left().get(wanted.name) is none
    }

    invariant every name: Name {
      if needs_replay(state, name) and _rest.rows_left().get(name) is none {
        any wanted in found { wanted.name == name }
      }
    }

    if wanted_from(state, row.key(), row.value()) is some(wanted) { found.push(wanted) }
  }

  found
}

fn wanted_from(state: State, name: Name, observation: Observation) -> Wanted? {
  if observation.is_merging() or observation.missing.first_from(0) is none { return none }
  if observation.is_held() { return none }
  booked = state.contacts.booked_ranges(name)
  Wanted {
    name,
    priority: observation.priority,
    packet_size: observation.entry.packet_size,
    missing_count: count_unbooked(observation.missing, booked),
    booked,
  }
}

fn count_unbooked(missing: BitSet, booked: [Range]) -> Size {
  missing.count() - booked.sum(range => missing.count_in(range.first, range.end))
}

// Shares the budget among the observations, most important first. Among equals, the one with the
// fewest bytes missing goes first, since it frees recorder space soonest.
fn share_budget(state: State, take wanted: List<Wanted>, terms: Terms) -> List<Replay> {
  proved require every it in wanted { is_in_order(it.booked) }
  claim is_permutation(result.map(replay => replay.wanted), old wanted)
  claim fits_budget(result, terms.overhead, terms.budget)
  claim respects_priority(state, result, terms)
  claim every replay in result {
    asks_for_holes(replay.ranges, missing_from(state, replay.wanted.name))
      and avoids(replay.ranges, replay.wanted.booked)
      and is_within(terms.limit, replay.ranges.size)
  }

  wanted.sort_by(it => (-it.priority, it.missing_count * it.packet_size))
  var replays = List<Replay>(), left = terms.budget
  spec in_order = wanted
  for at, next in take wanted {
    invariant identical(replays.map(replay => replay.wanted), in_order[..at])

    (ranges, cost) = state.observations.read(
      next.name,
      it => choose_within_limit(it.missing, next, Terms { ..terms, budget: left }),
    ) else panic("only a stored observation is wanted")
    replays.push(Replay { wanted: next, ranges, cost })
    left -= cost
  }

  replays
}

// ## One observation's ranges

// Returns ranges for as many of an observation's unbooked holes as the budget and the limit allow,
// from the first on, and what they cost. If there'd be too many ranges, some are joined. Stopping
// at the limit would give away room that this observation could use.
fn choose_within_limit(missing: BitSet, wanted: Wanted, terms: Terms) -> (List<Range>, Size) {
  proved require is_in_order(wanted.booked)
  claim result.1 == cost_of(result.0, wanted.packet_size, terms.overhead)
    and result.1 <= terms.budget
  claim asks_for_holes(result.0, missing) and avoids(result.0, wanted.booked)
  claim is_within(terms.limit, result.0.size)
  claim has_no_use_for(terms.budget - result.1, result.0, missing, wanted, terms)

  // Ranges that are already within the limit are left as they are.
  spec unlimited = choose_ranges(missing, wanted, Terms { ..terms, limit: none })
  claim if is_within(terms.limit, unlimited.0.size) { result == unlimited }

  (ranges, cost) = choose_ranges(missing, wanted, Terms { ..terms, limit: none })
  if terms.limit is some(most) and ranges.size > most {
    return choose_ranges(missing, wanted, terms, joins: choose_joins(ranges, wanted, terms, most))
  }

  (ranges, cost)
}

// The packets between two ranges. `end` is the first packet of the later one.
data Gap { width: Int, end: Size }

fn is_joined_before(one: Gap, other: Gap) -> Bool {
  (one.width, -one.end) < (other.width, -other.end)
}

// Chooses which ranges to join to the one before, so that the list gets as far as it can within the
// limit and the budget. Returns their first packets.
fn choose_joins(ranges: [Range], wanted: Wanted, terms: Terms, limit: RangeLimit) -> BitSet {
  Wanted { booked, packet_size, .. } = wanted
  Terms { budget, overhead, .. } = terms
  var joins = BitSet.new(), gaps = Heap<Gap>(), spent = 0
  for at, range in ranges {
    if at > 0 and not is_booked_between(booked, ranges[at - 1], range) {
      gaps.push(Gap { width: range.first - ranges[at - 1].end, end: range.first }, is_joined_before)
    }

    spent += overhead
    if at >= limit {
      // A join is only worth making if there's still room for this range's first packet.
      narrowest = gaps.pop(is_joined_before) else break
      spent += narrowest.width * packet_size - overhead
      if spent + packet_size > budget { break }
      joins.add(narrowest.end)
    }

    spent += (range.end - range.first) * packet_size
  }

  joins
}

fn is_booked_between(booked: [Range], earlier: Range, later: Range) -> Bool {
  at = booked.partition_point(range => range.first < earlier.end)
  booked.get(at) is some(next) and next.first < later.first
}

// Asks for an observation's unbooked holes in order, until the next is out of reach. A hole shares
// the range before it if none of the packets between them is booked, and either playing those again
// costs no more than the overhead of another, the limit allows no other, or it's among `joins`.
// The claims hold whatever `joins` is.
fn choose_ranges(
  missing: BitSet,
  wanted: Wanted,
  terms: Terms,
  joins: BitSet = BitSet.new(),
) -> (List<Range>, Size) {
  proved require is_in_order(wanted.booked)
  claim result.1 == cost_of(result.0, wanted.packet_size, terms.overhead)
    and result.1 <= terms.budget
  claim asks_for_holes(result.0, missing) and avoids(result.0, wanted.booked)
  claim is_within(terms.limit, result.0.size)
  claim has_no_use_for(terms.budget - result.1, result.0, missing, wanted, terms)

  Wanted { booked, packet_size, .. } = wanted
  Terms { budget, overhead, limit } = terms
  var ranges = List<Range>(), spent: Size = 0, end: Size = 0
  var from: Size = 0, passed: Size = 0, may_extend = false
  while missing.first_from(from) is some(number) {
    // Each packet is paid for as it's added, and each hole before `from` is asked for or booked.
    invariant spent == cost_of(ranges, packet_size, overhead) and spent <= budget
    invariant end == end_of(ranges) and asks_for_holes(ranges, missing)
    invariant is_within(limit, ranges.size)
    invariant every n in 0..end {
      if missing.has(n) { covers(ranges, n) or covers(booked, n) }
    }

    // The booked ranges that have been passed are behind `from`, and the others are ahead of `end`.
    invariant end <= from and passed <= booked.size and avoids(ranges, booked)
    invariant every i in 0..passed { booked[i].end <= from }
    invariant every i in passed..booked.size { end <= booked[i].first }
    invariant every n in end..from {
      if missing.has(n) { covers(booked, n) }
    }

    invariant if may_extend {
      from == end and not ranges.is_empty()
    } else {
      ranges.is_empty() or overlaps(booked, end, from)
    }

    if booked.get(passed) is some(next) and next.first <= number {
      from = max(number, next.end)
      passed += 1
      may_extend = false
      continue
    }

    may_begin = ranges.size != limit
    if not may_begin and not may_extend { break }

    to_extend = (number + 1 - end) * packet_size
    to_begin = overhead + packet_size
    is_join = joins.has(number) and to_extend <= budget - spent
    extends = may_extend and (to_extend <= to_begin or not may_begin or is_join)
    price = if extends { to_extend } else { to_begin }
    if price > budget - spent { break }

    spent += price
    end = number + 1
    from = end
    may_extend = true
    if extends {
      ranges[ranges.size - 1].end = end
    } else {
      ranges.push(Range { first: number, end })
    }
  }

  (ranges, spent)
}

// ## What's proved

// An observation's holes aren't known until its merge is done. PLAN waits for the merges that had
// begun, so it only leaves out an entry that was added while it waited.
spec fn needs_replay(state: State, name: Name) -> Bool {
  state.observations.row(name) is some(it)
    and it.merge is :done
    and it.oversize is none
    and it.missing.first_from(0) is not none
}

spec fn is_as_stored(wanted: Wanted, state: State) -> Bool {
  state.observations.row(wanted.name) is some(it)
    and it.merge is :done
    and it.oversize is none
    and wanted.priority == it.priority
    and wanted.packet_size == it.entry.packet_size
    and wanted.missing_count == count_unbooked(it.missing, wanted.booked)
    and state.contacts.are_ranges_of(wanted.name, wanted.booked)
}

spec fn missing_from(state: State, name: Name) -> BitSet {
  state.observations.row(name)?.missing else BitSet.new()
}

// **The budget.** The ranges fit in it, with the overhead of each.
spec fn fits_budget(replays: [Replay], overhead: Int, budget: Int) -> Bool {
  replays.sum(replay => replay.cost) <= budget and every replay in replays {
    replay.cost == cost_of(replay.ranges, replay.wanted.packet_size, overhead)
  }
}

// **Priority.** The observations are in order, and each leaves only what it can't use.
spec fn respects_priority(state: State, replays: [Replay], terms: Terms) -> Bool {
  (every i in 1..replays.size { replays[i - 1].wanted.priority >= replays[i].wanted.priority })
    and every i, replay in replays {
      has_no_use_for(
        terms.budget - replays[..i + 1].sum(earlier => earlier.cost),
        replay.ranges,
        missing_from(state, replay.wanted.name),
        replay.wanted,
        terms,
      )
    }
}

// **No waste.** The ranges are in order and don't overlap, and each begins and ends with a missing
// packet.
spec fn asks_for_holes(ranges: [Range], missing: BitSet) -> Bool {
  (every range in ranges {
    range.first < range.end and missing.has(range.first) and missing.has(range.end - 1)
  }) and every i in 1..ranges.size { ranges[i - 1].end <= ranges[i].first }
}

// **No packet is asked for twice.** None of the ranges includes a booked packet.
spec fn avoids(ranges: [Range], booked: [Range]) -> Bool {
  every range in ranges { not overlaps(booked, range.first, range.end) }
}

// **The limit.** One observation may have that many ranges in a list.
spec fn is_within(limit: RangeLimit?, count: Int) -> Bool {
  if limit is some(most) { count <= most } else { true }
}

spec fn overlaps(ranges: [Range], first: Int, end: Int) -> Bool {
  any range in ranges { range.first < end and first < range.end }
}

spec fn cost_of(ranges: [Range], packet_size: Int, overhead: Int) -> Int {
  ranges.sum(range => overhead + (range.end - range.first) * packet_size)
}

spec fn covers(ranges: [Range], number: Int) -> Bool {
  any range in ranges { range.first <= number < range.end }
}

spec fn end_of(ranges: [Range]) -> Int { ranges.last()?.end else 0 }

// Whether each unbooked hole that's left out comes after all of the ranges, and would take more
// than `room`, both in a range of its own and by making the last range longer, where each is
// allowed.
spec fn has_no_use_for(
  room: Int,
  ranges: [Range],
  missing: BitSet,
  wanted: Wanted,
  terms: Terms,
) -> Bool {
  Wanted { booked, packet_size, .. } = wanted
  Terms { overhead, limit, .. } = terms
  every n: Size {
    if missing.has(n) and not covers(booked, n) and not covers(ranges, n) {
      n >= end_of(ranges)
        and (not is_within(limit, ranges.size + 1) or room < overhead + packet_size)
        and (ranges.is_empty()
          or overlaps(booked, end_of(ranges), n)
          or room < (n + 1 - end_of(ranges)) * packet_size)
    }
  }
}
