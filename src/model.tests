// Runs generated requests on the accounting and on a plain model, which knows which packet was
// really sent and so never has to work that out from a counter.
import codec
import sha256
import ./commands
import ./damage { Health }
import ./packets { Stamp }
import ./playbacks { Arrival }
import ./protocol
import ./queries
import ./samples { decoded, padding_to, stamped }
import ./state { State }

// a and b cross a wrap, and c has the same counters in two wraps. d is another instrument's, from
// the same time.
table Recording | instrument: Int | packets: Int | size: Int | counter: Int | start: Int
    | priority: Int {
  a | 1 | 2      | 100 | 16_383 | 0 | 5
  b | 1 | 3      | 40  | 16_382 | 2 | 9
  c | 1 | 16_387 | 100 | 0      | 5 | 1
  d | 2 | 5      | 40  | 16_383 | 0 | 5
}

// What was sent as one of a recording's packets, from the smallest to the largest.
type Version = real | rival | late | oversized

type Pick = Int where 0 <= it < 6
type Priority = Int where 4 <= it <= 6
type Budget = Int where 0 <= it <= 2_000
type Overhead = Int where 0 <= it <= 250
type Limit = Int where 1 <= it <= 3
type Day = mon | tue | wed

type Step =
  | catalog(Recording)
  | withdraw(Recording)
  | deliver(Recording, Pick, Version)
  | deliver_first_five(Recording)
  | trust(Recording)
  | choose(Recording, Pick, Version)
  | retry(Recording)
  | erased(Recording)
  | set_priority(Recording, Priority)
  | book(Day, Budget, Overhead, Limit?)
  | close(Day)

fn Recording.catalog_line(self) -> Text {
  sizes = "packets={@packets} size={@size} counter={@counter}"
  times = "start={@start} end={@start + @packets - 1} wraps={@start + 16_384 - @counter}"
  "CATALOG {@name} priority={@priority} instrument={@instrument} {sizes} {times}"
}

// The picks of a long recording are the first three packets of each wrap.
fn Recording.number_for(self, pick: Pick) -> Int {
  if @packets > 16_384 { pick % 3 + pick / 3 * 16_384 } else { pick % @packets }
}

fn Recording.stamp(self, number: Int, version: Version) -> Stamp {
  ticks = if version == :late { min(number + 2, @packets - 1) } else { number }
  Stamp { instrument: @instrument, time: @start + ticks, counter: (@counter + number) % 16_384 }
}

// The catalog gives the times of the first packet and of the one at the wrap.
fn Recording.fits(self, number: Int, version: Version) -> Bool {
  is_listed = number == 0 or number == 16_384 - @counter
  is_on_time = @stamp(number, version) == @stamp(number, :real)
  version != :oversized and (is_on_time or not is_listed)
}

fn Recording.packet(self, number: Int, version: Version) -> List<u8> {
  data = match version {
    :real => "{@name} {number}"
    :rival => "{@name} {number} again"
    :late => "{@name} {number} much later"
    :oversized => "x".repeat(@size - 15)
  }

  packets.encode(@stamp(number, version), data)
}

fn Recording.digest(self, number: Int, version: Version) -> Text {
  codec.hex(sha256.sha256(@packet(number, version)))
}

// ## The model

// What's known of a recording that's in the catalog.
type Account {
  recording: Recording,
  priority: Int,
  counted: Map<Int, Version> = Map(),
  disputed: Set<Int> = Set(),
  retried: Set<Int> = Set(),
  has_misfit: Bool = false,
  is_held: Bool = false,
  is_erased: Bool = false,
}

data Asked { recording: Recording, first: Int, end: Int }
data Contact { budget: Int, overhead: Int, limit: Limit?, ranges: List<Asked> }

type Model {
  accounts: Map<Recording, Account> = Map(),
  contacts: Map<Day, Contact> = Map(),
  sent: Set<(Recording, Int, Version)> = Set(),
}

// An oversized version has the real one's time and counter.
fn Account.is_held_by(self, number: Int, version: Version) -> Bool {
  version == :oversized and not @counted.has(number)
}

fn Account.count(edit self, number: Int, version: Version) -> Arrival {
  if @is_held_by(number, version) { @is_held = true }
  if not @recording.fits(number, version) {
    @has_misfit = true
    return :disputed
  }

  if @counted.has(number) {
    @disputed.add(number)
    return :disputed
  }

  @counted[number] = version
  clashes = @clashes_with(number)
  was_retried = @retried.swap_remove(number)
  if clashes.is_empty() and not was_retried { return :new }
  @disputed.extend(clashes + [number])
  :disputed
}

fn Account.clashes_with(self, number: Int) -> List<Int> {
  @counted.keys().filter(
    other => (other - number).abs() == 1
      and @time_of(min(number, other)) > @time_of(max(number, other))
  )
}

fn Account.time_of(self, number: Int) -> Int { @recording.stamp(number, @counted[number]).time }

fn Model.deliver(edit self, recording: Recording, number: Int, version: Version) -> Arrival {
  is_new = @sent.add((recording, number, version))
  edit account = @accounts.get(recording) else return if is_new { :unmatched } else { :duplicate }
  fills_hole = recording.fits(number, version) and not account.counted.has(number)
  holds = account.is_held_by(number, version)
  if is_new or fills_hole or holds { account.count(number, version) } else { :duplicate }
}

fn Model.catalog(edit self, recording: Recording) {
  if @accounts.has(recording) { return }
  var account = Account { recording, priority: recording.priority }
  in_order = @sent.keys().sorted_by(((it, n, version)) => (it.stamp(n, version), Int(version)))
  for (from, number, version) in in_order {
    if from == recording { _ = account.count(number, version) }
  }

  @accounts[recording] = account
}

// Returns the reply to a command about one recording.
fn Model.command(edit self, recording: Recording, apply: fn(edit Account) -> Text) -> Text {
  edit account = @accounts.get(recording) else return "ERR missing"
  apply(edit account)
}

fn Account.trust(edit self) -> Text {
  @has_misfit = false
  @is_held = false
  "OK"
}

fn Account.choose(edit self, number: Int, version: Version) -> Text {
  was_counted = @counted.get(number) == version
  if not @disputed.has(number) {
    return if was_counted { "OK" } else { "ERR undisputed" }
  }

  @counted[number] = version
  @disputed.swap_remove(number)
  if not was_counted { @disputed.extend(@clashes_with(number)) }
  "OK"
}

fn Account.retry(edit self) -> Text {
  if @is_erased { return "ERR erased" }
  for number in @disputed { _ = @counted.swap_remove(number) }
  @retried.add_all(@disputed)
  @disputed = Set()
  "OK"
}

fn Account.erase(edit self) -> Text {
  if @status() is not "erasable" | "erased" { return "ERR unsafe" }
  @is_erased = true
  "OK"
}

// ## The model's replies

fn listing(lines: [Text], summary: Str = "") -> Text {
  "OK {lines.size}{summary}{lines.map(line => "\n{line}").join("")}"
}

fn Account.missing(self) -> Int { @recording.packets - @counted.size }

fn Account.status(self) -> Text {
  if @is_erased { return "erased" }
  if @has_misfit or not @disputed.is_empty() { return "disputed" }
  if @missing() > 0 { "incomplete" } else { "erasable" }
}

fn Account.description(self) -> Text {
  counts = "packets={@recording.packets} missing={@missing()}"
  "{@recording.name} {@status()} priority={@priority} {counts}"
}

// Joins numbers that have at most `max_gap` others between them, none of which is booked. Returns
// each first number and end.
fn joined(numbers: [Int], max_gap: Int, booked: [Int] = []) -> List<(Int, Int)> {
  var ranges = List<(Int, Int)>()
  for number in numbers {
    if ranges.last() is some((first, end))
        and number - end <= max_gap
        and not booked.any(n => end <= n < number) {
      ranges[ranges.size - 1] = (first, number + 1)
    } else {
      ranges.push((number, number + 1))
    }
  }

  ranges
}

fn Account.holes(self, bookings: [(Asked, Day)]) -> Text {
  var lines = List<Text>(), first = 0
  for next in @counted.keys().sorted() + [@recording.packets] {
    if next > first { lines.push("missing {first} {next - first}") }
    first = next + 1
  }

  for (it, day) in bookings {
    lines.push("booked {it.first} {it.end - it.first} {day.name}")
  }

  for (from, end) in joined(@disputed.keys().sorted(), 0) {
    lines.push("disputed {from} {end - from}")
  }

  if @has_misfit { lines.push("misfit") }
  if @is_held { lines.push("oversize {@recording.size + 1}") }
  listing(lines)
}

fn Account.fetched(self, first: Int) -> Text {
  numbers = @counted.keys().sorted().filter(number => number >= first)
  listing(numbers.map(n => "{n} {codec.base64(@recording.packet(n, @counted[n]))}"))
}

fn Model.has_version(self, recording: Recording, number: Int, version: Version) -> Bool {
  @sent.has((recording, number, version)) and recording.fits(number, version)
}

fn Model.versions(self, account: Account, number: Int) -> Text {
  it = account.recording
  lines = Version.all.filter(version => @has_version(it, number, version)).map(version => {
    label = if account.counted.get(number) == version { "counted" } else { "other" }
    "{it.digest(number, version)} {label} {codec.base64(it.packet(number, version))}"
  })

  listing(lines.sorted())
}

// Joins two ranges at a time, across the last of the narrowest gaps that have no booked packet.
// Returns none if that still leaves too many.
fn limited(take ranges: List<(Int, Int)>, limit: Limit?, booked: [Int]) -> List<(Int, Int)>? {
  while limit is some(most) and ranges.size > most {
    at = try List
      .filled_by(ranges.size - 1, i => i)
      .filter(i => not booked.any(n => ranges[i].1 <= n < ranges[i + 1].0))
      .min_by(i => (ranges[i + 1].0 - ranges[i].1, -i))
    ranges[at] = (ranges[at].0, ranges[at + 1].1)
    _ = ranges.remove(at + 1)
  }

  ranges
}

// Tries one more missing packet at a time, and prices the whole request afresh.
fn Account.replay(self, booked: [Int], overhead: Int, budget: Int, limit: Limit?) -> List<Asked> {
  var numbers = List<Int>(), best = List<Asked>()
  for number in 0..@recording.packets {
    if @counted.has(number) or booked.has(number) { continue }
    numbers.push(number)
    spans = limited(joined(numbers, overhead / @recording.size, booked), limit, booked) else break
    ranges = spans.map(((first, end)) => Asked { recording: @recording, first, end })
    if cost_of(ranges, overhead) > budget { break }
    best = ranges
  }

  best
}

fn Asked.numbers(self) -> List<Int> { List.filled_by(@end - @first, i => @first + i) }

fn cost_of(ranges: [Asked], overhead: Int) -> Int {
  ranges.sum(it => overhead + (it.end - it.first) * it.recording.size)
}

fn replay_list(ranges: [Asked], overhead: Int, notes: Str = "") -> Text {
  lines = ranges.map(it => "{it.recording.name} {it.first} {it.end - it.first}")
  listing(lines, " cost={cost_of(ranges, overhead)}{notes}")
}

fn Model.by_name(self) -> List<Account> { @accounts.values().sorted_by(it => Int(it.recording)) }

fn Model.choose_ranges(self, overhead: Int, budget: Int, limit: Limit?) -> List<Asked> {
  in_order = @by_name()
    .sorted_by(it => (-it.priority, (it.missing() - @booked_holes(it)) * it.recording.size))
  var ranges = List<Asked>()
  for account in in_order {
    if account.is_held { continue }
    left = budget - cost_of(ranges, overhead)
    ranges += account.replay(@booked(account.recording), overhead, left, limit)
  }

  ranges
}

fn Model.plan(self, overhead: Int, budget: Int, limit: Limit?) -> Text {
  held = @accounts.count((_, account) => account.is_held)
  booked = @by_name().sum(account => @booked_holes(account))
  var notes = ""
  if held > 0 { notes.add(" held={held}") }
  if booked > 0 { notes.add(" booked={booked}") }
  replay_list(@choose_ranges(overhead, budget, limit), overhead, notes)
}

// ## The model's contacts

fn Model.bookings(self, recording: Recording) -> List<(Asked, Day)> {
  all = @contacts.keys().flat_map(day => @contacts[day].ranges.map(it => (it, day)))
  all.filter(((it, _)) => it.recording == recording).sorted_by(((it, _)) => it.first)
}

fn Model.booked(self, recording: Recording) -> List<Int> {
  @bookings(recording).flat_map(((it, _)) => it.numbers())
}

fn Model.booked_holes(self, account: Account) -> Int {
  @booked(account.recording).count(number => not account.counted.has(number))
}

fn Model.book(edit self, day: Day, budget: Int, overhead: Int, limit: Limit?) -> Text {
  if @contacts.get(day) is some(it) {
    return if it.budget == budget and it.overhead == overhead and it.limit == limit {
      @contact(day)
    } else {
      "ERR exists"
    }
  }

  reply = @plan(overhead, budget, limit)
  @contacts[day] = Contact {
    budget,
    overhead,
    limit,
    ranges: @choose_ranges(overhead, budget, limit),
  }

  reply
}

fn Model.contact(self, day: Day) -> Text {
  it = @contacts.get(day) else return "ERR missing"
  replay_list(it.ranges, it.overhead)
}

fn Model.contact_line(self, day: Day) -> Text? {
  Contact { ranges, overhead, .. } = try @contacts.get(day)
  asked = ranges.sum(it => it.numbers().size)
  missing = ranges.sum(it => it.numbers().count(n => not @accounts[it.recording].counted.has(n)))
  "{day.name} ranges={ranges.size} cost={cost_of(ranges, overhead)} asked={asked} missing={missing}"
}

fn Model.close(edit self, day: Day) -> Text {
  line = @contact_line(day) else return "ERR missing"
  _ = @contacts.swap_remove(day)
  "OK {line}"
}

// ## Comparing them

fn ask(edit state: State, line: Str, health: Health = :sound) -> Text {
  {
    match protocol.parse(line) {
      :query(query) => return queries.run(state, query, health)
      :command(command) => commands.run(edit state, command)
      :catalog(name, priority, entry) => {
        state.add_observation(name, priority, entry)
        while not state.merge_step(name, 2) {}
      }
      :trust_version(name, number, digest) => {
        id = state.find_version(name, number, digest)
        _ = commands.choose_version(edit state, name, number, id)
      }
      :erased(name) => commands.record_erasure(edit state, name, health)
      :book(contact, terms) => return commands.book(edit state, contact, terms)
      :close(contact) => return commands.close(edit state, contact)
    }

    "OK"
  } catch reason {
    "ERR {reason.name}"
  }
}

fn limit_word(limit: Limit?) -> Text {
  if limit is some(most) { " ranges={most}" } else { "" }
}

fn deliver(edit state: State, edit model: Model, it: Recording, number: Int, version: Version) {
  expect state.receive(decoded(it.packet(number, version))) == model.deliver(it, number, version)
}

fn take_step(edit state: State, edit model: Model, step: Step) {
  match step {
    :catalog(it) => {
      expect ask(edit state, it.catalog_line()) == "OK"
      model.catalog(it)
    }
    :withdraw(it) => {
      expect ask(edit state, "WITHDRAW {it.name}") == model.command(it, _ => "OK")
      _ = model.accounts.swap_remove(it)
      for day in Day.all {
        if edit model.contacts.get(day) is some(contact) {
          contact.ranges.retain(asked => asked.recording != it)
        }
      }
    }
    :deliver(it, pick, version) => deliver(edit state, edit model, it, it.number_for(pick), version)
    :deliver_first_five(it) => for number in 0..min(5, it.packets) {
      deliver(edit state, edit model, it, number, :real)
    }
    :trust(it) => {
      expect ask(edit state, "TRUST {it.name}") == model.command(it, account => account.trust())
    }
    :choose(it, pick, version) => {
      number = it.number_for(pick)
      is_listed = model.has_version(it, number, version)
      expected = model.command(it, account => if is_listed {
        account.choose(number, version)
      } else {
        "ERR version"
      })

      request = "TRUST {it.name} packet={number} version={it.digest(number, version)}"
      expect ask(edit state, request) == expected
    }
    :retry(it) => {
      expect ask(edit state, "RETRY {it.name}") == model.command(it, account => account.retry())
    }
    :erased(it) => {
      expect ask(edit state, "ERASED {it.name}") == model.command(it, account => account.erase())
    }
    :set_priority(it, priority) => {
      expected = model.command(it, account => {
        account.priority = priority
        "OK"
      })

      expect ask(edit state, "SET {it.name} priority={priority}") == expected
    }
    :book(day, budget, overhead, limit) => {
      request = "BOOK {day.name} budget={budget} overhead={overhead}{limit_word(limit)}"
      expect ask(edit state, request) == model.book(day, budget, overhead, limit)
    }
    :close(day) => {
      expect ask(edit state, "CLOSE {day.name}") == model.close(day)
    }
  }
}

fn compare_queries(edit state: State, model: Model, budget: Int, overhead: Int) {
  accounts = model.by_name()
  erasable = accounts.filter(it => it.status() == "erasable")
  expect ask(edit state, "LIST") == listing(accounts.map(it => it.description()))
  expect ask(edit state, "ERASABLE") == listing(erasable.map(it => "{it.recording.name}"))

  // Damage makes whatever was erasable unsafe.
  expect ask(edit state, "ERASABLE", :damaged) == "ERR down"
  expect ask(edit state, "LIST", :damaged)
    == listing(accounts.map(it => it.description().replace("erasable", "unsafe")))
  for it in accounts {
    expected = if it.status() == "erased" { "OK" } else { "ERR unsafe" }
    expect ask(edit state, "ERASED {it.recording.name}", :damaged) == expected
  }

  for price in [0, overhead] {
    expect ask(edit state, "PLAN budget={budget} overhead={price}")
      == model.plan(price, budget, none)
  }

  expect ask(edit state, "PLAN budget={budget} overhead=0 ranges=1") == model.plan(0, budget, 1)

  expect ask(edit state, "CONTACTS") == listing(Day.all.filter_map(day => model.contact_line(day)))
  for day in Day.all {
    expect ask(edit state, "CONTACT {day.name}") == model.contact(day)
  }

  for it in Recording.all {
    account = model.accounts.get(it) else {
      expect ask(edit state, "STATUS {it.name}") == "ERR missing"
      continue
    }

    expect ask(edit state, "STATUS {it.name}") == "OK {account.description()}"
    expect ask(edit state, "HOLES {it.name}") == account.holes(model.bookings(it))
    first = budget % 3
    expect ask(edit state, "FETCH {it.name} from={first}") == account.fetched(first)
    for pick in 0..min(6, it.packets) {
      number = it.number_for(pick)
      expect ask(edit state, "VERSIONS {it.name} packet={number}")
        == model.versions(account, number)
    }
  }
}

test "the accounting agrees with a plain model" (
  steps: List<Step>,
  budget: Budget,
  overhead: Budget,
) {
  var state = State.new(), model = Model {}
  for step in steps {
    take_step(edit state, edit model, step)
    compare_queries(edit state, model, budget, overhead)
  }
}

// Generated steps seldom stay on one recording for long, so this tries every short history of one.
test "every short history of a recording agrees with the model" {
  it = Recording.d
  steps: List<Step> = [
    :catalog(it),
    :withdraw(it),
    :deliver_first_five(it),
    :deliver(it, 1, :rival),
    :deliver(it, 2, :late),
    :deliver(it, 0, :oversized),
    :trust(it),
    :retry(it),
    :erased(it),
  ]

  var state = State.new(), model = Model {}
  take_step(edit state, edit model, :catalog(it))
  try_histories(state, model, steps, length: 4)
}

test "every short history of a dispute agrees with the model" {
  it = Recording.d
  opening: List<Step> = [
    :catalog(it),
    :deliver_first_five(it),
    :deliver(it, 2, :late),
    :deliver(it, 3, :rival),
  ]

  steps: List<Step> = [
    :deliver_first_five(it),
    :deliver(it, 2, :late),
    :deliver(it, 2, :rival),
    :choose(it, 2, :real),
    :choose(it, 2, :late),
    :choose(it, 3, :real),
    :choose(it, 3, :rival),
    :trust(it),
    :retry(it),
    :erased(it),
  ]

  var state = State.new(), model = Model {}
  for step in opening { take_step(edit state, edit model, step) }
  try_histories(state, model, steps, length: 4)
}

// a and d have the same priority, and one range can span d's disputed packet.
test "every short history of three contacts agrees with the model" {
  opening: List<Step> = [
    :catalog(:a),
    :catalog(:d),
    :deliver(:d, 1, :real),
    :deliver(:d, 1, :rival),
  ]
  steps: List<Step> = [
    :book(:mon, 170, 50, none),
    :book(:tue, 40, 0, none),
    :book(:wed, 400, 50, none),
    :close(:mon),
    :close(:tue),
    :deliver(:d, 2, :real),
    :deliver(:d, 0, :oversized),
    :retry(:d),
    :withdraw(:d),
    :catalog(:d),
  ]

  var state = State.new(), model = Model {}
  for step in opening { take_step(edit state, edit model, step) }
  try_histories(state, model, steps, length: 4)
}

// The other tests' recordings seldom have enough holes to reach a limit.
test "lists with limits agree with the model, however the holes are scattered" (
  has_arrived: [Bool; 30],
  bookings: List<(Day, Budget, Limit?)>,
  overhead: Overhead,
) {
  var state = State.new(), model = Model {}
  for it in [Recording.c, Recording.d] { take_step(edit state, edit model, :catalog(it)) }
  take_step(edit state, edit model, :set_priority(:c, 6))
  for number, is_here in has_arrived {
    if is_here { deliver(edit state, edit model, :c, number, :real) }
  }

  for (day, budget, limit) in bookings {
    take_step(edit state, edit model, :close(day))
    for _ in 0..2 {
      take_step(edit state, edit model, :book(day, budget, overhead, limit))
    }

    for most in 1..=3 {
      expect ask(edit state, "PLAN budget={budget} overhead=10 ranges={most}")
        == model.plan(10, budget, most)
    }
  }

  compare_queries(edit state, model, 2_000, overhead)
}

fn try_histories(state: State, model: Model, steps: [Step], length: Int) {
  if length == 0 { return }
  for step in steps {
    var next_state = copy state, next_model = copy model
    take_step(edit next_state, edit next_model, step)
    compare_queries(edit next_state, next_model, budget: 300, overhead: 50)
    try_histories(next_state, next_model, steps, length - 1)
  }
}

// ## Contacts under a size that may be false

type Bytes = Int where 16 <= it <= 20
type Recorded { size: Bytes, is_early: Bool }

fn play_back(edit state: State, recording: [Recorded], number: Int) {
  _ = state.receive(decoded(stamped(1, number, number, padding_to(recording[number].size))))
}

// This needs no model. It plays back what each plan asks for, at the packets' real sizes.
test "no contact is spent on a packet that has arrived since the team vouched for its entry" (
  recording: [Recorded; 4],
  size: Bytes,
  is_trusted_before_contact: [Bool; 6],
) {
  var state = State.new(), arrived = Set<Int>()
  for number, it in recording {
    if not it.is_early { continue }
    play_back(edit state, recording, number)
    arrived.add(number)
  }

  entry = "instrument=1 packets=4 size={size} counter=0 start=0 end=3"
  expect ask(edit state, "CATALOG a priority=1 {entry}") == "OK"
  for is_trusted in is_trusted_before_contact {
    if is_trusted {
      expect ask(edit state, "TRUST a") == "OK"
      arrived = Set()
    }

    // There's room for one packet.
    plan = ask(edit state, "PLAN budget={size} overhead=0")
    number = plan.lines().get(1)?.words().get(1)?.to_int() else continue
    expect arrived.add(number)
    play_back(edit state, recording, number)
  }

  expect (ask(edit state, "ERASABLE") == "OK 1\na") == recording.all(it => it.size <= size)
}
