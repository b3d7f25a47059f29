// The team's commands that only read. Each returns its reply.
import bitset { BitSet }
import codec
import ./catalog { PacketNumber }
import ./contacts { Booking, BookingKey }
import ./damage { Health }
import ./merges
import ./observations { Name, Observation }
import ./planner
import ./protocol { Query }
import ./rejection { Rejection }
import ./replays { Range, Replay }
import ./state { State }

const page_size = 1 << 20  // A FETCH ends with the packet that brings it to this many bytes.

pub fn run(state: State, query: Query, health: Health) -> Text {
  // **No saved packet is taken for missing.** These are only answered from a finished merge.
  claim if succeeds and query is :holes(name) | :fetch(name, _) | :versions(name, _) {
    state.has_counted_archive(name)
  }

  // These two replies are made of nothing but what's proved below.
  claim if query is :erasable {
    if health is :damaged { fails } else { succeeds and result == listing(erasable_names(state)) }
  }

  claim if query is :plan(terms) {
    planned = planner.plan_contact(state, terms)
    summary = " cost={planned.sum(it => it.cost)}{held_summary(state)}{booked_summary(state)}"
    succeeds and result == listing(range_lines(planned), summary)
  }

  if merges.need_of(:query(query)) is :entry(name) { merges.check_finished(state, name) }
  match query {
    :status(name) => "OK {describe(name, state.observation(name), health)}"
    :list => listing(state.observations.all().map(row => describe(row.key(), row.value(), health)))
    :holes(name) => listing(holes(state, name))
    :erasable if health is :damaged => fail Rejection.down
    :erasable => listing(erasable_names(state))
    :plan(terms) => replay_list(state, planner.plan_contact(state, terms))
    :fetch(name, first) => listing(page_of_packets(state, name, first))
    :versions(name, number) => listing(version_lines(state, name, number))
    :contact(contact) => contact_list(state, contact)
    :contacts => listing(state.contacts.open.all().map(row => describe_contact(state, row.key())))
  }
}

fn listing(lines: [Text], summary: Str = "") -> Text {
  claim result == "OK {lines.size}{summary}".bytes + lines.flat_map(line => "\n{line}".bytes)

  var reply = "OK {lines.size}{summary}"
  for line in lines { reply.add("\n{line}") }
  reply
}

fn erasable_names(state: State) -> List<Name> {
  // **Erasing.** A name is only listed if each of its packets is intact in the archive.
  claim if state.is_valid() {
    every name in result { state.has_every_packet(name) }
  }

  claim every name: Name {
    result.has(name) == (state.observations.row(name) is some(it) and it.status() is :erasable)
  }

  state.observations.all()
    .filter_map(row => if row.value().status() is :erasable { row.key() } else { none })
}

fn describe(name: Name, observation: Observation, health: Health) -> Text {
  status = observation.status()
  word = if status is :erasable and health is :damaged { "unsafe" } else { status.name }
  counts = "packets={observation.entry.packets} missing={observation.missing.count()}"
  "{name} {word} priority={observation.priority} {counts}"
}

fn holes(state: State, name: Name) -> List<Text> {
  observation = state.observation(name)
  var lines = runs("missing", observation.missing)
  for row in state.contacts.bookings.all().under(name) {
    booking = row.value()
    lines.push("booked {row.key().1} {booking.count} {booking.contact}")
  }

  lines += runs("disputed", observation.open_disputes())
  if observation.has_misfit { lines.push("misfit") }
  if observation.oversize is some(size) { lines.push("oversize {size}") }
  lines
}

// Returns a line for each run of consecutive numbers, with its first number and its length.
fn runs(label: Str, numbers: BitSet) -> List<Text> {
  var lines = List<Text>(), end = 0
  while numbers.first_from(end) is some(first) {
    end = first + 1
    while numbers.has(end) { end += 1 }
    lines.push("{label} {first} {end - first}")
  }

  lines
}

// ## The replay list

pub fn replay_list(state: State, planned: [Replay]) -> Text {
  cost = planned.sum(replay => replay.cost)
  listing(range_lines(planned), " cost={cost}{held_summary(state)}{booked_summary(state)}")
}

fn held_summary(state: State) -> Text {
  var held = 0
  for row in state.observations.all() {
    if row.value().is_held() { held += 1 }
  }

  if held == 0 { "" } else { " held={held}" }
}

fn booked_summary(state: State) -> Text {
  var booked = 0
  for row in state.contacts.bookings.all() { booked += missing_in(state, row.key(), row.value()) }
  if booked == 0 { "" } else { " booked={booked}" }
}

fn range_lines(planned: [Replay]) -> List<Text> {
  // Each range is printed once, in order.
  claim result.map(line => line.bytes)
    == planned.flat_map(replay => replay.ranges.map(range => printed(replay.wanted.name, range)))

  planned.flat_map(
    replay => replay.ranges.map(
      range => range_line(replay.wanted.name, range.first, range.end - range.first)
    )
  )
}

fn range_line(name: Name, first: Int, count: Int) -> Text { "{name} {first} {count}" }

spec fn printed(name: Name, range: Range) -> [u8] {
  name.bytes
    + " ".bytes
    + signed_decimal(range.first)
    + " ".bytes
    + signed_decimal(range.end - range.first)
}

// ## Open contacts

pub fn contact_list(state: State, contact: Name) -> Text {
  booked = state.contacts.list_of(contact)
  lines = booked.map((((name, first), booking)) => range_line(name, first, booking.count))
  listing(lines, " cost={booked.sum(((_, booking)) => booking.cost)}")
}

pub fn describe_contact(state: State, contact: Name) -> Text {
  var ranges = 0, cost = 0, asked = 0, missing = 0
  for row in state.contacts.bookings.all_with_key(it => it.contact, contact) {
    booking = row.value()
    ranges += 1
    cost += booking.cost
    asked += booking.count
    missing += missing_in(state, row.key(), booking)
  }

  "{contact} ranges={ranges} cost={cost} asked={asked} missing={missing}"
}

// Returns how many of a booked range's packets are missing now.
fn missing_in(state: State, key: BookingKey, booking: Booking) -> Int {
  (name, first) = key
  state.observations.read(name, it => it.missing.count_in(first, first + booking.count))
    else panic("a range is released when its entry is withdrawn")
}

// ## Reading packets back

fn page_of_packets(state: State, name: Name, first: Int) -> List<Text> {
  observation = state.observation(name)
  var lines = List<Text>(), size = 0
  for number in first..observation.entry.packets {
    if observation.missing.has(number) { continue }
    bytes = state.packet_bytes(name, number)
    lines.push("{number} {codec.base64(bytes)}")
    size += bytes.size
    if size >= page_size { break }
  }

  lines
}

fn version_lines(state: State, name: Name, number: PacketNumber) -> List<Text> {
  counted = state.counted(name, number)
  state.versions(name, number).sorted_by(id => id.2).map(id => {
    label = if counted == id { "counted" } else { "other" }
    "{codec.hex(id.2)} {label} {codec.base64(state.archived_bytes(id))}"
  })
}
