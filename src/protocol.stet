// Parses a line into a request. README.md lists the commands.
import codec
import ./access { Role }
import ./catalog { Entry, PacketCount, PacketNumber }
import ./observations { Name, Priority }
import ./packets { Counter, Instrument, PacketSize, Time }
import ./playbacks { PlaybackSize }
import ./rejection { Rejection }
import ./replays { RangeLimit, Terms }

pub type Request =
  | query(Query)
  | command(Command)
  | catalog(name: Name, priority: Priority, entry: Entry)
  | trust_version(name: Name, number: PacketNumber, digest: List<u8>)
  | erased(Name)
  | book(contact: Name, terms: Terms)
  | close(contact: Name)

pub type Query =
  | status(Name)
  | list
  | holes(Name)
  | erasable
  | plan(Terms)
  | fetch(name: Name, first: Size)
  | versions(name: Name, number: PacketNumber)
  | contact(Name)
  | contacts

// These only need the state, and their reply is just OK.
pub type Command =
  | set_priority(name: Name, priority: Priority)
  | withdraw(Name)
  | trust(Name)
  | retry(Name)

// Returns the role and the token in a connection's first line.
pub fn parse_login(line: [u8]) -> (Role, Text) {
  text = line.utf8() else fail Rejection.denied
  ["LOGIN", role, token] = text.words().list()[..] else fail Rejection.denied
  (Role.from_name(role) else fail Rejection.denied, token)
}

// A station's only request is PLAYBACK. Returns how many bytes follow it.
pub fn parse_playback(line: [u8]) -> PlaybackSize {
  text = line.utf8() else fail Rejection.unknown
  match text.words().list()[..] {
    ["PLAYBACK", size] => PlaybackSize.of(parse_number(size)) else fail Rejection.bad
    ["PLAYBACK", ..] => fail Rejection.args
    else => fail Rejection.unknown
  }
}

// Parses one of the team's requests.
pub fn parse(line: [u8]) -> Request {
  text = line.utf8() else fail Rejection.unknown
  words = text.words().list()
  match words[..] {
    ["CATALOG", name, priority, _, _, _, _, _, _, ..] =>
      :catalog(parse_name(name), parse_priority(priority), parse_entry(words[3..]))
    ["STATUS", name] => :query(:status(parse_name(name)))
    ["LIST"] => :query(:list)
    ["HOLES", name] => :query(:holes(parse_name(name)))
    ["ERASABLE"] => :query(:erasable)
    ["PLAN", _, _, ..] => :query(:plan(parse_terms(words[1..])))
    ["FETCH", name, first] => :query(:fetch(parse_name(name), size_of("from", first)))
    ["VERSIONS", name, number] => :query(:versions(parse_name(name), parse_packet_number(number)))
    ["BOOK", contact, _, _, ..] => :book(parse_name(contact), parse_terms(words[2..]))
    ["CONTACT", contact] => :query(:contact(parse_name(contact)))
    ["CONTACTS"] => :query(:contacts)
    ["CLOSE", contact] => :close(parse_name(contact))
    ["SET", name, priority] => :command(:set_priority(parse_name(name), parse_priority(priority)))
    ["ERASED", name] => :erased(parse_name(name))
    ["WITHDRAW", name] => :command(:withdraw(parse_name(name)))
    ["TRUST", name] => :command(:trust(parse_name(name)))
    ["TRUST", name, number, digest] =>
      :trust_version(parse_name(name), parse_packet_number(number), parse_digest(digest))
    ["RETRY", name] => :command(:retry(parse_name(name)))
    [word, ..] if is_command(word) => fail Rejection.args
    else => fail Rejection.unknown
  }
}

fn is_command(word: Str) -> Bool {
  word is "CATALOG" | "STATUS" | "LIST" | "HOLES" | "ERASABLE" | "PLAN" | "FETCH" | "SET" | "ERASED"
    | "WITHDRAW" | "TRUST" | "RETRY" | "VERSIONS" | "BOOK" | "CONTACT" | "CONTACTS" | "CLOSE"
}

fn parse_entry(words: [Str]) -> Entry {
  wraps = match words[6..] {
    [] => List<Time>()
    [word] => value_of("wraps", word).split(',').map(time => parse_time(time))
    else => fail Rejection.args
  }

  Entry {
    instrument: Instrument.of(number_of("instrument", words[0])) else fail Rejection.bad,
    packets: PacketCount.of(number_of("packets", words[1])) else fail Rejection.bad,
    packet_size: PacketSize.of(number_of("size", words[2])) else fail Rejection.bad,
    first_counter: Counter.of(number_of("counter", words[3])) else fail Rejection.bad,
    start: parse_time(value_of("start", words[4])),
    end: parse_time(value_of("end", words[5])),
    wraps,
  }
}

fn parse_terms(words: [Str]) -> Terms {
  limit: RangeLimit? = match words[2..] {
    [] => none
    [word] => RangeLimit.of(number_of("ranges", word)) else fail Rejection.bad
    else => fail Rejection.args
  }

  Terms { budget: size_of("budget", words[0]), overhead: size_of("overhead", words[1]), limit }
}

// Returns what follows the `=` in a word such as `start=100`.
fn value_of(label: Str, word: Str) -> Str {
  from word

  (found, value) = word.cut('=')
  if found != label { fail Rejection.bad }
  value else fail Rejection.bad
}

fn number_of(label: Str, word: Str) -> Int { parse_number(value_of(label, word)) }

fn size_of(label: Str, word: Str) -> Size {
  Size.of(number_of(label, word)) else fail Rejection.bad
}

fn parse_number(digits: Str) -> Int { digits.parse_digits(10) else fail Rejection.bad }

fn parse_time(digits: Str) -> Time { Time.of(parse_number(digits)) else fail Rejection.bad }

fn parse_name(word: Str) -> Name { Name.of(word) else fail Rejection.bad }

fn parse_priority(word: Str) -> Priority {
  Priority.of(number_of("priority", word)) else fail Rejection.bad
}

fn parse_packet_number(word: Str) -> PacketNumber {
  PacketNumber.of(number_of("packet", word)) else fail Rejection.bad
}

fn parse_digest(word: Str) -> List<u8> {
  digits = value_of("version", word)
  if digits.size != 64 or digits != digits.lower_ascii() { fail Rejection.bad }
  codec.from_hex(digits) else fail Rejection.bad
}
