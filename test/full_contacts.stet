// Books as many ranges as the built server allows, under the longest names.
import exec
import ./support/driver { Client, connect, entry, packet, start_server, stop_server }

const observation = "o".repeat(64)
const contact = "c".repeat(64)

// Each hole is one packet of 16 bytes, in a range of its own.
fn book(name: Str, ranges: Int) -> Text { "BOOK {name} budget={16 * ranges} overhead=0" }

fn check_range_limit(edit team: Client) {
  team.check(book(contact, 100_001), "ERR full")
  team.check("CONTACTS", "OK 0")
  team.check(book(contact, 100_000), "OK 100000 cost=1600000")
  team.check(book("extra", 1), "ERR full")
  team.check(book("empty", 0), "OK 0 cost=0 booked=100000")
  team.check("PLAN budget=1000 overhead=100", "OK 1 cost=116 booked=100000")
}

fn check_largest_contact(edit team: Client) {
  team.check(book(contact, 100_000), "OK 100000 cost=1600000")
  team.check("HOLES {observation}", "OK 200001")
  team.check("CONTACTS", "OK 2")
  team.check(
    "CLOSE {contact}",
    "OK {contact} ranges=100000 cost=1600000 asked=100000 missing=100000",
  )
}

// There's one hole too many for the largest limit, so the last two share a range.
fn check_largest_limit(edit team: Client) {
  request = "{book(contact, 100_002)} ranges=100000"
  for _ in 0..2 { team.check(request, "OK 100000 cost=1600032") }
  team.check(
    "CLOSE {contact}",
    "OK {contact} ranges=100000 cost=1600032 asked=100002 missing=100001",
  )
}

fn check_withdrawal(edit team: Client) {
  team.check(book("mon", 99_999), "OK 99999 cost=1599984")
  team.check(book("tue", 1), "OK 1 cost=16 booked=99999")
  team.check("WITHDRAW {observation}", "OK")
  for name in ["mon", "tue"] { team.check("CONTACT {name}", "OK 0 cost=0") }
}

fn main() {
  first_run = start_server()
  var team = connect("team"), station = connect("station")
  team.check(entry(observation, 1, 200_001, 16), "OK")
  station.play(100_000, i => packet(1, 2 * i + 1))
  check_range_limit(edit team)
  _ = exec.stop(first_run, :kill, 10s)

  second_run = start_server()
  team = connect("team")
  check_largest_contact(edit team)
  check_largest_limit(edit team)
  check_withdrawal(edit team)
  stop_server(second_run)
}
