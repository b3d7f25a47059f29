// Which entries are accepted, and that they last.
import tasks
import server/scenarios
import ../samples { Recording, a, dunes }
import ./helpers { ask, catalog, cut_power_and_restart, play, send, trust_line, with_server }

with scenarios

test "an entry outlasts a power failure, and can be repeated but not changed" {
  with_server(() => {
    catalog(dunes, packets: 5)
    cut_power_and_restart()
    expect ask(dunes.entry(6)) == "ERR exists"
    catalog(dunes, packets: 5)
  })
}

test "an instrument's observations can't share a tick" {
  with_server(() => {
    catalog(dunes, packets: 10)
    for (start, packets) in [(91, 10), (109, 10), (100, 1), (103, 2), (50, 100)] {
      expect ask(Recording("other", 1, start).entry(packets)) == "ERR overlap"
    }

    catalog(Recording("before", 1, 90), packets: 10)
    catalog(Recording("after", 1, 110), packets: 10)
    catalog(Recording("beside", 2, 100), packets: 10)
  })
}

test "an observation that has been erased still keeps its ticks" {
  with_server(() => {
    catalog(a, packets: 4, priority: 1)
    expect play("madrid", a.first_packets(4)) == "OK new=4"
    expect ask("ERASED a") == "OK"

    next = "CATALOG b priority=1 instrument=1 packets=4 size=100 counter=4"
    expect ask("{next} start=13 end=16") == "ERR overlap"
    expect ask("{next} start=14 end=16") == "OK"
  })
}

test "when two clients catalog the same time at once, only one succeeds" {
  with_server(() => {
    replies = simulate(
      only: [],
      () => tasks.map(
        ["ann", "bo"],
        name => send(name, Recording(name, 1, 100 + name.size).entry(5)),
      ),
    )
    expect replies.sorted() == ["ERR overlap", "OK"]
  })
}

test "a rejected entry is told why" {
  with_server(() => {
    valid = "CATALOG a priority=1 instrument=2 packets=16386 size=16 counter=16383 start=5 end=9 wraps=5,9"
    for (part, replacement, reason) in [
      (" end=9 wraps=5,9", "", "args"),
      ("5,9", "5,9 more", "args"),
      (" a ", " a/b ", "bad"),
      ("priority=1", "priority=256", "bad"),
      ("instrument=2", "instrument=2048", "bad"),
      ("instrument=2", "camera=2", "bad"),
      ("instrument=2", "instrument", "bad"),
      ("packets=16386", "packets=0", "bad"),
      ("packets=16386", "packets=1000001", "bad"),
      ("size=16", "size=15", "bad"),
      ("size=16", "size=65543", "bad"),
      ("counter=16383", "counter=16384", "bad"),
      ("start=5", "start=-5", "bad"),
      ("end=9", "end=281474976710656", "bad"),
      ("5,9", "5,", "bad"),
      (" wraps=5,9", "", "inconsistent"),
      ("packets=16386", "packets=16385", "inconsistent"),
      ("5,9", "4,9", "inconsistent"),
      ("5,9", "5,10", "inconsistent"),
      ("5,9", "7,7", "inconsistent"),
    ] {
      expect ask(valid.replace(part, replacement)) == "ERR {reason}"
    }

    expect ask(Recording("b", 1, 9).entry(1).replace("end=9", "end=8")) == "ERR inconsistent"
    expect ask(valid) == "OK"
  })
}

test "an entry is refused if its packets couldn't all be given their own numbers" {
  with_server(() => {
    for numbering in [
      // More than half a wrap shares a wrap's tick.
      "packets=20000 size=100 counter=0 start=5 end=5 wraps=5",
      "packets=10001 size=100 counter=16383 start=4 end=5 wraps=5",

      // One packet has two times.
      "packets=1 size=100 counter=0 start=5 end=9",
      "packets=2 size=100 counter=16383 start=5 end=9 wraps=7",
    ] {
      expect ask("CATALOG burst priority=1 instrument=1 {numbering}") == "ERR inconsistent"
    }

    half_a_wrap_each_side = "packets=16384 size=100 counter=8192 start=5 end=5 wraps=5"
    expect ask("CATALOG burst priority=1 instrument=1 {half_a_wrap_each_side}") == "OK"
  })
}

test "the team's commands outlast a power failure" {
  with_server(() => {
    catalog(dunes, packets: 1)
    expect play("madrid", [dunes.packet(0), dunes.packet(0, "rival")]) == "OK new=1 disputed=1"
    choice = trust_line("dunes", 0, dunes.packet(0))
    (command, status) = each(
      (choice[..], "OK dunes erasable priority=1 packets=1 missing=0"),
      ("RETRY dunes", "OK dunes incomplete priority=1 packets=1 missing=1"),
      ("SET dunes priority=7", "OK dunes disputed priority=7 packets=1 missing=0"),
      ("WITHDRAW dunes", "ERR missing"),
    )
    expect ask(command) == "OK"
    cut_power_and_restart()
    expect ask("STATUS dunes") == status
  })
}
