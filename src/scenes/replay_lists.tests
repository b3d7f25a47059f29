// A list keeps to its budget and its limit, and goes by priority (rules 3 and 4 in NOTES.md).
import server/scenarios
import ../samples { Recording, b, dunes, stamped }
import ./helpers { ask, catalog, catalog_a_with_holes, play, with_server }

with scenarios

test "the replay list goes by priority, and fits the budget with its overheads" {
  with_server(() => {
    catalog(dunes, packets: 10, priority: 1)
    storm = Recording("storm", 2, 100)
    catalog(storm, packets: 10, priority: 9)
    expect play("madrid", storm.packets([1, 3, 4, 5, 6, 7])) == "OK new=6"

    // Packet 1 is cheaper to play again than to skip.
    whole = "OK 3 cost=1950\nstorm 0 3\nstorm 8 2\ndunes 0 10"
    expect ask("PLAN budget=1950 overhead=150") == whole
    expect ask("PLAN budget=72057594037927936 overhead=150") == whole
    expect ask("PLAN budget=1949 overhead=150") == "OK 3 cost=1850\nstorm 0 3\nstorm 8 2\ndunes 0 9"
    expect ask("PLAN budget=1049 overhead=150") == "OK 2 cost=800\nstorm 0 3\nstorm 8 2"
    expect ask("PLAN budget=249 overhead=150") == "OK 0 cost=0"

    expect ask("SET dunes priority=10") == "OK"
    expect ask("PLAN budget=1400 overhead=150") == "OK 2 cost=1400\ndunes 0 10\nstorm 0 1"
  })
}

test "among equals, the observation that's closest to complete is asked for first" {
  with_server(() => {
    for (name, instrument, size) in [("a", 1, 3), ("c", 2, 2), ("b", 3, 2), ("done", 4, 1)] {
      catalog(Recording(name, instrument, 100), packets: size)
    }

    expect play("madrid", [stamped(4, 100, 0)]) == "OK new=1"
    expect ask("PLAN budget=500 overhead=0") == "OK 3 cost=500\nb 0 2\nc 0 2\na 0 1"
  })
}

test "observations that are otherwise equal are asked for in the order of their names' bytes" {
  with_server(() => {
    for at, name in ["a", "A", "a.9", "a.10", "a-9"] {
      catalog(Recording(name, 1 + at, 10), packets: 4)
    }

    expect ask("PLAN budget=1700 overhead=0")
      == "OK 5 cost=1700\nA 0 4\na 0 4\na-9 0 4\na.10 0 4\na.9 0 1"
  })
}

test "room that's too small for an important packet goes to a smaller one" {
  with_server(() => {
    catalog(Recording("big", 1, 100), packets: 2, priority: 9)
    expect ask(Recording("small", 2, 100).entry(9, size: 20)) == "OK"
    expect ask("PLAN budget=199 overhead=10") == "OK 2 cost=180\nbig 0 1\nsmall 0 3"
  })
}

// ## Limits on ranges

test "a limit leaves out the later holes, unless the list is already within it" {
  with_server(() => {
    catalog_a_with_holes()
    plan = "PLAN budget=600 overhead=10"
    for limit in ["", " ranges=4", " ranges=100000"] {
      expect ask("{plan}{limit}") == "OK 4 cost=540\na 0 1\na 6 2\na 13 1\na 19 1"
    }

    expect ask("{plan} ranges=3") == "OK 3 cost=430\na 0 1\na 6 2\na 13 1"
    expect ask("{plan} ranges=1") == "OK 1 cost=110\na 0 1"
  })
}

test "room that an observation can't use within its limit goes to the next" {
  with_server(() => {
    catalog_a_with_holes()
    catalog(b, packets: 10)
    expect ask("PLAN budget=600 overhead=10 ranges=2") == "OK 3 cost=530\na 0 1\na 6 2\nb 0 2"
    expect ask("PLAN budget=600 overhead=10 ranges=1") == "OK 2 cost=520\na 0 1\nb 0 4"
  })
}

test "holes that share a range count once toward the limit" {
  with_server(() => {
    catalog_a_with_holes()
    catalog(b, packets: 10)
    for limit in ["", " ranges=1"] {
      expect ask("PLAN budget=3300 overhead=500{limit}") == "OK 2 cost=3300\na 0 20\nb 0 3"
    }
  })
}

test "an observation at its limit takes a longer range before a less important one gets room" {
  with_server(() => {
    catalog_a_with_holes()
    catalog(b, packets: 10)
    expect ask("PLAN budget=709 overhead=10 ranges=1") == "OK 2 cost=620\na 0 1\nb 0 5"
    expect ask("PLAN budget=710 overhead=10 ranges=1") == "OK 1 cost=710\na 0 7"
    expect ask("PLAN budget=1700 overhead=10 ranges=2") == "OK 3 cost=1630\na 0 1\na 6 14\nb 0 1"
  })
}

test "an observation at its limit joins two earlier ranges if that lets it reach another hole" {
  with_server(() => {
    catalog_a_with_holes([0, 2, 19])
    catalog(b, packets: 10)
    expect ask("PLAN budget=419 overhead=10 ranges=2") == "OK 3 cost=330\na 0 1\na 2 1\nb 0 1"
    expect ask("PLAN budget=420 overhead=10 ranges=2") == "OK 2 cost=420\na 0 3\na 19 1"
  })
}

test "a range isn't made longer across a booked packet to keep within a limit" {
  with_server(() => {
    catalog_a_with_holes()
    catalog(b, packets: 10)
    expect ask("BOOK x budget=100 overhead=0") == "OK 1 cost=100\na 0 1"
    expect ask("BOOK y budget=200 overhead=0") == "OK 1 cost=200 booked=1\na 6 2"
    expect ask("CLOSE x") == "OK x ranges=1 cost=100 asked=1 missing=1"
    expect ask("PLAN budget=9000 overhead=10 ranges=1") == "OK 2 cost=1120 booked=2\na 0 1\nb 0 10"
  })
}

test "a rejected limit is told why, and books nothing" {
  with_server(() => {
    catalog_a_with_holes()
    for command in ["PLAN", "BOOK mon"] {
      request = "{command} budget=600 overhead=10"
      for limit in ["0", "100001", "-1", "two", "", "+2", "2.0", "99999999999999999999"] {
        expect ask("{request} ranges={limit}") == "ERR bad"
      }

      expect ask("{request} limit=2") == "ERR bad"
      expect ask("{request} ranges=2 ranges=2") == "ERR args"
    }

    expect ask("CONTACTS") == "OK 0"
  })
}
