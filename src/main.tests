// These tests run the real main on a simulated network, disk and clock.
import codec
import sha256
import sim
import tasks
import server/scenarios { checkpoint, set_disk_fault, start }
import ./samples { Recording, a, b, crater, dunes, padding_to, stamped, with_flipped_bit }
import ./scenes/helpers {
  ask, ask_during_merge, catalog, catalog_a_with_holes, cut_power_and_restart, fetched, play,
  reconnect, send, trust_line, versions_reply, with_server,
}

with scenarios

// ## Replay lists

test "the replay list goes by priority, and fits the budget with its overheads" {
  with_server(() => {
    catalog(dunes, packets: 10, priority: 1)
    storm = Recording("storm", 2, 100)
    catalog(storm, packets: 10, priority: 9)
    expect play("madrid", storm.packets([1, 3, 4, 5, 6, 7])) == "OK new=6"

    // Packet 1 is cheaper to play again than to skip.
    whole = "OK 3 cost=1950\nstorm 0 3\nstorm 8 2\ndunes 0 10"
    expect ask("PLAN budget=1950 overhead=150") == whole
    expect ask("PLAN budget=72057594037927936 overhead=150") == whole
    expect ask("PLAN budget=1949 overhead=150") == "OK 3 cost=1850\nstorm 0 3\nstorm 8 2\ndunes 0 9"
    expect ask("PLAN budget=1049 overhead=150") == "OK 2 cost=800\nstorm 0 3\nstorm 8 2"
    expect ask("PLAN budget=249 overhead=150") == "OK 0 cost=0"

    expect ask("SET dunes priority=10") == "OK"
    expect ask("PLAN budget=1400 overhead=150") == "OK 2 cost=1400\ndunes 0 10\nstorm 0 1"
  })
}

test "among equals, the observation that's closest to complete is asked for first" {
  with_server(() => {
    for (name, instrument, size) in [("a", 1, 3), ("c", 2, 2), ("b", 3, 2), ("done", 4, 1)] {
      catalog(Recording(name, instrument, 100), packets: size)
    }

    expect play("madrid", [stamped(4, 100, 0)]) == "OK new=1"
    expect ask("PLAN budget=500 overhead=0") == "OK 3 cost=500\nb 0 2\nc 0 2\na 0 1"
  })
}

test "room that's too small for an important packet goes to a smaller one" {
  with_server(() => {
    catalog(Recording("big", 1, 100), packets: 2, priority: 9)
    expect ask(Recording("small", 2, 100).entry(9, size: 20)) == "OK"
    expect ask("PLAN budget=199 overhead=10") == "OK 2 cost=180\nbig 0 1\nsmall 0 3"
  })
}

// ## Contacts

const mon_list = "OK 1 cost=610\na 0 6"
const tue_list = "OK 2 cost=720\na 6 4\nb 0 3"

fn book_mon_and_tue() {
  catalog(a, packets: 10)
  catalog(b, packets: 10)
  expect ask("BOOK mon budget=610 overhead=10") == mon_list
  for request in ["PLAN", "BOOK tue"] {
    expect ask("{request} budget=720 overhead=10") == "OK 2 cost=720 booked=6\na 6 4\nb 0 3"
  }
}

test "a second contact asks for other packets, and both outlast a power failure" {
  with_server(() => {
    book_mon_and_tue()
    cut_power_and_restart()
    expect ask("CONTACT mon") == mon_list
    expect ask("CONTACT tue") == tue_list
    expect ask("CONTACTS") == """
      OK 2
      mon ranges=1 cost=610 asked=6 missing=6
      tue ranges=2 cost=720 asked=7 missing=7
      """
    expect ask("HOLES a") == "OK 3\nmissing 0 10\nbooked 0 6 mon\nbooked 6 4 tue"
  })
}

test "closing a contact frees its name, and whatever it didn't bring" {
  with_server(() => {
    book_mon_and_tue()
    expect play("madrid", a.packets([0, 1, 3, 5])) == "OK new=4"
    expect ask("CLOSE mon") == "OK mon ranges=1 cost=610 asked=6 missing=2"
    expect ask("CLOSE mon") == "ERR missing"
    expect ask("BOOK mon budget=1000 overhead=100") == "OK 2 cost=1000 booked=7\na 2 3\nb 3 5"
  })
}

test "two holes don't share a range across a booked packet, even once it has arrived" {
  with_server(() => {
    plan = "PLAN budget=5000 overhead=500"
    catalog(a, packets: 10)
    expect ask("BOOK x budget=400 overhead=0") == "OK 1 cost=400\na 0 4"
    expect ask("BOOK y budget=100 overhead=0") == "OK 1 cost=100 booked=4\na 4 1"
    expect ask("CLOSE x") == "OK x ranges=1 cost=400 asked=4 missing=4"
    expect ask(plan) == "OK 2 cost=1900 booked=1\na 0 4\na 5 5"
    expect play("madrid", [a.packet(4)]) == "OK new=1"
    expect ask(plan) == "OK 2 cost=1900\na 0 4\na 5 5"
    expect ask("CLOSE y") == "OK y ranges=1 cost=100 asked=1 missing=0"
    expect ask(plan) == "OK 1 cost=1500\na 0 10"
  })
}

test "a booking can be repeated, but nothing that happens later changes it" {
  with_server(() => {
    book_mon_and_tue()
    expect play("madrid", a.packets([6, 7])) == "OK new=2"
    expect ask("SET b priority=200") == "OK"
    expect ask("BOOK tue budget=720 overhead=10") == tue_list
    expect ask("CONTACT tue") == tue_list
    expect ask("BOOK tue budget=721 overhead=10") == "ERR exists"
    expect ask("BOOK tue budget=720 overhead=9") == "ERR exists"
    expect ask("CONTACT wed") == "ERR missing"
    expect ask("BOOK a budget=109 overhead=10") == "OK 0 cost=0 booked=11"
    expect ask("CONTACT a") == "OK 0 cost=0"
    expect ask("CONTACTS").starts_with("OK 3\na ranges=0 cost=0 asked=0 missing=0\n")
  })
}

test "a booked packet that's retried stays booked, and its observation can be erased" {
  with_server(() => {
    catalog(a, packets: 10)
    expect ask("BOOK mon budget=1010 overhead=10") == "OK 1 cost=1010\na 0 10"
    expect play("madrid", a.first_packets(10)) == "OK new=10"
    expect play("madrid", [a.packet(3, "bad")]) == "OK disputed=1"
    expect ask("HOLES a") == "OK 2\nbooked 0 10 mon\ndisputed 3 1"
    expect ask("RETRY a") == "OK"
    expect ask("PLAN budget=1000 overhead=10") == "OK 0 cost=0 booked=1"
    expect ask("HOLES a") == "OK 2\nmissing 3 1\nbooked 0 10 mon"

    expect play("madrid", [a.packet(3)]) == "OK disputed=1"
    expect ask(trust_line("a", 3, a.packet(3))) == "OK"
    expect ask("ERASED a") == "OK"
    expect ask("CLOSE mon") == "OK mon ranges=1 cost=1010 asked=10 missing=0"
  })
}

test "a hold leaves an observation's ranges booked, and withdrawing it takes them out" {
  with_server(() => {
    book_mon_and_tue()
    expect play("madrid", [a.packet(0, padding_to(200))]) == "OK disputed=1"
    expect ask("PLAN budget=5000 overhead=10") == "OK 1 cost=710 held=1 booked=13\nb 3 7"
    expect ask("CONTACT tue") == tue_list

    expect ask("WITHDRAW a") == "OK"
    expect ask(a.entry(10, size: 200)) == "OK"
    expect ask("CONTACTS") == """
      OK 2
      mon ranges=0 cost=0 asked=0 missing=0
      tue ranges=1 cost=310 asked=3 missing=3
      """
    expect ask("PLAN budget=1810 overhead=10") == "OK 1 cost=1810 booked=3\na 1 9"
    expect ask("BOOK tue budget=720 overhead=10") == "OK 1 cost=310\nb 0 3"
  })
}

test "among equals, only the unbooked holes count as missing" {
  with_server(() => {
    catalog(a, packets: 10)
    expect ask("BOOK mon budget=700 overhead=0") == "OK 1 cost=700\na 0 7"
    catalog(b, packets: 5, priority: 9)
    expect ask("PLAN budget=400 overhead=0") == "OK 2 cost=400 booked=7\na 7 3\nb 0 1"
  })
}

test "an observation's bookings aren't confused with those of one whose name begins the same" {
  with_server(() => {
    catalog(Recording("ab", 2, 10), packets: 2)
    expect ask("BOOK mon budget=900 overhead=0") == "OK 1 cost=200\nab 0 2"
    catalog(a, packets: 3)
    expect ask("BOOK tue budget=900 overhead=0") == "OK 1 cost=300 booked=2\na 0 3"
    expect ask("HOLES a") == "OK 2\nmissing 0 3\nbooked 0 3 tue"
    expect ask("WITHDRAW a") == "OK"
    expect ask("CONTACT mon") == "OK 1 cost=200\nab 0 2"
  })
}

test "three clients that book at once get different packets" {
  with_server(() => {
    catalog(a, packets: 10)
    expect send("cy", "LOGIN team bo-0123456789abcdef") == "OK bo"
    replies = simulate(
      only: [],
      () => tasks.map(
        ["ann", "bo", "cy"],
        name => send(name, "BOOK {name} budget=310 overhead=10"),
      ),
    )
    expect replies.sorted()
      == ["OK 1 cost=310\na 0 3", "OK 1 cost=310 booked=3\na 3 3", "OK 1 cost=310 booked=6\na 6 3"]
  })
}

test "a contact that's booked as its entry is withdrawn keeps none of its ranges" {
  with_server(() => {
    catalog(a, packets: 10)
    (booked, withdrawn) = simulate(
      only: [],
      () => tasks.all(() => ask("BOOK mon budget=610 overhead=10"), () => send("bo", "WITHDRAW a")),
    )
    expect withdrawn == "OK" and (booked == mon_list or booked == "OK 0 cost=0")
    expect ask("CONTACTS") == "OK 1\nmon ranges=0 cost=0 asked=0 missing=0"
  })
}

test "a thousand contacts can be open, and each can still be booked again" {
  with_server(() => {
    for i in 0..1_000 {
      expect ask("BOOK c{i} budget=100 overhead=0") == "OK 0 cost=0"
    }

    catalog(a, packets: 3)
    expect ask("BOOK extra budget=100 overhead=0") == "ERR full"
    expect ask("HOLES a") == "OK 1\nmissing 0 3"
    expect ask("BOOK c0 budget=100 overhead=0") == "OK 0 cost=0"
    expect ask("BOOK c0 budget=101 overhead=0") == "ERR exists"
    expect ask("CLOSE c0") == "OK c0 ranges=0 cost=0 asked=0 missing=0"
    expect ask("BOOK extra budget=100 overhead=0") == "OK 1 cost=100\na 0 1"
  })
}

test "a rejected request about a contact is told why" {
  with_server(() => {
    for request in [
      "BOOK mon budget=5",
      "BOOK budget=5 overhead=0",
      "CONTACT",
      "CONTACTS mon",
      "CLOSE",
    ] {
      expect ask(request) == "ERR args"
    }

    for request in [
      "BOOK a/b budget=5 overhead=0",
      "BOOK mon overhead=0 budget=5",
      "CONTACT a/b",
      "CLOSE a/b",
    ] {
      expect ask(request) == "ERR bad"
    }
  })
}

// ## Limits on ranges

test "a limit leaves out the later holes, unless the list is already within it" {
  with_server(() => {
    catalog_a_with_holes()
    plan = "PLAN budget=600 overhead=10"
    for limit in ["", " ranges=4", " ranges=100000"] {
      expect ask("{plan}{limit}") == "OK 4 cost=540\na 0 1\na 6 2\na 13 1\na 19 1"
    }

    expect ask("{plan} ranges=3") == "OK 3 cost=430\na 0 1\na 6 2\na 13 1"
    expect ask("{plan} ranges=1") == "OK 1 cost=110\na 0 1"
  })
}

test "room that an observation can't use within its limit goes to the next" {
  with_server(() => {
    catalog_a_with_holes()
    catalog(b, packets: 10)
    expect ask("PLAN budget=600 overhead=10 ranges=2") == "OK 3 cost=530\na 0 1\na 6 2\nb 0 2"
    expect ask("PLAN budget=600 overhead=10 ranges=1") == "OK 2 cost=520\na 0 1\nb 0 4"
  })
}

test "holes that share a range count once toward the limit" {
  with_server(() => {
    catalog_a_with_holes()
    catalog(b, packets: 10)
    for limit in ["", " ranges=1"] {
      expect ask("PLAN budget=3300 overhead=500{limit}") == "OK 2 cost=3300\na 0 20\nb 0 3"
    }
  })
}

test "an observation at its limit takes a longer range before a less important one gets room" {
  with_server(() => {
    catalog_a_with_holes()
    catalog(b, packets: 10)
    expect ask("PLAN budget=709 overhead=10 ranges=1") == "OK 2 cost=620\na 0 1\nb 0 5"
    expect ask("PLAN budget=710 overhead=10 ranges=1") == "OK 1 cost=710\na 0 7"
    expect ask("PLAN budget=1700 overhead=10 ranges=2") == "OK 3 cost=1630\na 0 1\na 6 14\nb 0 1"
  })
}

test "an observation at its limit joins two earlier ranges if that lets it reach another hole" {
  with_server(() => {
    catalog_a_with_holes([0, 2, 19])
    catalog(b, packets: 10)
    expect ask("PLAN budget=419 overhead=10 ranges=2") == "OK 3 cost=330\na 0 1\na 2 1\nb 0 1"
    expect ask("PLAN budget=420 overhead=10 ranges=2") == "OK 2 cost=420\na 0 3\na 19 1"
  })
}

test "a range isn't made longer across a booked packet to keep within a limit" {
  with_server(() => {
    catalog_a_with_holes()
    catalog(b, packets: 10)
    expect ask("BOOK x budget=100 overhead=0") == "OK 1 cost=100\na 0 1"
    expect ask("BOOK y budget=200 overhead=0") == "OK 1 cost=200 booked=1\na 6 2"
    expect ask("CLOSE x") == "OK x ranges=1 cost=100 asked=1 missing=1"
    expect ask("PLAN budget=9000 overhead=10 ranges=1") == "OK 2 cost=1120 booked=2\na 0 1\nb 0 10"
  })
}

test "another contact's ranges don't count toward a limit" {
  with_server(() => {
    catalog_a_with_holes()
    expect ask("BOOK mon budget=600 overhead=10 ranges=2") == "OK 2 cost=320\na 0 1\na 6 2"
    expect ask("BOOK tue budget=600 overhead=10 ranges=2")
      == "OK 2 cost=220 booked=3\na 13 1\na 19 1"
    expect ask("CONTACTS") == """
      OK 2
      mon ranges=2 cost=320 asked=3 missing=3
      tue ranges=2 cost=220 asked=2 missing=2
      """
  })
}

test "a repeated booking needs the same limit or none, even after a restart" {
  with_server(() => {
    catalog_a_with_holes()
    (mon, tue) = ("BOOK mon budget=600 overhead=10", "BOOK tue budget=600 overhead=10")
    expect ask("{mon} ranges=2") == "OK 2 cost=320\na 0 1\na 6 2"
    expect ask(tue) == "OK 2 cost=220 booked=3\na 13 1\na 19 1"
    cut_power_and_restart()

    expect ask("{mon} ranges=2") == "OK 2 cost=320\na 0 1\na 6 2"
    expect ask("{mon} ranges=3") == "ERR exists"
    expect ask(mon) == "ERR exists"
    expect ask(tue) == "OK 2 cost=220\na 13 1\na 19 1"
    expect ask("{tue} ranges=100000") == "ERR exists"
  })
}

test "a booking with a limit can be repeated once its packets have begun to arrive" {
  with_server(() => {
    catalog_a_with_holes()
    request = "BOOK mon budget=600 overhead=10 ranges=2"
    expect ask(request) == "OK 2 cost=320\na 0 1\na 6 2"
    expect play("madrid", [a.packet(0)]) == "OK new=1"
    expect ask(request) == "OK 2 cost=320\na 0 1\na 6 2"
    expect ask("PLAN budget=600 overhead=10") == "OK 2 cost=220 booked=2\na 13 1\na 19 1"
  })
}

test "when two clients book one contact with different limits at once, only one succeeds" {
  with_server(() => {
    catalog_a_with_holes()
    request = "BOOK mon budget=600 overhead=10"
    (one, two) = simulate(
      only: [],
      () => tasks.all(() => ask("{request} ranges=1"), () => send("bo", "{request} ranges=2")),
    )
    saved = ask("CONTACT mon")
    expect (one, two) == (saved, "ERR exists") or (one, two) == ("ERR exists", saved)
    expect saved
      == if one == saved { "OK 1 cost=110\na 0 1" } else { "OK 2 cost=320\na 0 1\na 6 2" }
  })
}

test "a rejected limit is told why, and books nothing" {
  with_server(() => {
    catalog_a_with_holes()
    for command in ["PLAN", "BOOK mon"] {
      request = "{command} budget=600 overhead=10"
      for limit in ["0", "100001", "-1", "two", "", "+2", "2.0", "99999999999999999999"] {
        expect ask("{request} ranges={limit}") == "ERR bad"
      }

      expect ask("{request} limit=2") == "ERR bad"
      expect ask("{request} ranges=2 ranges=2") == "ERR args"
    }

    expect ask("CONTACTS") == "OK 0"
  })
}

// ## Packets that come before their entry

test "packets that come before their entry are counted when it arrives" {
  with_server(() => {
    neighbors = [stamped(1, 99, 16_383), stamped(1, 103, 0), stamped(2, 101, 1)]
    expect play("madrid", dunes.packets([0, 2]) + neighbors) == "OK unmatched=5"
    catalog(dunes, packets: 3)
    expect ask("HOLES dunes") == "OK 1\nmissing 1 1"
  })
}

test "a wrong entry can be withdrawn and corrected without losing its packets" {
  with_server(() => {
    expect ask(dunes.entry(3).replace("packets=3", "packets=2")) == "OK"
    expect play("madrid", dunes.packets([0, 1, 2])) == "OK new=1 disputed=2"
    expect ask("WITHDRAW dunes") == "OK"
    expect ask("WITHDRAW dunes") == "ERR missing"
    catalog(dunes, packets: 3)
    expect ask("ERASABLE") == "OK 1\ndunes"

    // A name that's used again inherits nothing.
    expect ask("WITHDRAW dunes") == "OK"
    catalog(Recording("dunes", 1, 200), packets: 3)
    expect ask("HOLES dunes") == "OK 1\nmissing 0 3"
  })
}

test "an entry and its packets can arrive at the same time" {
  with_server(() => {
    expect play("madrid", dunes.packets([0, 1])) == "OK unmatched=2"
    _ = simulate(
      only: [],
      () => tasks.all(
        () => ask(dunes.entry(4)),
        () => play("madrid", dunes.packets([1, 2])),
        () => play("canberra", dunes.packets([2, 3])),
      ),
    )
    expect ask("ERASABLE") == "OK 1\ndunes"
  })
}

test "an entry can be withdrawn while it's being merged, and packets are arriving" {
  with_server(() => {
    expect play("madrid", dunes.packets([0])) == "OK unmatched=1"
    (added, withdrawn, _) = simulate(
      only: [],
      () => tasks.all(
        () => ask(dunes.entry(2)),
        () => send("bo", "WITHDRAW dunes"),
        () => play("madrid", dunes.packets([1])),
      ),
    )
    expect added == "OK" and withdrawn is "OK" | "ERR missing"
    expect ask("ERASABLE") == if withdrawn == "OK" { "OK 0" } else { "OK 1\ndunes" }
    catalog(dunes, packets: 2)
    expect ask("ERASABLE") == "OK 1\ndunes"
  })
}

test "a merge that a crash interrupts is finished by the next run" {
  with_server(() => {
    expect play("madrid", dunes.packets([0, 1])) == "OK unmatched=2"
    reply = simulate(only: [:crash, :power_loss], () => ask(dunes.entry(2)))
    cut_power_and_restart()
    listed = ask("LIST")
    was_merged = listed == "OK 1\ndunes erasable priority=1 packets=2 missing=0"
    expect was_merged or (listed == "OK 0" and reply != "OK")
  })
}

test "a replay list that's made during a merge doesn't ask for packets that have arrived" {
  with_server(() => {
    catalog(crater, packets: 2)
    expect play("madrid", dunes.first_packets(2_500)) == "OK unmatched=2500"
    entry = dunes.entry(2_500, priority: 9)
    expect ask_during_merge(entry, "PLAN budget=200 overhead=0") == "OK 1 cost=200\ncrater 0 2"
  })
}

test "a contact that's booked during a merge gets the holes that the merge leaves" {
  with_server(() => {
    catalog(crater, packets: 2)
    expect play("madrid", dunes.first_packets(2_500)) == "OK unmatched=2500"
    entry = dunes.entry(2_501, priority: 9)
    reply = ask_during_merge(entry, "BOOK mon budget=200 overhead=0")
    expect reply == "OK 2 cost=200\ndunes 2500 1\ncrater 0 1"
  })
}

test "a query that's made during a merge says so, or is answered as it would be afterward" {
  with_server(() => {
    query = each(
      "LIST",
      "ERASABLE",
      "PLAN budget=1000 overhead=0",
      "STATUS dunes",
      "HOLES dunes",
      "FETCH dunes from=2498",
      "VERSIONS dunes packet=2499",
    )
    expect play("madrid", dunes.first_packets(2_500)) == "OK unmatched=2500"
    reply = ask_during_merge(dunes.entry(2_502), query)
    expect reply.contains("dunes merging") or reply == ask(query)
  })
}

test "a request whose entry is corrected as it waits never takes saved packets for missing" {
  with_server(() => {
    for name in ["cy", "di"] {
      expect send(name, "LOGIN team bo-0123456789abcdef") == "OK bo"
    }

    (first, rival) = (dunes.packet(1_499), dunes.packet(1_499, "rival"))
    (request, answer) = each<(Text, Text)>(
      ("HOLES dunes", "OK 1\ndisputed 1499 1"),
      ("FETCH dunes from=1499", fetched([(1_499, first)])),
      ("VERSIONS dunes packet=1499", versions_reply([("counted", first), ("other", rival)])),
      (trust_line("dunes", 1_499, first), "OK"),
      (trust_line("dunes", 1_499, rival), "OK"),
    )
    frames = dunes.first_packets(1_500) + [rival]
    expect play("madrid", frames) == "OK unmatched=1501"

    entry = dunes.entry(1_500)
    set_disk_fault(:slow(1s))
    timeline: List<(Text, Duration, Text)> = [
      ("ann", 0s, entry),
      ("bo", 1.5s, request),
      ("cy", 1.6s, "WITHDRAW dunes"),
      ("di", 1.7s, entry),
    ]
    replies = tasks.map(timeline, ((client, delay, line)) => {
      scenarios.wait(delay)
      send(client, line)
    })

    expect [replies[0], replies[2], replies[3]] == ["OK", "OK", "OK"]
    expect replies[1] == answer or replies[1] == "ERR missing"
  })
}

test "a replay list finishes a merge that the disk stopped" {
  with_server(() => {
    expect play("madrid", dunes.packets([0, 1])) == "OK unmatched=2"
    reply = simulate(only: [:disk_full], () => ask(dunes.entry(3)))
    plan = ask("PLAN budget=1000 overhead=0")
    was_added = ask("STATUS dunes") != "ERR missing"
    expect was_added or reply != "OK"
    expect plan == if was_added { "OK 1 cost=100\ndunes 2 1" } else { "OK 0 cost=0" }
  })
}

// ## Failures

// A repeat writes nothing, so its reply depends on the other client's write.
test "whatever fails, a contact is saved whole if either of two clients was told its list" {
  with_server(() => {
    catalog(a, packets: 2)
    catalog(b, packets: 10)
    request = "BOOK mon budget=520 overhead=10"
    list = "OK 2 cost=520\na 0 2\nb 0 3"
    replies = simulate(() => tasks.map(["ann", "bo"], client => send(client, request)))
    cut_power_and_restart()

    confirmed = replies.filter(reply => reply.starts_with("OK"))
    saved = ask("CONTACT mon")
    expect confirmed.all(reply => reply == list)
    expect saved == list or (saved == "ERR missing" and confirmed.is_empty())
    expect ask(request) == list
  })
}

test "whatever fails, a booking with a limit is made once if it's sent again" {
  with_server(() => {
    catalog_a_with_holes()
    request = "BOOK mon budget=600 overhead=10 ranges=2"
    list = "OK 2 cost=320\na 0 1\na 6 2"
    replies = simulate(() => tasks.map(["ann", "bo"], client => send(client, request)))
    cut_power_and_restart()

    confirmed = replies.filter(reply => reply.starts_with("OK"))
    expect confirmed.all(reply => reply == list)
    expect confirmed.is_empty() or ask("CONTACT mon") == list
    expect ask(request) == list
    expect ask("CONTACTS") == "OK 1\nmon ranges=2 cost=320 asked=3 missing=3"
  })
}

test "whatever fails, a contact loses its ranges only with its CLOSE or their entry" {
  with_server(() => {
    book_mon_and_tue()
    (closed, withdrawn) =
      simulate(() => tasks.all(() => ask("CLOSE mon"), () => send("bo", "WITHDRAW b")))
    cut_power_and_restart()

    mon = ask("CONTACT mon")
    is_b_listed = ask("STATUS b") != "ERR missing"
    expect mon == "ERR missing" or (mon == mon_list and not closed.starts_with("OK"))
    expect not is_b_listed or withdrawn != "OK"
    expect ask("CONTACT tue") == if is_b_listed { tue_list } else { "OK 1 cost=410\na 6 4" }
    expect ask("HOLES a").contains("booked 0 6 mon") == (mon == mon_list)
  })
}

// ## Damaged data

// That many of a's packets fill several of the blocks that the store checks as it reads them.
const saved_packets = 300

// The store can't compress this, so it can be found in a file.
fn data_of(number: Int) -> Text { codec.base64(sha256.sha256("{number}")) }

fn saved_files() -> Map<Text, List<u8>> { scenarios.main_host().edit_disk(disk => copy disk.files) }

// Catalogs b, delivers all of a, and stops the server. Returns the file that a's packets are in.
fn save_a_in_a_table(is_cataloged: Bool) -> Text {
  catalog(b, packets: 10)
  if is_cataloged { catalog(a, packets: saved_packets) }
  frames = List.filled_by(saved_packets, n => a.packet(n, data_of(n)))
  expect play("madrid", frames).ends_with("={saved_packets}")

  // The store moves them out of its journal within a day.
  scenarios.wait(24h, jumps: 10)
  scenarios.send_sigterm()
  saved_files().keys().first_where(path => path.ends_with(".table"))
    else panic("no table was written")
}

fn contents_of(path: Str) -> List<u8> {
  scenarios.read_file_bytes(path) else panic("the file was just found")
}

fn restart_with_damage(path: Str, at: Int) {
  sim.allow_panics(1_000)  // That's how the store stops a task that meets damage.
  scenarios.write_file(path, with_flipped_bit(contents_of(path), at))
  start([])
}

fn damage_packet_100(path: Str) {
  at = contents_of(path).find_bytes(data_of(100)) else panic("the packet was saved")
  restart_with_damage(path, at)
  reconnect()
}

test "a merge that meets damage holds up planning until it's withdrawn, and nothing else" {
  with_server(() => {
    damage_packet_100(save_a_in_a_table(is_cataloged: false))
    plan = "PLAN budget=1000 overhead=0"
    expect ask(a.entry(saved_packets, priority: 1)) == "ERR down"
    for request in [plan, "BOOK mon budget=1000 overhead=0", "HOLES a"] {
      expect ask(request) == "ERR down"
    }

    expect ask("CONTACTS") == "OK 0"
    for _ in 0..3 {
      cut_power_and_restart()
      scenarios.wait(1m)
      expect ask("STATUS a") == "OK a merging priority=1 packets=300 missing=300"
    }

    expect play("madrid", b.packets([0])) == "OK new=1"
    expect ask("WITHDRAW a") == "OK"
    expect ask(plan) == "OK 1 cost=900\nb 1 9"
  })
}

test "a playback that repeats a damaged packet is told so, and its station can go on" {
  with_server(() => {
    damage_packet_100(save_a_in_a_table(is_cataloged: true))
    expect play("madrid", [a.packet(100, data_of(100)), b.packet(0)]) == "ERR down"
    expect ask("ERASABLE") == "ERR down"
    expect play("madrid", [b.packet(0)]) == "OK new=1"
    expect ask("STATUS b") == "OK b incomplete priority=1 packets=10 missing=9"
  })
}

test "once damage has been met, nothing is safe to erase until the data is restored" {
  with_server(() => {
    path = save_a_in_a_table(is_cataloged: true)
    backup = saved_files()
    damage_packet_100(path)
    expect ask("ERASABLE") == "OK 1\na"

    since = checkpoint()
    expect ask("FETCH a from=100") == "ERR down"
    expect send("bo", "ERASABLE") == "ERR down"
    expect send("bo", "STATUS a") == "OK a unsafe priority=9 packets=300 missing=0"
    expect send("bo", "ERASED a") == "ERR unsafe"
    expect since.was_logged("nothing is safe to erase")
    expect ask("FETCH a from=299") == fetched([(299, a.packet(299, data_of(299)))])
    expect ask("PLAN budget=1000 overhead=0") == "OK 1 cost=1000\nb 0 10"

    scenarios.send_sigterm()
    for file in saved_files().keys() { scenarios.remove_file(file) }
    for file, contents in backup { scenarios.write_file(file, contents) }
    start([])
    reconnect()
    expect ask("ERASABLE") == "OK 1\na"
    expect ask("FETCH a from=100").starts_with("OK 200\n")
    expect ask("ERASED a") == "OK"
  })
}

test "damage makes other observations unsafe too, but one that's erased stays so" {
  with_server(() => {
    damage_packet_100(save_a_in_a_table(is_cataloged: true))
    expect ask("ERASED a") == "OK"
    expect ask("FETCH a from=100") == "ERR down"
    expect play("madrid", b.first_packets(10)) == "OK new=10"
    catalog(Recording("c", 3, 10), packets: 1)
    expect ["a", "b", "c", "d"].map(name => ask("ERASED {name}"))
      == ["OK", "ERR unsafe", "ERR unsafe", "ERR missing"]
    expect ask("LIST") == """
      OK 3
      a erased priority=9 packets=300 missing=0
      b unsafe priority=1 packets=10 missing=0
      c incomplete priority=1 packets=1 missing=1
      """
  })
}

test "when damage is met as the team erases, the reply says which came first" {
  with_server(() => {
    damage_packet_100(save_a_in_a_table(is_cataloged: true))
    (reply, fetch, receipt) = simulate(
      only: [],
      () => tasks.all(
        () => ask("ERASED a"),
        () => send("bo", "FETCH a from=100"),
        () => play("madrid", [a.packet(100, data_of(100))]),
      ),
    )
    expect fetch == "ERR down" and receipt == "ERR down" and reply is "OK" | "ERR unsafe"
    status = if reply == "OK" { "erased" } else { "unsafe" }
    expect ask("STATUS a") == "OK a {status} priority=9 packets=300 missing=0"
  })
}

type Attempt =
  | catalog
  | withdraw
  | plan
  | book
  | holes
  | fetch
  | versions
  | trust
  | repeat
  | restart

type Percent = Int where 0 <= it < 100
type SavedNumber = Int where 0 <= it < saved_packets

// Returns the reply, and those that sound data could give.
fn Attempt.make(self, number: SavedNumber) -> (Text, List<Text>) {
  saved = a.packet(number, data_of(number))
  list = "OK 1 cost=100\nb 0 1"
  match self {
    :catalog => (ask(a.entry(saved_packets)), ["OK"])
    :withdraw => (ask("WITHDRAW a"), ["OK", "ERR missing"])
    :plan => (ask("PLAN budget=100 overhead=0"), [list, "OK 1 cost=100 booked=1\nb 1 1"])
    :book => (ask("BOOK mon budget=100 overhead=0"), [list])
    :holes => (ask("HOLES a"), ["OK 0", "ERR missing"])
    :fetch => {
      numbers = List.filled_by(saved_packets - number, n => number + n)
      rest = fetched(numbers.map(n => (n, a.packet(n, data_of(n)))))
      (ask("FETCH a from={number}"), [rest, "ERR missing"])
    }
    :versions =>
      (ask("VERSIONS a packet={number}"), [versions_reply([("counted", saved)]), "ERR missing"])
    :trust => (ask(trust_line("a", number, saved)), ["OK", "ERR missing"])
    :repeat => (play("madrid", [saved]), ["OK duplicate=1", "OK new=1"])
    :restart => {
      cut_power_and_restart()
      (ask("STATUS b"), ["OK b incomplete priority=1 packets=10 missing=10"])
    }
  }
}

test "wherever the damage is, each request gets its answer or ERR down, and the server stays up" (
  is_cataloged: Bool,
  place: Percent,
  attempts: List<(Attempt, SavedNumber)>,
) {
  with_server(() => {
    path = save_a_in_a_table(is_cataloged)
    since = checkpoint()
    restart_with_damage(path, contents_of(path).size * place / 100)

    // The store refuses to open if the damage is in the little that it reads then.
    if since.exit_codes() == [4] and not since.output().contains("listening") { return }
    reconnect()
    for (attempt, number) in attempts {
      (reply, answers) = attempt.make(number)
      expect reply == "ERR down" or answers.has(reply)
    }

    expect since.exit_codes().is_empty()
  })
}

test "whichever request or merge meets damage, nothing is safe to erase from then until a restart" (
  is_cataloged: Bool,
  number: SavedNumber,
  attempts: List<(Attempt, Bool)>,
) {
  with_server(() => {
    catalog(Recording("c", 3, 10), packets: 1)
    expect play("madrid", [stamped(3, 10, 0)]) == "OK new=1"
    path = save_a_in_a_table(is_cataloged)
    damage_packet_100(path)

    var has_met_damage = false
    for (attempt, is_aimed) in attempts {
      (reply, _) = attempt.make(if is_aimed { 100 } else { number })

      // Only damage can leave a merge unfinished.
      if attempt == :restart { has_met_damage = ask("STATUS a").contains("merging") }
      if reply == "ERR down" { has_met_damage = true }

      status = if has_met_damage { "unsafe" } else { "erasable" }
      expect send("bo", "STATUS c") == "OK c {status} priority=1 packets=1 missing=0"
      expect send("bo", "LIST").contains("erasable") == not has_met_damage
      expect (send("bo", "ERASABLE") == "ERR down") == has_met_damage
    }

    expect ask("ERASED c") == if has_met_damage { "ERR unsafe" } else { "OK" }
  })
}
