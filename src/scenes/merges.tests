// Packets that come before their entry are counted when it arrives, and aren't taken for missing
// meanwhile (rule 10 in NOTES.md).
import tasks
import server/scenarios { set_disk_fault }
import ../samples { Recording, a, crater, dunes, stamped }
import ./helpers {
  ask, ask_during_merge, catalog, cut_power_and_restart, fetched, play, send, trust_line,
  versions_reply, with_server,
}

with scenarios

test "packets that come before their entry are counted when it arrives" {
  with_server(() => {
    neighbors = [stamped(1, 99, 16_383), stamped(1, 103, 0), stamped(2, 101, 1)]
    expect play("madrid", dunes.packets([0, 2]) + neighbors) == "OK unmatched=5"
    catalog(dunes, packets: 3)
    expect ask("HOLES dunes") == "OK 1\nmissing 1 1"
  })
}

test "a wrong entry can be withdrawn and corrected without losing its packets" {
  with_server(() => {
    expect ask(dunes.entry(3).replace("packets=3", "packets=2")) == "OK"
    expect play("madrid", dunes.packets([0, 1, 2])) == "OK new=1 disputed=2"
    expect ask("WITHDRAW dunes") == "OK"
    expect ask("WITHDRAW dunes") == "ERR missing"
    catalog(dunes, packets: 3)
    expect ask("ERASABLE") == "OK 1\ndunes"

    // A name that's used again inherits nothing.
    expect ask("WITHDRAW dunes") == "OK"
    catalog(Recording("dunes", 1, 200), packets: 3)
    expect ask("HOLES dunes") == "OK 1\nmissing 0 3"
  })
}

test "an entry and its packets can arrive at the same time" {
  with_server(() => {
    expect play("madrid", dunes.packets([0, 1])) == "OK unmatched=2"
    _ = simulate(
      only: [],
      () => tasks.all(
        () => ask(dunes.entry(4)),
        () => play("madrid", dunes.packets([1, 2])),
        () => play("canberra", dunes.packets([2, 3])),
      ),
    )
    expect ask("ERASABLE") == "OK 1\ndunes"
  })
}

test "an entry can be withdrawn while it's being merged, and packets are arriving" {
  with_server(() => {
    expect play("madrid", dunes.packets([0])) == "OK unmatched=1"
    (added, withdrawn, _) = simulate(
      only: [],
      () => tasks.all(
        () => ask(dunes.entry(2)),
        () => send("bo", "WITHDRAW dunes"),
        () => play("madrid", dunes.packets([1])),
      ),
    )
    expect added == "OK" and withdrawn is "OK" | "ERR missing"
    expect ask("ERASABLE") == if withdrawn == "OK" { "OK 0" } else { "OK 1\ndunes" }
    catalog(dunes, packets: 2)
    expect ask("ERASABLE") == "OK 1\ndunes"
  })
}

test "a merge that a crash interrupts is finished by the next run" {
  with_server(() => {
    expect play("madrid", dunes.packets([0, 1])) == "OK unmatched=2"
    reply = simulate(only: [:crash, :power_loss], () => ask(dunes.entry(2)))
    cut_power_and_restart()
    listed = ask("LIST")
    was_merged = listed == "OK 1\ndunes erasable priority=1 packets=2 missing=0"
    expect was_merged or (listed == "OK 0" and reply != "OK")
  })
}

test "a replay list that's made during a merge doesn't ask for packets that have arrived" {
  with_server(() => {
    catalog(crater, packets: 2)
    expect play("madrid", dunes.first_packets(2_500)) == "OK unmatched=2500"
    entry = dunes.entry(2_500, priority: 9)
    expect ask_during_merge(entry, "PLAN budget=200 overhead=0") == "OK 1 cost=200\ncrater 0 2"
  })
}

test "a contact that's booked during a merge gets the holes that the merge leaves" {
  with_server(() => {
    catalog(crater, packets: 2)
    expect play("madrid", dunes.first_packets(2_500)) == "OK unmatched=2500"
    entry = dunes.entry(2_501, priority: 9)
    reply = ask_during_merge(entry, "BOOK mon budget=200 overhead=0")
    expect reply == "OK 2 cost=200\ndunes 2500 1\ncrater 0 1"
  })
}

test "a query that's made during a merge says so, or is answered as it would be afterward" {
  with_server(() => {
    query = each(
      "LIST",
      "ERASABLE",
      "PLAN budget=1000 overhead=0",
      "STATUS dunes",
      "HOLES dunes",
      "FETCH dunes from=2498",
      "VERSIONS dunes packet=2499",
    )
    expect play("madrid", dunes.first_packets(2_500)) == "OK unmatched=2500"
    reply = ask_during_merge(dunes.entry(2_502), query)
    expect reply.contains("dunes merging") or reply == ask(query)
  })
}

// The playback takes its turn while the entry is being saved, and so before the merge's first step.
test "a playback doesn't wait for a merge, which disputes its rival when it gets there" {
  with_server(() => {
    expect play("madrid", a.first_packets(4)) == "OK unmatched=4"
    set_disk_fault(:slow(1s))
    replies = tasks.all(
      () => ask(a.entry(4, priority: 1)),
      () => {
        scenarios.wait(0.5s)
        play("madrid", [a.packet(3, "bad")])
      },
    )
    expect replies == ("OK", "OK new=1")
    expect ask("HOLES a") == "OK 1\ndisputed 3 1"
    expect ask("FETCH a from=3") == fetched([(3, a.packet(3, "bad"))])
    expect ask("ERASABLE") == "OK 0"
  })
}

test "a choice waits for an entry that's still being saved, and a query doesn't" {
  with_server(() => {
    (request, answer) =
      each<(Text, Text)>((trust_line("a", 0, a.packet(0, "bad")), "OK"), ("HOLES a", "ERR missing"))
    expect play("madrid", [a.packet(0), a.packet(0, "bad")]) == "OK unmatched=2"
    expect ask_during_merge(a.entry(1), request, delay: 0.5s) == answer
  })
}

test "a request whose entry is corrected as it waits never takes saved packets for missing" {
  with_server(() => {
    for name in ["cy", "di"] {
      expect send(name, "LOGIN team bo-0123456789abcdef") == "OK bo"
    }

    (first, rival) = (dunes.packet(1_499), dunes.packet(1_499, "rival"))
    (request, answer) = each<(Text, Text)>(
      ("HOLES dunes", "OK 1\ndisputed 1499 1"),
      ("FETCH dunes from=1499", fetched([(1_499, first)])),
      ("VERSIONS dunes packet=1499", versions_reply([("counted", first), ("other", rival)])),
      (trust_line("dunes", 1_499, first), "OK"),
      (trust_line("dunes", 1_499, rival), "OK"),
    )
    frames = dunes.first_packets(1_500) + [rival]
    expect play("madrid", frames) == "OK unmatched=1501"

    entry = dunes.entry(1_500)
    set_disk_fault(:slow(1s))
    timeline: List<(Text, Duration, Text)> = [
      ("ann", 0s, entry),
      ("bo", 1.5s, request),
      ("cy", 1.6s, "WITHDRAW dunes"),
      ("di", 1.7s, entry),
    ]
    replies = tasks.map(timeline, ((client, delay, line)) => {
      scenarios.wait(delay)
      send(client, line)
    })

    expect [replies[0], replies[2], replies[3]] == ["OK", "OK", "OK"]
    expect replies[1] == answer or replies[1] == "ERR missing"
  })
}

test "a replay list finishes a merge that the disk stopped" {
  with_server(() => {
    expect play("madrid", dunes.packets([0, 1])) == "OK unmatched=2"
    reply = simulate(only: [:disk_full], () => ask(dunes.entry(3)))
    plan = ask("PLAN budget=1000 overhead=0")
    was_added = ask("STATUS dunes") != "ERR missing"
    expect was_added or reply != "OK"
    expect plan == if was_added { "OK 1 cost=100\ndunes 2 1" } else { "OK 0 cost=0" }
  })
}
