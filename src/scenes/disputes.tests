// A dispute stops the erasing until the team chooses a version, and that choice stands (rules 1 and
// 5 in NOTES.md).
import crc
import tasks
import server/scenarios { checkpoint }
import ../samples { Recording, a, dunes, padding_to, stamped }
import ./helpers {
  ask, ask_during_merge, catalog, cut_power_and_restart, digest, fetched, play, send, trust_line,
  versions_reply, with_server,
}

with scenarios

test "two versions of a packet stop the erasing until the team trusts the first" {
  with_server(() => {
    rival = each(dunes.packet(1, "other data"), stamped(1, 102, 1))
    catalog(dunes, packets: 3)
    expect play("madrid", dunes.packets([0, 1, 2])) == "OK new=3"
    expect play("canberra", [rival]) == "OK disputed=1"
    expect ask("ERASABLE") == "OK 0"
    expect ask("STATUS dunes") == "OK dunes disputed priority=1 packets=3 missing=0"
    expect ask("HOLES dunes") == "OK 1\ndisputed 1 1"

    expect ask(trust_line("dunes", 1, dunes.packet(1))) == "OK"
    expect play("canberra", [rival]) == "OK duplicate=1"
    expect ask("FETCH dunes from=1") == fetched([(1, dunes.packet(1)), (2, dunes.packet(2))])
    expect ask("ERASABLE") == "OK 1\ndunes"
  })
}

test "of two versions in one playback, the earlier time is counted, or else the first sent" {
  with_server(() => {
    catalog(a, packets: 4, priority: 1)
    frames = [stamped(1, 12, 1), a.packet(1), a.packet(2, "zzz"), a.packet(2)]
    expect play("madrid", frames) == "OK new=2 disputed=2"
    expect ask("FETCH a from=0") == fetched([(1, a.packet(1)), (2, a.packet(2, "zzz"))])
  })
}

test "a packet that differs only in its grouping bits is another version" {
  with_server(() => {
    grouped = a.packet(1)
    var ungrouped = copy grouped[..grouped.size - 4]
    expect ungrouped[2] == 0xc0
    ungrouped[2] = 0
    ungrouped.put_be32(crc.crc32(0, ungrouped))

    catalog(a, packets: 4, priority: 1)
    expect play("madrid", [grouped]) == "OK new=1"
    expect play("madrid", [ungrouped]) == "OK disputed=1"
    expect ask("HOLES a") == "OK 3\nmissing 0 1\nmissing 2 2\ndisputed 1 1"
  })
}

test "a disputed packet can be made a hole again, which any version fills" {
  with_server(() => {
    versions = [dunes.packet(0, "one"), dunes.packet(0, "two")]
    catalog(dunes, packets: 1)
    expect play("madrid", versions) == "OK new=1 disputed=1"
    expect ask("RETRY dunes") == "OK"
    expect ask("HOLES dunes") == "OK 1\nmissing 0 1"
    expect ask("FETCH dunes from=0") == "OK 0"

    replayed = each(versions[0], versions[1], dunes.packet(0, "three"))
    expect play("madrid", [replayed]) == "OK disputed=1"
    expect ask("FETCH dunes from=0") == fetched([(0, replayed)])
    expect ask("ERASABLE") == "OK 0"
    expect ask(trust_line("dunes", 0, replayed)) == "OK"
    expect ask("ERASABLE") == "OK 1\ndunes"
  })
}

test "a packet that its entry has no room for stops the erasing" {
  with_server(() => {
    (misfit, holes) = each(
      (stamped(1, 101, 2), "OK 2\nmissing 1 1\nmisfit"),
      (dunes.packet(1, padding_to(101)), "OK 3\nmissing 1 1\nmisfit\noversize 101"),
    )
    catalog(dunes, packets: 2)
    expect play("madrid", [dunes.packet(0), misfit]) == "OK new=1 disputed=1"
    expect ask("HOLES dunes") == holes
    expect play("madrid", [dunes.packet(1, padding_to(100))]) == "OK new=1"
    expect ask("RETRY dunes") == "OK"
    expect ask("ERASABLE") == "OK 0"
    expect ask("TRUST dunes") == "OK"
    cut_power_and_restart()
    expect ask("ERASABLE") == "OK 1\ndunes"
  })
}

test "trust doesn't make up for a missing packet" {
  with_server(() => {
    expect ask("TRUST dunes") == "ERR missing"
    catalog(dunes, packets: 1)
    expect ask("TRUST dunes") == "OK"
    expect ask("ERASABLE") == "OK 0"
  })
}

// ## Versions

test "a packet's versions are listed in order of digest" {
  with_server(() => {
    catalog(a, packets: 3)
    expect ask("VERSIONS a packet=1") == "OK 0"
    expect play("madrid", a.packets([0, 1, 2])) == "OK new=3"
    expect play("madrid", [a.packet(1, "bad")]) == "OK disputed=1"
    expect ask("VERSIONS a packet=1") == """
      OK 2
      103e2c5b5075f222d2e600f0bd0bc5445715ac60f7043ee1a4e99039b6288217 counted CAHAAQANAAAAAAALZ29vZMiLI/w=
      6673aacc4e7e4ffe0b8e8f6fc0b00c4a497d4d6441d37be8140effa07451a46b other CAHAAQAMAAAAAAALYmFks0BRow==
      """
  })
}

test "a packet's versions can have any time in its wrap, but none is from another wrap" {
  with_server(() => {
    entry = "instrument=1 packets=40000 size=100 counter=0 start=10 end=90 wraps=30,60"
    expect ask("CATALOG long priority=1 {entry}") == "OK"
    for counter in [5, 9_000] {
      _ = play("madrid", [9, 10, 29, 30, 31, 59, 60, 61, 90, 91].map(at => stamped(1, at, counter)))
    }

    (number, times) = each<(Int, List<Int>)>(
      (5, [10, 29]),
      (9_000, [10, 29, 30]),
      (16_389, [30, 31, 59]),
      (25_384, [31, 59, 60]),
      (32_773, [60, 61, 90]),
    )
    expect ask("VERSIONS long packet={number}") == versions_reply(
      times.map(
        time => (
          if time == times[0] { "counted" } else { "other" },
          stamped(1, time, number % 16_384),
        )
      )
    )
  })
}

test "a rejected request for versions is told why" {
  with_server(() => {
    catalog(a, packets: 3)
    expect ask("VERSIONS b packet=0") == "ERR missing"
    expect ask("VERSIONS a") == "ERR args"
    for word in ["packet=3", "packet=-1", "packet=1000000", "packet=", "from=1"] {
      expect ask("VERSIONS a {word}") == "ERR bad"
    }
  })
}

test "the version that the team chooses is counted, and the other is kept" {
  with_server(() => {
    catalog(a, packets: 3)
    expect play("madrid", a.packets([0, 1, 2])) == "OK new=3"
    expect play("madrid", [a.packet(1, "bad")]) == "OK disputed=1"
    expect ask(trust_line("a", 1, a.packet(1, "bad"))) == "OK"
    expect ask("ERASABLE") == "OK 1\na"
    chosen = fetched([(0, a.packet(0)), (1, a.packet(1, "bad")), (2, a.packet(2))])
    expect ask("FETCH a from=0") == chosen

    expect ask(trust_line("a", 1, a.packet(1, "bad"))) == "OK"
    expect ask(trust_line("a", 1, a.packet(1))) == "ERR undisputed"
    expect ask(trust_line("a", 1, a.packet(2))) == "ERR version"
    expect ask(trust_line("a", 3, a.packet(1, "bad"))) == "ERR bad"
    expect play("madrid", [a.packet(1)]) == "OK duplicate=1"
    expect ask("ERASABLE") == "OK 1\na"
    expect ask("FETCH a from=0") == chosen
    expect ask("VERSIONS a packet=1")
      == versions_reply([("counted", a.packet(1, "bad")), ("other", a.packet(1))])
  })
}

test "a retried packet is disputed again when it arrives, even after a restart" {
  with_server(() => {
    catalog(a, packets: 3)
    expect play("madrid", a.packets([0, 1, 2])) == "OK new=3"
    expect play("madrid", [a.packet(1, "bad")]) == "OK disputed=1"
    expect ask("RETRY a") == "OK"
    expect ask("HOLES a") == "OK 1\nmissing 1 1"
    expect ask("VERSIONS a packet=1")
      == versions_reply([("other", a.packet(1)), ("other", a.packet(1, "bad"))])
    expect ask(trust_line("a", 1, a.packet(1))) == "ERR undisputed"

    cut_power_and_restart()
    expect play("madrid", [a.packet(1, "bad")]) == "OK disputed=1"
    expect play("madrid", [a.packet(1)]) == "OK duplicate=1"
    expect ask("HOLES a") == "OK 1\ndisputed 1 1"
    expect ask("ERASED a") == "ERR unsafe"

    expect ask(trust_line("a", 1, a.packet(1))) == "OK"
    expect ask("ERASABLE") == "OK 1\na"
    expect ask("FETCH a from=1") == fetched([(1, a.packet(1)), (2, a.packet(2))])
  })
}

test "trust doesn't settle a dispute that the team hasn't named" {
  with_server(() => {
    catalog(a, packets: 3)
    expect play("madrid", [a.packet(0), a.packet(1), a.packet(2, "bad")]) == "OK new=3"
    expect play("madrid", [a.packet(1, "bad")]) == "OK disputed=1"
    expect ask("HOLES a") == "OK 1\ndisputed 1 1"
    expect play("madrid", [a.packet(2)]) == "OK disputed=1"

    expect ask("TRUST a") == "OK"
    expect ask("HOLES a") == "OK 1\ndisputed 1 2"
    expect ask(trust_line("a", 1, a.packet(1))) == "OK"
    expect ask("HOLES a") == "OK 1\ndisputed 2 1"
    expect ask("ERASABLE") == "OK 0"
  })
}

test "a chosen version disputes the neighbor that it's out of order with" {
  with_server(() => {
    (number, time, neighbor) = each((1, 13, 2), (2, 10, 1))
    chosen = stamped(1, time, number)
    catalog(a, packets: 4)
    expect play("madrid", a.packets([0, 1, 2, 3])) == "OK new=4"
    expect play("madrid", [chosen]) == "OK disputed=1"
    expect ask("VERSIONS a packet={number}")
      == versions_reply([("counted", a.packet(number)), ("other", chosen)])

    since = checkpoint()
    expect ask(trust_line("a", number, chosen)) == "OK"
    expect ask("HOLES a") == "OK 1\ndisputed {neighbor} 1"
    expect since.was_logged("a neighbor of packet {number} is disputed")

    // The neighbor's version doesn't change, so the dispute isn't passed back.
    expect ask(trust_line("a", neighbor, a.packet(neighbor))) == "OK"
    expect ask("ERASABLE") == "OK 1\na"
  })
}

test "a version can be chosen after its observation has been erased" {
  with_server(() => {
    catalog(a, packets: 3)
    expect play("madrid", [a.packet(0), a.packet(1, "bad"), a.packet(2)]) == "OK new=3"
    expect ask("ERASED a") == "OK"
    expect play("madrid", [a.packet(1)]) == "OK disputed=1"
    expect ask(trust_line("a", 1, a.packet(1))) == "OK"
    expect ask("HOLES a") == "OK 0"
    expect ask("FETCH a from=1") == fetched([(1, a.packet(1)), (2, a.packet(2))])
    expect ask("STATUS a") == "OK a erased priority=9 packets=3 missing=0"
  })
}

test "a rejected choice is told why, and settles nothing" {
  with_server(() => {
    misfits = [a.packet(0, padding_to(101)), stamped(1, 11, 0)]
    catalog(a, packets: 3)
    expect play("madrid", [a.packet(0), a.packet(0, "bad"), misfits[0], misfits[1]])
      == "OK new=1 disputed=3"
    for misfit in misfits { expect ask(trust_line("a", 0, misfit)) == "ERR version" }
    expect ask(trust_line("a", 1, a.packet(1))) == "ERR version"
    expect ask(trust_line("b", 0, a.packet(0))) == "ERR missing"
    expect ask("TRUST a packet=0") == "ERR args"

    hex = digest(a.packet(0))
    malformed: List<Text> = ["", hex[2..], "{hex}00", "g{hex[1..]}", hex.upper_ascii()]
    for word in malformed { expect ask("TRUST a packet=0 version={word}") == "ERR bad" }
    expect ask("HOLES a") == "OK 3\nmissing 1 2\ndisputed 0 1\nmisfit"
  })
}

test "a choice that's made during a merge waits for the dispute to be found" {
  with_server(() => {
    rival = dunes.packet(2_499, "rival")
    frames = dunes.first_packets(2_500) + [rival]
    expect play("madrid", frames) == "OK unmatched=2501"
    entry = dunes.entry(2_500)
    expect ask_during_merge(entry, trust_line("dunes", 2_499, rival)) == "OK"
    expect ask("ERASABLE") == "OK 1\ndunes"
    expect ask("FETCH dunes from=2499") == fetched([(2_499, rival)])
  })
}

test "when two clients choose different versions at once, only one succeeds" {
  with_server(() => {
    catalog(a, packets: 1)
    expect play("madrid", [a.packet(0), a.packet(0, "bad")]) == "OK new=1 disputed=1"
    choices = [("ann", a.packet(0)), ("bo", a.packet(0, "bad"))]
    replies = simulate(
      only: [],
      () => tasks.map(choices, ((client, version)) => send(client, trust_line("a", 0, version))),
    )
    expect replies.sorted() == ["ERR undisputed", "OK"]
    chosen = if replies[0] == "OK" { a.packet(0) } else { a.packet(0, "bad") }
    expect ask("FETCH a from=0") == fetched([(0, chosen)])
  })
}

// ## Failures

test "whatever fails, a rival that was saved stops the erasing" {
  with_server(() => {
    rival = dunes.packet(0, "rival")
    catalog(dunes, packets: 1)
    expect play("madrid", dunes.packets([0])) == "OK new=1"
    receipt = simulate(() => play("madrid", [rival]))
    cut_power_and_restart()

    erasable = ask("ERASABLE")
    was_saved = play("canberra", [rival]) == "OK duplicate=1"
    expect was_saved or not receipt.starts_with("OK")
    expect erasable == if was_saved { "OK 0" } else { "OK 1\ndunes" }
  })
}

test "whatever fails, each observation whose dispute was saved is in the log" {
  with_server(() => {
    instruments: List<Int> = [1, 2]
    for i in instruments { catalog(Recording("dunes-{i}", i, 100), packets: 1) }
    expect play("madrid", instruments.map(i => stamped(i, 100, 0))) == "OK new=2"

    since = checkpoint()
    _ = simulate(() => play("madrid", instruments.map(i => stamped(i, 100, 0, "rival"))))
    cut_power_and_restart()
    for i in instruments {
      was_logged = since.was_logged("disputed packets, first from instrument {i} at time 100")
      expect was_logged or ask("HOLES dunes-{i}") == "OK 0"
    }
  })
}

test "whatever fails, a packet is only settled with the version that was chosen" {
  with_server(() => {
    catalog(a, packets: 1)
    expect play("madrid", [a.packet(0, "bad"), a.packet(0)]) == "OK new=1 disputed=1"
    reply = simulate(() => ask(trust_line("a", 0, a.packet(0))))
    cut_power_and_restart()

    was_saved = ask("ERASABLE") == "OK 1\na"
    expect was_saved or reply != "OK"
    expect ask("FETCH a from=0")
      == fetched([(0, if was_saved { a.packet(0) } else { a.packet(0, "bad") })])
  })
}
