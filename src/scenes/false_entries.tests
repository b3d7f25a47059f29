// Packets show up an entry whose times or size are wrong (rules 1, 2 and 4 in NOTES.md).
import server/scenarios
import ../samples { Recording, a, b, dunes, long, padding_to, stamped }
import ./helpers { ask, catalog, cut_power_and_restart, play, trust_line, with_server }

with scenarios

// ## False times

test "packets that don't have the entry's first and last times can't complete it" {
  with_server(() => {
    expect ask(Recording("dunes", 1, 10).entry(3).replace("end=12", "end=20")) == "OK"
    _ = play("madrid", [stamped(1, 15, 0), stamped(1, 12, 1), stamped(1, 11, 2)])
    expect ask("HOLES dunes") == "OK 3\nmissing 0 1\nmissing 2 1\nmisfit"
    expect ask("TRUST dunes") == "OK"
    expect ask("ERASABLE") == "OK 0"
  })
}

fn catalog_with_wrap_at(time: Int) -> Text { ask("{long.entry(20_000)} wraps={time}") }

test "the packet at a wrap shows up a wrong time for that wrap" {
  with_server(() => {
    expect catalog_with_wrap_at(each(17_284, 17_383, 17_385, 17_484)) == "OK"
    expect play("madrid", long.packets([16_384])) == "OK disputed=1"
    expect ask("HOLES long") == "OK 2\nmissing 0 20000\nmisfit"

    expect ask("WITHDRAW long") == "OK"
    expect catalog_with_wrap_at(17_384) == "OK"
    expect ask("HOLES long") == "OK 2\nmissing 0 16384\nmissing 16385 3615"
  })
}

test "packets that a wrong wrap time puts in the wrong wrap are disputed" {
  with_server(() => {
    is_entry_first = each(true, false)
    if is_entry_first { expect catalog_with_wrap_at(17_484) == "OK" }
    _ = play("madrid", long.packets([100, 101, 16_482, 16_483]))
    expect catalog_with_wrap_at(17_484) == "OK"
    expect ask("HOLES long") == "OK 3\nmissing 0 98\nmissing 102 19898\ndisputed 99 2"

    expect ask("WITHDRAW long") == "OK"
    expect catalog_with_wrap_at(17_384) == "OK"
    expect ask("HOLES long") == "OK 3\nmissing 0 100\nmissing 102 16380\nmissing 16484 3516"
  })
}

test "neighbors whose times are out of order stop the erasing until the team settles it" {
  with_server(() => {
    catalog(dunes, packets: 4)
    swapped = [stamped(1, 102, 1), stamped(1, 101, 2)]
    first = each(0, 1)
    expect play("madrid", dunes.packets([0, 3]) + [swapped[first]]) == "OK new=3"
    expect play("canberra", [swapped[1 - first]]) == "OK disputed=1"
    expect ask("HOLES dunes") == "OK 1\ndisputed 1 2"
    expect ask("ERASABLE") == "OK 0"

    if each(true, false) {
      for at, version in swapped { expect ask(trust_line("dunes", 1 + at, version)) == "OK" }
    } else {
      expect ask("RETRY dunes") == "OK"
      expect play("madrid", dunes.packets([1, 2])) == "OK disputed=2"
      for n in [1, 2] { expect ask(trust_line("dunes", n, dunes.packet(n))) == "OK" }
    }

    expect ask("ERASABLE") == "OK 1\ndunes"
  })
}

// ## False sizes

test "an observation whose size is too small is left out of the plan until it's corrected" {
  with_server(() => {
    catalog(a, packets: 10)
    catalog(b, packets: 10)
    expect play("madrid", List.filled_by(10, n => a.packet(n, padding_to(1_000))))
      == "OK disputed=10"
    for _ in 0..2 {
      expect ask("PLAN budget=1010 overhead=10") == "OK 1 cost=1010 held=1\nb 0 10"
      expect ask("HOLES a") == "OK 3\nmissing 0 10\nmisfit\noversize 1000"
      cut_power_and_restart()
    }

    expect ask("WITHDRAW a") == "OK"
    expect ask(a.entry(10, size: 1_000)) == "OK"
    expect ask("ERASABLE") == "OK 1\na"
    expect ask("PLAN budget=1010 overhead=10") == "OK 1 cost=1010\nb 0 10"
  })
}

test "a packet that's too large for its hole holds its observation, in a merge or as a repeat" {
  with_server(() => {
    large = a.packet(1, padding_to(101))
    plan = "PLAN budget=1000 overhead=10"
    expect play("madrid", [large]) == "OK unmatched=1"
    catalog(a, packets: 3)
    expect ask(plan) == "OK 0 cost=0 held=1"
    expect ask("TRUST a") == "OK"
    expect ask(plan) == "OK 1 cost=310\na 0 3"
    expect play("madrid", [large]) == "OK disputed=1"
    expect ask(plan) == "OK 0 cost=0 held=1"

    expect play("madrid", a.packets([0, 1, 2])) == "OK new=3"
    expect ask("HOLES a") == "OK 2\nmisfit\noversize 101"
    expect ask(plan) == "OK 0 cost=0 held=1"
    expect ask("TRUST a") == "OK"
    expect play("madrid", [large]) == "OK duplicate=1"
    expect ask("ERASABLE") == "OK 1\na"
  })
}

test "a hold shows the largest packet that has held it since the team vouched for the entry" {
  with_server(() => {
    catalog(a, packets: 3)
    expect play("madrid", [a.packet(0), a.packet(0, "bad")]) == "OK new=1 disputed=1"

    // Neither of these would fill a hole, whatever its size.
    expect play("madrid", [a.packet(0, padding_to(900)), stamped(1, 11, 2, padding_to(916))])
      == "OK disputed=2"
    expect ask("PLAN budget=1000 overhead=0") == "OK 1 cost=200\na 1 2"

    for size in [200, 300, 150] {
      expect play("madrid", [a.packet(1, padding_to(size))]) == "OK disputed=1"
    }

    expect ask(trust_line("a", 0, a.packet(0))) == "OK"
    expect ask("RETRY a") == "OK"
    catalog(a, packets: 3)
    expect ask("HOLES a") == "OK 3\nmissing 1 2\nmisfit\noversize 300"

    expect ask("TRUST a") == "OK"
    expect play("madrid", [a.packet(1, padding_to(150))]) == "OK disputed=1"
    expect ask("HOLES a") == "OK 3\nmissing 1 2\nmisfit\noversize 150"

    catalog(b, packets: 3)
    expect play("madrid", [b.packet(0, padding_to(101))]) == "OK disputed=1"
    expect ask("PLAN budget=1000 overhead=0") == "OK 0 cost=0 held=2"
  })
}
