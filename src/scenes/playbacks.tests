// Each packet is counted once, in its own wrap, and is kept once it has been confirmed (rules 2 and
// 5 in NOTES.md).
import random
import tasks
import server/scenarios { write_bytes }
import ../samples { Recording, dunes, stamped, with_flipped_bit }
import ./helpers { ask, catalog, cut_power_and_restart, fetched, play, send, with_server }

with scenarios

test "overlapping playbacks are saved once, and outlast a power failure" {
  with_server(() => {
    catalog(dunes, packets: 5)
    expect play("madrid", dunes.packets([0, 1, 2, 1])) == "OK new=3 duplicate=1"
    cut_power_and_restart()
    expect play("canberra", dunes.packets([3, 2, 1])) == "OK new=1 duplicate=2"
    expect send("canberra", "PLAYBACK 0") == "OK new=0 unmatched=0 disputed=0 duplicate=0 damaged=0"
    expect ask("STATUS dunes") == "OK dunes incomplete priority=1 packets=5 missing=1"
  })
}

test "a damaged packet doesn't spoil the ones around it" {
  with_server(() => {
    catalog(dunes, packets: 3)
    wrong_size = with_flipped_bit(dunes.packet(1), 4)
    frames = [dunes.packet(0), wrong_size, [], dunes.packet(2)]
    expect play("madrid", frames) == "OK new=2 damaged=2"
  })
}

test "a playback that ends inside a frame saves nothing" {
  with_server(() => {
    tail = each("\0\0", "\0\0\0\tshort")
    request = concat(["PLAYBACK {24 + tail.size}\n\0\0\0", [u8(20)], dunes.packet(0), tail])
    expect write_bytes("madrid", request, 1s).bytes() == "ERR framing\n"
    expect play("madrid", [dunes.packet(0)]) == "OK unmatched=1"
  })
}

test "a playback without a good size closes the connection" {
  with_server(() => {
    (line, reason) = each(("PLAYBACK", "args"), ("PLAYBACK 1048577", "bad"), ("PLAYBACK x", "bad"))
    reply = write_bytes("madrid", "{line}\nPLAYBACK 0\n", 1s)
    expect reply.bytes() == "ERR {reason}\n" and reply.is_closed()
  })
}

fn bytes_on_disk() -> Int {
  scenarios.main_host().edit_disk(disk => disk.files.map((_, contents) => contents.size).sum())
}

// Each of these observations' rows takes 125 KB.
test "however a playback mixes its observations, they aren't saved over and over" {
  with_server(() => {
    instruments = each(20, 4, 1)
    recordings = List.filled_by(20, i => Recording("long-{i}", i % instruments, i * 1_000_000))
    for it in recordings {
      wraps = List.filled_by(61, wrap => "{it.start + (wrap + 1) * 16_384}").join(",")
      expect ask("{it.entry(1_000_000)} wraps={wraps}") == "OK"
    }

    var frames = List<List<u8>>(), rng = random.new(1)
    for number in 0..50 {
      for it in recordings { frames.push(it.packet(number)) }
    }

    if each(false, true) { rng.shuffle(edit frames) }
    before = bytes_on_disk()
    expect play("madrid", frames) == "OK new=1000"
    expect bytes_on_disk() - before < 2 * 20 * 125_000
  })
}

test "the same counter fills a different hole in each wrap and each observation" {
  with_server(() => {
    entry = "instrument=1 packets=20000 size=100 counter=0 start=0 end=50000 wraps=30000"
    expect ask("CATALOG long priority=1 {entry}") == "OK"
    catalog(Recording("next", 1, 50_001), packets: 9)

    expect play("madrid", [stamped(1, 30_010, 5)]) == "OK new=1"
    expect ask("HOLES long") == "OK 2\nmissing 0 16389\nmissing 16390 3610"
    expect ask("HOLES next") == "OK 1\nmissing 0 9"

    expect play("madrid", [stamped(1, 10, 5), stamped(1, 50_006, 5), stamped(2, 10, 6)])
      == "OK new=2 unmatched=1"
    expect ask("HOLES long") == "OK 3\nmissing 0 5\nmissing 6 16383\nmissing 16390 3610"
    expect ask("HOLES next") == "OK 2\nmissing 0 5\nmissing 6 3"
  })
}

test "when two stations deliver the same packets at once, each is counted once" {
  with_server(() => {
    catalog(dunes, packets: 4)
    deliveries = [("madrid", [0, 1, 2]), ("canberra", [3, 2, 1])]
    replies = simulate(
      only: [],
      () => tasks.map(deliveries, ((station, numbers)) => play(station, dunes.packets(numbers))),
    )
    expect replies.sorted() == ["OK new=1 duplicate=2", "OK new=3"]
    expect ask("ERASABLE") == "OK 1\ndunes"
  })
}

// ## Reading packets back

test "the merged packets are read back in order, without the holes" {
  with_server(() => {
    catalog(dunes, packets: 4)
    expect play("madrid", dunes.packets([3, 0])) == "OK new=2"
    expect play("canberra", dunes.packets([1])) == "OK new=1"
    expect ask("FETCH dunes from=0") == fetched([0, 1, 3].map(n => (n, dunes.packet(n))))
    expect ask("FETCH dunes from=4") == "OK 0"
    expect ask("FETCH dunes from=-1") == "ERR bad"
    expect ask("FETCH other from=0") == "ERR missing"
  })
}

// ## Failures

// This runs many times, with a crash, a power loss, a full disk or a failed sync at each step.
test "whatever fails, what was confirmed or called erasable can be read back" {
  with_server(() => {
    catalog(dunes, packets: 2)
    expect play("madrid", dunes.packets([0])) == "OK new=1"
    (receipt, erasable) =
      simulate(() => tasks.all(() => play("madrid", dunes.packets([1])), () => ask("ERASABLE")))
    cut_power_and_restart()

    was_saved = ask("ERASABLE") == "OK 1\ndunes"
    expect was_saved or (receipt != "OK new=1" and erasable != "OK 1\ndunes")
    saved = List.filled_by(if was_saved { 2 } else { 1 }, n => (n, dunes.packet(n)))
    expect ask("FETCH dunes from=0") == fetched(saved)
  })
}

// A duplicate writes nothing, so its receipt depends on the other station's write.
test "whatever fails, a packet is kept if either of two racing stations got a receipt" {
  with_server(() => {
    frames = dunes.packets([0])
    receipts = simulate(() => tasks.map(["madrid", "canberra"], station => play(station, frames)))
    cut_power_and_restart()

    was_saved = play("madrid", frames) == "OK duplicate=1"
    expect was_saved or not receipts.any(receipt => receipt.starts_with("OK"))
  })
}

// The server saves this many in two changes.
test "whatever fails, a long playback that came before its entry is kept if it was confirmed" {
  with_server(() => {
    frames = dunes.first_packets(201)
    receipt = simulate(() => play("madrid", frames))
    cut_power_and_restart()
    catalog(dunes, packets: 201)

    if receipt.starts_with("OK") {
      expect receipt == "OK unmatched=201"
    } else {
      expect play("madrid", frames).starts_with("OK")
    }

    expect ask("ERASABLE") == "OK 1\ndunes"
    expect ask("FETCH dunes from=0") == fetched(List.filled_by(201, n => (n, frames[n])))
  })
}
