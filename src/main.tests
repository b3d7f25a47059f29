// These tests run the real main on a simulated network, disk and clock.
import codec
import sha256
import sim
import tasks
import server/scenarios { checkpoint, set_disk_fault, start }
import ./samples { Recording, a, b, crater, dunes, stamped, with_flipped_bit }
import ./scenes/helpers {
  ask, ask_during_merge, catalog, cut_power_and_restart, fetched, play, reconnect, send, trust_line,
  versions_reply, with_server,
}

with scenarios

// ## Packets that come before their entry

test "packets that come before their entry are counted when it arrives" {
  with_server(() => {
    neighbors = [stamped(1, 99, 16_383), stamped(1, 103, 0), stamped(2, 101, 1)]
    expect play("madrid", dunes.packets([0, 2]) + neighbors) == "OK unmatched=5"
    catalog(dunes, packets: 3)
    expect ask("HOLES dunes") == "OK 1\nmissing 1 1"
  })
}

test "a wrong entry can be withdrawn and corrected without losing its packets" {
  with_server(() => {
    expect ask(dunes.entry(3).replace("packets=3", "packets=2")) == "OK"
    expect play("madrid", dunes.packets([0, 1, 2])) == "OK new=1 disputed=2"
    expect ask("WITHDRAW dunes") == "OK"
    expect ask("WITHDRAW dunes") == "ERR missing"
    catalog(dunes, packets: 3)
    expect ask("ERASABLE") == "OK 1\ndunes"

    // A name that's used again inherits nothing.
    expect ask("WITHDRAW dunes") == "OK"
    catalog(Recording("dunes", 1, 200), packets: 3)
    expect ask("HOLES dunes") == "OK 1\nmissing 0 3"
  })
}

test "an entry and its packets can arrive at the same time" {
  with_server(() => {
    expect play("madrid", dunes.packets([0, 1])) == "OK unmatched=2"
    _ = simulate(
      only: [],
      () => tasks.all(
        () => ask(dunes.entry(4)),
        () => play("madrid", dunes.packets([1, 2])),
        () => play("canberra", dunes.packets([2, 3])),
      ),
    )
    expect ask("ERASABLE") == "OK 1\ndunes"
  })
}

test "an entry can be withdrawn while it's being merged, and packets are arriving" {
  with_server(() => {
    expect play("madrid", dunes.packets([0])) == "OK unmatched=1"
    (added, withdrawn, _) = simulate(
      only: [],
      () => tasks.all(
        () => ask(dunes.entry(2)),
        () => send("bo", "WITHDRAW dunes"),
        () => play("madrid", dunes.packets([1])),
      ),
    )
    expect added == "OK" and withdrawn is "OK" | "ERR missing"
    expect ask("ERASABLE") == if withdrawn == "OK" { "OK 0" } else { "OK 1\ndunes" }
    catalog(dunes, packets: 2)
    expect ask("ERASABLE") == "OK 1\ndunes"
  })
}

test "a merge that a crash interrupts is finished by the next run" {
  with_server(() => {
    expect play("madrid", dunes.packets([0, 1])) == "OK unmatched=2"
    reply = simulate(only: [:crash, :power_loss], () => ask(dunes.entry(2)))
    cut_power_and_restart()
    listed = ask("LIST")
    was_merged = listed == "OK 1\ndunes erasable priority=1 packets=2 missing=0"
    expect was_merged or (listed == "OK 0" and reply != "OK")
  })
}

test "a replay list that's made during a merge doesn't ask for packets that have arrived" {
  with_server(() => {
    catalog(crater, packets: 2)
    expect play("madrid", dunes.first_packets(2_500)) == "OK unmatched=2500"
    entry = dunes.entry(2_500, priority: 9)
    expect ask_during_merge(entry, "PLAN budget=200 overhead=0") == "OK 1 cost=200\ncrater 0 2"
  })
}

test "a contact that's booked during a merge gets the holes that the merge leaves" {
  with_server(() => {
    catalog(crater, packets: 2)
    expect play("madrid", dunes.first_packets(2_500)) == "OK unmatched=2500"
    entry = dunes.entry(2_501, priority: 9)
    reply = ask_during_merge(entry, "BOOK mon budget=200 overhead=0")
    expect reply == "OK 2 cost=200\ndunes 2500 1\ncrater 0 1"
  })
}

test "a query that's made during a merge says so, or is answered as it would be afterward" {
  with_server(() => {
    query = each(
      "LIST",
      "ERASABLE",
      "PLAN budget=1000 overhead=0",
      "STATUS dunes",
      "HOLES dunes",
      "FETCH dunes from=2498",
      "VERSIONS dunes packet=2499",
    )
    expect play("madrid", dunes.first_packets(2_500)) == "OK unmatched=2500"
    reply = ask_during_merge(dunes.entry(2_502), query)
    expect reply.contains("dunes merging") or reply == ask(query)
  })
}

test "a request whose entry is corrected as it waits never takes saved packets for missing" {
  with_server(() => {
    for name in ["cy", "di"] {
      expect send(name, "LOGIN team bo-0123456789abcdef") == "OK bo"
    }

    (first, rival) = (dunes.packet(1_499), dunes.packet(1_499, "rival"))
    (request, answer) = each<(Text, Text)>(
      ("HOLES dunes", "OK 1\ndisputed 1499 1"),
      ("FETCH dunes from=1499", fetched([(1_499, first)])),
      ("VERSIONS dunes packet=1499", versions_reply([("counted", first), ("other", rival)])),
      (trust_line("dunes", 1_499, first), "OK"),
      (trust_line("dunes", 1_499, rival), "OK"),
    )
    frames = dunes.first_packets(1_500) + [rival]
    expect play("madrid", frames) == "OK unmatched=1501"

    entry = dunes.entry(1_500)
    set_disk_fault(:slow(1s))
    timeline: List<(Text, Duration, Text)> = [
      ("ann", 0s, entry),
      ("bo", 1.5s, request),
      ("cy", 1.6s, "WITHDRAW dunes"),
      ("di", 1.7s, entry),
    ]
    replies = tasks.map(timeline, ((client, delay, line)) => {
      scenarios.wait(delay)
      send(client, line)
    })

    expect [replies[0], replies[2], replies[3]] == ["OK", "OK", "OK"]
    expect replies[1] == answer or replies[1] == "ERR missing"
  })
}

test "a replay list finishes a merge that the disk stopped" {
  with_server(() => {
    expect play("madrid", dunes.packets([0, 1])) == "OK unmatched=2"
    reply = simulate(only: [:disk_full], () => ask(dunes.entry(3)))
    plan = ask("PLAN budget=1000 overhead=0")
    was_added = ask("STATUS dunes") != "ERR missing"
    expect was_added or reply != "OK"
    expect plan == if was_added { "OK 1 cost=100\ndunes 2 1" } else { "OK 0 cost=0" }
  })
}

// ## Failures

// ## Damaged data

// That many of a's packets fill several of the blocks that the store checks as it reads them.
const saved_packets = 300

// The store can't compress this, so it can be found in a file.
fn data_of(number: Int) -> Text { codec.base64(sha256.sha256("{number}")) }

fn saved_files() -> Map<Text, List<u8>> { scenarios.main_host().edit_disk(disk => copy disk.files) }

// Catalogs b, delivers all of a, and stops the server. Returns the file that a's packets are in.
fn save_a_in_a_table(is_cataloged: Bool) -> Text {
  catalog(b, packets: 10)
  if is_cataloged { catalog(a, packets: saved_packets) }
  frames = List.filled_by(saved_packets, n => a.packet(n, data_of(n)))
  expect play("madrid", frames).ends_with("={saved_packets}")

  // The store moves them out of its journal within a day.
  scenarios.wait(24h, jumps: 10)
  scenarios.send_sigterm()
  saved_files().keys().first_where(path => path.ends_with(".table"))
    else panic("no table was written")
}

fn contents_of(path: Str) -> List<u8> {
  scenarios.read_file_bytes(path) else panic("the file was just found")
}

fn restart_with_damage(path: Str, at: Int) {
  sim.allow_panics(1_000)  // That's how the store stops a task that meets damage.
  scenarios.write_file(path, with_flipped_bit(contents_of(path), at))
  start([])
}

fn damage_packet_100(path: Str) {
  at = contents_of(path).find_bytes(data_of(100)) else panic("the packet was saved")
  restart_with_damage(path, at)
  reconnect()
}

test "a merge that meets damage holds up planning until it's withdrawn, and nothing else" {
  with_server(() => {
    damage_packet_100(save_a_in_a_table(is_cataloged: false))
    plan = "PLAN budget=1000 overhead=0"
    expect ask(a.entry(saved_packets, priority: 1)) == "ERR down"
    for request in [plan, "BOOK mon budget=1000 overhead=0", "HOLES a"] {
      expect ask(request) == "ERR down"
    }

    expect ask("CONTACTS") == "OK 0"
    for _ in 0..3 {
      cut_power_and_restart()
      scenarios.wait(1m)
      expect ask("STATUS a") == "OK a merging priority=1 packets=300 missing=300"
    }

    expect play("madrid", b.packets([0])) == "OK new=1"
    expect ask("WITHDRAW a") == "OK"
    expect ask(plan) == "OK 1 cost=900\nb 1 9"
  })
}

test "a playback that repeats a damaged packet is told so, and its station can go on" {
  with_server(() => {
    damage_packet_100(save_a_in_a_table(is_cataloged: true))
    expect play("madrid", [a.packet(100, data_of(100)), b.packet(0)]) == "ERR down"
    expect ask("ERASABLE") == "ERR down"
    expect play("madrid", [b.packet(0)]) == "OK new=1"
    expect ask("STATUS b") == "OK b incomplete priority=1 packets=10 missing=9"
  })
}

test "once damage has been met, nothing is safe to erase until the data is restored" {
  with_server(() => {
    path = save_a_in_a_table(is_cataloged: true)
    backup = saved_files()
    damage_packet_100(path)
    expect ask("ERASABLE") == "OK 1\na"

    since = checkpoint()
    expect ask("FETCH a from=100") == "ERR down"
    expect send("bo", "ERASABLE") == "ERR down"
    expect send("bo", "STATUS a") == "OK a unsafe priority=9 packets=300 missing=0"
    expect send("bo", "ERASED a") == "ERR unsafe"
    expect since.was_logged("nothing is safe to erase")
    expect ask("FETCH a from=299") == fetched([(299, a.packet(299, data_of(299)))])
    expect ask("PLAN budget=1000 overhead=0") == "OK 1 cost=1000\nb 0 10"

    scenarios.send_sigterm()
    for file in saved_files().keys() { scenarios.remove_file(file) }
    for file, contents in backup { scenarios.write_file(file, contents) }
    start([])
    reconnect()
    expect ask("ERASABLE") == "OK 1\na"
    expect ask("FETCH a from=100").starts_with("OK 200\n")
    expect ask("ERASED a") == "OK"
  })
}

test "damage makes other observations unsafe too, but one that's erased stays so" {
  with_server(() => {
    damage_packet_100(save_a_in_a_table(is_cataloged: true))
    expect ask("ERASED a") == "OK"
    expect ask("FETCH a from=100") == "ERR down"
    expect play("madrid", b.first_packets(10)) == "OK new=10"
    catalog(Recording("c", 3, 10), packets: 1)
    expect ["a", "b", "c", "d"].map(name => ask("ERASED {name}"))
      == ["OK", "ERR unsafe", "ERR unsafe", "ERR missing"]
    expect ask("LIST") == """
      OK 3
      a erased priority=9 packets=300 missing=0
      b unsafe priority=1 packets=10 missing=0
      c incomplete priority=1 packets=1 missing=1
      """
  })
}

test "when damage is met as the team erases, the reply says which came first" {
  with_server(() => {
    damage_packet_100(save_a_in_a_table(is_cataloged: true))
    (reply, fetch, receipt) = simulate(
      only: [],
      () => tasks.all(
        () => ask("ERASED a"),
        () => send("bo", "FETCH a from=100"),
        () => play("madrid", [a.packet(100, data_of(100))]),
      ),
    )
    expect fetch == "ERR down" and receipt == "ERR down" and reply is "OK" | "ERR unsafe"
    status = if reply == "OK" { "erased" } else { "unsafe" }
    expect ask("STATUS a") == "OK a {status} priority=9 packets=300 missing=0"
  })
}

type Attempt =
  | catalog
  | withdraw
  | plan
  | book
  | holes
  | fetch
  | versions
  | trust
  | repeat
  | restart

type Percent = Int where 0 <= it < 100
type SavedNumber = Int where 0 <= it < saved_packets

// Returns the reply, and those that sound data could give.
fn Attempt.make(self, number: SavedNumber) -> (Text, List<Text>) {
  saved = a.packet(number, data_of(number))
  list = "OK 1 cost=100\nb 0 1"
  match self {
    :catalog => (ask(a.entry(saved_packets)), ["OK"])
    :withdraw => (ask("WITHDRAW a"), ["OK", "ERR missing"])
    :plan => (ask("PLAN budget=100 overhead=0"), [list, "OK 1 cost=100 booked=1\nb 1 1"])
    :book => (ask("BOOK mon budget=100 overhead=0"), [list])
    :holes => (ask("HOLES a"), ["OK 0", "ERR missing"])
    :fetch => {
      numbers = List.filled_by(saved_packets - number, n => number + n)
      rest = fetched(numbers.map(n => (n, a.packet(n, data_of(n)))))
      (ask("FETCH a from={number}"), [rest, "ERR missing"])
    }
    :versions =>
      (ask("VERSIONS a packet={number}"), [versions_reply([("counted", saved)]), "ERR missing"])
    :trust => (ask(trust_line("a", number, saved)), ["OK", "ERR missing"])
    :repeat => (play("madrid", [saved]), ["OK duplicate=1", "OK new=1"])
    :restart => {
      cut_power_and_restart()
      (ask("STATUS b"), ["OK b incomplete priority=1 packets=10 missing=10"])
    }
  }
}

test "wherever the damage is, each request gets its answer or ERR down, and the server stays up" (
  is_cataloged: Bool,
  place: Percent,
  attempts: List<(Attempt, SavedNumber)>,
) {
  with_server(() => {
    path = save_a_in_a_table(is_cataloged)
    since = checkpoint()
    restart_with_damage(path, contents_of(path).size * place / 100)

    // The store refuses to open if the damage is in the little that it reads then.
    if since.exit_codes() == [4] and not since.output().contains("listening") { return }
    reconnect()
    for (attempt, number) in attempts {
      (reply, answers) = attempt.make(number)
      expect reply == "ERR down" or answers.has(reply)
    }

    expect since.exit_codes().is_empty()
  })
}

test "whichever request or merge meets damage, nothing is safe to erase from then until a restart" (
  is_cataloged: Bool,
  number: SavedNumber,
  attempts: List<(Attempt, Bool)>,
) {
  with_server(() => {
    catalog(Recording("c", 3, 10), packets: 1)
    expect play("madrid", [stamped(3, 10, 0)]) == "OK new=1"
    path = save_a_in_a_table(is_cataloged)
    damage_packet_100(path)

    var has_met_damage = false
    for (attempt, is_aimed) in attempts {
      (reply, _) = attempt.make(if is_aimed { 100 } else { number })

      // Only damage can leave a merge unfinished.
      if attempt == :restart { has_met_damage = ask("STATUS a").contains("merging") }
      if reply == "ERR down" { has_met_damage = true }

      status = if has_met_damage { "unsafe" } else { "erasable" }
      expect send("bo", "STATUS c") == "OK c {status} priority=1 packets=1 missing=0"
      expect send("bo", "LIST").contains("erasable") == not has_met_damage
      expect (send("bo", "ERASABLE") == "ERR down") == has_met_damage
    }

    expect ask("ERASED c") == if has_met_damage { "ERR unsafe" } else { "OK" }
  })
}
