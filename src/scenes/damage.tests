// Damaged data stops the erasing, and doesn't stop the server (rules 1 and 9 in NOTES.md).
import codec
import sha256
import sim
import tasks
import server/scenarios { checkpoint, start }
import ../samples { Recording, a, b, stamped, with_flipped_bit }
import ./helpers {
  ask, catalog, cut_power_and_restart, fetched, play, reconnect, send, trust_line, versions_reply,
  with_server,
}

with scenarios

// That many of a's packets fill several of the blocks that the store checks as it reads them.
const saved_packets = 300

// The store can't compress this, so it can be found in a file.
fn data_of(number: Int) -> Text { codec.base64(sha256.sha256("{number}")) }

fn saved_files() -> Map<Text, List<u8>> { scenarios.main_host().edit_disk(disk => copy disk.files) }

// Catalogs b, delivers all of a, and stops the server. Returns the file that a's packets are in.
fn save_a_in_a_table(is_cataloged: Bool) -> Text {
  catalog(b, packets: 10)
  if is_cataloged { catalog(a, packets: saved_packets) }
  frames = List.filled_by(saved_packets, n => a.packet(n, data_of(n)))
  expect play("madrid", frames).ends_with("={saved_packets}")

  // The store moves them out of its journal within a day.
  scenarios.wait(24h, jumps: 10)
  scenarios.send_sigterm()
  saved_files().keys().first_where(path => path.ends_with(".table"))
    else panic("no table was written")
}

fn contents_of(path: Str) -> List<u8> {
  scenarios.read_file_bytes(path) else panic("the file was just found")
}

fn restart_with_damage(path: Str, at: Int) {
  sim.allow_panics(1_000)  // That's how the store stops a task that meets damage.
  scenarios.write_file(path, with_flipped_bit(contents_of(path), at))
  start([])
}

fn damage_packet_100(path: Str) {
  at = contents_of(path).find_bytes(data_of(100)) else panic("the packet was saved")
  restart_with_damage(path, at)
  reconnect()
}

test "a merge that meets damage holds up planning until it's withdrawn, and nothing else" {
  with_server(() => {
    damage_packet_100(save_a_in_a_table(is_cataloged: false))
    plan = "PLAN budget=1000 overhead=0"
    expect ask(a.entry(saved_packets, priority: 1)) == "ERR down"
    for request in [plan, "BOOK mon budget=1000 overhead=0", "HOLES a"] {
      expect ask(request) == "ERR down"
    }

    expect ask("CONTACTS") == "OK 0"
    for _ in 0..3 {
      cut_power_and_restart()
      scenarios.wait(1m)
      expect ask("STATUS a") == "OK a merging priority=1 packets=300 missing=300"
    }

    expect play("madrid", b.packets([0])) == "OK new=1"
    expect ask("WITHDRAW a") == "OK"
    expect ask(plan) == "OK 1 cost=900\nb 1 9"
  })
}

test "a playback that repeats a damaged packet is told so, and its station can go on" {
  with_server(() => {
    damage_packet_100(save_a_in_a_table(is_cataloged: true))
    expect play("madrid", [a.packet(100, data_of(100)), b.packet(0)]) == "ERR down"
    expect ask("ERASABLE") == "ERR down"
    expect play("madrid", [b.packet(0)]) == "OK new=1"
    expect ask("STATUS b") == "OK b incomplete priority=1 packets=10 missing=9"
  })
}

test "once damage has been met, nothing is safe to erase until the data is restored" {
  with_server(() => {
    path = save_a_in_a_table(is_cataloged: true)
    backup = saved_files()
    damage_packet_100(path)
    expect ask("ERASABLE") == "OK 1\na"

    since = checkpoint()
    expect ask("FETCH a from=100") == "ERR down"
    expect send("bo", "ERASABLE") == "ERR down"
    expect send("bo", "STATUS a") == "OK a unsafe priority=9 packets=300 missing=0"
    expect send("bo", "ERASED a") == "ERR unsafe"
    expect since.was_logged("nothing is safe to erase")
    expect ask("FETCH a from=299") == fetched([(299, a.packet(299, data_of(299)))])
    expect ask("PLAN budget=1000 overhead=0") == "OK 1 cost=1000\nb 0 10"

    scenarios.send_sigterm()
    for file in saved_files().keys() { scenarios.remove_file(file) }
    for file, contents in backup { scenarios.write_file(file, contents) }
    start([])
    reconnect()
    expect ask("ERASABLE") == "OK 1\na"
    expect ask("FETCH a from=100").starts_with("OK 200\n")
    expect ask("ERASED a") == "OK"
  })
}

test "damage makes other observations unsafe too, but one that's erased stays so" {
  with_server(() => {
    damage_packet_100(save_a_in_a_table(is_cataloged: true))
    expect ask("ERASED a") == "OK"
    expect ask("FETCH a from=100") == "ERR down"
    expect play("madrid", b.first_packets(10)) == "OK new=10"
    catalog(Recording("c", 3, 10), packets: 1)
    expect ["a", "b", "c", "d"].map(name => ask("ERASED {name}"))
      == ["OK", "ERR unsafe", "ERR unsafe", "ERR missing"]
    expect ask("LIST") == """
      OK 3
      a erased priority=9 packets=300 missing=0
      b unsafe priority=1 packets=10 missing=0
      c incomplete priority=1 packets=1 missing=1
      """
  })
}

test "when damage is met as the team erases, the reply says which came first" {
  with_server(() => {
    damage_packet_100(save_a_in_a_table(is_cataloged: true))
    (reply, fetch, receipt) = simulate(
      only: [],
      () => tasks.all(
        () => ask("ERASED a"),
        () => send("bo", "FETCH a from=100"),
        () => play("madrid", [a.packet(100, data_of(100))]),
      ),
    )
    expect fetch == "ERR down" and receipt == "ERR down" and reply is "OK" | "ERR unsafe"
    status = if reply == "OK" { "erased" } else { "unsafe" }
    expect ask("STATUS a") == "OK a {status} priority=9 packets=300 missing=0"
  })
}

type Attempt =
  | catalog
  | withdraw
  | plan
  | book
  | holes
  | fetch
  | versions
  | trust
  | repeat
  | restart

type Percent = Int where 0 <= it < 100
type SavedNumber = Int where 0 <= it < saved_packets

// Returns the reply, and those that sound data could give.
fn Attempt.make(self, number: SavedNumber) -> (Text, List<Text>) {
  saved = a.packet(number, data_of(number))
  list = "OK 1 cost=100\nb 0 1"
  match self {
    :catalog => (ask(a.entry(saved_packets)), ["OK"])
    :withdraw => (ask("WITHDRAW a"), ["OK", "ERR missing"])
    :plan => (ask("PLAN budget=100 overhead=0"), [list, "OK 1 cost=100 booked=1\nb 1 1"])
    :book => (ask("BOOK mon budget=100 overhead=0"), [list])
    :holes => (ask("HOLES a"), ["OK 0", "ERR missing"])
    :fetch => {
      numbers = List.filled_by(saved_packets - number, n => number + n)
      rest = fetched(numbers.map(n => (n, a.packet(n, data_of(n)))))
      (ask("FETCH a from={number}"), [rest, "ERR missing"])
    }
    :versions =>
      (ask("VERSIONS a packet={number}"), [versions_reply([("counted", saved)]), "ERR missing"])
    :trust => (ask(trust_line("a", number, saved)), ["OK", "ERR missing"])
    :repeat => (play("madrid", [saved]), ["OK duplicate=1", "OK new=1"])
    :restart => {
      cut_power_and_restart()
      (ask("STATUS b"), ["OK b incomplete priority=1 packets=10 missing=10"])
    }
  }
}

test "wherever the damage is, each request gets its answer or ERR down, and the server stays up" (
  is_cataloged: Bool,
  place: Percent,
  attempts: List<(Attempt, SavedNumber)>,
) {
  with_server(() => {
    path = save_a_in_a_table(is_cataloged)
    since = checkpoint()
    restart_with_damage(path, contents_of(path).size * place / 100)

    // The store refuses to open if the damage is in the little that it reads then.
    if since.exit_codes() == [4] and not since.output().contains("listening") { return }
    reconnect()
    for (attempt, number) in attempts {
      (reply, answers) = attempt.make(number)
      expect reply == "ERR down" or answers.has(reply)
    }

    expect since.exit_codes().is_empty()
  })
}

test "whichever request or merge meets damage, nothing is safe to erase from then until a restart" (
  is_cataloged: Bool,
  number: SavedNumber,
  attempts: List<(Attempt, Bool)>,
) {
  with_server(() => {
    catalog(Recording("c", 3, 10), packets: 1)
    expect play("madrid", [stamped(3, 10, 0)]) == "OK new=1"
    path = save_a_in_a_table(is_cataloged)
    damage_packet_100(path)

    var has_met_damage = false
    for (attempt, is_aimed) in attempts {
      (reply, _) = attempt.make(if is_aimed { 100 } else { number })

      // Only damage can leave a merge unfinished.
      if attempt == :restart { has_met_damage = ask("STATUS a").contains("merging") }
      if reply == "ERR down" { has_met_damage = true }

      status = if has_met_damage { "unsafe" } else { "erasable" }
      expect send("bo", "STATUS c") == "OK c {status} priority=1 packets=1 missing=0"
      expect send("bo", "LIST").contains("erasable") == not has_met_damage
      expect (send("bo", "ERASABLE") == "ERR down") == has_met_damage
    }

    expect ask("ERASED c") == if has_met_damage { "ERR unsafe" } else { "OK" }
  })
}
