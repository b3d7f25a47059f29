// What the scenes share. A scene is a test that runs the real main on a simulated network, disk and
// clock. Its entries and packets come from ../samples.tests.
import codec
import sha256
import tasks
import server/scenarios { close, power_loss, set_disk_fault, start, write_bytes }
import ../main as accountant
import ../samples { Recording, a }

// ## The server

const settings: List<Text> = [
  "--listen",
  "127.0.0.1:8090",
  "STATION_TOKENS=madrid:madrid-0123456789abcdef,canberra:canberra-0123456789abcdef",
  "TEAM_TOKENS=ann:ann-0123456789abcdef,bo:bo-0123456789abcdef",
]

// Starts the server, with everyone signed in on a connection that has their name.
pub fn with_server(scenario: fn()) {
  scenarios.run(accountant.main, settings: settings.map(setting => setting[..]), () => {
    sign_everyone_in()
    scenario()
  })
}

fn sign_everyone_in() {
  for (role, name) in [
    ("team", "ann"),
    ("team", "bo"),
    ("station", "madrid"),
    ("station", "canberra"),
  ] {
    expect send(name, "LOGIN {role} {name}-0123456789abcdef") == "OK {name}"
  }
}

pub fn cut_power_and_restart() {
  power_loss()
  start([])
  reconnect()
}

pub fn reconnect() {
  for name in ["ann", "bo", "madrid", "canberra"] { close(name) }
  sign_everyone_in()
}

// ## The team's requests

// Sends a request on the named connection, which stays open. Returns the reply, which is empty if
// there wasn't one.
pub fn send(connection: Str, request: Str) -> Text {
  write_bytes(connection, "{request}\n", 10s).bytes().utf8_lossy().trim_end()
}

pub fn ask(request: Str) -> Text { send("ann", request) }

pub fn catalog(recording: Recording, packets: Int, priority: Int? = none) {
  expect ask(recording.entry(packets, priority)) == "OK"
}

// Catalogs 20 of a's packets, and delivers all but these.
pub fn catalog_a_with_holes(holes: [Int] = [0, 6, 7, 13, 19]) {
  catalog(a, packets: 20)
  arrived = List.filled_by(20, n => n).filter(n => not holes.has(n))
  expect play("madrid", a.packets(arrived)) == "OK new={arrived.size}"
}

pub fn digest(bytes: [u8]) -> Text { codec.hex(sha256.sha256(bytes)) }

pub fn trust_line(name: Str, number: Int, version: [u8]) -> Text {
  "TRUST {name} packet={number} version={digest(version)}"
}

// Sends an entry to a disk that takes a second for each change, and makes the request after that
// delay. By default, the entry is then saved but not yet merged.
pub fn ask_during_merge(entry: Str, request: Str, delay: Duration = 1.5s) -> Text {
  set_disk_fault(:slow(1s))
  (added, reply) = tasks.all(
    () => ask(entry),
    () => {
      scenarios.wait(delay)
      send("bo", request)
    },
  )
  expect added == "OK"
  reply
}

// ## Playbacks

fn playback_request(frames: [List<u8>]) -> List<u8> {
  body = frames.flat_map(frame => concat([u32(frame.size).be_bytes(), frame]))
  concat(["PLAYBACK {body.size}\n", body])
}

// Sends a playback. Returns the reply without the counts that are 0.
pub fn play(station: Str, frames: [List<u8>]) -> Text {
  reply = write_bytes(station, playback_request(frames), 10s).bytes().utf8_lossy()
  reply.words().filter(word => not word.ends_with("=0")).join(" ")
}

// ## Expected replies

// The reply to a FETCH that finds these packets.
pub fn fetched(found: [(Int, List<u8>)]) -> Text {
  lines = found.map(((number, bytes)) => "\n{number} {codec.base64(bytes)}")
  "OK {found.size}{lines.join("")}"
}

// The reply to a VERSIONS that finds these packets, each with its label.
pub fn versions_reply(found: [(Str, List<u8>)]) -> Text {
  lines = found.map(((label, bytes)) => "\n{digest(bytes)} {label} {codec.base64(bytes)}")
  "OK {found.size}{lines.sorted().join("")}"
}
