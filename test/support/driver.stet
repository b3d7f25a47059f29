// Starts the built server, and talks to it.
import exec
import net
import settings
import server/listener
import /src/packets { Stamp, wrap_size }

pub unique type Client { socket: net.Conn, connection: listener.Connection }

fn port() -> net.Port { settings.port("PORT") else panic("PORT isn't set") }

pub fn connect(role: Str) -> Client {
  socket = net.connect("127.0.0.1", port())
  connection = listener.wrap_outgoing(socket.id(), 120s)
  var client = Client { socket, connection }
  client.check("LOGIN {role} {role}-0123456789abcdef", "OK {role}")
  client
}

pub fn Client.ask(edit self, request: Str) -> Text {
  @connection.send("{request}\n")
  @read_reply()
}

// Returns the first line of the reply, and reads the rest if it's a listing.
pub fn Client.read_reply(edit self) -> Text {
  reply = @connection.read_line(4_096).utf8_lossy()
  if reply.words().get(1)?.to_int() is some(lines) {
    for _ in 0..lines { @connection.skip_line() }
  }

  reply
}

pub fn Client.send_without_waiting(edit self, request: Str) {
  @connection.send("{request}\n")
  @connection.flush()
}

pub fn Client.check(edit self, request: Str, expected: Str) {
  reply = @ask(request)
  if reply != expected {
    panic("{request.first_bytes(40)}: {reply}, and not {expected}")
  }
}

// Sends `count` packets, in playbacks that are as large as they can be.
pub fn Client.play(edit self, count: Int, packet: fn(Int) -> List<u8>) {
  var next = 0
  while next < count {
    var frames = List<List<u8>>(), size = 0
    while next < count {
      bytes = packet(next)
      size += 4 + bytes.size
      if size > 1 << 20 { break }
      frames.push(bytes)
      next += 1
    }

    reply = @play_once(frames)
    if not reply.starts_with("OK") { panic("a playback got {reply}") }
  }
}

// Sends one playback, and returns its reply.
pub fn Client.play_once(edit self, frames: [List<u8>]) -> Text {
  body = frames.flat_map(frame => concat([u32(frame.size).be_bytes(), frame]))
  @connection.send(concat(["PLAYBACK {body.size}\n", body]))
  @connection.read_line(4_096).utf8_lossy()
}

// In these observations, a packet's time is its number, unless it's late.
pub fn packet(instrument: Int, number: Int, data: [u8] = [], ticks_late: Int = 0) -> List<u8> {
  packets.encode(Stamp { instrument, time: number + ticks_late, counter: number % wrap_size }, data)
}

pub fn entry(name: Str, instrument: Int, count: Int, size: Int, start: Int = 0) -> Text {
  wraps = List.filled_by((count - 1) / wrap_size, i => "{start + (i + 1) * wrap_size}")
  sizes = "instrument={instrument} packets={count} size={size} counter=0"
  line = "CATALOG {name} priority=1 {sizes} start={start} end={start + count - 1}"
  if wraps.is_empty() { line } else { "{line} wraps={wraps.join(",")}" }
}

pub fn start_server(memory_limit: Setting? = none) -> exec.Child {
  program = Env.get("PROGRAM") else panic("PROGRAM isn't set")
  var variables: List<exec.EnvVar> = [
    exec.EnvVar { name: "STATION_TOKENS", value: "station:station-0123456789abcdef" },
    exec.EnvVar { name: "TEAM_TOKENS", value: "team:team-0123456789abcdef" },
  ]

  if memory_limit is some(value) { variables.push(exec.EnvVar { name: "STET_MEMORY", value }) }

  command = exec.any_program(program, ["--listen", "127.0.0.1:{port()}"])
  :started(server) = exec.start(command, exec.Start {
    output: :pipe,
    error: :inherit,
    settings: variables,
  }) else panic("the server didn't start")

  if Exec.stream(server, :output)?.next() is none { panic("the server didn't start") }
  server
}

pub fn stop_server(server: exec.Child) {
  if exec.stop(server, :term, 30s) is not :exited(0) { panic("the server didn't stop cleanly") }
}
