// The client's side of the accountant's protocol.
import net
import settings
import server/listener
import ../playbacks { max_playback_size }

const max_line_size = 100_000  // The largest packet fits, in base64.

pub type Refused { reply: Text }

pub Refused is Shown {
  fn text(self) -> Text { "the server said {@reply}" }
}

pub unique type Client { socket: net.Conn, connection: listener.Connection, frames: List<u8> = [] }

pub fn connect(server: settings.Peer, role: Str, token: settings.Secret) -> Client {
  socket = net.connect(server.host, server.port)
  connection = listener.wrap_outgoing(socket.id(), 60s)
  var client = Client { socket, connection }
  _ = client.ask("LOGIN {role} {token.expose()}")
  client
}

// Returns what follows the reply's OK.
pub fn Client.ask(edit self, request: Str) -> Text {
  @connection.send("{request}\n")
  @read_reply()
}

// Returns the words of each line of a listing.
pub fn Client.list(edit self, request: Str) -> List<List<Text>> {
  reply = @ask(request)
  count = reply.cut(' ').0.to_int() else fail Refused { reply }
  var lines = List<List<Text>>()
  for _ in 0..count { lines.push(@read_line().words().map(word => copy word)) }
  lines
}

// Adds a packet to the next playback, and sends the playback when it's full.
pub fn Client.forward(edit self, packet: [u8]) {
  if @frames.size + 4 + packet.size > max_playback_size { @send_playback() }
  @frames.put_be32(u32(packet.size))
  @frames.extend(packet)
}

pub fn Client.send_playback(edit self) {
  @connection.send(concat(["PLAYBACK {@frames.size}\n", @frames]))
  _ = @read_reply()
  @frames.clear()
}

fn Client.read_line(edit self) -> Text { @connection.read_line(max_line_size).utf8_lossy() }

fn Client.read_reply(edit self) -> Text {
  reply = @read_line()
  (reply.strip_prefix("OK") else fail Refused { reply }).trim_start()
}
