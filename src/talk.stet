// Handles one connection. It signs the client in, and then reads each request and sends its reply.
import error
import net
import server/listener
import server/saved_state
import ./access { Credentials }
import ./playbacks
import ./protocol
import ./rejection { Rejection }
import ./stations
import ./storage
import ./team

const max_line_size = 4_096

// A station is silent while the orbiter is behind Mars.
const signed_in_idle_timeout = 1h

pub const options: listener.Options = listener.Options {
  read_timeout: 60s,
  shutdown_timeout: 4s,
  memory_per_connection: 8 * playbacks.max_playback_size,
}

pub fn handle_connection(edit connection: listener.Connection, credentials: Credentials) {
  // **Roles.** A client reaches the store only as the role that it has signed in for.
  claim never uses saved_state.Store except [serve_station, serve_team]
  claim before serve_station(_, _) { last Credentials.sign_in returned it and it.role == :station }
  claim before serve_team(_) { last Credentials.sign_in returned it and it.role == :team }

  greeting = read_request(edit connection)
  client = {
    (role, token) = protocol.parse_login(greeting)
    credentials.sign_in(connection.socket, role, token)
  } catch reason {
    return connection.send("ERR {reason.name}\n")
  }

  connection.idle_timeout = signed_in_idle_timeout
  connection.send("OK {client.name}\n")
  match client.role {
    :station => serve_station(edit connection, client.name)
    :team => serve_team(edit connection)
  }
}

fn read_request(edit connection: listener.Connection) -> List<u8> {
  connection.mark_idle()  // A shutdown doesn't wait for a connection that is between requests.
  connection.read_line(max_line_size)
}

// Returns the reply to a request, or else the line that says why it failed.
fn reply_or_error(respond: concurrent fn() -> Text fails Rejection | error.Error) -> Text {
  storage.attempt(respond) catch reason { "ERR {reason.name}" }
}

// The listener calls this whenever a connection ends, unless handle_connection returned normally.
pub fn send_goodbye(socket: net.Conn, reason: listener.EndReason) {
  match reason {
    :full => _ = Net.write(socket, "ERR busy\n")
    :too_long => _ = Net.write(socket, "ERR long\n")
    :draining | :idle | :stopped(_) | :closed | :aborted => {}
  }
}

fn serve_station(edit connection: listener.Connection, station: Str) {
  claim never uses saved_state.Store except [stations.save_playback]

  loop {
    line = read_request(edit connection)

    // Without a size, there's no telling where the next request begins.
    size = protocol.parse_playback(line) catch reason {
      return connection.send("ERR {reason.name}\n")
    }

    body = connection.read_exact(size)
    connection.send("{reply_or_error(() => stations.save_playback(station, body))}\n")
  }
}

fn serve_team(edit connection: listener.Connection) {
  loop {
    line = read_request(edit connection)
    reply = reply_or_error(() => team.respond(protocol.parse(line)))
    connection.send("{reply}\n")

    // The client may be speaking another protocol, so its later lines mustn't run as commands.
    if reply == "ERR unknown" { return }
  }
}
