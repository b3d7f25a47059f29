// Handles one connection. A write gets its reply only once it's safely on disk, and a read sees
// only what's on disk.
import error
import net
import server/listener
import server/rules
import ./access { Client, Credentials }
import ./protocol
import ./rejection { Rejection }
import ./state { database }

const max_line_size = 4_096
const signed_in_idle_timeout = 1h  // A station is silent while Mars is between it and the orbiter.

pub const options: listener.Options = listener.Options { shutdown_timeout: 4s }

pub fn handle_connection(edit connection: listener.Connection, credentials: Credentials) {
  connection.mark_idle()
  greeting = connection.read_line(max_line_size)
  client = {
    (role, token) = protocol.parse_login(greeting)
    credentials.sign_in(connection.socket, role, token)
  } catch reason {
    return connection.send("ERR {reason.name}\n")
  }

  connection.idle_timeout = signed_in_idle_timeout
  connection.send("OK {client.name}\n")
  answer_requests(edit connection, client)
}

fn answer_requests(edit connection: listener.Connection, client: Client) {
  loop {
    connection.mark_idle()  // A shutdown doesn't wait for a connection that is between requests.
    line = connection.read_line(max_line_size)
    reply = respond(client, line) catch e {
      match e {
        // The client may be speaking another protocol, so its later lines mustn't run as commands.
        Rejection(:unknown) => return connection.send("ERR unknown\n")
        Rejection(reason) => "ERR {reason.name}"
        error.Error(failure) => {
          Log.line("the store failed: {failure}")
          "ERR down"
        }
      }
    }

    connection.send("{reply}\n")
  }
}

fn respond(client: Client, line: [u8]) -> Text {
  match protocol.parse(line) {
    :catalog(name, priority, entry) => {
      client.check_role(:team)
      database.change(rules.no_caller(), (state, _) => state.add_observation(name, priority, entry))
      "OK"
    }
  }
}

// The listener calls this whenever a connection ends, unless handle_connection returned normally.
pub fn send_goodbye(socket: net.Conn, reason: listener.EndReason) {
  match reason {
    :full => _ = Net.write(socket, "ERR busy\n")
    :too_long => _ = Net.write(socket, "ERR long\n")
    :draining | :idle | :stopped(_) | :closed | :aborted => {}
  }
}
