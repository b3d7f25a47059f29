// Handles one connection. A write gets its reply only once it's safely on disk, and a read sees
// only what's on disk.
import error
import net
import tasks
import server/listener
import server/rules
import server/saved_state
import server/store
import ./access { Credentials }
import ./catalog { PacketNumber }
import ./commands
import ./contacts { Terms }
import ./damage
import ./memory
import ./observations { Name }
import ./packets { Packet, Stamp }
import ./playbacks { Arrival }
import ./protocol
import ./queries
import ./rejection { Rejection }
import ./state { State, database }
import ./storage

const max_line_size = 4_096

// Other writers wait for a change, so a long job takes several. A change may write 64 MiB, and each
// packet of a playback could be for a different observation, whose row takes up to 250 KB.
const received_per_change = 200
const merged_per_change = 1_000

// A station is silent while the orbiter is behind Mars.
const signed_in_idle_timeout = 1h

pub const options: listener.Options = listener.Options {
  read_timeout: 60s,
  shutdown_timeout: 4s,
  memory_per_connection: 8 * playbacks.max_playback_size,
}

pub fn handle_connection(edit connection: listener.Connection, credentials: Credentials) {
  // **Roles.** A client reaches the store only as the role that it has signed in for.
  claim never uses saved_state.Store except [serve_station, serve_team]
  claim before serve_station(_, _) { last Credentials.sign_in returned it and it.role == :station }
  claim before serve_team(_) { last Credentials.sign_in returned it and it.role == :team }

  greeting = read_request(edit connection)
  client = {
    (role, token) = protocol.parse_login(greeting)
    credentials.sign_in(connection.socket, role, token)
  } catch reason {
    return connection.send("ERR {reason.name}\n")
  }

  connection.idle_timeout = signed_in_idle_timeout
  connection.send("OK {client.name}\n")
  match client.role {
    :station => serve_station(edit connection, client.name)
    :team => serve_team(edit connection)
  }
}

fn read_request(edit connection: listener.Connection) -> List<u8> {
  connection.mark_idle()  // A shutdown doesn't wait for a connection that is between requests.
  connection.read_line(max_line_size)
}

// Returns the reply to a request, or else the line that says why it failed.
fn reply_or_error(respond: concurrent fn() -> Text fails Rejection | error.Error) -> Text {
  storage.attempt(respond) catch reason { "ERR {reason.name}" }
}

// The listener calls this whenever a connection ends, unless handle_connection returned normally.
pub fn send_goodbye(socket: net.Conn, reason: listener.EndReason) {
  match reason {
    :full => _ = Net.write(socket, "ERR busy\n")
    :too_long => _ = Net.write(socket, "ERR long\n")
    :draining | :idle | :stopped(_) | :closed | :aborted => {}
  }
}

// ## Stations

fn serve_station(edit connection: listener.Connection, station: Str) {
  claim never uses saved_state.Store except [save_playback]

  loop {
    line = read_request(edit connection)

    // Without a size, there's no telling where the next request begins.
    size = protocol.parse_playback(line) catch reason {
      return connection.send("ERR {reason.name}\n")
    }

    body = connection.read_exact(size)
    connection.send("{reply_or_error(() => save_playback(station, body))}\n")
  }
}

fn save_playback(station: Str, body: [u8]) -> Text {
  // There's no receipt if a change wasn't saved.
  claim if succeeds { saved_state.Database.change never failed }

  var playback = playbacks.decode(body)

  // Each change saves the whole row of any observation that it edits, so keep their packets
  // together.
  playback.intact.sort_by(packet => (packet.stamp.instrument, packet.stamp.time))
  var arrivals = List<Arrival>()
  for batch in playback.intact.chunks(received_per_change) {
    memory.check_room_for(:playback)
    arrivals += database.change(rules.no_caller(), (state, _) => {
      received = state.receive_all(batch)
      log_disputes(state, station, batch, received)
      received
    })
  }

  playbacks.receipt(arrivals, playback.damaged)
}

// Logs each observation's first disputed packet. This is done before they're saved, since the log
// is the only warning of a dispute about an erased observation, and a repeat doesn't raise it
// again.
fn log_disputes(state: State, station: Str, batch: [Packet], arrivals: [Arrival]) {
  var logged = Set<Name>()
  for at, packet in batch {
    if arrivals[at] != :disputed { continue }
    Stamp { instrument, time, .. } = packet.stamp
    name = state.observation_during(instrument, time, time)
      else panic("a disputed packet has an observation")
    if logged.add(name) {
      Log.line(
        "{name}: {station} sent disputed packets, first from instrument {instrument} at time {time}"
      )
    }
  }
}

// ## The team

fn serve_team(edit connection: listener.Connection) {
  loop {
    line = read_request(edit connection)
    reply = reply_or_error(() => respond(protocol.parse(line)))
    connection.send("{reply}\n")

    // The client may be speaking another protocol, so its later lines mustn't run as commands.
    if reply == "ERR unknown" { return }
  }
}

fn respond(request: protocol.Request) -> Text {
  // **No observation loses its place.** A query is only run once each merge that it needs is done.
  claim before queries.run(_, query) {
    last queries.merges_needed(_, query) returned names
      and every name in names { merge(name) returned _ }
  }

  claim before book(_, terms) {
    last queries.merges_needed(_, :plan(terms)) returned names
      and every name in names { merge(name) returned _ }
  }

  match request {
    :query(query) => {
      finish_merges_for(query)
      answer(query)
    }
    :command(command) => {
      database.change(rules.no_caller(), (state, _) => commands.run(edit state, command))
      "OK"
    }
    :catalog(name, priority, entry) => {
      database.change(rules.no_caller(), (state, _) => state.add_observation(name, priority, entry))
      merge(name)
      "OK"
    }
    :trust_version(name, number, digest) => {
      merge(name)
      trust_version(name, number, digest)
      "OK"
    }
    :erased(name) => {
      save_erasure(name)
      "OK"
    }
    :book(contact, terms) => {
      finish_merges_for(:plan(terms))
      book(contact, terms)
    }
    :close(contact) =>
      database.change(rules.no_caller(), (state, _) => commands.close(edit state, contact))
  }
}

fn answer(query: protocol.Query) -> Text {
  damage.read_with_health(
    health => store.read_state(database.state(), state => queries.run(state, query, health))
  )
}

fn save_erasure(name: Name) {
  damage.change_with_health(health => {
    database.change(
      rules.no_caller(),
      (state, _) => commands.record_erasure(edit state, name, health),
    )
  })
}

fn book(contact: Name, terms: Terms) -> Text {
  database.change(rules.no_caller(), (state, _) => commands.book(edit state, contact, terms))
}

fn trust_version(name: Name, number: PacketNumber, digest: [u8]) {
  // This may read a whole wrap's packets, so it's done before the change, which others wait for.
  id = store.read_state(database.state(), state => state.find_version(name, number, digest))
  database.change(rules.no_caller(), (state, _) => {
    has_disputed_neighbor = state.trust_version(name, number, id)
    if has_disputed_neighbor {
      Log.line("{name}: a neighbor of packet {number} is disputed by the version that was chosen")
    }
  })
}

// ## Merging

fn finish_merges_for(query: protocol.Query) {
  unmerged = queries.merges_needed(database.state(), query)
  for name in unmerged { merge(name) }
}

fn merge(name: Name) {
  claim if succeeds { last saved_state.Database<State>.change<Bool> returned true }

  loop {
    if database.state().is_merging(name) { memory.check_room_for(:merge) }
    is_done =
      database.change(rules.no_caller(), (state, _) => state.merge_step(name, merged_per_change))
    if is_done { return }
  }
}

// Finishes the merges that the last run was stopped in. One that can't be finished is left for the
// next request that needs it.
pub fn resume_merges() {
  unmerged = storage.attempt(() => database.state().names_with(:merging)) catch _ { return }
  for name in unmerged {
    storage.attempt(() => merge(name)) catch _ { Log.line("can't finish merging {name} for now") }
  }
}
