// accountant --listen HOST:PORT [--data FOLDER]
//
// Collects a spacecraft's packets from ground stations, and tells the team what the recorder can
// erase and what it should play again. README.md has the protocol.
//
// STATION_TOKENS and TEAM_TOKENS list who may sign in, as `name:token,name:token`.
import cli
import net
import system
import tasks
import server/listener
import server/saved_state
import server/saved_state_disk
import server/store
import ./access { Credentials }
import ./commands
import ./contacts { Contacts }
import ./damage { Findings, Monitor }
import ./merges
import ./observations
import ./queries
import ./state { State, database }
import ./storage
import ./talk
import ./team

// Only a station delivers packets, and only the team reads or changes the catalog.
claim never uses talk.serve_station except [talk.handle_connection]
claim never uses talk.serve_team except [talk.handle_connection]
claim never uses State.receive except [talk.serve_station]
claim never uses State.add_observation except [talk.serve_team]
claim never uses State.edit_observation except [talk.serve_team]
claim never uses State.withdraw except [talk.serve_team]
claim never uses team.save_choice except [talk.serve_team]
claim never uses queries.run except [talk.serve_team]

// A doubt is only settled or retried by one of the team's commands.
claim never uses observations.Observation.trust except [commands.run]
claim never uses observations.Observation.retry except [commands.run]
claim never uses observations.Observation.settle except [State.trust_version]
claim never uses State.trust_version except [commands.choose_version]
claim never uses commands.choose_version except [team.save_choice]

// Only the team books a contact, and it takes a CLOSE or a WITHDRAW to free its ranges.
claim never uses team.save_booking except [talk.serve_team]
claim never uses commands.book except [team.save_booking]
claim never uses commands.close except [talk.serve_team]
claim never uses Contacts.book except [commands.book]
claim never uses Contacts.close except [commands.close]
claim never uses Contacts.release except [State.withdraw]

// Whatever may read the disk goes through the one function that deals with the store's failures.
claim before saved_state.Database.change(_, _, _) inside storage.attempt { true }
claim before store.read_state(_, _) inside storage.attempt { true }

// Only a command that's told of any damage records an observation as erased.
claim never uses observations.Observation.mark_erased except [commands.record_erasure]

data Options is cli.Cli {
  listen: net.Address,  // where the stations and the team connect
  data: cli.File?,      // the folder that holds the catalog and the packets (data by default)
}

fn run_listener(address: net.Address, credentials: Credentials) {
  has_listened = listener.serve(
    address.host,
    address.port,
    talk.options,
    port => Console.line("listening on {address.line_with_port(port)}"),
    connection => talk.handle_connection(edit connection, credentials),
    talk.send_goodbye,
    background: merges.resume,
  )
  if not has_listened { tasks.quit(1) }
}

// The exit code is 2 for a bad setting, 3 if the data is in use, 4 if it's damaged, and 1 for any
// other failure.
pub fn main() {
  system.private_file_modes()  // so that this machine's other users can't read what it saves
  options = cli.read<Options>("accountant")
  credentials = Credentials.from_env()
  folder: Path = options.data?.path() else "data"
  with saved_state.Store = saved_state_disk.open_in(database, folder), Monitor = Findings.new() {
    database.upkeep().run(() => run_listener(options.listen, credentials))
  }
}
