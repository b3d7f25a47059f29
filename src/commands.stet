// The team's commands that make one change. A rejected command's edits are discarded.
import ./catalog { PacketNumber }
import ./observations { Name }
import ./protocol { Command }
import ./state { State }

pub fn run(edit state: State, command: Command) {
  // None of these names a version, so only withdrawing an entry ends its disputes.
  claim every name: Name {
    every number: PacketNumber {
      if (old state).disputes(name, number) {
        state.disputes(name, number) or command == :withdraw(name)
      }
    }
  }

  match command {
    :set_priority(name, priority) =>
      state.edit_observation(name, observation => { observation.priority = priority })
    :erased(name) => state.edit_observation(name, observation => observation.mark_erased())
    :withdraw(name) => state.withdraw(name)
    :trust(name) => state.edit_observation(name, observation => observation.trust())
    :retry(name) => state.edit_observation(name, observation => observation.retry())
  }
}
