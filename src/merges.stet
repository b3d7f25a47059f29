// A merge counts the packets that arrived before their entry. This runs merges on the store.
import server/rules
import server/saved_state
import ./memory
import ./observations { Name }
import ./protocol
import ./queries
import ./state { State, database }
import ./storage

// Other writers wait for a change, so a long merge takes several.
const merged_per_change = 1_000

pub fn finish_for(query: protocol.Query) {
  unmerged = queries.merges_needed(database.state(), query)
  for name in unmerged { finish(name) }
}

pub fn finish(name: Name) {
  claim if succeeds { last saved_state.Database<State>.change<Bool> returned true }

  loop {
    if database.state().is_merging(name) { memory.check_room_for(:merge) }
    is_done =
      database.change(rules.no_caller(), (state, _) => state.merge_step(name, merged_per_change))
    if is_done { return }
  }
}

// Finishes the merges that the last run was stopped in. One that can't be finished is left for the
// next request that needs it.
pub fn resume() {
  unmerged = storage.attempt(() => database.state().names_with(:merging)) catch _ { return }
  for name in unmerged {
    storage.attempt(() => finish(name)) catch _ { Log.line("can't finish merging {name} for now") }
  }
}
