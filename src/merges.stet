// A merge counts the packets that arrived before their entry. Until it's done they look like holes,
// so some requests wait for it. This says which, and runs the merges. A playback never waits.
import server/rules
import server/saved_state
import ./memory
import ./observations { Name }
import ./protocol { Request }
import ./rejection { Rejection }
import ./state { State, database }
import ./storage

// Other writers wait for a change, so a long merge takes several.
const merged_per_change = 1_000

// ## Who waits

// The merges that have to be done before a request is run.
pub type Need =
  | nothing
  | entry(Name)  // That entry's. The request calls `check_finished` on the state that answers it.
  | catalog      // All that have begun. The planner leaves out an entry that's added meanwhile.

pub fn need_of(request: Request) -> Need {
  match request {
    :query(:plan(_)) | :book(_, _) => :catalog
    :query(:holes(name) | :fetch(name, _) | :versions(name, _)) | :trust_version(name, _, _) =>
      :entry(name)
    :query(:status(_) | :list | :erasable | :contact(_) | :contacts) => :nothing
    :command(_) | :erased(_) | :close(_) => :nothing
    :catalog(_, _, _) => :nothing  // It finishes the merge that it begins.
  }
}

pub fn finish_for(request: Request) {
  for name in awaited_by(database.state(), request) { finish(name) }
}

fn awaited_by(state: State, request: Request) -> List<Name> {
  claim if request is :query(:plan(_)) | :book(_, _) {
    succeeds and every name: Name {
      if state.observations.row(name) is some(it) and it.merge is :pending(_) { result.has(name) }
    }
  }

  match need_of(request) {
    :nothing => []
    :catalog => state.merging_names()
    :entry(name) => {
      // A query goes by what's on disk. A write also waits for an entry that's still being saved.
      is_ready = request is :query(_) and not state.observation(name).is_merging()
      if is_ready { [] } else { [name] }
    }
  }
}

// The request has waited for its entry's merge. So if one is under way now, the entry has been
// replaced since, and the request is answered as it would have been in between.
pub fn check_finished(state: State, name: Name) {
  if not state.observations.has(name) or state.is_merging(name) { fail Rejection.missing }
}

// ## Running a merge

pub fn finish(name: Name) {
  claim if succeeds { last saved_state.Database<State>.change<Bool> returned true }

  loop {
    if database.state().is_merging(name) { memory.check_room_for(:merge) }
    is_done =
      database.change(rules.no_caller(), (state, _) => state.merge_step(name, merged_per_change))
    if is_done { return }
  }
}

// Finishes the merges that the last run was stopped in. One that can't be finished is left for the
// next request that needs it.
pub fn resume() {
  unmerged = storage.attempt(() => database.state().merging_names()) catch _ { return }
  for name in unmerged {
    storage.attempt(() => finish(name)) catch _ { Log.line("can't finish merging {name} for now") }
  }
}
