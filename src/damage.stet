// Whether the server has met damage in its saved data. Once it has, nothing is safe to erase.
import error
import tasks
import ./rejection { Rejection }

// The data counts as sound until this run of the server meets damage. Nothing searches for it.
pub type Health = sound | damaged

// This is kept beside the store, since a damaged store may not be able to save it.
pub type Findings { health: Health = :sound }
  // **Damage is never forgotten** while the server runs.
  claim every method { @health is :damaged or old @health is :sound }

pub shared port Monitor = Findings { current, record_damage }

const damage_was_met = tasks.Notify.new()

pub fn Findings.new() -> Findings { Findings {} }

pub fn Findings.current(self) -> Health { @health }

pub fn Findings.record_damage(edit self) {
  @health = :damaged
  damage_was_met.wake_all()
}

fn health() -> Health { Monitor.current() }

pub fn record() {
  Monitor.record_damage()
  Log.line("saved data is damaged, so nothing is safe to erase. Restore the data folder")
}

// Runs a read that depends on the health. If another request meets damage meanwhile, it's run
// again.
pub fn read_with_health(read_state: fn(Health) -> Text fails Rejection | error.Error) -> Text {
  loop {
    known = health()
    reply = read_state(known)
    if health() == known { return reply }
  }
}

// Makes a change that depends on the health. It may wait long for its turn, so if damage is met
// meanwhile, it's canceled and made again.
pub fn change_with_health(change: concurrent fn(Health) fails Rejection | error.Error) {
  loop {
    known = health()
    return tasks.cancel_when(
      () => change(known),
      () => wait_while(known),
    ) catch error.Error(failure) {
      if health() != known { continue }
      fail failure
    }
  }
}

// Returns once the health isn't that any more, or the task is canceled.
fn wait_while(known: Health) { _ = damage_was_met.wait_until(() => health() != known) }
