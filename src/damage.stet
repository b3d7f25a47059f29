// Whether the server has met damage in its saved data. Once it has, nothing is safe to erase.
import tasks

// The data counts as sound until this run of the server meets damage. Nothing searches for it.
pub type Health = sound | damaged

// This is kept beside the store, since a damaged store may not be able to save it.
pub type Findings { health: Health = :sound }
  // **Damage is never forgotten** while the server runs.
  claim every method { @health is :damaged or old @health is :sound }

pub shared port Monitor = Findings { current, record_damage }

const damage_was_met = tasks.Notify.new()

pub fn Findings.new() -> Findings { Findings {} }

pub fn Findings.current(self) -> Health { @health }

pub fn Findings.record_damage(edit self) {
  @health = :damaged
  damage_was_met.wake_all()
}

pub fn health() -> Health { Monitor.current() }

pub fn record() {
  Monitor.record_damage()
  Log.line("saved data is damaged, so nothing is safe to erase. Restore the data folder")
}

// Returns once the health isn't that any more, or the task is canceled.
pub fn wait_while(known: Health) { _ = damage_was_met.wait_until(() => health() != known) }
