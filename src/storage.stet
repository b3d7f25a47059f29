// What happens when the store can't do its work, and what that has shown about the saved data.
import error
import serving
import tasks
import ./rejection { Rejection }

// The data counts as sound until this run of the server meets damage. Nothing searches for it.
pub type Health = sound | damaged

// This is kept beside the store, since a damaged store may not be able to save it.
pub type Findings { health: Health = :sound }
  // **Damage is never forgotten** while the server runs.
  claim every method { @health is :damaged or old @health is :sound }

pub shared port Monitor = Findings { current, record_damage }

const damage_was_met = tasks.Notify.new()

pub fn Findings.new() -> Findings { Findings {} }

pub fn Findings.current(self) -> Health { @health }

pub fn Findings.record_damage(edit self) {
  @health = :damaged
  damage_was_met.wake_all()
}

pub fn health() -> Health { Monitor.current() }

// Returns once the health isn't that any more, or the task is canceled.
pub fn wait_while(known: Health) { _ = damage_was_met.wait_until(() => health() != known) }

// Runs work that uses the store. If the store fails, this logs why and fails with `:down`.
//
// The store stops a task whose change meets damaged data, and a full memory can stop any. So the
// work has a task of its own, whose end doesn't take a connection or the server with it.
pub fn attempt<T: Copy + Owned>(work: concurrent fn() -> T fails Rejection | error.Error) -> T {
  tasks.isolated(work) catch e {
    is_damage = match e {
      Rejection(reason) => fail reason
      error.Error(failure) => {
        Log.line("the store failed: {failure}")
        failure.cause is :damaged
      }
      tasks.StopReport(report) => {
        Log.line("the store was stopped: {report}")
        report.code == "damaged_row"
      }
    }

    if is_damage {
      Monitor.record_damage()
      Log.line("saved data is damaged, so nothing is safe to erase. Restore the data folder")
    }

    fail Rejection.down
  }
}

// The store's caches and buffers grow as packets are read and saved, and it doesn't refuse a change
// for that. From about 87% of the memory limit, not even a WITHDRAW can run. So that work stops
// short of it, and a merge stops first, to leave the stations some room.
pub table Growth | max_percent: Int {
  merge          | 78
  playback       | 81
}

pub fn check_room_for(growth: Growth) {
  if serving.lasts_past(growth.max_percent, 0) {
    fail error.unavailable("memory is too full for a {growth}")
  }
}
