// What happens when the store can't do its work.
import error
import tasks
import ./damage
import ./rejection { Rejection }

// Runs work that uses the store. If the store fails, this logs why and fails with `:down`.
//
// The store stops a task whose change meets damaged data, and a full memory can stop any. So the
// work has a task of its own, whose end doesn't take a connection or the server with it.
pub fn attempt<T: Copy + Owned>(work: concurrent fn() -> T fails Rejection | error.Error) -> T {
  tasks.isolated(work) catch e {
    is_damage = match e {
      Rejection(reason) => fail reason
      error.Error(failure) => {
        Log.line("the store failed: {failure}")
        failure.cause is :damaged
      }
      tasks.StopReport(report) => {
        Log.line("the store was stopped: {report}")
        report.code == tasks.damaged_row_code
      }
    }

    if is_damage { damage.record() }
    fail Rejection.down
  }
}
