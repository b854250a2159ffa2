// The one way to change the store.
import error
import tasks
import server/rules
import server/saved_state
import ./state { database, State }

// A change that meets a bad read of the disk doesn't fail, but stops the task that made it. So each
// gets a task of its own, whose stop is an ordinary failure.
pub inline fn change<T: Copy + Owned>(f: saved_state.Edit<State, T>) -> T {
  tasks.isolated(() => database.change(rules.no_caller(), f)) catch tasks.StopReport(stop) {
    fail error_of(stop)
  }
}

fn error_of(stop: tasks.StopReport) -> error.Error {
  failure = match stop.reason {
    :panic => error.failed("saved rows can't be read", :damaged, :store)
    :memory => error.failed("memory is short", :no_memory, :store)
    :cpu | :canceled | :shutdown => error.unavailable("a change was stopped")
  }

  if stop.had_side_effect { failure.as_partly_done() } else { failure }
}

// The read failed or took too long, and nothing was saved. The store gives a passing I/O error the
// same cause as lasting damage.
pub fn is_bad_read(failure: error.Error) -> Bool {
  failure.had_no_effect() and failure.cause is :damaged | :slow
}
