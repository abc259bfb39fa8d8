// A command can fail through no fault of the player's, when the disk or the memory lets it down.
// She's then told so in words, and keeps her connection.
import error
import tasks

// When memory is nearly full, the runtime stops any task that needs much of it. This makes that a
// failure of `work` alone, so that the connection is still there to say so.
pub inline fn contained<T: Copy + Owned, E: Copy>(work: concurrent fn() -> T fails E) -> T {
  tasks.isolated(work) catch tasks.StopReport(report) {
    if report.had_side_effect { fail error.outcome_unknown("it was stopped", :stopped, :app) }
    fail error.failed("it was stopped", :stopped, :app)
  }
}

// Logs the failure, and returns what the player is told.
pub fn explain(failure: error.Error) -> Text {
  Log.line("a command failed: {failure}")
  if failure.had_no_effect() {
    return "The loom is stuck, and nothing was done. Try again later."
  }

  "The loom is stuck, and that may or may not have been done. Look before you try again."
}
