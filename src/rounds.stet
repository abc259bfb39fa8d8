// Keeps Old Selvage crawling for as long as the server runs.
import tasks
import ./awake
import ./view
import ./world { database, save_ancient_step }

pub fn run(pace: Duration) {
  while tasks.sleep(pace) is :woke {
    // If a step can't be saved, she takes it again next time.
    tasks.isolated(take_step) catch e { Log.line("the ancient snail lost a step: {e}") }
  }
}

fn take_step() {
  save_ancient_step()
  awake.deliver(view.ancient_notices(database.state(), awake.ids()))
}
