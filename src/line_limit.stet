// The limit on lines. Each line takes a turn or more, and a client that has used up its turns is
// made to wait, so that it can't hog the loom or flood a neighbor with tugs.
import tasks
import server/listener
import server/rate
import ./protocol { Request }
import ./ribbon
import ./snail
import ./snail_id { SnailId }
import ./world { database }

const line_rate = rate.Rate { name: "lines", n: 10, per: 1s, burst: 200 }

// A line takes a turn for each lap's worth of work in it, since one can hold hundreds of laps.
pub fn count_turns(id: SnailId, request: Request) -> Int {
  :moves(moves) = request else return 1
  crawling = snail.count_steps(database.state().spot_of(id), moves)

  // Each one looks through all of her stitches.
  unpicking = moves.count(move => move is :unpick(_)) * (ribbon.lap / 10)
  max((crawling + unpicking) / ribbon.lap, 1)
}

// It gives up, and takes no turn, once the line isn't wanted.
pub fn wait_for_turn(edit connection: listener.Connection, who: Str, is_wanted: fn() -> Bool) {
  while is_wanted() and not rate.spend(line_rate, who, 1) {
    connection.flush()
    if tasks.sleep(100ms) is not :woke { fail listener.EndReason.aborted }
  }
}
