// Keeps the last of the memory for unpicking, which is how players make room.
//
// The store refuses whatever adds data once 75% of the memory limit is in use. That's too late,
// since a ribbon takes a little more after a restart, and unpicking a whole spool needs about a
// megabyte while it's being saved. So new stitches, knots, offers and motifs stop sooner, at 70%.
import error
import server/config
import ./world { World }

// Whether less than 70% is in use. A change can't ask this, so ask just before it.
pub fn has_room_for_work() -> Bool { config.has_memory_for_growth() }

// How many stitches, knots, offers and sides of motifs there are. It only tells whether a change
// has added to them, and nothing else needs these counts.
pub fn count_work(world: World) -> Int {
  world.cloth.count_all() + world.knots.count_all() + world.motifs.count_sides()
}

// Fails if there's no room, and the change has left more work than it found.
pub fn check_growth(has_room: Bool, work_before: Int, after: World) {
  if not has_room and count_work(after) > work_before {
    fail error.failed("memory is too full for new work", :no_memory, :app)
  }
}
