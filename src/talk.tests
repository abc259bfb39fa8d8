import sim
import system { FakeDisk }
import server/saved_state
import server/saved_state_disk
import ./awake { Awake }
import ./world { database }

with Awake = awake.new(), Fs, Disk, FileInfo, FileControl = FakeDisk.new()

// A test's memory never runs out, but a panic stops a task in the same way.
test "a welcome that's stopped doesn't take its connection with it" {
  sim.allow_panics(1)
  with saved_state.Store = saved_state_disk.open_in(database, "data", world.store_options) {
    session = awake.arrive().session("nobody")
    expect session.take_over()
    expect admit(session) is none
  }
}
