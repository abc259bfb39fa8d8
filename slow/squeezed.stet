// A ribbon of about 100 MB is opened with less and less memory, until there's no room even to wake
// a snail. Her `wake`, and each of her lines, still has to be answered in words.
import settings
import tasks
import server/saved_state
import server/saved_state_disk
import /src/protocol
import /src/world { database, save_for, save_hatching, store_options }
import /test/harness { check, connect, hatch, start_server, stop_server }
import /test/memory { try_each_line, try_to_wake, whole_spool }
import /test/names { scattered_name }

fn sew_spools() {
  :moves(moves) = protocol.parse(whole_spool) else panic("those are moves")
  with saved_state.Store = saved_state_disk.open_in(database, "data", store_options) {
    database.upkeep().run(() => tasks.each_index(750, max_tasks: 10, number => {
      id = save_hatching(scattered_name(100 + number), "hash")
      _ = save_for(id, (world, me) => world.play(me, moves))
    }))
  }
}

fn main() {
  port = settings.port("PORT") else panic("PORT isn't set")
  limits: List<Literal> = ["124M", "121M", "119M", "118M", "117M"]

  // Each limit gets a snail with a whole spool sewn.
  first_run = start_server(port, "1h")
  for number in 0..limits.size {
    var client = hatch(port, number)
    check(client.ask(whole_spool), " 0 stitches")
  }

  stop_server(first_run)
  sew_spools()

  var woken = 0
  for number, limit in limits {
    server = start_server(port, "1h", memory: limit)
    var guest = connect(port)
    _ = guest.ask("unroll color")
    var client = try_to_wake(port, number)
    if edit client is some(awake) {
      woken += 1
      try_each_line(edit awake)
    }

    stop_server(server)
  }

  if not 0 < woken < limits.size { panic("the limits miss the point where waking stops") }
}
