// 1,300 snails fill the built server's memory with thread. They then have to be able to wake and
// unpick it. A scene can have the store refuse new work, but only here does memory really run out.
import net
import settings
import tasks
import ./harness { check, Client, connect, connect_for, loom_is_stuck, start_server, stop_server }
import ./names { scattered_name }

const crowd_size = 1_300

fn wake(port: net.Port, number: Int) -> Client {
  var client = connect_for(port, number)
  check(client.ask("wake {scattered_name(number)} lettuce leaf"), "Welcome")
  client
}

fn fill_memory(port: net.Port) {
  tasks.each_index(crowd_size, max_tasks: 4, number => {
    var client = connect_for(port, number)
    check(client.ask("hatch {scattered_name(number)} lettuce leaf"), "Welcome")
  })

  for number in 0..crowd_size {
    var client = wake(port, number)
    if client.ask("e480 n e480 n e480 n e480 n e80") == loom_is_stuck { return }
  }

  panic("the memory never filled")
}

fn main() {
  port = settings.port("PORT") else panic("PORT isn't set")
  first_run = start_server(port, "1h", memory: "128M")
  var ann = connect(port), bo = connect(port)
  check(ann.ask("hatch ann lettuce leaf"), "Welcome")
  check(bo.ask("hatch bo lettuce leaf"), "Welcome")
  check(ann.ask("e5"), "1,995 stitches")
  _ = ann.ask("quit")
  fill_memory(port)
  ann = connect(port)
  check(ann.ask("wake ann lettuce leaf"), "Welcome, ann.")
  stop_server(first_run)

  server = start_server(port, "1h", memory: "128M")
  ann = connect(port)
  check(ann.ask("wake ann lettuce leaf"), "Welcome, ann.")
  check(
    ann.ask("snip e unpick 480"),
    "You are at 36,5, your madder thread snipped, with 2,000 stitches on your spool.",
  )

  // Taking out a whole spool needs about a megabyte while it's being saved.
  for number in 0..10 {
    var client = wake(port, number)
    check(client.ask("unpick 480"), "2,000 stitches")
  }

  stop_server(server)
}
