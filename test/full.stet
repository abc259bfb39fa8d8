// 1,300 snails fill the built server's memory with thread. They then have to be able to wake and
// unpick it. A scene can have the store refuse new work, but only here does memory really run out.
import settings
import tasks
import ./harness { check, connect, hatch, start_server, stop_server }
import ./memory { address_of, fill_memory, wake }

const crowd_size = 1_300

fn main() {
  port = settings.port("PORT") else panic("PORT isn't set")
  first_run = start_server(port, "1h", memory: "128M")
  var ann = connect(port), bo = connect(port)
  check(ann.ask("hatch ann lettuce leaf"), "Welcome")
  check(bo.ask("hatch bo lettuce leaf"), "Welcome")
  check(ann.ask("e5"), "1,995 stitches")
  _ = ann.ask("quit")

  tasks.each_index(crowd_size, max_tasks: 4, number => {
    _ = hatch(port, number, address_of(number))
  })

  fill_memory(port, crowd_size)
  ann = connect(port)
  check(ann.ask("wake ann lettuce leaf"), "Welcome, ann.")
  stop_server(first_run)

  server = start_server(port, "1h", memory: "128M")
  ann = connect(port)
  check(ann.ask("wake ann lettuce leaf"), "Welcome, ann.")
  check(
    ann.ask("snip e unpick 480"),
    "You are at 36,5, your madder thread snipped, with 2,000 stitches on your spool.",
  )

  // Taking out a whole spool needs about a megabyte while it's being saved.
  for number in 0..10 {
    var client = wake(port, number)
    check(client.ask("unpick 480"), "2,000 stitches")
  }

  stop_server(server)
}
