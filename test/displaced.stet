// ann's line waits behind ten costly ones from her address, and she wakes from another. Only on the
// built server does work take time, so that a line has to wait for the loom.
import net
import settings
import tasks
import ./harness { check, check_exactly, Client, connect, hatch, start_server, stop_server }

// Returns her welcome, and her new connection, once all the others have been answered.
fn overtake(port: net.Port, old_line: Str, new_line: Str) -> (Text, Client) {
  var ann = connect(port), crowd = List<Client>()
  check(ann.ask("hatch ann lettuce leaf"), "Welcome")
  check(ann.ask("x e x e x e x"), "1,989 stitches")
  for i in 0..10 { crowd.push(hatch(port, i)) }
  for client in crowd { client.send("e480 unpick480 ".repeat(68)) }

  _ = tasks.sleep(300ms)
  ann.send(old_line)
  _ = tasks.sleep(500ms)
  var again = connect(port, address: 2)
  welcome = again.ask("wake ann lettuce leaf")
  check(welcome, "Welcome")
  _ = again.ask(new_line)
  for edit client in crowd { check(client.reply(), "You are at") }
  while ann.reply() != "Your snail has been woken somewhere else." {}
  (welcome, again)
}

fn main() {
  port = settings.port("PORT") else panic("PORT isn't set")
  server = start_server(port, "1h", "sewn")
  var (welcome, ann) = overtake(port, "unpick 480", "n x n x e x")
  check(
    ann.ask("look"),
    if welcome.contains("1,989") { "1,980 stitches" } else { "1,991 stitches" },
  )
  stop_server(server)

  first_run = start_server(port, "1h", "renamed")
  _ = overtake(port, "rename rosa", "rename lily")
  stop_server(first_run)

  second_run = start_server(port, "1h", "renamed")
  var lily = connect(port), rosa = connect(port)
  check(lily.ask("wake lily lettuce leaf"), "Welcome, lily.")
  check_exactly(rosa.ask("wake rosa lettuce leaf"), "No snail wakes to that name and password.")
  stop_server(second_run)
}
