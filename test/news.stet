// 100 snails empty their spools by ann's work, and far from bo's. On the built server, each of the
// two then has to wake and hear her news within a second, and others' steps mustn't wait for that.
import net
import settings
import tasks
import ./harness { check, check_exactly, Client, connect, hatch, start_server, stop_server }
import ./timing { check_best_of_five, time_of }

fn ask_within(limit: Duration, edit client: Client, line: Str) -> Text {
  var reply = ""
  took = time_of(() => { reply = client.ask(line) })
  if took > limit { panic("{line} took {took}") }
  reply
}

// Each snail sews two panels, and ann hears of every stitch once.
fn hear_it_all(port: net.Port) {
  var ann = connect(port), stitches = 0, lines = 0
  check(ask_within(1s, edit ann, "wake ann lettuce leaf"), "You have news.")
  loop {
    reply = ask_within(1s, edit ann, "news")
    for line in reply.lines().filter(line => line != "There's more news.") {
      stitches += line.words().get(2)?.replace(",", "").to_int() else panic("what's {line}?")
      lines += 1
    }

    if not reply.ends_with("There's more news.") { break }
  }

  if (stitches, lines) != (200_000, 200) { panic("{stitches} stitches on {lines} lines") }
  check_exactly(ann.ask("news"), "No news.")
}

// To find that bo has no news is to look at every stitch. Her waking marks nothing, so a step can
// be tried five times while that goes on.
fn hear_nothing(port: net.Port, edit stepper: Client) {
  var bo = connect(port)
  if ask_within(1s, edit bo, "wake bo lettuce leaf").contains("news") { panic("bo has no news") }
  check_best_of_five("a step", 50ms, _ => {
    bo = connect(port)
    bo.send("wake bo lettuce leaf")
    _ = tasks.sleep(30ms)
    took = time_of(() => check(stepper.ask("e"), "You are at"))
    check(bo.reply(), "Welcome")
    took
  })

  check_exactly(ask_within(1s, edit bo, "news"), "No news.")
}

fn main() {
  port = settings.port("PORT") else panic("PORT isn't set")
  first_run = start_server(port, "1h")
  for (name, line) in [("ann", "go 29,2 e51 go 29,7 e51"), ("bo", "go 150 x")] {
    var client = connect(port)
    check(client.ask("hatch {name} lettuce leaf"), "Welcome")
    check(client.ask(line), "You are at")
  }

  // A restart lets this address hatch 100 more.
  stop_server(first_run)
  server = start_server(port, "1h")
  two_rows = "{"x + e ".repeat(50)} w50 s ".repeat(2)
  var client = connect(port)
  for i in 0..100 {
    client = hatch(port, i)
    check(client.ask("snip go 30,0"), "at 30,0")
    for _ in 0..5 { check(client.ask(two_rows), "You are at") }
  }

  hear_it_all(port)
  hear_nothing(port, edit client)
  stop_server(server)
}
