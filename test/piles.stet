// 100 snails empty their spools onto the same 500 spots, and each offers a name for them. The built
// server then has to answer as promptly as ever.
import settings
import ./harness { check, Client, connect, hatch, start_server, stop_server }
import ./timing { check_best_of_five, time_of }

fn check_is_immediate(edit client: Client, line: Str, expected: Str) {
  check_best_of_five(line, 100ms, _ => time_of(() => check(client.ask(line), expected)))
}

fn main() {
  port = settings.port("PORT") else panic("PORT isn't set")
  server = start_server(port, "1h")
  two_rows = "{"x + e ".repeat(50)} w50 s ".repeat(2)
  var client = connect(port)
  for i in 0..100 {
    client = hatch(port, i)
    check(client.ask("snip n5 w{(i / 2 * 37 + i % 2 * 240) % 480}"), "at 30,0")
    for _ in 0..5 { check(client.ask(two_rows), "You are at") }
    check(client.ask("n5 e25"), "with 0 stitches")
    check(client.ask("name a heap"), "once a snail on the other face")
  }

  check_is_immediate(edit client, "unpick 1 sew e w", "at 55,5")
  check_is_immediate(edit client, "feel", "- and 95 more")
  check_is_immediate(edit client, "unroll", "x".repeat(30))

  // She has nearly a whole spool on the ribbon, and each try is a real change.
  names = ["rosa", "iris", "lily", "fern", "abcdefghijklmnop"]
  check_best_of_five("rename", 100ms, i => {
    time_of(() => check(client.ask("rename {names[i]}"), "You are now called {names[i]}."))
  })

  check(client.ask("feel"), "abcdefghijklmnop's")
  check(client.ask("through"), "at 295,5")
  check_is_immediate(edit client, "look", "waits for a name")
  stop_server(server)
}
