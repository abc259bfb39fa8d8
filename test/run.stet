// Five jobs that need the built server, each on a ribbon of its own. PROGRAM is the server's path,
// and PORT is a free port.
// 1. A ribbon from before stitches had layers is opened, and sewn over.
// 2. One from before there was news is opened, and only what's new on it is news.
// 3. One from before there was `rename` is opened, and its snails trade names.
// 4. A name changes hands while a password is being checked.
// 5. The costliest lines are sent and a crowd covers the ribbon, which has to outlast a kill.
import exec
import io
import net
import settings
import tasks
import ./harness { check, check_exactly, Client, connect, hatch, start_server, stop_server }

fn connect_and_ask(port: net.Port, line: Str) -> Text {
  var client = connect(port)
  client.ask(line)
}

fn unpack(ribbon: [(Str, [u8])], folder: Path) {
  io.make_folders(folder)
  for (name, bytes) in ribbon { io.save("{folder}/{name}", bytes) }
}

// A build from before stitches had layers saved this, after these lines:
//   ann: dip x e x e x e x ne; unpick snip sw; name a rose
//   bo: n4 e4; name a heron
const first_ribbon = embed "first_ribbon/"

fn sew_over_an_old_ribbon(port: net.Port) {
  unpack(first_ribbon, "old")
  server = start_server(port, "1h", "old")
  var ann = connect(port), bo = connect(port)
  check(ann.ask("wake ann lettuce leaf"), "1,989 stitches")
  check(bo.ask("wake bo lettuce leaf"), " x***\n")
  check(bo.ask("motif 1"), `ann's "a rose" at 33 and bo's "a heron" at 273`)
  check(ann.ask("x"), "1,989 stitches")
  check(bo.ask("snip w s4 through /"), "1,991 stitches")
  check(bo.ask("feel"), "/ bo's saffron, sewn from this face\n/ ann's madder, sewn from this face")
  check(ann.ask("unpick 3"), "2,000 stitches")
  stop_server(server)
}

// A build from before there was news saved this, and unrolled it so, after these lines:
//   ann: x e x e x e x e x
//   bo: snip s x e x e x e x; name a heron
const ribbon_before_news = embed "ribbon_before_news/"
const unrolled_before_news: Str = embed "unrolled_before_news.txt"

fn hear_only_whats_new_on_an_old_ribbon(port: net.Port) {
  unpack(ribbon_before_news, "quiet")
  server = start_server(port, "1h", "quiet")
  var ann = connect(port), bo = connect(port)
  check_exactly(ann.ask("unroll"), unrolled_before_news)
  welcomes = ann.ask("wake ann lettuce leaf") + bo.ask("wake bo lettuce leaf")
  if welcomes.contains("news") { panic("old work isn't news: {welcomes}") }
  check_exactly(bo.ask("news"), "No news.")

  check(bo.ask("e x"), "at 274,6")
  check_exactly(
    ann.ask("news"),
    "bo sewed 2 stitches by your work, the latest at 274,6, beneath 34,4.",
  )

  // The offer is old, but its answer is new.
  check(ann.ask("name a rose"), "Motif 1")
  check_exactly(
    bo.ask("news"),
    `Motif 1, from lap 1: bo's "a heron" at 273 and ann's "a rose" at 33.`,
  )
  stop_server(server)
}

// A build from before there was `rename` saved this, after these lines:
//   ann: x e x e x e x e x; name a rose
//   bo: snip s x e x e x e x; name a heron
//   ann: news; knot Hello; name a stem
const ribbon_before_rename = embed "ribbon_before_rename/"

fn trade_names_on_an_old_ribbon(port: net.Port) {
  unpack(ribbon_before_rename, "named")
  first_run = start_server(port, "1h", "named")
  var ann = connect(port), bo = connect(port)
  check(ann.ask("wake ann lettuce leaf"), "Welcome, ann.")
  check(bo.ask("wake bo lettuce leaf"), "Welcome, bo.")
  check_exactly(bo.ask("rename ann"), "There's already a snail of that name.")
  check_exactly(ann.ask("rename rosa"), "You are now called rosa.")
  check_exactly(bo.ask("rename ann"), "You are now called ann.")
  check(connect_and_ask(port, "hatch bo other words"), "You are at 67,5")
  _ = exec.stop(first_run, :kill, 10s)

  second_run = start_server(port, "1h", "named")
  caption = `Motif 1, from lap 1: ann's "a rose" at 34 and bo's "a heron" at 274.`
  check_exactly(
    connect_and_ask(port, "wake bo lettuce leaf"),
    "No snail wakes to that name and password.",
  )
  ann = connect(port)
  check(ann.ask("wake rosa lettuce leaf"), "at 34,5, trailing madder on top, with 1,986 stitches")
  check_exactly(ann.ask("news"), "No news.")
  check(ann.ask("news again"), "bo sewed 8 stitches")

  bo = connect(port)
  check(bo.ask("wake ann lettuce leaf"), "{caption}\nBeneath you, rosa calls her side \"a stem\"")
  check(bo.ask("news"), "rosa's knot at 34,5 says: Hello")
  check(bo.ask("n"), "at 273,5")
  check(bo.ask("feel"), "- rosa's madder, sewn from the other face")
  check(bo.ask("name a reed"), `rosa's "a stem" at 34 and ann's "a reed" at 274.`)

  // That build had room for only one knot on a spot.
  check(bo.ask("e"), "at 274,5")
  check(bo.ask("knot Hi"), "ann's knot at 274,5 says: Hi\nrosa's knot at 274,5 says: Hello")
  check_exactly(ann.ask("knot Again"), "There's a knot here already.")
  check(ann.ask("untie"), "at 34,5")
  check_exactly(ann.ask("read"), "ann's knot at 34,5 says: Hi")
  stop_server(second_run)
}

// A real hash takes long enough for a name to change hands while a password is being checked.
fn wake_as_a_name_changes_hands(port: net.Port) {
  server = start_server(port, "1h", "traded")
  for round in ["a", "b", "c", "d", "e"] {
    var ann = connect(port), bo = connect(port), guest = connect(port)
    check(ann.ask("hatch ann{round} lettuce leaf"), "Welcome")
    check(ann.ask("dye woad"), "trailing woad")
    check(bo.ask("hatch bo{round} other words"), "Welcome")
    check(bo.ask("dye fern"), "trailing fern")

    guest.send("wake ann{round} lettuce leaf")
    _ = tasks.sleep(2ms)
    if ann.ask("rename rosa{round}") != "You are now called rosa{round}." {
      check(guest.reply(), "trailing woad")  // The guest got there first, and displaced her.
      continue
    }

    check_exactly(bo.ask("rename ann{round}"), "You are now called ann{round}.")
    reply = guest.reply()
    if reply != "No snail wakes to that name and password." {
      // Her earlier connection's rename was done, so the welcome has to show it.
      check(reply, "Welcome, rosa{round}.")
      check(reply, "trailing woad")
    }
  }

  stop_server(server)
}

const crowd_size = 44

// Each line is as long as a line may be.
fn send_costliest_lines(port: net.Port) {
  var ann = connect(port)
  check(ann.ask("hatch ann lettuce leaf"), "Welcome")
  check(ann.ask("e480 unpick480 ".repeat(68)), "2,000 stitches")
  check(ann.ask("e480 ".repeat(204)), "1,520 stitches")
  check(ann.ask("n e480 n e480 n e480 n e480 x"), "spool would run out")
  check(ann.ask("n e480 n e480 n e480"), "77 stitches")
  check(ann.ask("unpick ".repeat(146)), "79 stitches")
  check(ann.ask("n {"sew e480 ".repeat(113)}"), "Your spool ran out at 109,1,")
  check(ann.ask("go 270,0 go 30,1 ".repeat(60)), "at 30,1")
  check(ann.ask("knot {"𝄞".repeat(200)}"), "ann's knot")
  check(ann.ask("rename {"a".repeat(1_017)}"), "2 to 16 letters")
  check(ann.ask("rename{" a".repeat(509)}"), "rename NAME")
}

// Four snails go around each row at once, and between them they cover the ribbon.
fn sew_in_a_crowd(port: net.Port) {
  var crowd = List<Client>()
  for i in 0..crowd_size {
    var client = hatch(port, i)
    check(client.ask("snip n5 s{i % 11}"), "You are at")
    crowd.push(client)
  }

  lines: List<Text> = ["sew e120", "snip dip e120", "e x ".repeat(120), "e | ".repeat(120)]
  for _ in 0..4 {
    for i, client in crowd { client.send(lines[i / 11]) }
    for edit client in crowd { check(client.reply(), "You are at") }
  }
}

fn cover_the_ribbon_and_kill_it(port: net.Port) {
  first_run = start_server(port, "1h")
  send_costliest_lines(port)
  sew_in_a_crowd(port)
  var guest = connect(port), ann = connect(port)
  if guest.ask("unroll").count("x") != 480 * 11 { panic("later crosses should hide the knot") }

  check(ann.ask("wake ann lettuce leaf"), "ann's knot")
  _ = ann.ask("untie")
  check(ann.ask("knot Again"), "says: Again")
  ribbon = guest.ask("unroll color")
  if ribbon.count("x") != 480 * 11 - 2 { panic("all but the knot should be crosses: {ribbon}") }
  _ = exec.stop(first_run, :kill, 10s)

  second_run = start_server(port, "1h")
  guest = connect(port)
  check(guest.ask("unroll color"), ribbon)
  stop_server(second_run)

  // Nothing is old until her first lap ends, and by the end of her second it's all redyed.
  third_run = start_server(port, "1ms")
  guest = connect(port)
  while not guest.ask("unroll 2").contains("finished her lap 2") { _ = tasks.sleep(200ms) }
  check(guest.ask("unroll 1 color"), ribbon.cut_last('\n').0)
  check(guest.ask("unroll 2 letters"), "10 {"c".repeat(60)}")
  stop_server(third_run)
}

fn main() {
  port = settings.port("PORT") else panic("PORT isn't set")
  sew_over_an_old_ribbon(port)
  hear_only_whats_new_on_an_old_ribbon(port)
  trade_names_on_an_old_ribbon(port)
  wake_as_a_name_changes_hands(port)
  cover_the_ribbon_and_kill_it(port)
}
