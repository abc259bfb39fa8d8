// A scene runs the real main on a simulated network, disk and clock. These are the helpers and the
// expected replies that scenes share. The scenes themselves are in scenes/, by subject.
import net
import runtime
import tasks
import server/scenarios {
  checkpoint, power_loss, set_disk_fault, start, wait, write_bytes, write_bytes_until,
}

with scenarios

pub const name_taken = "There's already a snail of that name.\n\n"
pub const nobody_wakes = "No snail wakes to that name and password.\n\n"
pub const loom_is_stuck = "The loom is stuck, and nothing was done. Try again later.\n\n"
pub const woken_elsewhere = "Your snail has been woken somewhere else.\n\n"
pub const try_later = "She can't be woken just now. Try again in a little while.\n\n"
pub const too_long = "That line is too long, so none of it was done.\n\n"

pub const needs_a_snail =
  "You need a snail for that: hatch NAME PASSWORD, or wake NAME PASSWORD\n\n"

pub const bare_linen = "Bare linen.\n\n"
pub const already_tied = "There's a knot here already.\n\n"
pub const no_news = "No news.\n\n"

pub fn with_flags(flags: [Text], scenario: fn()) { scenarios.run(main, settings: flags, scenario) }

pub fn with_server(pace: Str = "1h", scenario: fn()) {
  with_flags(["--listen", "127.0.0.1:8090", "--pace", pace], scenario)
}

// ann is at 30,5, and bo is directly beneath her at 270,5.
pub fn with_ann_and_bo(scenario: fn()) {
  with_server(() => {
    hatch("ann")
    hatch("bo")
    scenario()
  })
}

// The power fails, so only what was synced is kept.
pub fn restart() {
  power_loss()
  start([])
}

// Returns the notices that have come on a connection since it was last used.
pub fn notices(connection: Str) -> Text { write_bytes(connection, "", 10ms).bytes().utf8_lossy() }

// Sends a line on the named connection, which stays open, and returns the reply.
pub fn send(connection: Str, line: Str) -> Text {
  _ = notices(connection)
  write_bytes(connection, "{line}\n", 2s).bytes().utf8_lossy()
}

// Hatches a snail, on a connection of the same name.
pub fn hatch(name: Str) {
  expect send(name, "hatch {name} lettuce leaf").contains("Welcome, {name}.")
}

pub fn wake(connection: Str, name: Str) -> Text { send(connection, "wake {name} lettuce leaf") }

pub fn rename(connection: Str, name: Str) {
  expect send(connection, "rename {name}") == "You are now called {name.lower_ascii()}.\n\n"
}

pub fn news(connection: Str) -> List<Text> {
  send(connection, "news").trim().lines().map(line => copy line)
}

// The rows of a picture that have anything in them, cut down to the middle of a snail's view.
pub fn middle_of(reply: Str) -> List<Text> {
  rows = reply.lines()[1..12].filter(row => row.size > 2)
  rows.map(row => "{row[..3]}{row[28..]}")
}

// How long ann waits for the replies to a line that she sends many times at once.
pub fn time_to_answer(line: Str, times: Size) -> Duration {
  since = checkpoint()
  replies = write_bytes_until("ann", "{line}\n".repeat(times), 2m, reply => {
    reply.bytes().utf8_lossy().count("\n\n") == times
  })

  expect replies.bytes().utf8_lossy().count("\n\n") == times
  Duration.from_ms(checkpoint().at - since.at)
}

test "a snail who renames is as she was, and wakes only to her new name after a restart" {
  with_ann_and_bo(() => {
    sight = send("ann", "dye woad dip e3 view letters")
    rename("ann", "ROSA")
    status = "You are at 33,5, running woad underneath, with 1,997 stitches on your spool."
    expect send("ann", "look") == sight and sight.contains(status)
    expect send("ann", "help").contains("rename NAME")

    restart()
    expect wake("old", "ann") == nobody_wakes
    welcome = wake("new", "rosa")
    expect welcome.starts_with("Welcome, rosa.") and welcome.contains(status)
  })
}

test "her earlier thread and knots go by her new name, but news that was heard is as it was" {
  with_ann_and_bo(() => {
    _ = send("bo", "x")
    for line in ["-", "knot Hello"] { _ = send("ann", line) }
    rename("ann", "rosa")
    expect send("bo", "feel").ends_with("- rosa's madder, sewn from the other face\n\n")
    expect send("bo", "read") == "rosa's knot at 270,5 says: Hello\n\n"
    expect send("bo", "look").contains("rosa's knot at 270,5 says: Hello")
    lines: List<Text> = [
      "rosa sewed 1 stitch by your work, the latest at 30,5, beneath 270,5.",
      "rosa's knot at 30,5 says: Hello",
    ]
    expect news("bo") == lines

    rename("ann", "iris")
    rename("bo", "rosa")
    expect news("bo") == ["No news."]
    expect send("bo", "news again") == "{lines.join("\n")}\n\n"
  })
}

test "there's no notice of a new name, and she's felt and seen by it" {
  with_ann_and_bo(() => {
    rename("ann", "rosa")
    expect notices("bo") == ""
    expect send("bo", "look").contains("You feel the tug of rosa beneath you.")
    _ = send("ann", "tug")
    expect notices("bo") == "* A tug: rosa is directly beneath you.\n\n"
    _ = send("bo", "tug")
    expect notices("ann") == "* A tug: bo is directly beneath you.\n\n"
    expect send("bo", "through w").contains("You see Old Selvage at 0,5 and rosa at 30,5.")
  })
}

test "her waiting offer goes by her new name, and its motif keeps that one" {
  with_ann_and_bo(() => {
    for line in ["snip e3 x e x e x e x", "name a rose"] { _ = send("ann", line) }
    rename("ann", "rosa")
    expect send("bo", "look")
      .contains(`Beneath you, rosa calls her side "a rose", and waits for a name for this one.`)

    _ = send("bo", "n4 e4")
    motif = send("bo", "name a heron")
    caption = `Motif 1, from lap 1: rosa's "a rose" at 36 and bo's "a heron" at 276.`
    expect motif.contains(caption) and notices("ann").contains(caption)
    rename("ann", "iris")
    expect news("ann").last() == caption

    restart()
    _ = wake("back", "iris")
    expect send("back", "motif 1") == motif
  })
}

test "a rename that's refused says why, and she keeps her name" {
  with_ann_and_bo(() => {
    _ = send("bo", "quit")
    for line in ["rename", "rename rosa bud"] {
      expect send("ann", line) == "That goes like this: rename NAME\n\n"
    }

    for name in ["r", "r2d2", "abcdefghijklmnopq"] {
      expect send("ann", "rename {name}") == "A snail's name is 2 to 16 letters, from a to z.\n\n"
    }

    expect send("ann", "rename BO") == name_taken
    rename("ann", "Ann")
    expect wake("back", "ann").starts_with("Welcome, ann.")
    expect send("guest", "rename rosa") == needs_a_snail
  })
}

test "her old name is free at once, and whoever hatches under it is another snail" {
  with_ann_and_bo(() => {
    // The server remembers a password that has matched lately.
    expect wake("first", "ann").starts_with("Welcome, ann.")
    for name in ["rosa", "ann", "rosa"] { rename("first", name) }
    expect send("guest", "hatch rosa other words") == name_taken
    welcome = send("guest", "hatch ann other words")
    expect welcome.starts_with("Welcome, ann.") and welcome.contains("at 67,5, trailing woad")
    expect send("first", "rename ann") == name_taken

    expect wake("stale", "ann") == nobody_wakes
    _ = send("bo", "tug")
    expect notices("first").contains("A tug") and notices("guest") == ""

    // Waking her by her new name ends her own earlier connection, and no other.
    expect wake("second", "rosa").contains("at 30,5")
    expect notices("first") == woken_elsewhere
    expect send("guest", "e").contains("at 68,5")

    restart()
    expect send("third", "wake ann other words").contains("at 68,5")
  })
}

test "when several rename and hatch to one name at once, just one gets it" {
  with_ann_and_bo(() => {
    replies = simulate(only: [], () => {
      tasks.map(["ann", "bo", "egg"], connection => {
        send(
          connection,
          if connection == "egg" { "hatch rosa lettuce leaf" } else { "rename rosa" },
        )
      })
    })

    expect replies.count(reply => reply == name_taken) == 2
    winner = replies.find_where(reply => reply.contains(" rosa.")) else panic("nobody got it")
    restart()
    expect wake("back", "rosa").contains(["at 30,5", "at 270,5", "at 67,5"][winner])
    for index, name in ["ann", "bo"] {
      expect (wake("{name} again", name) == nobody_wakes) == (index == winner)
    }
  })
}

test "a name that changes hands as it's being woken doesn't wake the wrong snail" {
  with_server(() => {
    hatch("ann")
    expect send("bo", "hatch bo other words").contains("Welcome, bo.")
    replies = simulate(only: [], () => {
      tasks.map(
        [("ann", "rename rosa"), ("bo", "rename ann"), ("guest", "wake ann lettuce leaf")],
        ((connection, line)) => send(connection, line),
      )
    })

    name = if replies[0].contains("You are now called rosa.") { "rosa" } else { "ann" }
    expect replies[2] == nobody_wakes
      or (replies[2].starts_with("Welcome, {name}.") and replies[2].contains("You are at 30,5"))
    expect send("bo", "look").contains("You are at 270,5")
  })
}

test "whatever fails as she renames, just one name wakes her, and it's the one she was told" {
  with_server(() => {
    hatch("ann")
    reply = simulate(() => send("ann", "rename rosa"))

    restart()
    is_renamed = wake("new", "rosa").starts_with("Welcome, rosa.")
    expect wake("old", "ann").starts_with("Welcome, ann.") == not is_renamed
    if reply.contains("You are now called") { expect is_renamed }
    if reply.contains("nothing was done") { expect not is_renamed }
  })
}

test "renaming isn't hatching, so an address can do it when its eggs have run out" {
  with_server(() => {
    hatch("ann")
    for _ in 0..60 {
      for name in ["rosa", "ann"] { rename("ann", name) }
    }

    expect send("bo", "hatch bo lettuce leaf").contains("You are at 270,5")
    expect write_bytes("egg", "hatch cy short\n".repeat(120), 2s).contains("Too many eggs")
    rename("ann", "rosa")
  })
}

test "on a full disk a snail is told that nothing was done, and she can still look" {
  with_server(() => {
    hatch("ann")
    before = send("ann", "look")
    set_disk_fault(:full)
    expect send("ann", "e 3 x") == loom_is_stuck
    expect send("ann", "look") == before

    set_disk_fault(:ok)
    wait(1m)
    expect send("ann", "e 3 x").contains("at 33,5")
  })
}

test "when memory is too full for new work, a snail still wakes, crawls snipped and unpicks" {
  with_ann_and_bo(() => {
    for line in ["e5", "quit"] { _ = send("ann", line) }
    runtime.simulate_memory_shortage(true)
    for line in ["e480", "knot Hi"] { expect send("bo", line) == loom_is_stuck }
    expect wake("back", "ann").starts_with("Welcome, ann.")

    restart()
    expect wake("again", "ann").starts_with("Welcome, ann.")
    expect send("again", "snip e unpick 480")
      .contains("You are at 36,5, your madder thread snipped, with 2,000 stitches on your spool.")
  })
}

// What ann is sent as she wakes and sends a line, and the notices that bo gets of it.
fn wake_and_send(line: Str, is_memory_full: Bool) -> List<Text> {
  var replies = List<Text>()
  with_ann_and_bo(() => {
    for name in ["ann", "bo"] {
      for work in ["n4 e4", "knot Hi", "name a hook"] { _ = send(name, work) }
    }

    _ = send("ann", "quit")
    runtime.simulate_memory_shortage(is_memory_full)
    replies = [wake("back", "ann"), send("back", line), notices("bo")]
    runtime.simulate_memory_shortage(false)
  })

  replies
}

test "full memory makes no difference to a line that adds nothing" {
  line = each(
    "look",
    "peek",
    "feel",
    "read",
    "season",
    "unroll",
    "motifs",
    "motif 1",
    "news again",
    "help",
    "snip e480",
    "snip e300",
    "w",
    "go 479,10",
    "through",
    "tug",
    "dip",
    "dye saffron",
    "view letters",
    "unpick",
    "unpick 480",
    "untie",
    "n9",
    "rename ann",
    "quit",
  )
  expect wake_and_send(line, true) == wake_and_send(line, false)
}

test "full memory refuses new work, and says so" {
  line = each("e", "x", "dip w", "unpick e480", "name an eye", "news")
  expect wake_and_send(line, true)[1] == loom_is_stuck
}

test "a flood of lines is slowed, and every one is answered" {
  with_server(() => {
    hatch("ann")
    since = checkpoint()
    replies = write_bytes_until("ann", "feel\n".repeat(250), 1m, reply => {
      reply.bytes().utf8_lossy().count("Bare linen.") == 250
    })

    expect replies.bytes() == bare_linen.repeat(250)
    expect 4_000 <= checkpoint().at - since.at <= 6_000
  })
}

test "a flood of lines that are too long is slowed" {
  with_server(() => {
    hatch("ann")
    expect 4s <= time_to_answer("x".repeat(1025), 250) <= 6s
  })
}

test "every line takes a turn, however it's answered" {
  with_server(() => {
    hatch("ann")
    line = each("", "tug", "n9", "lokk", "e 481", "motif 1", "wake bo lettuce leaf")
    expect 4s <= time_to_answer(line.pad_end(each(0, 1025)), 250) <= 6s
  })
}

test "her limit on lines stays with her when she renames, and doesn't go with her old name" {
  with_server(() => {
    hatch("ann")
    expect time_to_answer("feel", 200) < 1s
    rename("ann", "rosa")
    expect 4s <= time_to_answer("feel", 50) <= 6s

    _ = send("heir", "hatch ann other words")
    expect write_bytes("heir", "feel\n".repeat(100), 1s).bytes() == bare_linen.repeat(100)
  })
}

test "lines that sew and unpick lap after lap are slowed" {
  with_server(() => {
    hatch("ann")
    expect time_to_answer("e480 unpick480 ".repeat(68), 4) >= 4s
  })
}

test "250 laps or 2,500 unpickings take as long as 250 lines, however they're packed" {
  with_server(() => {
    hatch("ann")
    work = each("e480 ", "w240 w240 ", "dip e480 ", "unpick ".repeat(10))
    per_line = each(1, 10)
    ending = each("", "n9")  // A line that's refused at its end has done the work too.
    expect 4s <= time_to_answer(work.repeat(per_line) + ending, 250 / per_line) <= 6s
  })
}

test "go takes as many turns as its crawl would" {
  with_server(() => {
    hatch("ann")
    laps = each("go 270 go 30 ", "through go 30 through go 30 ", "go 260,0 go 30,5 go 35 go 30 ")
    expect 4s <= time_to_answer(laps.repeat(10), 25) <= 6s
  })

  with_server(() => {
    hatch("ann")
    expect time_to_answer("go 31 go 30,6 ".repeat(70), 200) < 1s
  })
}

test "the longest line of honest embroidery takes one turn, and the longest crawl is answered" {
  with_server(() => {
    hatch("ann")
    embroidering = time_to_answer("e x ".repeat(256), 200)
    expect embroidering < 1s
    expect 20s <= embroidering + time_to_answer("e480 ".repeat(205).trim(), 1) <= 21s
  })
}

test "guests at one address share the limit on lines" {
  with_server(() => {
    since = checkpoint()
    for guest in ["one", "two"] {
      _ = write_bytes_until(guest, "look\n".repeat(125), 1m, reply => {
        reply.bytes().utf8_lossy().count("You need a snail") == 125
      })
    }

    expect 4_000 <= checkpoint().at - since.at <= 6_000
  })
}

// Connects from another machine, sends the lines, and returns all that comes back.
fn visit_from(machine: Str, lines: Str) -> Text {
  scenarios.host(machine).run_function(() => {
    var replies = ""
    {
      socket = net.connect("server", 8090)
      socket.add("{lines}quit\n".bytes)
      while socket.next() is some(bytes) { replies.add(bytes.utf8_lossy()) }
    } catch e {
      panic("the visit failed: {e}")
    }

    replies
  })
}

test "one address doesn't use up another's hatchings or lines" {
  with_flags(["--listen", "0.0.0.0:8090"], () => {
    expect visit_from("busy", "hatch ann short\n".repeat(200)).count("Too many eggs") == 100

    since = checkpoint()
    replies = visit_from("quiet", "look\n".repeat(150) + "hatch bo lettuce leaf\n")
    expect replies.contains("Welcome, bo.") and checkpoint().at - since.at < 2_000
  })
}
