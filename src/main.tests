// A scene runs the real main on a simulated network, disk and clock. These are the helpers and the
// expected replies that scenes share. The scenes themselves are in scenes/, by subject.
import server/scenarios { checkpoint, power_loss, start, write_bytes, write_bytes_until }

pub const name_taken = "There's already a snail of that name.\n\n"
pub const nobody_wakes = "No snail wakes to that name and password.\n\n"
pub const loom_is_stuck = "The loom is stuck, and nothing was done. Try again later.\n\n"
pub const woken_elsewhere = "Your snail has been woken somewhere else.\n\n"
pub const try_later = "She can't be woken just now. Try again in a little while.\n\n"
pub const too_long = "That line is too long, so none of it was done.\n\n"

pub const needs_a_snail =
  "You need a snail for that: hatch NAME PASSWORD, or wake NAME PASSWORD\n\n"

pub const bare_linen = "Bare linen.\n\n"
pub const already_tied = "There's a knot here already.\n\n"
pub const no_news = "No news.\n\n"

pub fn with_flags(flags: [Text], scenario: fn()) { scenarios.run(main, settings: flags, scenario) }

pub fn with_server(pace: Str = "1h", scenario: fn()) {
  with_flags(["--listen", "127.0.0.1:8090", "--pace", pace], scenario)
}

// ann is at 30,5, and bo is directly beneath her at 270,5.
pub fn with_ann_and_bo(scenario: fn()) {
  with_server(() => {
    hatch("ann")
    hatch("bo")
    scenario()
  })
}

// The power fails, so only what was synced is kept.
pub fn restart() {
  power_loss()
  start([])
}

// Returns the notices that have come on a connection since it was last used.
pub fn notices(connection: Str) -> Text { write_bytes(connection, "", 10ms).bytes().utf8_lossy() }

// Sends a line on the named connection, which stays open, and returns the reply.
pub fn send(connection: Str, line: Str) -> Text {
  _ = notices(connection)
  write_bytes(connection, "{line}\n", 2s).bytes().utf8_lossy()
}

// Hatches a snail, on a connection of the same name.
pub fn hatch(name: Str) {
  expect send(name, "hatch {name} lettuce leaf").contains("Welcome, {name}.")
}

pub fn wake(connection: Str, name: Str) -> Text { send(connection, "wake {name} lettuce leaf") }

pub fn rename(connection: Str, name: Str) {
  expect send(connection, "rename {name}") == "You are now called {name.lower_ascii()}.\n\n"
}

pub fn news(connection: Str) -> List<Text> {
  send(connection, "news").trim().lines().map(line => copy line)
}

// The rows of a picture that have anything in them, cut down to the middle of a snail's view.
pub fn middle_of(reply: Str) -> List<Text> {
  rows = reply.lines()[1..12].filter(row => row.size > 2)
  rows.map(row => "{row[..3]}{row[28..]}")
}

// How long ann waits for the replies to a line that she sends many times at once.
pub fn time_to_answer(line: Str, times: Size) -> Duration {
  since = checkpoint()
  replies = write_bytes_until("ann", "{line}\n".repeat(times), 2m, reply => {
    reply.bytes().utf8_lossy().count("\n\n") == times
  })

  expect replies.bytes().utf8_lossy().count("\n\n") == times
  Duration.from_ms(checkpoint().at - since.at)
}
