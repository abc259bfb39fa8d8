// These carry out requests on a ribbon that's too crowded for a scene to hatch.
import system { FakeDisk }
import tasks
import server/rules
import server/saved_state
import server/saved_state_disk
import /test/names { sorted_name }
import ./awake { Awake }
import ./helpers { type_in }
import ./world { store_options }

with Awake = awake.new(), Fs, Disk, FileInfo, FileControl = FakeDisk.new()

// bo sews at 270,5, and then each snail of a crowd sends the same lines.
fn gather_crowd(size: Size, lines: [Text]) {
  database.change(rules.no_caller(), (world, _) => {
    world.hatch("bo", "hash")
    type_in(edit world, "bo", "go 270,5 snip x e x e x e x")
    for number in reverse 0..size {
      name: Name = sorted_name(number)
      world.hatch(name, "hash")
      for line in lines { type_in(edit world, name, line) }
    }
  })
}

fn ask(line: Str) -> Text {
  :reply(text) = answer("bo", protocol.parse(line)) else panic("he isn't leaving")
  text
}

const long_knot: Text = "knot {"𝄞".repeat(200)}"
const long_offer: Text = "name {"𝄞".repeat(40)}"

// A connection has only so much memory, so a request whose needs grow with a crowd can be made to
// fail by a large enough one. This leaves no room for a copy of what even a small one has made.
test "whatever a crowd has sewn, tied or named beneath him, a request needs little memory" {
  set_time_limit(120s)
  with saved_state.Store = saved_state_disk.open_in(database, "data", store_options) {
    gather_crowd(1_000, ["go 33,5 snip x + e x + w", long_knot, long_offer, each("tug", "unpick")])
    limits = tasks.Limits { memory: 256 << 10 }
    expect tasks.isolated(limits, () => welcome("bo")).contains("You have news")
    for line in [
      "look", "peek", "feel", "read", "w e", "news", "knot Hi", "untie", "name a heron",
    ] {
      _ = tasks.isolated(limits, count_frozen: false, () => ask(line))
    }
  }
}
