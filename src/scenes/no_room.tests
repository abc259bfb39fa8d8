// What a snail can still do when the disk or the memory is full.
import runtime
import server/scenarios { set_disk_fault, wait }
import /src/main {
  hatch, loom_is_stuck, notices, restart, send, wake, with_ann_and_bo, with_server,
}

with scenarios

test "on a full disk a snail is told that nothing was done, and she can still look" {
  with_server(() => {
    hatch("ann")
    before = send("ann", "look")
    set_disk_fault(:full)
    expect send("ann", "e 3 x") == loom_is_stuck
    expect send("ann", "look") == before

    set_disk_fault(:ok)
    wait(1m)
    expect send("ann", "e 3 x").contains("at 33,5")
  })
}

test "when memory is too full for new work, a snail still wakes, crawls snipped and unpicks" {
  with_ann_and_bo(() => {
    for line in ["e5", "quit"] { _ = send("ann", line) }
    runtime.simulate_memory_shortage(true)
    for line in ["e480", "knot Hi"] { expect send("bo", line) == loom_is_stuck }
    expect wake("back", "ann").starts_with("Welcome, ann.")

    restart()
    expect wake("again", "ann").starts_with("Welcome, ann.")
    expect send("again", "snip e unpick 480")
      .contains("You are at 36,5, your madder thread snipped, with 2,000 stitches on your spool.")
  })
}

// What ann is sent as she wakes and sends a line, and the notices that bo gets of it.
fn wake_and_send(line: Str, is_memory_full: Bool) -> List<Text> {
  var replies = List<Text>()
  with_ann_and_bo(() => {
    for name in ["ann", "bo"] {
      for work in ["n4 e4", "knot Hi", "name a hook"] { _ = send(name, work) }
    }

    _ = send("ann", "quit")
    runtime.simulate_memory_shortage(is_memory_full)
    replies = [wake("back", "ann"), send("back", line), notices("bo")]
    runtime.simulate_memory_shortage(false)
  })

  replies
}

test "full memory makes no difference to a line that adds nothing" {
  line = each(
    "look",
    "peek",
    "feel",
    "read",
    "season",
    "unroll",
    "motifs",
    "motif 1",
    "news again",
    "help",
    "snip e480",
    "snip e300",
    "w",
    "go 479,10",
    "through",
    "tug",
    "dip",
    "dye saffron",
    "view letters",
    "unpick",
    "unpick 480",
    "untie",
    "n9",
    "rename ann",
    "quit",
  )
  expect wake_and_send(line, true) == wake_and_send(line, false)
}

test "full memory refuses new work, and says so" {
  line = each("e", "x", "dip w", "unpick e480", "name an eye", "news")
  expect wake_and_send(line, true)[1] == loom_is_stuck
}
