// Waking a snail: her password, and what becomes of her earlier connection.
import server/scenarios {
  checkpoint, close, count_writes_containing, set_disk_fault, wait, write_bytes,
}
import /src/main {
  hatch, name_taken, nobody_wakes, notices, restart, send, time_to_answer, try_later, wake,
  with_ann_and_bo, with_server, woken_elsewhere,
}

with scenarios

test "only her password wakes a snail, even after a power failure" {
  with_server(() => {
    hatch("ann")
    restart()

    expect send("thief", "hatch ANN another one") == name_taken
    refused = write_bytes("thief", "wake ann another one\nlook\n", 2s)
    expect refused.bytes() == nobody_wakes
    expect refused.is_closed()
    expect wake("stranger", "nobody") == nobody_wakes
    expect wake("back", "ann").contains("Welcome, ann.")
    expect count_writes_containing("lettuce leaf") == 0
  })
}

// Every kind of reply and refusal that a guest, a neighbor or ann herself is sent.
fn replies_around(password: Str) -> List<Text> {
  var replies = List<Text>()
  with_server(() => {
    replies.push(send("ann", "hatch ann {password}"))
    hatch("bo")
    for name in ["ann", "bo"] {
      for line in [
        "n4 e4",
        "knot hello",
        "name a hook",
        "look",
        "peek",
        "feel",
        "read",
        "season",
        "unroll",
        "unroll 1",
        "motifs",
        "motif 1",
        "help",
        "n9",
        "through s2 untie",
        "wake ann a guess",
        "go 33,4",
        "news",
        "news again",
        "rename bo",
        "rename {name}x",
        "rename {name}",
      ] {
        replies.push(send(name, line))
      }
    }

    replies.push(notices("ann"))
    for line in ["unroll", "hatch ann a wild guess", "wake ann a wild guess"] {
      replies.push(send("guest", line))
    }

    replies.push(send("back", "wake ann {password}"))
  })

  replies
}

test "no reply depends on a snail's password" {
  expect replies_around("lettuce leaf") == replies_around("a much longer dandelion")
}

test "waking a snail again ends her earlier connection, and she stays awake" {
  with_ann_and_bo(() => {
    expect wake("again", "bo").contains("Welcome, bo.")
    expect write_bytes("bo", "", 1s).is_closed()

    _ = send("ann", "tug")
    expect notices("again").contains("ann is directly beneath you")
  })
}

test "a connection that's partway through a line, however long, ends as she wakes elsewhere" {
  with_ann_and_bo(() => {
    _ = notices("ann")
    _ = write_bytes("ann", "x".repeat(each(10, 2_000)), 100ms)
    _ = wake("again", "ann")
    goodbye = write_bytes("ann", "", 100ms)
    expect goodbye.bytes() == woken_elsewhere and goodbye.is_closed()
  })
}

test "a connection that's waiting out the limit on lines ends as soon as she wakes elsewhere" {
  with_ann_and_bo(() => {
    _ = send("ann", "e480 ".repeat(200))
    _ = write_bytes("ann", "{"e480 ".repeat(200)}\n", 500ms)
    since = checkpoint()
    _ = wake("again", "ann")
    expect send("again", "n")
      .contains("You are at 30,4, trailing madder on top, with 1,519 stitches on your spool.")
    goodbye = write_bytes("ann", "", 100ms)
    expect goodbye.bytes() == woken_elsewhere and goodbye.is_closed()
    expect checkpoint().at - since.at < 1_000

    // Waking gives her no fresh burst.
    close("ann")
    _ = wake("ann", "ann")
    expect 4s <= time_to_answer("feel", 50) <= 6s
  })
}

test "a line that's waiting for its turn isn't done once the snail has been woken elsewhere" {
  with_server(() => {
    hatch("ann")
    _ = time_to_answer("feel", 200)
    _ = write_bytes("ann", "{"unpick 9 ".repeat(100)}e5\n", 10ms)
    expect wake("again", "ann").contains("at 30,5")
    wait(5s)
    expect send("again", "look").contains("at 30,5")
    expect notices("ann") == woken_elsewhere
  })
}

test "a line that's being saved as she wakes elsewhere is in her welcome, or is never done" {
  with_ann_and_bo(() => {
    _ = send("ann", "x e x e x e x")
    set_disk_fault(:slow(1s))
    _ = write_bytes("ann", "unpick 480\n", 500ms)
    was_done = wake("again", "ann").contains("2,000 stitches")

    set_disk_fault(:ok)
    spool = if was_done { "1,991 stitches" } else { "1,980 stitches" }
    expect send("again", "n x n x e x").contains(spool)
    wait(1m)
    expect send("again", "look").contains(spool)
  })
}

// All that a snail can find out without changing anything.
fn survey(connection: Str) -> List<Text> {
  ["look", "read", "motifs", "news again"].map(line => send(connection, line))
    + [send("bo", "look")]
}

test "whatever she sent earlier, and however long it takes, nothing changes once she's welcomed" {
  set_time_limit(120s)
  with_ann_and_bo(() => {
    for name in ["ann", "bo"] { _ = send(name, "n4 e4") }
    _ = send("bo", "name an eye")

    line = each("unpick 480", "knot Hi", "name a hook", "news", "rename rosa", "e\nx\ne")
    set_disk_fault(:slow(each(1s, 12s)))
    _ = notices("ann")
    _ = write_bytes("ann", "{line}\n", 10ms)
    match each("waits", "hangs up", "tries twice") {
      "hangs up" => close("ann")
      "tries twice" => _ = write_bytes("between", "wake ann lettuce leaf\nw\n", 10ms)
      else => {}
    }

    _ = notices("again")
    welcome = write_bytes("again", "wake ann lettuce leaf\n", 1m)
    then = survey("again")
    wait(1m)
    expect welcome.contains(then[0].trim()) and survey("again") == then
  })
}

test "for as long as her earlier line is stuck on its way to the disk, she's told to try again" {
  with_ann_and_bo(() => {
    set_disk_fault(:slow(each(100s, 20m)))
    _ = send("ann", "x")
    _ = notices("again")
    expect write_bytes("again", "wake ann lettuce leaf\n", 1m).bytes() == try_later

    var reply: Text = try_later
    while reply == try_later {
      reply = write_bytes("again", "wake ann lettuce leaf\n", 2h).bytes().utf8_lossy()
    }

    expect reply.starts_with("Welcome, ann.") and reply.contains("1,998 stitches")
  })
}
