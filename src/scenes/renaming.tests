// Changing a snail's name, and what becomes of her old one.
import tasks
import server/scenarios { write_bytes }
import /src/main {
  hatch, name_taken, needs_a_snail, news, nobody_wakes, notices, rename, restart, send, wake,
  with_ann_and_bo, with_server, woken_elsewhere,
}

with scenarios

test "a snail who renames is as she was, and wakes only to her new name after a restart" {
  with_ann_and_bo(() => {
    sight = send("ann", "dye woad dip e3 view letters")
    rename("ann", "ROSA")
    status = "You are at 33,5, running woad underneath, with 1,997 stitches on your spool."
    expect send("ann", "look") == sight and sight.contains(status)
    expect send("ann", "help").contains("rename NAME")

    restart()
    expect wake("old", "ann") == nobody_wakes
    welcome = wake("new", "rosa")
    expect welcome.starts_with("Welcome, rosa.") and welcome.contains(status)
  })
}

test "a rename that's refused says why, and she keeps her name" {
  with_ann_and_bo(() => {
    _ = send("bo", "quit")
    for line in ["rename", "rename rosa bud"] {
      expect send("ann", line) == "That goes like this: rename NAME\n\n"
    }

    for name in ["r", "r2d2", "abcdefghijklmnopq"] {
      expect send("ann", "rename {name}") == "A snail's name is 2 to 16 letters, from a to z.\n\n"
    }

    expect send("ann", "rename BO") == name_taken
    rename("ann", "Ann")
    expect wake("back", "ann").starts_with("Welcome, ann.")
    expect send("guest", "rename rosa") == needs_a_snail
  })
}

test "there's no notice of a new name, and she's felt and seen by it" {
  with_ann_and_bo(() => {
    rename("ann", "rosa")
    expect notices("bo") == ""
    expect send("bo", "look").contains("You feel the tug of rosa beneath you.")
    _ = send("ann", "tug")
    expect notices("bo") == "* A tug: rosa is directly beneath you.\n\n"
    _ = send("bo", "tug")
    expect notices("ann") == "* A tug: bo is directly beneath you.\n\n"
    expect send("bo", "through w").contains("You see Old Selvage at 0,5 and rosa at 30,5.")
  })
}

test "her earlier thread and knots go by her new name, but news that was heard is as it was" {
  with_ann_and_bo(() => {
    _ = send("bo", "x")
    for line in ["-", "knot Hello"] { _ = send("ann", line) }
    rename("ann", "rosa")
    expect send("bo", "feel").ends_with("- rosa's madder, sewn from the other face\n\n")
    expect send("bo", "read") == "rosa's knot at 270,5 says: Hello\n\n"
    expect send("bo", "look").contains("rosa's knot at 270,5 says: Hello")
    lines: List<Text> = [
      "rosa sewed 1 stitch by your work, the latest at 30,5, beneath 270,5.",
      "rosa's knot at 30,5 says: Hello",
    ]
    expect news("bo") == lines

    rename("ann", "iris")
    rename("bo", "rosa")
    expect news("bo") == ["No news."]
    expect send("bo", "news again") == "{lines.join("\n")}\n\n"
  })
}

test "her waiting offer goes by her new name, and its motif keeps that one" {
  with_ann_and_bo(() => {
    for line in ["snip e3 x e x e x e x", "name a rose"] { _ = send("ann", line) }
    rename("ann", "rosa")
    expect send("bo", "look")
      .contains(`Beneath you, rosa calls her side "a rose", and waits for a name for this one.`)

    _ = send("bo", "n4 e4")
    motif = send("bo", "name a heron")
    caption = `Motif 1, from lap 1: rosa's "a rose" at 36 and bo's "a heron" at 276.`
    expect motif.contains(caption) and notices("ann").contains(caption)
    rename("ann", "iris")
    expect news("ann").last() == caption

    restart()
    _ = wake("back", "iris")
    expect send("back", "motif 1") == motif
  })
}

test "her old name is free at once, and whoever hatches under it is another snail" {
  with_ann_and_bo(() => {
    // The server remembers a password that has matched lately.
    expect wake("first", "ann").starts_with("Welcome, ann.")
    for name in ["rosa", "ann", "rosa"] { rename("first", name) }
    expect send("guest", "hatch rosa other words") == name_taken
    welcome = send("guest", "hatch ann other words")
    expect welcome.starts_with("Welcome, ann.") and welcome.contains("at 67,5, trailing woad")
    expect send("first", "rename ann") == name_taken

    expect wake("stale", "ann") == nobody_wakes
    _ = send("bo", "tug")
    expect notices("first").contains("A tug") and notices("guest") == ""

    // Waking her by her new name ends her own earlier connection, and no other.
    expect wake("second", "rosa").contains("at 30,5")
    expect notices("first") == woken_elsewhere
    expect send("guest", "e").contains("at 68,5")

    restart()
    expect send("third", "wake ann other words").contains("at 68,5")
  })
}

test "renaming isn't hatching, so an address can do it when its eggs have run out" {
  with_server(() => {
    hatch("ann")
    for _ in 0..60 {
      for name in ["rosa", "ann"] { rename("ann", name) }
    }

    expect send("bo", "hatch bo lettuce leaf").contains("You are at 270,5")
    expect write_bytes("egg", "hatch cy short\n".repeat(120), 2s).contains("Too many eggs")
    rename("ann", "rosa")
  })
}

test "when several rename and hatch to one name at once, just one gets it" {
  with_ann_and_bo(() => {
    replies = simulate(only: [], () => {
      tasks.map(["ann", "bo", "egg"], connection => {
        send(
          connection,
          if connection == "egg" { "hatch rosa lettuce leaf" } else { "rename rosa" },
        )
      })
    })

    expect replies.count(reply => reply == name_taken) == 2
    winner = replies.find_where(reply => reply.contains(" rosa.")) else panic("nobody got it")
    restart()
    expect wake("back", "rosa").contains(["at 30,5", "at 270,5", "at 67,5"][winner])
    for index, name in ["ann", "bo"] {
      expect (wake("{name} again", name) == nobody_wakes) == (index == winner)
    }
  })
}

test "a name that changes hands as it's being woken doesn't wake the wrong snail" {
  with_server(() => {
    hatch("ann")
    expect send("bo", "hatch bo other words").contains("Welcome, bo.")
    replies = simulate(only: [], () => {
      tasks.map(
        [("ann", "rename rosa"), ("bo", "rename ann"), ("guest", "wake ann lettuce leaf")],
        ((connection, line)) => send(connection, line),
      )
    })

    name = if replies[0].contains("You are now called rosa.") { "rosa" } else { "ann" }
    expect replies[2] == nobody_wakes
      or (replies[2].starts_with("Welcome, {name}.") and replies[2].contains("You are at 30,5"))
    expect send("bo", "look").contains("You are at 270,5")
  })
}

test "whatever fails as she renames, just one name wakes her, and it's the one she was told" {
  with_server(() => {
    hatch("ann")
    reply = simulate(() => send("ann", "rename rosa"))

    restart()
    is_renamed = wake("new", "rosa").starts_with("Welcome, rosa.")
    expect wake("old", "ann").starts_with("Welcome, ann.") == not is_renamed
    if reply.contains("You are now called") { expect is_renamed }
    if reply.contains("nothing was done") { expect not is_renamed }
  })
}
