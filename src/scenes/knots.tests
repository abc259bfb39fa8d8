// Tying, reading and untying knots, and when they show.
import server/scenarios
import /src/main {
  already_tied, hatch, middle_of, news, restart, send, wake, with_ann_and_bo, with_server,
}

with scenarios

test "a knot is read from the other face, and only its maker unties it" {
  with_ann_and_bo(() => {
    _ = send("ann", "snip n2")
    expect send("ann", "knot Is that a heron?").contains("at 30,3 says: Is that a heron?")
    expect middle_of(send("bo", "look")) == [" 5      @", " 7      o"]
    expect send("bo", "read") == "ann's knot at 270,7 says: Is that a heron?\n\n"

    expect send("ann", "snip e5").contains("at 35,3") and send("ann", "read").contains("heron")
    expect send("ann", "e untie") == "There's no knot here.\n\n"
    expect send("ann", "e").contains("at 36,3") and send("ann", "read").contains("no knot")
    _ = send("ann", "w6")

    expect send("bo", "snip s2 untie").contains("Only the snail who tied")
    _ = send("bo", "snip s2 unpick 9")
    expect send("bo", "knot mine too").contains("ann's knot")
    expect send("bo", "untie").contains("ann's knot")
    _ = send("ann", "untie")
    expect send("bo", "read").contains("no knot")
  })
}

test "each snail may have one knot on a spot, and unties only her own" {
  with_ann_and_bo(() => {
    _ = send("ann", "knot One")
    expect send("bo", "knot Two")
      .contains("bo's knot at 270,5 says: Two\nann's knot at 270,5 says: One\n")
    expect news("ann") == ["bo's knot at 270,5 says: Two"]
    expect send("ann", "read") == "bo's knot at 30,5 says: Two\nann's knot at 30,5 says: One\n\n"
    for _ in 0..2 {
      expect send("ann", "knot Again") == already_tied
      _ = send("ann", "through")
    }

    _ = send("ann", "untie")
    expect send("ann", "read") == "bo's knot at 30,5 says: Two\n\n"
    expect send("ann", "untie") == "Only the snail who tied that knot can untie it.\n\n"
  })
}

test "a snail with 50 knots is told of her own knot on the spot first, and then of her quota" {
  with_ann_and_bo(() => {
    for along in 0..50 {
      for line in ["go {along}", "knot Hi"] { _ = send("ann", line) }
    }

    expect send("ann", "knot Hi") == already_tied
    _ = send("ann", "go 50")
    expect send("ann", "knot Hi") == "You have 50 knots tied. Untie one first.\n\n"
  })
}

test "look and read give a spot's three latest knots, and count the rest" {
  with_server(() => {
    for name in ["ann", "bo", "cy", "di", "ed"] {
      hatch(name)
      _ = send(name, "go 30,5")
      expect send(name, "knot Hi").contains("more at 30,5.") == (name is "di" | "ed")
    }

    notes = """
      ed's knot at 30,5 says: Hi
      di's knot at 30,5 says: Hi
      cy's knot at 30,5 says: Hi
      And 2 more at 30,5.
      """
    expect send("ann", "read") == "{notes}\n\n"

    restart()
    expect wake("back", "ann").contains("on your spool.\n{notes}\n")
    expect send("back", "read") == "{notes}\n\n"
  })
}

test "a cross shows over the knots that were there before it, on its own face" {
  with_ann_and_bo(() => {
    for line in ["knot One", "snip n"] { _ = send("ann", line) }
    expect middle_of(send("bo", "snip x n")) == [" 4      @", " 5      x"]
    expect middle_of(send("ann", "look")) == [" 4      @", " 5      o"]
    expect send("ann", "unroll").lines().filter(row => row.starts_with(" 5 "))
      == [" 5{"o".pad_start(32)}", " 5{"x".pad_start(32)}"]
    expect send("bo", "read") == "ann's knot at 270,5 says: One\n\n"

    for line in ["s", "knot Two"] { _ = send("bo", line) }
    expect middle_of(send("bo", "n")) == [" 4      @", " 5      o"]
    expect middle_of(send("bo", "s untie n")) == [" 4      @", " 5      x"]
  })
}
