import ./protocol
import ./snail { Name }

// They hatch at 30,5, 270,5, 67,5 and 307,5.
fn four_snails() -> World {
  var world = World.new()
  for name in ["ann", "bo", "cy", "di"] { world.hatch(name, "hash") }

  world
}

fn type_in(edit world: World, name: Name, line: Str) {
  match protocol.parse(line) {
    :moves(moves) => _ = world.play(name, moves)
    :name_motif(title) => _ = world.name_motif(name, title)
    else => panic("that changes nothing")
  }
}

fn ask(edit world: World, name: Name) -> List<Text> {
  (world.hear_news(name) else "").lines().map(line => copy line)
}

test "a stitch is news within 3 steps of her work, around the seam and on either face" {
  var world = four_snails()
  type_in(edit world, "ann", "go 479,0 -")
  type_in(edit world, "bo", "go 2,3 - go 3,3 - go 242,7 | go 242,6 |")
  expect ask(edit world, "ann") == [
    "bo sewed 1 stitch by your work, the latest at 2,3, beneath 242,7.",
    "bo sewed 1 stitch by your work, the latest at 242,7, beneath 2,3.",
  ]
  expect ask(edit world, "ann") == []
}

test "a stitch is news by a knot that's older than it, while both are there" {
  var world = four_snails()
  type_in(edit world, "bo", "knot Anyone there?")
  type_in(edit world, "ann", "x dip e5")
  expect ask(edit world, "ann") == []

  (name, lines, news) = each<(Name, List<Text>, List<Text>)>(
    ("ann", [], ["ann sewed 5 stitches by your work, the latest at 33,5, beneath 273,5."]),
    (
      "ann",
      ["go 33 unpick"],
      ["ann sewed 4 stitches by your work, the latest at 32,5, beneath 272,5."],
    ),
    ("bo", ["untie"], []),
    ("bo", ["untie", "knot Anyone there?"], []),
  )
  for line in lines { type_in(edit world, name, line) }
  expect ask(edit world, "bo") == news
}

test "neither dyeing nor sewing a stitch that she already has is news, but sewing it anew is" {
  var world = four_snails()
  type_in(edit world, "ann", "x")
  type_in(edit world, "bo", "x")
  news = ask(edit world, "ann")
  expect news == ["bo sewed 2 stitches by your work, the latest at 270,5, beneath 30,5."]

  for _ in 0..1_000 { world.advance() }
  type_in(edit world, "bo", "x")
  expect ask(edit world, "ann") == [] and ask(edit world, "bo") == []

  type_in(edit world, "bo", "unpick x")
  expect ask(edit world, "ann") == news
}

test "a full reply stops at an eleventh line, though a later stitch has a line in it" {
  var world = four_snails()
  type_in(edit world, "ann", "e480")
  type_in(edit world, "bo", "e480")
  type_in(edit world, "cy", "go 0 | go 60 |")

  var just_full = copy world
  expect ask(edit just_full, "ann").size == 10

  type_in(edit world, "cy", "go 1 | go 120 | go 2 |")
  expect ask(edit world, "ann")[8..] == [
    "cy sewed 2 stitches by your work, the latest at 1,5, beneath 241,5.",
    "cy sewed 1 stitch by your work, the latest at 60,5, beneath 300,5.",
    "There's more news.",
  ]
  expect ask(edit world, "ann") == [
    "cy sewed 1 stitch by your work, the latest at 120,5, beneath 360,5.",
    "cy sewed 1 stitch by your work, the latest at 2,5, beneath 242,5.",
  ]
}
