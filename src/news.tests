import /test/names { sorted_name }
import ./helpers { type_in, world_of }
import ./snail { Name }

const four_snails: [Name] = ["ann", "bo", "cy", "di"]

fn ask(edit world: World, name: Name) -> List<Text> {
  reading = read_next(world, SnailId(name))
  expect world.mark_heard(SnailId(name), reading)
  (reading.reply else "").lines().map(line => copy line)
}

test "a stitch is news within 3 steps of her work, around the seam and on either face" {
  var world = world_of(four_snails)
  type_in(edit world, "ann", "go 479,0 -")
  type_in(edit world, "bo", "go 2,3 - go 3,3 - go 242,7 | go 242,6 |")
  expect ask(edit world, "ann") == [
    "bo sewed 1 stitch by your work, the latest at 2,3, beneath 242,7.",
    "bo sewed 1 stitch by your work, the latest at 242,7, beneath 2,3.",
  ]
  expect ask(edit world, "ann") == []
}

test "a stitch is news by a knot that's older than it, while both are there" {
  var world = world_of(four_snails)
  type_in(edit world, "bo", "knot Anyone there?")
  type_in(edit world, "ann", "x dip e5")
  expect ask(edit world, "ann") == []

  (name, lines, news) = each<(Name, List<Text>, List<Text>)>(
    ("ann", [], ["ann sewed 5 stitches by your work, the latest at 33,5, beneath 273,5."]),
    (
      "ann",
      ["go 33 unpick"],
      ["ann sewed 4 stitches by your work, the latest at 32,5, beneath 272,5."],
    ),
    ("bo", ["untie"], []),
    ("bo", ["untie", "knot Anyone there?"], []),
  )
  for line in lines { type_in(edit world, name, line) }
  expect ask(edit world, "bo") == news
}

test "neither dyeing nor sewing a stitch that she already has is news, but sewing it anew is" {
  var world = world_of(four_snails)
  type_in(edit world, "ann", "x")
  type_in(edit world, "bo", "x")
  news = ask(edit world, "ann")
  expect news == ["bo sewed 2 stitches by your work, the latest at 270,5, beneath 30,5."]

  for _ in 0..1_000 { world.advance() }
  type_in(edit world, "bo", "x")
  expect ask(edit world, "ann") == [] and ask(edit world, "bo") == []

  type_in(edit world, "bo", "unpick x")
  expect ask(edit world, "ann") == news
}

test "a full reply stops at an eleventh line, though a later stitch has a line in it" {
  var world = world_of(four_snails)
  type_in(edit world, "ann", "e480")
  type_in(edit world, "bo", "e480")
  type_in(edit world, "cy", "go 0 | go 60 |")

  var just_full = copy world
  expect ask(edit just_full, "ann").size == 10

  type_in(edit world, "cy", "go 1 | go 120 | go 2 |")
  expect ask(edit world, "ann")[8..] == [
    "cy sewed 2 stitches by your work, the latest at 1,5, beneath 241,5.",
    "cy sewed 1 stitch by your work, the latest at 60,5, beneath 300,5.",
    "There's more news.",
  ]
  expect ask(edit world, "ann") == [
    "cy sewed 1 stitch by your work, the latest at 120,5, beneath 360,5.",
    "cy sewed 1 stitch by your work, the latest at 2,5, beneath 242,5.",
  ]
}

const heron_stitches = "bo sewed 8 stitches by your work, the latest at 273,6, beneath 33,4."
const heron_offer = `bo calls her side "a heron", and waits for yours at 33.`

fn heron_under(anns_line: Str) -> World {
  var world = world_of(four_snails)
  type_in(edit world, "ann", anns_line)
  for line in ["snip s x e x e x e x", "name a duck", "name a heron"] {
    type_in(edit world, "bo", line)
  }

  world
}

test "a waiting offer is news, and so is the motif that answers it, but only to its maker" {
  var world = heron_under("x e x e x e x e x snip e100")
  expect ask(edit world, "ann") == [heron_stitches, heron_offer]

  for line in ["go 33", "name a rose"] { type_in(edit world, "ann", line) }
  expect ask(edit world, "ann") == []

  // This needs none of her work to be left.
  type_in(edit world, "bo", each("tug", "unpick 480"))
  expect ask(edit world, "bo")
    == [`Motif 1, from lap 1: bo's "a heron" at 273 and ann's "a rose" at 33.`]
  expect ask(edit world, "bo") == []
}

test "an offer is news only if she has 8 older stitches in it, sewn through from her face" {
  (before, after, is_news) = each(
    ("x", "tug", false),
    ("x + go 26 x go 40 x", "tug", true),
    ("x + go 26 x go 40 / go 41 /", "tug", false),
    ("x + go 26 x go 40 /", "x", false),
    ("x + go 26 x go 40 x", "unpick x", false),
    ("x + go 26 x go 38 dip e2", "tug", false),
    ("x + go 26 x go 280 x", "tug", false),
  )
  var world = heron_under(before)
  type_in(edit world, "ann", after)
  expect ask(edit world, "ann")
    == if is_news { [heron_stitches, heron_offer] } else { [heron_stitches] }
}

test "an offer that another snail has answered isn't news" {
  var world = heron_under("x e x e x e x e x")
  for line in ["go 33,10 x + e x +", "name a reed"] { type_in(edit world, "cy", line) }
  expect ask(edit world, "ann") == [heron_stitches]
}

test "an offer whose stitches are unpicked and sewn again is told once, whenever she asked" {
  var world = heron_under("x e x e x e x e x"), heard = List<Text>()
  if each(true, false) { heard.append(ask(edit world, "ann")) }

  type_in(edit world, "bo", "unpick")
  expect not ask(edit world, "ann").has(heron_offer)

  type_in(edit world, "bo", "x")
  for _ in 0..2 { heard.append(ask(edit world, "ann")) }
  expect heard.count(line => line == heron_offer) == 1
}

test "a reply that stops at such an offer doesn't bring back what she has heard" {
  var world = world_of(four_snails)
  type_in(edit world, "ann", "x + e x +")
  sewers = List.filled_by(12, i => Name.of(sorted_name(i)) else panic("it's a name"))
  for name in sewers {
    world.hatch(name, "hash")
    for line in ["go 275,0 x + e x +", "name a heron", "unpick"] { type_in(edit world, name, line) }
  }

  type_in(edit world, "bo", "x")
  expect ask(edit world, "ann").size == 1
  for name in sewers { type_in(edit world, name, "x +") }

  offers = sewers.map(name => "{name} calls her side \"a heron\", and waits for yours at 36.")
  expect ask(edit world, "ann") == offers[..10] + ["There's more news."]
  expect ask(edit world, "ann") == offers[10..]
  expect ask(edit world, "ann") == []
}

test "an offer isn't news once either snail has 100 motifs" {
  var world = heron_under("x e x e x e x e x")
  (name, count) = (each<Name>("ann", "bo"), each(99, 100))
  type_in(edit world, name, "go 100 x + e x +")
  type_in(edit world, "cy", "go 340 x + e x +")
  for _ in 0..count {
    type_in(edit world, "cy", "name a reed")
    type_in(edit world, name, "name a weed")
  }

  expect ask(edit world, "ann").has(heron_offer) == (count == 99)
}

test "a knot is news at the spot where it was tied, until it's untied" {
  var world = world_of(four_snails)
  type_in(edit world, "ann", "x")
  for line in [
    "go 273,8", "knot one", "go 27,3", "knot two", "go 26", "knot far", "go 29", "knot gone",
    "untie",
  ] {
    type_in(edit world, "bo", line)
  }

  type_in(edit world, "ann", "knot mine")
  expect ask(edit world, "ann") == ["bo's knot at 273,8 says: one", "bo's knot at 27,3 says: two"]
  expect ask(edit world, "ann") == []
}

test "every knot on a spot is news, however many replies that takes" {
  var world = world_of(four_snails)
  type_in(edit world, "ann", "x")
  names = List.filled_by(12, i => Name.of(sorted_name(i)) else panic("it's a name"))
  for name in names {
    world.hatch(name, "hash")
    for line in ["go 30,5", "knot Hi"] { type_in(edit world, name, line) }
  }

  notes = names.map(name => "{name}'s knot at 30,5 says: Hi")
  expect ask(edit world, "ann") == notes[..10] + ["There's more news."]
  expect ask(edit world, "ann") == notes[10..]
}

test "a bookmark keeps no offer that has stopped waiting" {
  var world = heron_under("x e x e x e x e x")
  for _ in 0..3 {
    expect ask(edit world, "ann").has(heron_offer)
    type_in(edit world, "bo", "name a heron")
  }

  expect world.bookmarks.of("ann").heard_offers.size == 1
}

test "what's sewn while her news is being found is told next time, and no reading is heard twice" {
  var world = heron_under("x e x e x e x e x")
  reading = read_next(world, "ann")
  type_in(edit world, "bo", "+")
  expect world.mark_heard("ann", reading)
  expect not world.mark_heard("ann", reading)
  expect ask(edit world, "ann")
    == ["bo sewed 2 stitches by your work, the latest at 273,6, beneath 33,4."]
  expect not world.mark_heard("ann", reading)
  expect ask(edit world, "ann") == []
}
