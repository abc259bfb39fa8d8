import /test/names { sorted_name }
import ./dye { Dye }
import ./helpers { type_in, world_of }
import ./protocol
import ./snail { Name }

test "a snail is told of another just when she's in the picture" {
  var world = world_of(["ann", "bo"])
  (line, is_seen) = each(("e30", true), ("e31", false), ("n w30", true), ("n w31", false))
  type_in(edit world, "bo", "snip through {line}")
  seen = look(world, "ann", ["ann", "bo"])
  expect seen.contains("bo at") == is_seen and seen.contains("&") == is_seen
}

test "an offer is announced only to those who stand within it, on the other face" {
  var world = world_of(["ann", "bo"])
  (line, is_told) = each(("e7", true), ("w7", true), ("e8", false), ("through", false))
  type_in(edit world, "bo", line)
  told = gallery.offer_notices(world, "ann", "rose", ["ann", "bo"]).map(notice => notice.to)
  expect told == if is_told { ["bo"] } else { [] }
}

test "an earlier lap and a motif are captioned with their own time" {
  var world = world_of(["ann", "bo"])
  for _ in 0..3 * ribbon.lap { world.advance() }
  for name in ["ann", "bo"] {
    type_in(edit world, name, "n4 e4")
    _ = world.name_motif(SnailId(name), "a hook")
  }

  expect unroll_lap(world, 3, :plain).ends_with("finished her lap 3, in spring.")
  expect unroll_today(world, :plain).ends_with("lap 4, in summer.")
  expect gallery.list(world, none).starts_with("Motif 1, from lap 4:")
}

const caption_scraps: [Str] = [`"`, "'", "“", "”", `\`, " at 1", " and ", "cy's ", ".", "rose"]

// Each name runs from one double quote to the next, so a reader can tell it from the rest.
test "whatever a side is called, its caption credits just the two makers" (picks: [u8; 4]) {
  typed = picks.map(pick => caption_scraps[Int(pick) % caption_scraps.size]).join("")
  request = protocol.parse("name a{typed}z") catch _ {
    expect typed.has('"')
    return
  }

  :name_motif(title) = request else panic("that names nothing")
  var world = world_of(["ann", "bo"])
  for name in ["ann", "bo"] {
    type_in(edit world, name, "n4 e4")
    _ = world.name_motif(SnailId(name), title)
  }

  expect gallery.list(world, none).split('"').list()
    == ["Motif 1, from lap 1: ann's ", "a{typed}z", " at 34 and bo's ", "a{typed}z", " at 274."]
}

test "in letters, oak thread doesn't pass for a knot" {
  var world = world_of(["ann", "bo"])
  for line in ["view letters dye oak e3 snip e2", "knot hello", "e2"] {
    type_in(edit world, "ann", line)
  }

  expect look(world, "ann", ["ann"]).lines()[6].count("o") == 1
}

test "no dye's letter is a mark that means something else" {
  var world = world_of(["ann", "bo"])
  for line in ["snip n x e + e / e \\ e - e | e / - dip e snip e", "knot hello", "w8 s"] {
    type_in(edit world, "ann", line)
  }

  type_in(edit world, "bo", "snip through e")
  marks = look(world, "ann", ["ann", "bo"]).lines()[..13].join("")
  expect `x+/\-|*.o@&Q`.bytes.all(mark => marks.bytes.has(mark))
  expect Dye.all.filter(dye => marks.bytes.has(dye.letter)) == []
}

test "a buried thread is redyed by its own age, and stays buried" {
  var world = world_of(["ann", "bo"])
  type_in(edit world, "ann", "dye fern x snip e2")
  for _ in 0..500 { world.advance() }
  type_in(edit world, "bo", "through dye rose x")
  for _ in 0..10 { world.advance() }
  expect feel(world, "bo").lines() == [
    "/ bo's rose, sewn from this face",
    "/ ann's celadon, sewn from this face",
    `\ bo's rose, sewn from this face`,
    `\ ann's celadon, sewn from this face`,
  ]

  type_in(edit world, "bo", "snip e")
  expect world.picture(30, 1).draw(:letters).lines()[6] == " 5 r"
}

test "a snail can sew and name her work on a ribbon that others have covered" {
  var world = World.new()
  for row in 0..ribbon.width {
    name: Name = sorted_name(row)
    world.hatch(name, "hash")
    type_in(edit world, name, "snip n5 s{row} {"x + e ".repeat(480)}")
  }

  world.hatch("ann", "hash")
  type_in(edit world, "ann", "dye rose x e x e x e x e x")
  expect status(world, "ann").contains("1,986 stitches")
  expect world.name_motif("ann", "a rose") is none
}

test "running out is told just after where she is, even if she unpicks and sews on" {
  var world = world_of(["ann", "bo"])
  for line in ["{"e480 n ".repeat(4)} e76", "knot the end"] { type_in(edit world, "ann", line) }

  outcome = world.play("ann", [:crawl(:n, 1), :unpick(1), :sew, :crawl(:s, 1)])
  expect look(world, "ann", ["ann"], outcome.ran_out).lines()[13..] == [
    "You are at 106,1, trailing madder on top, with 1 stitch on your spool.",
    "Your spool ran out at 106,0, so your thread was snipped.",
    "ann's knot at 106,1 says: the end",
  ]
}
