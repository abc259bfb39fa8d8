import server/saved_state { fake_tx, run_rules }
import /test/names { sorted_name }
import ./dye { Dye }
import ./gallery
import ./helpers { type_in, world_of }
import ./motifs
import ./ribbon { Across }
import ./stitch { Lie }

fn World.finish_lap(edit self) {
  for _ in 0..ribbon.lap { @advance() }
}

fn is_allowed(before: World, make_edit: fn(edit World)) -> Bool {
  var after = copy before, tx = fake_tx("", Moment.epoch())
  make_edit(edit after)
  run_rules(before, after, edit tx)
  tx.broken_rule is none
}

test "each finished lap unrolls as it looked then, whatever is done later" {
  var world = world_of(["ann"]), looks = List<Picture>()
  for line in ["e5 x", "tug", "tug", "knot hello", "unpick 9 untie", "tug", "e5"] {
    type_in(edit world, "ann", line)
    world.finish_lap()
    looks.push(world.whole_ribbon())
  }

  for index, look in looks { expect world.on_lap(index + 1) == look }

  // She redyes on laps 2 and 4, and laps 3 and 6 are quiet ones.
  expect looks[0] != looks[1] and looks[1] == looks[2] and looks[4] == looks[5]
  expect looks[3] != looks[4] and looks[5] != looks[6]
  expect world.on_lap(each(0, 8)) fails :no_such_lap(..)
}

test "the store refuses a change to the past, or to a snail's password" {
  var world = world_of(["ann"])
  world.finish_lap()
  world.finish_lap()
  type_in(edit world, "ann", "x")

  expect is_allowed(world, after => after.finish_lap())
  expect not is_allowed(world, after => after.album.add(2, after.whole_ribbon()))
  expect not is_allowed(world, after => { after.age = Age {} })
  expect not is_allowed(world, after => after.snails.put("ann", snail.hatchling("ann", "other", 0)))
}

// ann starts at 30, and bo directly beneath her at 270.
fn rose_and_heron() -> World {
  var world = world_of(["ann", "bo"])
  for name in ["ann", "bo"] { type_in(edit world, name, "snip w4 sew e8 snip w4") }

  world
}

test "a motif is made when the second face is named, and an offer is answered once" {
  var world = rose_and_heron()
  expect world.name_motif("ann", "rose") is none
  type_in(edit world, "bo", "e7")
  expect world.name_motif("bo", "heron") == 1
  expect world.motifs.named.get(1)?.second
    == Side { maker: "bo", center: 270, title: "heron", serial: world.serials.latest }

  type_in(edit world, "bo", "w7")
  expect world.name_motif("bo", "heron") is none
}

test "the store refuses to change or forget a named motif" {
  var world = rose_and_heron()
  _ = world.name_motif("ann", "rose")
  _ = world.name_motif("bo", "heron")
  _ = world.name_motif("ann", "another rose")

  expect is_allowed(world, after => { _ = after.name_motif("bo", "another heron") })
  expect not is_allowed(world, after => motifs.forget(edit after.motifs, 1))
  expect not is_allowed(
    world,
    after => motifs.tamper(edit after.motifs, 1, motif => motif.first.title = "weed"),
  )
}

test "the store refuses a motif without two snails' work on opposite faces" {
  var world = rose_and_heron()
  type_in(edit world, "ann", "through sew n e4 n w8 snip e4")
  (first, second, is_fair) = each(
    (("ann", 30), ("bo", 270), true),
    (("ann", 30), ("ann", 270), false),
    (("ann", 270), ("bo", 270), false),
    (("bo", 30), ("ann", 270), false),
    (("ann", 270), ("bo", 30), false),
  )
  [one, other] = [first, second].map(((name, center)) => Side {
    maker: SnailId(name),
    center,
    title: "rose",
  }) else panic("there are two")

  expect is_allowed(world, after => motifs.forge(edit after.motifs, one, other)) == is_fair
}

test "no motif is made alone, from one face, from afar, or of work that has been unpicked" {
  var world = rose_and_heron()
  _ = world.name_motif("ann", "rose")
  (name, line) = each(
    ("ann", "through sew e4 n w8 snip e4"),
    ("bo", "through sew n e4 n w8 snip e4"),
    ("bo", "sew e16 snip w8"),
  )
  type_in(edit world, name, line)
  expect world.name_motif(SnailId(name), "heron") is none

  var unpicked = rose_and_heron()
  _ = unpicked.name_motif("ann", "rose")
  type_in(edit unpicked, "ann", "unpick")
  expect unpicked.name_motif("bo", "heron") is none
}

test "only her own stitches, sewn through from this face and nearby, let a snail name it" {
  var world = rose_and_heron()
  _ = world.name_motif("ann", "rose")
  type_in(edit world, "bo", "unpick 9")
  type_in(
    edit world,
    "bo",
    each("sew e7", "dip e4 w8", "through sew n5 s9 through", "sew e8 snip w8"),
  )
  expect world.name_motif("bo", "heron") fails :too_little_work
}

test "a snail's motifs run out, and they're listed a page at a time" {
  var world = rose_and_heron()
  for _ in 0..motifs.max_motifs_each {
    _ = world.name_motif("ann", "rose")
    _ = world.name_motif("bo", "heron")
  }

  expect world.name_motif("ann", "rose") fails :too_many_motifs
  expect gallery.list(world, none).ends_with("For earlier ones: motifs 80")
  expect gallery.list(world, 2).lines().size == 2
  expect gallery.list(world, 0) fails :no_such_motif
  expect world.motifs.numbers_at(263, 3) == [98, 99, 100]
  expect world.motifs.numbers_at(262, 3).is_empty()
}

// Takes a snail along her row to this place, where she sews just enough to name her side.
fn World.settle(edit self, name: Name, along: Along) {
  type_in(
    edit self,
    name,
    "snip e{ribbon.around(along - @spot_of(SnailId(name)).along)} w4 sew e8 snip w4",
  )
}

test "a motif keeps a picture of each face, 7 steps each way" {
  var world = rose_and_heron()
  type_in(edit world, "ann", "n2 w7 x e14 / e | s2 w8")
  _ = world.name_motif("ann", "rose")
  type_in(edit world, "bo", "e3")
  _ = world.name_motif("bo", "heron")

  (first, second) = world.motifs.named.get(1)?.pictures else panic("no motif")
  expect first.draw(:plain).lines()[4..7] == [" 3 x             /", " 4", " 5     --------"]
  expect second.draw(:plain).lines()[6..9] == [" 5     --------", " 6", ` 7 x             \`]
  expect (first.start, second.start) == (23, 263)
}

test "a motif's pictures show the thread under a knot, and not the knot" {
  var world = rose_and_heron()
  for line in ["knot hello", "name rose"] { type_in(edit world, "ann", line) }
  type_in(edit world, "bo", "name heron")

  (first, second) = world.motifs.named.get(1)?.pictures else panic("no motif")
  for face in [first, second] { expect face.draw(:plain).lines()[6] == " 5     --------" }
  expect world.picture(23, 15).draw(:plain).lines()[6] == " 5     ---o----"
}

test "the nearest offer is answered, whichever was made first" {
  var world = world_of(["ann", "bo", "cy"])
  world.settle("ann", 30)
  type_in(edit world, "cy", "snip n")
  world.settle("cy", 35)
  order: [Name; 2] = each(["ann", "cy"], ["cy", "ann"])
  for name in order { _ = world.name_motif(SnailId(name), "rose") }

  (along, nearest, other) = each((272, "ann", "cy"), (273, "cy", "ann"))
  world.settle("bo", along)
  for number in 1..=2 { expect world.name_motif("bo", "heron") == number }
  expect world.motifs.named.all().values().map(motif => Text(motif.first.maker)) == [nearest, other]
}

test "of two offers at one place, the one whose maker's name now sorts first is answered" {
  var world = world_of(["ann", "bo", "cy"])
  for name in ["ann", "cy"] {
    world.settle(name, 30)
    _ = world.name_motif(SnailId(name), "rose")
  }

  (name, first) = each<(Name, Str)>(("ada", "ada"), ("rosa", "cy"))
  world.rename("ann", name)
  world.settle("bo", 270)
  expect gallery.nearby(world, "bo")[0].starts_with("Beneath you, {first} calls")
  expect world.name_motif("bo", "heron") == 1
  expect gallery.list(world, none).contains("{first}'s \"rose\"")
}

test "the offers shown are the nearest three that are open, and then the western, and then by name" (
  crowd: [(u8, Bool); 8],
) {
  var world = world_of(["ann", "bo"]), open = List<(Int, Int, Text)>()
  for index, (place, is_unpicked) in crowd {
    // Their names sort the other way from their ids.
    id: Name = sorted_name(index)
    name: Name = sorted_name(99 - index)
    east = [0, 0, 1, -1, 7, -8][Int(place) % 6]
    world.hatch(id, "hash")
    world.settle(id, 30 + east)
    _ = world.name_motif(SnailId(id), "rose")
    world.rename(SnailId(id), name)
    if is_unpicked {
      type_in(edit world, id, "unpick")
    } else if east != -8 {
      open.push((east.abs(), east, name))
    }
  }

  expect world.offers_beneath("bo", 3).map(offer => world.name_of(offer.maker))
    == open.sorted().first_items(3).map(offer => offer.2)
}

test "a motif keeps the names that its makers had when it was named" {
  var world = rose_and_heron()
  _ = world.name_motif("ann", "rose")
  world.rename("ann", "rosa")
  world.rename("bo", "ann")
  _ = world.name_motif("bo", "heron")
  shown = gallery.show(world, 1, :plain)
  expect shown.ends_with(`rosa's "rose" at 30 and ann's "heron" at 270.`)

  world.rename("ann", "iris")
  world.rename("bo", "rosa")
  expect gallery.show(world, 1, :plain) == shown
}

test "her quotas and her work stay hers, and don't go with her old name" {
  var world = rose_and_heron()
  for _ in 0..motifs.max_motifs_each {
    for id in [SnailId("ann"), SnailId("bo")] { _ = world.name_motif(id, "rose") }
  }

  type_in(edit world, "ann", "knot hello")
  world.rename("ann", "rosa")
  expect world.name_motif("ann", "rose") fails :too_many_motifs

  world.hatch("ann", "hash")
  heir = world.id_of("ann") else panic("she has hatched")
  _ = world.play(heir, [:go(30, 5), :unpick(9)])
  expect world.play(heir, [:untie]) fails :not_your_knot
  expect world.name_motif(heir, "rose") fails :too_little_work
  expect world.cloth.spool_left("ann") == 1_992 and world.cloth.spool_left(heir) == 2_000

  _ = world.play(heir, [:crawl(:e, 8)])
  expect world.name_motif(heir, "rose") is none
}

test "a snail can't answer her own offer under another name" {
  var world = rose_and_heron()
  _ = world.name_motif("ann", "rose")
  world.rename("ann", "rosa")
  type_in(edit world, "ann", "through sew e4 n w8 snip e4")
  expect world.name_motif("ann", "heron") is none
}

test "an offer isn't answered once its maker has 100 motifs" {
  var world = world_of(["ann", "bo", "cy"])
  world.settle("ann", 30)
  _ = world.name_motif("ann", "rose")

  // Her offer waits while she answers others elsewhere.
  world.settle("ann", 130)
  world.settle("bo", 370)
  answered = each(99, 100)
  for _ in 0..answered {
    _ = world.name_motif("bo", "heron")
    _ = world.name_motif("ann", "reed")
  }

  world.settle("cy", 270)
  expect gallery.nearby(world, "cy").any(line => line.contains("waits for")) == (answered == 99)
  expect world.name_motif("cy", "stem") == if answered == 99 { 100 } else { none }
}

test "a snail's new offer takes the place of her last" {
  var world = rose_and_heron()
  _ = world.name_motif("ann", "rose")
  world.settle("ann", 130)
  _ = world.name_motif("ann", "reed")
  expect world.name_motif("bo", "heron") is none
}

test "a step leaves a stitch that slants the way it went" {
  var world = world_of(["ann"])
  (direction, glyph) = each(
    ("n", '|'),
    ("ne", '/'),
    ("e", '-'),
    ("se", '\\'),
    ("s", '|'),
    ("sw", '/'),
    ("w", '-'),
    ("nw", '\\'),
  )
  type_in(edit world, "ann", direction)
  [(stitch, _)] = world.cloth.stitches_at(world.spot_of("ann")) else panic("not just one stitch")
  expect Char(stitch.slant.glyph) == glyph and stitch.lie is :front
}

test "dip, snip and sew choose where the next step's thread lies" {
  var world = world_of(["ann"])
  (line, lies) = each<(Str, List<Lie>)>(
    ("dip", [:underneath]),
    ("dip dip", [:front]),
    ("dip dip dip", [:underneath]),
    ("snip", []),
    ("snip dip", [:underneath]),
    ("snip sew", [:front]),
    ("dip sew", [:front]),
    ("dip snip", []),
  )
  type_in(edit world, "ann", "{line} e")
  expect world.cloth.stitches_at(world.spot_of("ann")).map(((stitch, _)) => stitch.lie) == lies
}

test "go takes the path and the steps of a crawl along her row, and then north or south" {
  var world = world_of(["ann"])
  type_in(edit world, "ann", "snip {each("", "through n2", "nw5 w25", "s5 w31")}")
  from = world.spot_of("ann")
  (east, across) = (each(-239, -40, -1, 0, 1, 239, 240), each<Across>(0, 4, 5, 10))
  go: Move = :go(ribbon.around(from.along + east), across)
  crawls: List<Move> = [
    :crawl(if east < 0 { :w } else { :e }, east.abs()),
    :crawl(if across < from.across { :n } else { :s }, (across - from.across).abs()),
  ]

  var crawled = copy world
  expect world.play("ann", [go]) == crawled.play("ann", crawls)
  expect world.spot_of("ann") == crawled.spot_of("ann")

  // It's counted from wherever the moves before it lead.
  expect snail.count_steps(from, [go]) == snail.count_steps(from, crawls)
  expect snail.count_steps(from, crawls + [go, go]) == snail.count_steps(from, crawls)
}

test "stitches, knots, offers and motifs are numbered in the order that they happen" {
  var world = rose_and_heron()
  type_in(edit world, "ann", "sew n x")
  _ = world.name_motif("ann", "rose")
  type_in(edit world, "ann", "knot hello")
  _ = world.name_motif("bo", "heron")

  // Redyeing doesn't make thread new.
  for _ in 0..2 { world.finish_lap() }

  spot = world.spot_of("ann")
  motif = world.motifs.named.get(1) else panic("no motif")
  expect world.cloth.stitches_at(spot).map(((_, thread)) => thread.serial) == [17, 18, 19]
  expect motif.first.serial == 20 and world.knots.latest_at(spot, 1)[0].serial == 21
  expect motif.second.serial == 22
}

test "a knot still hides a cross if both are from before there were serials" {
  var world = world_of(["ann"])
  spot = world.spot_of("ann")
  world.knots.tie(spot, knots.Knot { maker: "ann", note: "hello" })
  for slant in [stitch.Slant.rising, stitch.Slant.falling] {
    world.cloth.sew(Stitch { spot, slant, lie: :front }, cloth.Thread { maker: "ann", dye: :woad })
  }

  expect world.picture(30, 1).draw(:letters).lines()[6] == " 5 o"
  type_in(edit world, "ann", "unpick x")
  expect world.picture(30, 1).draw(:letters).lines()[6] == " 5 m"
}

fn World.dyes_under(self, name: Name) -> List<Dye> {
  @cloth.stitches_at(@spot_of(SnailId(name))).map(((_, thread)) => thread.dye)
}

test "thread sewn late in a lap keeps its color until it has lain a whole lap" {
  var world = world_of(["ann"])
  world.age = Age { steps: 400 }
  type_in(edit world, "ann", "e |")

  // She passes 31 and its other face at steps 511, 751 and 991. Only the last is a lap after 400.
  while world.age.steps < 990 { world.advance() }
  expect world.dyes_under("ann") == [:madder, :madder]
  world.advance()
  expect world.dyes_under("ann") == [:celadon, :celadon]
}

test "the ancient snail dyes for three laps in each season's color" {
  var world = world_of(["ann"]), dyes = List<Dye>()
  type_in(edit world, "ann", "/")
  for laps_done in 1..=12 {
    world.age = Age { steps: laps_done * 480 + 29 }
    world.advance()
    dyes.append(world.dyes_under("ann"))
  }

  expect dyes.map(dye => dye.name).join(" ")
    == "celadon celadon honey honey honey bracken bracken bracken dusk dusk dusk celadon"
}

test "there's room for 100,000 snails" {
  var world = World.new()
  for i in 1..100_000 {
    name: Name = sorted_name(i)
    world.hatch(name, "hash")
  }

  world.hatch("ann", "hash")
  expect world.hatch("bo", "hash") fails :too_many_snails

  // Renaming takes no room.
  world.rename("ann", "bo")
  expect world.id_of("bo") == "ann"
}

test "a name has one holder, however often it changes hands" {
  var world = world_of(["ann", "bo"])
  for name in ["rosa", "iris", "lily"] {
    earlier = world.id_of("ann") else panic("nobody is called ann")
    world.rename(earlier, name)
    expect world.id_of("ann") is none

    world.hatch("ann", "{name}'s heir")
    heir = world.id_of("ann") else panic("nobody is called ann")
    expect heir != earlier and world.password_hash(heir) == "{name}'s heir"
    expect world.id_of(name) == earlier and world.name_of(earlier) == name
    expect world.rename(earlier, "ann") fails :name_taken
    expect world.hatch(name, "hash") fails :name_taken
  }
}
