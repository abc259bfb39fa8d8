// Puts what a snail can see and feel into words.
import ./ancient
import ./awake { Notice }
import ./cloth { Thread }
import ./gallery
import ./knots { Knot }
import ./picture { Lens, Picture }
import ./ribbon { Spot }
import ./snail { Trail }
import ./snail_id { SnailId }
import ./stitch { Stitch }
import ./world { World }

const sight = 30  // how far a snail sees each way
const reading_reach = 5
const max_listed = 5
const max_notes = 3  // for one spot

pub fn look(world: World, id: SnailId, awake_ids: [SnailId], ran_out: Spot? = none) -> Text {
  me = world.snail(id)
  var scene = scene_at(world, me.spot, awake_ids)
  scene.put(me.spot, '@')
  var lines: List<Text> = [scene.draw(me.lens), status(world, id)]
  if ran_out is some(spot) {
    lines.push("Your spool ran out at {spot.label()}, so your thread was snipped.")
  }

  lines.append(describe_knots(world, me.spot))

  others = awake_ids.filter(other => other != id)
  (lines + company(world, me.spot, others) + gallery.nearby(world, id)).join("\n")
}

// Who can be seen or felt from a spot.
fn company(world: World, here: Spot, others: [SnailId]) -> List<Text> {
  var nearby: List<(Text, Spot)> = [(ancient.name, world.age.spot())]
  for other in others {
    spot = world.spot_of(other)
    if here.distance(spot) <= sight or spot == here.beneath() {
      nearby.push((world.name_of(other), spot))
    }
  }

  var in_sight = List<Text>(), beneath = List<Text>(), lines = List<Text>()
  for (other, spot) in nearby {
    if here.distance(spot) <= sight { in_sight.push("{other} at {spot.label()}") }
    if spot == here.beneath() { beneath.push(other) }
  }

  if not in_sight.is_empty() { lines.push("You see {some_of(in_sight)}.") }
  if not beneath.is_empty() {
    lines.push("You feel the tug of {some_of(beneath)} beneath you.")
  }

  lines
}

// The other face, as those who are on it see it.
pub fn peek(world: World, id: SnailId, awake_ids: [SnailId]) -> Text {
  me = world.snail(id)
  beneath = me.spot.beneath()
  scene = scene_at(world, beneath, awake_ids)
  "{scene.draw(me.lens)}\nThis is the other face, half a lap away. You're under {beneath.label()}."
}

fn scene_at(world: World, center: Spot, awake_ids: [SnailId]) -> Picture {
  var scene = world.picture(ribbon.around(center.along - sight), 2 * sight + 1)
  for id in awake_ids { scene.put(world.spot_of(id), '&') }
  scene.put(world.age.spot(), 'Q')

  scene
}

// Lists the first few, so that a crowd doesn't flood the screen.
fn some_of(items: [Text]) -> Text {
  listed = items.first_items(max_listed).join(" and ")
  if items.size <= max_listed { listed } else { "{listed} and {items.size - max_listed} more" }
}

fn status(world: World, id: SnailId) -> Text {
  me = world.snail(id)
  left = world.cloth.spool_left(id).with_noun("stitch", "stitches")
  "You are at {me.spot.label()}, {describe_trail(me.trail, me.dye.name)}, with {left} on your spool."
}

fn describe_trail(trail: Trail, dye: Str) -> Text {
  match trail {
    :on_top => "trailing {dye} on top"
    :underneath => "running {dye} underneath"
    :snipped => "your {dye} thread snipped"
  }
}

// Lists the threads under a snail's foot.
pub fn feel(world: World, id: SnailId) -> Text {
  stitches = world.cloth.stitches_at(world.snail(id).spot)
  if stitches.is_empty() { return "Bare linen." }
  stitches.flat_map(((stitch, _)) => describe_pile(world, stitch)).join("\n")
}

fn describe_pile(world: World, stitch: Stitch) -> List<Text> {
  var lines = world.cloth.top_threads(stitch, max_listed)
    .map(thread => describe_stitch(world, stitch, thread))
  left = world.cloth.count_threads(stitch) - lines.size
  if left > 0 { lines.push("{Char(stitch.slant.glyph)} and {left} more") }

  lines
}

fn describe_stitch(world: World, stitch: Stitch, thread: Thread) -> Text {
  how = match stitch.lie {
    :front => "sewn from this face"
    :back => "sewn from the other face"
    :underneath => "run underneath"
    :loose => "lying loose on top"
  }

  "{Char(stitch.slant.glyph)} {world.name_of(thread.maker)}'s {thread.dye.name}, {how}"
}

pub fn read_knots(world: World, id: SnailId) -> Text {
  found = world.knots.near(world.snail(id).spot, reading_reach)
  if found.is_empty() { return "There's no knot within {reading_reach} steps." }
  found.flat_map(spot => describe_knots(world, spot)).join("\n")
}

fn describe_knots(world: World, spot: Spot) -> List<Text> {
  var lines = world.knots.latest_at(spot, max_notes).map(knot => describe_knot(world, spot, knot))
  left = world.knots.count_at(spot) - lines.size
  if left > 0 { lines.push("And {left} more at {spot.label()}.") }

  lines
}

pub fn describe_knot(world: World, spot: Spot, knot: Knot) -> Text {
  "{world.name_of(knot.maker)}'s knot at {spot.label()} says: {knot.note}"
}

// A snail's moves are felt by those who are directly beneath any part of her path.
pub fn tugs(world: World, id: SnailId, path: Set<Spot>, awake_ids: [SnailId]) -> List<Notice> {
  now_at = world.spot_of(id)
  awake_ids.filter_map(other => {
    beneath = world.spot_of(other).beneath()
    if other == id or not path.has(beneath) { return none }
    doing = if beneath == now_at { "is directly" } else { "passes" }
    Notice { to: other, text: "A tug: {world.name_of(id)} {doing} beneath you." }
  })
}

pub fn season(world: World) -> Text {
  age = world.age
  """
    It's {age.season().name}. {ancient.name} is at {age.spot().label()}, on her lap {age.lap()}.
    Thread that has lain a whole lap turns {age.season().dye.name} as she passes.
    """
}

// What the snails notice of the step that the ancient one has just taken.
pub fn ancient_notices(world: World, awake_ids: [SnailId]) -> List<Notice> {
  (age, her_spot) = (world.age, world.age.spot())
  dye = age.season().dye.name
  var notices = List<Notice>()
  for id in awake_ids {
    if her_spot.along == 0 {
      text = "{ancient.name} begins her lap {age.lap()}. It's {age.season().name}."
      notices.push(Notice { to: id, text })
    }

    spot = world.spot_of(id)
    if spot.along == her_spot.along {
      notices.push(Notice { to: id, text: "{ancient.name} glides by, smelling of {dye}." })
    } else if spot.beneath() == her_spot {
      notices.push(Notice { to: id, text: "A slow, deep tug: {ancient.name} is beneath you." })
    }
  }

  notices
}

pub fn unroll_today(world: World, lens: Lens) -> Text {
  caption =
    "The ribbon today, on {ancient.name}'s lap {world.age.lap()}, in {world.age.season().name}."
  "{world.whole_ribbon().draw(lens)}\n{caption}"
}

pub fn unroll_lap(world: World, lap: Int, lens: Lens) -> Text {
  drawing = world.on_lap(lap).draw(lens)
  "{drawing}\nThe ribbon as {ancient.name} finished her lap {lap}, in {ancient.season_of(lap).name}."
}
