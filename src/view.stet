// Puts what a snail can see and feel into words.
import ./awake { Notice }
import ./cloth { Thread }
import ./knots { Knot }
import ./picture { Picture }
import ./ribbon { Spot }
import ./snail { Name, Trail }
import ./stitch { Stitch }
import ./world { World }

const sight = 30  // how far a snail sees each way
const reading_reach = 5
const max_listed = 5

pub fn look(world: World, name: Name, awake_names: [Text]) -> Text {
  me = world.snail(name)
  var scene = scene_at(world, me.spot, awake_names)
  scene.put(me.spot, '@')
  var lines: List<Text> = [scene.draw(me.lens), status(world, name)]
  if world.knots.at(me.spot) is some(knot) { lines.push(describe_knot(me.spot, knot)) }

  others = awake_names.filter(other => other != name)
  in_sight = others.filter(other => me.spot.distance(world.spot_of(other)) <= sight)
  if not in_sight.is_empty() {
    lines.push(
      "You see {some_of(in_sight.map(other => "{other} at {world.spot_of(other).label()}"))}."
    )
  }

  beneath = others.filter(other => world.spot_of(other) == me.spot.beneath())
  if not beneath.is_empty() {
    lines.push("You feel the tug of {some_of(beneath)} beneath you.")
  }

  lines.join("\n")
}

// The other face, as those who are on it see it.
pub fn peek(world: World, name: Name, awake_names: [Text]) -> Text {
  me = world.snail(name)
  beneath = me.spot.beneath()
  scene = scene_at(world, beneath, awake_names)
  "{scene.draw(me.lens)}\nThis is the other face, half a lap away. You're under {beneath.label()}."
}

fn scene_at(world: World, center: Spot, awake_names: [Text]) -> Picture {
  var scene = picture.around(world.cloth, center.along, sight)
  for (spot, _) in world.knots.near(center, sight) { scene.put(spot, 'o') }
  for name in awake_names { scene.put(world.spot_of(name), '&') }

  scene
}

// Lists the first few, so that a crowd doesn't flood the screen.
fn some_of(items: [Text]) -> Text {
  listed = items.first_items(max_listed).join(" and ")
  if items.size <= max_listed { listed } else { "{listed} and {items.size - max_listed} more" }
}

fn status(world: World, name: Name) -> Text {
  me = world.snail(name)
  left = world.cloth.spool_left(name).with_noun("stitch", "stitches")
  "You are at {me.spot.label()}, {describe_trail(me.trail, me.dye.name)}, with {left} on your spool."
}

fn describe_trail(trail: Trail, dye: Str) -> Text {
  match trail {
    :on_top => "trailing {dye} on top"
    :underneath => "running {dye} underneath"
    :snipped => "your {dye} thread snipped"
  }
}

// Lists the threads under a snail's foot.
pub fn feel(world: World, name: Name) -> Text {
  stitches = world.cloth.stitches_at(world.snail(name).spot)
  if stitches.is_empty() { return "Bare linen." }
  stitches.map(((stitch, thread)) => describe_stitch(stitch, thread)).join("\n")
}

fn describe_stitch(stitch: Stitch, thread: Thread) -> Text {
  how = match stitch.lie {
    :front => "sewn from this face"
    :back => "sewn from the other face"
    :underneath => "run underneath"
    :loose => "lying loose on top"
  }

  "{Char(stitch.slant.glyph)} {thread.maker}'s {thread.dye.name}, {how}"
}

pub fn read_knots(world: World, name: Name) -> Text {
  found = world.knots.near(world.snail(name).spot, reading_reach)
  if found.is_empty() { return "There's no knot within {reading_reach} steps." }
  found.map(((spot, knot)) => describe_knot(spot, knot)).join("\n")
}

fn describe_knot(spot: Spot, knot: Knot) -> Text {
  "{knot.maker}'s knot at {spot.label()} says: {knot.note}"
}

// A snail's moves are felt by those who are directly beneath any part of her path.
pub fn tugs(world: World, name: Name, path: Set<Spot>, awake_names: [Text]) -> List<Notice> {
  now_at = world.spot_of(name)
  awake_names.filter_map(other => {
    beneath = world.spot_of(other).beneath()
    if other == name or not path.has(beneath) { return none }
    doing = if beneath == now_at { "is directly" } else { "passes" }
    Notice { to: other, text: "A tug: {name} {doing} beneath you." }
  })
}
