// Puts what a snail can see and feel into words.
import ./cloth { Thread }
import ./knots { Knot }
import ./picture { Picture }
import ./ribbon { Spot }
import ./snail { Name, Trail }
import ./stitch { Stitch }
import ./world { World }

const sight = 30  // how far a snail sees each way
const reading_reach = 5

pub fn look(world: World, name: Name) -> Text {
  me = world.snail(name)
  var scene = scene_at(world, me.spot)
  scene.put(me.spot, '@')
  var lines: List<Text> = [scene.draw(me.lens), status(world, name)]
  if world.knots.at(me.spot) is some(knot) { lines.push(describe_knot(me.spot, knot)) }

  lines.join("\n")
}

// The other face, as those who are on it see it.
pub fn peek(world: World, name: Name) -> Text {
  me = world.snail(name)
  beneath = me.spot.beneath()
  scene = scene_at(world, beneath)
  "{scene.draw(me.lens)}\nThis is the other face, half a lap away. You're under {beneath.label()}."
}

fn scene_at(world: World, center: Spot) -> Picture {
  var scene = picture.around(world.cloth, center.along, sight)
  for (spot, _) in world.knots.near(center, sight) { scene.put(spot, 'o') }

  scene
}

fn status(world: World, name: Name) -> Text {
  me = world.snail(name)
  left = world.cloth.spool_left(name).with_noun("stitch", "stitches")
  "You are at {me.spot.label()}, {describe_trail(me.trail, me.dye.name)}, with {left} on your spool."
}

fn describe_trail(trail: Trail, dye: Str) -> Text {
  match trail {
    :on_top => "trailing {dye} on top"
    :underneath => "running {dye} underneath"
    :snipped => "your {dye} thread snipped"
  }
}

// Lists the threads under a snail's foot.
pub fn feel(world: World, name: Name) -> Text {
  stitches = world.cloth.stitches_at(world.snail(name).spot)
  if stitches.is_empty() { return "Bare linen." }
  stitches.map(((stitch, thread)) => describe_stitch(stitch, thread)).join("\n")
}

fn describe_stitch(stitch: Stitch, thread: Thread) -> Text {
  how = match stitch.lie {
    :front => "sewn from this face"
    :back => "sewn from the other face"
    :underneath => "run underneath"
    :loose => "lying loose on top"
  }

  "{Char(stitch.slant.glyph)} {thread.maker}'s {thread.dye.name}, {how}"
}

pub fn read_knots(world: World, name: Name) -> Text {
  found = world.knots.near(world.snail(name).spot, reading_reach)
  if found.is_empty() { return "There's no knot within {reading_reach} steps." }
  found.map(((spot, knot)) => describe_knot(spot, knot)).join("\n")
}

fn describe_knot(spot: Spot, knot: Knot) -> Text {
  "{knot.maker}'s knot at {spot.label()} says: {knot.note}"
}
