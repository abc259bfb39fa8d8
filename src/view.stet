// Puts what a snail can see and feel into words.
import ./cloth { Thread }
import ./picture
import ./snail { Name, Trail }
import ./stitch { Stitch }
import ./world { World }

const sight = 30  // how far a snail sees each way

pub fn look(world: World, name: Name) -> Text {
  me = world.snail(name)
  var scene = picture.around(world.cloth, me.spot.along, sight)
  scene.put(me.spot, '@')
  "{scene.draw(me.lens)}\n{status(world, name)}"
}

// The other face, as those who are on it see it.
pub fn peek(world: World, name: Name) -> Text {
  me = world.snail(name)
  beneath = me.spot.beneath()
  scene = picture.around(world.cloth, beneath.along, sight)
  "{scene.draw(me.lens)}\nThis is the other face, half a lap away. You're under {beneath.label()}."
}

fn status(world: World, name: Name) -> Text {
  me = world.snail(name)
  left = world.cloth.spool_left(name).with_noun("stitch", "stitches")
  "You are at {me.spot.label()}, {describe_trail(me.trail, me.dye.name)}, with {left} on your spool."
}

fn describe_trail(trail: Trail, dye: Str) -> Text {
  match trail {
    :on_top => "trailing {dye} on top"
    :underneath => "running {dye} underneath"
    :snipped => "your {dye} thread snipped"
  }
}

// Lists the threads under a snail's foot.
pub fn feel(world: World, name: Name) -> Text {
  stitches = world.cloth.stitches_at(world.snail(name).spot)
  if stitches.is_empty() { return "Bare linen." }
  stitches.map(((stitch, thread)) => describe_stitch(stitch, thread)).join("\n")
}

fn describe_stitch(stitch: Stitch, thread: Thread) -> Text {
  how = match stitch.lie {
    :front => "sewn from this face"
    :back => "sewn from the other face"
    :underneath => "run underneath"
    :loose => "lying loose on top"
  }

  "{Char(stitch.slant.glyph)} {thread.maker}'s {thread.dye.name}, {how}"
}
