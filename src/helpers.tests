// For the tests that play straight on a World, with no server.
import ./protocol
import ./snail { Name }
import ./snail_id { SnailId }
import ./world { World }

// The first four hatch at 30,5, 270,5, 67,5 and 307,5.
pub fn world_of(names: [Name]) -> World {
  var world = World.new()
  for name in names { world.hatch(name, "hash") }

  world
}

// Makes moves or names a side, as the snail who hatched under this name, even if she has renamed.
pub fn type_in(edit world: World, name: Name, line: Str) {
  match protocol.parse(line) {
    :moves(moves) => _ = world.play(SnailId(name), moves)
    :name_motif(title) => _ = world.name_motif(SnailId(name), title)
    else => panic("that's no move, and names nothing")
  }
}
