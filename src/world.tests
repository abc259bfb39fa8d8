import server/saved_state { fake_tx, run_rules }
import ./protocol

fn world_of(names: [Name]) -> World {
  var world = World.new()
  for name in names { world.hatch(name, "hash") }

  world
}

fn World.type_in(edit self, name: Name, line: Str) {
  :moves(moves) = protocol.parse(line) else panic("that's no move")
  _ = @play(name, moves)
}

fn World.finish_lap(edit self) {
  for _ in 0..ribbon.lap { @advance() }
}

fn is_allowed(before: World, make_edit: fn(edit World)) -> Bool {
  var after = copy before, tx = fake_tx("", Moment.epoch())
  make_edit(edit after)
  run_rules(before, after, edit tx)
  tx.broken_rule is none
}

test "each finished lap unrolls as it looked then, whatever is done later" {
  var world = world_of(["ann"]), looks = List<Picture>()
  for line in ["e5 x", "tug", "tug", "knot hello", "unpick 9 untie", "tug", "e5"] {
    world.type_in("ann", line)
    world.finish_lap()
    looks.push(world.whole_ribbon())
  }

  for index, look in looks { expect world.on_lap(index + 1) == look }

  // She redyes on laps 2 and 4, and laps 3 and 6 are quiet ones.
  expect looks[0] != looks[1] and looks[1] == looks[2] and looks[4] == looks[5]
  expect world.on_lap(each(0, 8)) fails :no_such_lap(..)
}

test "the store refuses a change to the past, or to a snail's password" {
  var world = world_of(["ann"])
  world.finish_lap()
  world.finish_lap()
  world.type_in("ann", "x")

  expect is_allowed(world, after => after.finish_lap())
  expect not is_allowed(world, after => after.album.add(2, after.whole_ribbon()))
  expect not is_allowed(world, after => { after.age = Age {} })
  expect not is_allowed(world, after => after.snails.put("ann", snail.hatchling("other", 0)))
}
