fn knot_by(maker: SnailId) -> Knot { Knot { maker, note: "hello" } }

test "a snail's knots run out at 50, until she unties one" {
  var knots = Knots.new()
  for along in 0..50 { knots.tie(Spot { along, across: 0 }, knot_by("ann")) }

  free = Spot { along: 0, across: 1 }
  expect knots.tie(free, knot_by("ann")) fails :too_many_knots
  knots.untie("ann", Spot { along: 240, across: 10 })
  knots.tie(free, knot_by("ann"))
}

test "knots are found across the seam, and only within reach" {
  var knots = Knots.new()
  for (along, across) in [(477, 0), (478, 2), (0, 3), (241, 10)] {
    knots.tie(Spot { along, across }, knot_by("ann"))
  }

  found = knots.near(Spot { along: 0, across: 0 }, 2)
  expect found.map(((spot, _)) => spot.label()) == ["478,2", "1,0"]
}
