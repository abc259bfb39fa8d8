fn knot_by(maker: SnailId) -> Knot { Knot { maker, note: "hello" } }

test "a snail's knots run out at 50, until she unties one" {
  var knots = Knots.new()
  for along in 0..50 {
    for maker in ["bo", "ann"] {
      knots.tie(Spot { along, across: 0 }, knot_by(SnailId(maker)))
    }
  }

  free = Spot { along: 0, across: 1 }
  expect knots.tie(free, knot_by("ann")) fails :too_many_knots
  knots.untie("ann", Spot { along: 240, across: 10 })
  knots.tie(free, knot_by("ann"))
}

test "knots are found across the seam, and only within reach" {
  var knots = Knots.new()
  for (along, across) in [(477, 0), (478, 2), (0, 3), (241, 10)] {
    knots.tie(Spot { along, across }, knot_by("ann"))
  }

  found = knots.near(Spot { along: 0, across: 0 }, 2)
  expect found.map(spot => spot.label()) == ["478,2", "1,0"]
}

test "a knot goes on top of the pile, whatever has been untied from it" {
  var knots = Knots.new()
  spot = Spot { along: 250, across: 2 }
  for maker in ["cy", "ann", "bo"] { knots.tie(spot, knot_by(SnailId(maker))) }

  (maker, order) = each(("cy", "cy bo ann"), ("ann", "ann bo cy"), ("bo", "bo ann cy"))
  knots.untie(SnailId(maker), spot.beneath())
  knots.tie(spot, knot_by(SnailId(maker)))
  expect knots.latest_at(spot, 9).map(knot => Text(knot.maker)).join(" ") == order
}
