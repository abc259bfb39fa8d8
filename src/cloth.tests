const here = Spot { along: 10, across: 2 }
const beneath = Spot { along: 250, across: 8 }

fn by(maker: Str) -> Thread { Thread { maker: SnailId(maker), dye: :woad } }

fn flat_at(along: Along, across: Across) -> Stitch {
  Stitch { spot: Spot { along, across }, slant: :flat, lie: :front }
}

test "thread that's run underneath lies on top half a lap away, flipped" {
  var cloth = Cloth.new()
  cloth.sew(Stitch { spot: here, slant: :rising, lie: :underneath }, by("ann"))
  expect cloth.stitches_at(beneath)
    == [(Stitch { spot: beneath, slant: :falling, lie: :loose }, by("ann"))]
  expect cloth.spool_left("ann") == spool_size - 1
}

test "sewing over another's stitch doesn't make hers yours to unpick" {
  var cloth = Cloth.new()
  cloth.sew(flat_at(10, 2), by("ann"))
  cloth.sew(flat_at(10, 2), by("bo"))
  cloth.sew(flat_at(250, 8), by("bo"))
  expect cloth.stitches_at(here).size == 2

  cloth.unpick("bo", here, ribbon.lap)
  expect cloth.stitches_at(here) == [(flat_at(10, 2), by("ann"))]
}

test "a stitch goes on top of the pile, whatever has been unpicked from it" {
  var cloth = Cloth.new()
  for maker in ["cy", "ann", "bo"] { cloth.sew(flat_at(10, 2), by(maker)) }

  (maker, order) = each(("cy", "cy bo ann"), ("ann", "ann bo cy"), ("bo", "bo ann cy"))
  cloth.unpick(SnailId(maker), here, 0)
  cloth.sew(flat_at(10, 2), by(maker))
  expect cloth.top_threads(flat_at(10, 2), 9).map(thread => Text(thread.maker)).join(" ") == order
}

test "unpicking reaches around the seam and through the cloth, and no further than asked" {
  var cloth = Cloth.new()
  near = [flat_at(478, 0), flat_at(2, 2), flat_at(241, 9)]
  far = [flat_at(477, 0), flat_at(0, 3), flat_at(241, 1)]
  for stitch in near { cloth.sew(stitch, by("ann")) }
  for stitch in far { cloth.sew(stitch, by("ann")) }

  cloth.unpick("ann", Spot { along: 0, across: 0 }, 2)
  expect near.all(stitch => cloth.top_threads(stitch, 9) == [])
  expect far.all(stitch => cloth.top_threads(stitch, 9) == [by("ann")])
}

test "a spool runs out, and unpicking winds thread back onto it" {
  var cloth = Cloth.new()
  for i in 0..spool_size { cloth.sew(flat_at(i % 480, i / 480), by("ann")) }

  expect cloth.sew(flat_at(0, 10), by("ann")) fails :spool_empty
  cloth.sew(flat_at(1, 10), by("bo"))
  expect cloth.sew(flat_at(1, 10), by("ann")) fails :spool_empty
  cloth.unpick("ann", here, 0)
  cloth.sew(flat_at(0, 10), by("ann"))
}

test "thread is redyed once it's a lap old, on both faces, and only where the ancient snail is" {
  var cloth = Cloth.new()
  autumn = Age { steps: 6 * ribbon.lap + 10 }
  ages = [
    (flat_at(10, 0), 480),
    (flat_at(250, 0), 480),
    (flat_at(10, 1), 479),
    (flat_at(11, 0), 999),
  ]
  for (stitch, steps_ago) in ages {
    cloth.sew(stitch, Thread { ..by("ann"), sewn: Age { steps: autumn.steps - steps_ago } })
  }

  cloth.redye(autumn)
  expect ages.flat_map(((stitch, _)) => cloth.top_threads(stitch, 9)).map(thread => thread.dye)
    == [:bracken, :bracken, :woad, :woad]
}

test "her stitches are counted to each end of a stretch, and around the seam" {
  var cloth = Cloth.new()
  for along in 0..ribbon.lap {
    for across in [0, 10] { cloth.sew(flat_at(along, across), by("ann")) }
    cloth.sew(Stitch { ..flat_at(along, 5), lie: :underneath }, by("ann"))
    cloth.sew(flat_at(along, 5), by("anna"))
  }

  for center in 0..ribbon.lap { expect cloth.count_sewn("ann", center, 7) == 30 }
}
