// Where a snail's stitches and knots are, and since when. Only what she made before a thing, and
// still has, makes it news to her.
import ./cloth { Cloth }
import ./knots { Knots }
import ./motifs { Side }
import ./ribbon { Along, Spot }
import ./serial { Serial }
import ./snail_id { SnailId }

const reach = 3

pub type Work {
  // The serial of the earliest piece that she still has.
  pub readonly began: Serial? = none,
  // The same for the pieces within reach of each spot, on either face.
  near_since: List<Serial?> = List.filled(ribbon.lap * ribbon.width, none),
  // For each center of a motif, the serials of her earliest stitches that count toward it.
  sides: List<List<Serial>> = List.filled(ribbon.lap, []),
}

pub fn of(id: SnailId, cloth: Cloth, knots: Knots) -> Work {
  var work = Work {}
  for (stitch, serial) in cloth.stitches_of(id).sorted_by(sewn => sewn.1) {
    work.add(stitch.spot, serial)
    if stitch.lie is :front { work.add_to_sides(stitch.spot.along, serial) }
  }

  for (spot, serial) in knots.knots_of(id) { work.add(spot, serial) }

  work
}

fn Work.add(edit self, spot: Spot, serial: Serial) {
  @began = min(@began else serial, serial)
  for center in [spot, spot.beneath()] {
    for along in ribbon.stretch(center.along, reach) {
      for across in max(center.across - reach, 0)..min(center.across + reach + 1, ribbon.width) {
        at = index_of(Spot { along, across })
        @near_since[at] = min(@near_since[at] else serial, serial)
      }
    }
  }
}

fn Work.add_to_sides(edit self, along: Along, serial: Serial) {
  for center in ribbon.stretch(along, motifs.reach) {
    if @sides[center].size < motifs.min_stitches { @sides[center].push(serial) }
  }
}

fn index_of(spot: Spot) -> Int { spot.along * ribbon.width + spot.across }

// Whether a thing with this serial, made at this spot, is by her work.
pub fn Work.is_by(self, spot: Spot, serial: Serial) -> Bool {
  @near_since[index_of(spot)] is some(since) and since < serial
}

// Whether she has enough stitches from before this offer, on its other face, to answer it.
pub fn Work.is_enough_for(self, offer: Side) -> Bool {
  side = @sides[ribbon.opposite(offer.center)]
  side.count(serial => serial < offer.serial) >= motifs.min_stitches
}
