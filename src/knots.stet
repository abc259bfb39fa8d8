// Notes tied in knots. A knot goes through the cloth, so it can be read from either face.
import server/store
import ./refusal { Refusal }
import ./ribbon { Across, Along, Spot, Steps }
import ./serial { Serial, Serials }
import ./snail_id { SnailId }

pub const max_knots_each = 50
pub const max_note_chars = 200

// Other players' terminals print this, so it can't hold an escape or a line break.
pub type Note = Text where is_printable(it, max_note_chars)

pub fn is_printable(text: Str, max_chars: Int) -> Bool {
  1 <= text.char_count() <= max_chars and not text.chars.any(char => char.is_unsafe_to_print())
}

// `tied_at` tells which face it was tied from. One from before there were serials has none.
pub data Knot { maker: SnailId, note: Note, serial: Serial = 0, tied_at: Spot? = none }

type Key = (Along, Across)

data KnotIndexes { maker: store.Index<SnailId> }

KnotIndexes is store.Indexes<Key, Knot> {
  fn add_keys(edit self, _key: Key, knot: Knot) { @maker.add(knot.maker) }
}

pub type Knots { tied: store.Table<Key, Knot, store.InMemory, KnotIndexes> = store.Table() }

pub Knots is store.Tables

pub fn Knots.new() -> Knots { Knots {} }

fn key_of(spot: Spot) -> Key {
  first = if spot.along < ribbon.length { spot } else { spot.beneath() }
  (first.along, first.across)
}

pub fn Knots.at(self, spot: Spot) -> Knot? { @tied.get(key_of(spot)) }

pub proof fn both_faces_read_alike(knots: Knots, spot: Spot) {
  claim knots.at(spot) == knots.at(spot.beneath())
}

pub spec fn Knots.is_tied_by(self, maker: SnailId, spot: Spot) -> Bool { @at(spot)?.maker == maker }

pub fn Knots.count_of(self, maker: SnailId) -> Int { @tied.count_by(it => it.maker, maker) }

// Where each of `maker`'s knots is, on one face or the other.
pub fn Knots.knots_of(self, maker: SnailId) -> List<(Spot, Serial)> {
  @tied.all_with_key(it => it.maker, maker).map(row => {
    (along, across) = row.key()
    (Spot { along, across }, row.read(knot => knot.serial))
  })
}

// The knots that were tied after `serial`, and where each one's maker stood.
pub fn Knots.tied_after(self, serial: Serial) -> List<(Spot, Knot)> {
  @tied.all().values().filter(knot => knot.serial > serial).map(knot => {
    (knot.tied_at else panic("a knot with a serial has a spot"), knot)
  })
}

pub fn Knots.tie(edit self, spot: Spot, knot: Knot) {
  claim succeeds
    == ((old self).at(spot) is none and (old self).count_of(knot.maker) < max_knots_each)
  claim if succeeds { @at(spot) == knot }
  claim every other: Spot {
    other == spot or other == spot.beneath() or @at(other) == (old self).at(other)
  }

  // No knot is ever tied over.
  claim every other: Spot {
    if (old self).at(other) is some(was) { @at(other) == was }
  }

  if @at(spot) is not none { fail Refusal.knot_in_the_way }
  if @count_of(knot.maker) >= max_knots_each { fail Refusal.too_many_knots }
  @tied.insert(key_of(spot), knot)
}

pub fn Knots.untie(edit self, maker: SnailId, spot: Spot) {
  claim succeeds == ((old self).at(spot) is some(knot) and knot.maker == maker)
  claim if succeeds { @at(spot) is none }

  // Nobody else's is touched.
  claim every other: Spot {
    if (old self).at(other) is some(was) and was.maker != maker { @at(other) == was }
  }

  knot = @at(spot) else fail Refusal.no_knot
  if knot.maker != maker { fail Refusal.not_your_knot }
  @tied.remove(key_of(spot))
}

// Where the knots show, on both faces.
pub fn Knots.spots(self) -> List<Spot> {
  @tied.all().keys().flat_map(((along, across)) => {
    spot = Spot { along, across }
    [spot, spot.beneath()]
  })
}

// The knots within `reach` steps of a spot, from west to east.
pub fn Knots.near(self, center: Spot, reach: Steps) -> List<(Spot, Knot)> {
  var found = List<(Spot, Knot)>()
  for along in ribbon.stretch(center.along, reach) {
    for across in 0..ribbon.width {
      spot = Spot { along, across }
      if center.distance(spot) <= reach and @at(spot) is some(knot) { found.push((spot, knot)) }
    }
  }

  found
}

// What `is_changed_only_by` means, for every row.
pub spec fn Knots.is_work_of(self, id: SnailId, before: Knots) -> Bool {
  @tied.has_same_origin(before.tied) and every key: Key {
    if @tied.row(key) != before.tied.row(key) {
      (if before.tied.row(key) is some(was) { was.maker == id })
        and (if @tied.row(key) is some(knot) { knot.maker == id })
    }
  }
}

// Whether each knot that has been tied, altered or untied since `before` is `id`'s.
pub fn Knots.is_changed_only_by(self, id: SnailId, before: Knots) -> Bool {
  @tied.all_changes(before.tied, (_, was, knot) => {
    (was is none or was?.maker == id) and (knot is none or knot?.maker == id)
  })
}

// What `is_numbered` means, for every row.
pub spec fn Knots.has_serials(self, before: Knots, from: Serials, to: Serials) -> Bool {
  every key: Key {
    if @tied.row(key) != before.tied.row(key) and @tied.row(key) is some(knot) {
      to.is_new(knot.serial, from)
    }
  }
}

// Whether each knot that has been tied since `before` has a serial that was given out meanwhile.
pub fn Knots.is_numbered(self, before: Knots, from: Serials, to: Serials) -> Bool {
  @tied.all_changes(
    before.tied,
    (_, _, row) => row is not some(knot) or to.is_new(knot.serial, from),
  )
}

pub fn Knots.is_unchanged(self, before: Knots) -> Bool {
  @tied.all_changes(before.tied, (_, _, _) => false)
}
