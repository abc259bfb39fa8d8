// Notes tied in knots. A knot goes through the cloth, so it can be read from either face.
//
// Each snail may have one on a spot, and only she unties it. Those rules are claimed by `tie` and
// `untie` here, and again of a whole move by `Snail.make`. picture.stet says when a knot shows.
import server/store
import ./piles
import ./printable { is_printable }
import ./refusal { Refusal }
import ./ribbon { Across, Along, Spot, Steps }
import ./serial { Serial, Serials }
import ./snail_id { SnailId }

pub const max_knots_each = 50
pub const max_note_chars = 200

pub type Note = Text where is_printable(it, max_note_chars)

// `tied_at` tells which face it was tied from. One from before there were serials has none.
pub data Knot { maker: SnailId, note: Note, serial: Serial = 0, tied_at: Spot? = none }

// A piece of cloth, by its spot on the first face.
type Pile = (Along, Across)

// A pile and a layer in it. A later knot is on a higher layer, and untying may leave gaps.
type Key = (Along, Across, Int)

// A maker and a pile, in an order that keeps her knots together.
type OwnKey = (SnailId, Along, Across)

fn own_key(maker: SnailId, pile: Pile) -> OwnKey {
  (along, across) = pile
  (maker, along, across)
}

data KnotIndexes { own: store.Index<OwnKey>, serial: store.Index<Int> }

KnotIndexes is store.Indexes<Key, Knot> {
  fn add_keys(edit self, key: Key, knot: Knot) {
    @own.add_unique(own_key(knot.maker, pile_at(key)))
    @serial.add(knot.serial)
  }
}

pub type Knots { tied: store.Table<Key, Knot, store.InMemory, KnotIndexes> = store.Table() }

// The first version had one knot on a spot, and no layers.
pub Knots is store.Tables { tied as store.key_version(2, by: on_first_layer) }

fn on_first_layer(pile: Pile) -> Key? { key_at(pile, 0) }

pub fn Knots.new() -> Knots { Knots {} }

// Only memory.stet needs this.
pub fn Knots.count_all(self) -> Int { @tied.size() }

fn pile_of(spot: Spot) -> Pile {
  first = if spot.along < ribbon.length { spot } else { spot.beneath() }
  (first.along, first.across)
}

// It's one expression, since the proofs about layers don't go through if the pile is taken apart.
fn key_at(pile: Pile, layer: Int) -> Key { (pile.0, pile.1, layer) }

fn pile_at(key: Key) -> Pile {
  (along, across, _) = key
  (along, across)
}

pub spec fn Knots.knot(self, spot: Spot, layer: Int) -> Knot? {
  @tied.row(key_at(pile_of(spot), layer))
}

pub spec fn Knots.is_tied_by(self, maker: SnailId, spot: Spot) -> Bool {
  any layer: Int { @knot(spot, layer)?.maker == maker }
}

// The latest few knots on a spot, latest first.
pub fn Knots.latest_at(self, spot: Spot, count: Size) -> List<Knot> {
  @tied.all().under(pile_of(spot)).reversed().limit(count).values()
}

pub fn Knots.count_at(self, spot: Spot) -> Int { @tied.count_under(pile_of(spot)) }

pub proof fn both_faces_read_alike(knots: Knots, spot: Spot, count: Size) {
  claim every layer: Int { knots.knot(spot, layer) == knots.knot(spot.beneath(), layer) }
  claim knots.latest_at(spot, count) == knots.latest_at(spot.beneath(), count)
}

pub fn Knots.count_of(self, maker: SnailId) -> Int {
  @tied.all_by(it => it.own).under(maker).count()
}

// Where each of `maker`'s knots is, on one face or the other.
pub fn Knots.knots_of(self, maker: SnailId) -> List<(Spot, Serial)> {
  @tied.all_by(it => it.own).under(maker).map(row => {
    (along, across, _) = row.key()
    (Spot { along, across }, row.read(knot => knot.serial))
  })
}

// The earliest few of the wanted knots that were tied after `serial`, and where each one's maker
// stood.
pub fn Knots.first_after(
  self,
  serial: Serial,
  count: Size,
  is_wanted: fn(Spot, Knot) -> Bool,
) -> List<(Spot, Knot)> {
  var found = List<(Spot, Knot)>()
  for row in @tied.all_by(it => it.serial).after(serial) {
    if found.size == count { break }
    knot = row.value()
    spot = knot.tied_at else panic("a knot with a serial has a spot")
    if is_wanted(spot, knot) { found.push((spot, knot)) }
  }

  found
}

fn Knots.find_own(self, maker: SnailId, pile: Pile) -> Key? {
  @tied.find(it => it.own, own_key(maker, pile))?.0
}

// Ties a knot over any that others have there.
pub fn Knots.tie(edit self, spot: Spot, knot: Knot) {
  claim fails
    == ((old self).is_tied_by(knot.maker, spot)
      or (old self).count_of(knot.maker) >= max_knots_each)
  claim if succeeds {
    any layer: Int { @knot(spot, layer) == knot }
  }

  // All that's new is this knot, on this spot.
  claim every other: Spot, layer: Int {
    if (old self).knot(other, layer) is none and @knot(other, layer) is some(added) {
      added == knot and (other == spot or other == spot.beneath())
    }
  }

  // No knot is ever tied away.
  claim every other: Spot, layer: Int {
    if (old self).knot(other, layer) is some(was) { @knot(other, layer) == was }
  }

  pile = pile_of(spot)
  if @find_own(knot.maker, pile) is not none { fail Refusal.own_knot_here }
  if @count_of(knot.maker) >= max_knots_each { fail Refusal.too_many_knots }
  top = @tied.all().under(pile).reversed().limit(1).keys().first()
  layer = if top is some((_, _, top_layer)) { top_layer + 1 } else { 0 }
  @tied.insert(key_at(pile, layer), knot)
}

pub fn Knots.untie(edit self, maker: SnailId, spot: Spot) {
  claim succeeds == (old self).is_tied_by(maker, spot)
  claim not @is_tied_by(maker, spot)

  // Nobody else's is touched, and nor is one of hers elsewhere.
  claim every other: Spot, layer: Int {
    if (old self).knot(other, layer) is some(was)
        and (was.maker != maker or (other != spot and other != spot.beneath())) {
      @knot(other, layer) == was
    }
  }

  key = @find_own(maker, pile_of(spot)) else {
    if @count_at(spot) == 0 { fail Refusal.no_knot }
    fail Refusal.not_your_knot
  }

  @tied.remove(key)
}

// The spots at `along` that have a knot, each with its latest one's serial.
pub fn Knots.tops_at(self, along: Along) -> List<(Spot, Serial)> {
  tops = piles.tops<Key, Knot, Pile, Serial>(
    pile => @tied.all().under(along % ribbon.length).before(pile),
    pile_at,
    knot => knot.serial,
  )

  tops.map((((first_along, across), serial)) => {
    spot = Spot { along: first_along, across }
    (if spot.along == along { spot } else { spot.beneath() }, serial)
  })
}

// The spots within `reach` steps that have a knot, from west to east and then north to south.
pub fn Knots.near(self, center: Spot, reach: Steps) -> List<Spot> {
  ribbon.stretch(center.along, reach)
    .flat_map(along => @tops_at(along).map(top => top.0).sorted_by(spot => spot.across))
    .filter(spot => center.distance(spot) <= reach)
}

// What `is_changed_only_by` means, for every row.
pub spec fn Knots.is_work_of(self, id: SnailId, before: Knots) -> Bool {
  @tied.has_same_origin(before.tied) and every key: Key {
    if @tied.row(key) != before.tied.row(key) {
      (if before.tied.row(key) is some(was) { was.maker == id })
        and (if @tied.row(key) is some(knot) { knot.maker == id })
    }
  }
}

// Whether each knot that has been tied, altered or untied since `before` is `id`'s.
pub fn Knots.is_changed_only_by(self, id: SnailId, before: Knots) -> Bool {
  @tied.all_changes(before.tied, (_, was, knot) => {
    (was is none or was?.maker == id) and (knot is none or knot?.maker == id)
  })
}

// What `is_numbered` means, for every row.
pub spec fn Knots.has_serials(self, before: Knots, from: Serials, to: Serials) -> Bool {
  every key: Key {
    if @tied.row(key) != before.tied.row(key) and @tied.row(key) is some(knot) {
      to.is_new(knot.serial, from)
    }
  }
}

// Whether each knot that has been tied since `before` has a serial that was given out meanwhile.
pub fn Knots.is_numbered(self, before: Knots, from: Serials, to: Serials) -> Bool {
  @tied.all_changes(
    before.tied,
    (_, _, row) => row is not some(knot) or to.is_new(knot.serial, from),
  )
}

pub fn Knots.is_unchanged(self, before: Knots) -> Bool {
  @tied.all_changes(before.tied, (_, _, _) => false)
}
