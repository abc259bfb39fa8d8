// Motifs that two snails have named. One offers a name for her face of a stretch of cloth, and the
// motif is made when a snail on the other face names that side.
import server/store
import ./cloth { Cloth }
import ./picture { Picture }
import ./printable { is_printable }
import ./refusal { Refusal }
import ./ribbon { Along, opposite }
import ./serial { Serial, Serials }
import ./snail { Snails }
import ./snail_id { SnailId }

pub const reach = 7  // A motif runs this far each way from its center, and from edge to edge.
pub const min_stitches = 8
pub const max_motifs_each = 100
pub const max_title_chars = 40

pub type Title = Text where is_printable(it, max_title_chars)

// One snail's name for the stretch of her face around `center`.
pub data Side { maker: SnailId, center: Along, title: Title, serial: Serial = 0 }

// The pictures are from when it was named, so they outlast any unpicking. The first side is the
// offer, and the second side's serial tells when the motif was made.
pub data Motif {
  first: Side,
  second: Side,
  pictures: (Picture, Picture),
  lap: Int,
  signatures: (Text, Text)? = none,
}

// What its makers were called when it was named. Before there was `rename`, that was their ids.
pub fn Motif.names(self) -> (Text, Text) {
  @signatures else (Text(@first.maker), Text(@second.maker))
}

data OfferIndexes { center: store.Index<Along>, serial: store.Index<Int> }

OfferIndexes is store.Indexes<SnailId, Side> {
  fn add_keys(edit self, _maker: SnailId, side: Side) {
    @center.add(side.center)
    @serial.add(side.serial)
  }
}

data MotifIndexes { maker: store.Index<SnailId>, center: store.Index<Along> }

MotifIndexes is store.Indexes<Int, Motif> {
  fn add_keys(edit self, _number: Int, motif: Motif) {
    for side in [motif.first, motif.second] {
      @maker.add(side.maker)
      @center.add(side.center)
    }
  }
}

pub type Motifs {
  // Each snail's latest offer, until it's answered.
  offers: store.Table<SnailId, Side, store.InMemory, OfferIndexes> = store.Table(),
  // These are numbered from 1.
  pub readonly named: store.Table<Int, Motif, store.InMemory, MotifIndexes> = store.Table(),
}

pub Motifs is store.Tables

pub fn Motifs.new() -> Motifs { Motifs {} }

// Only memory.stet needs this. A motif has two sides, so answering an offer adds one.
pub fn Motifs.count_sides(self) -> Int { @offers.size() + 2 * @named.size() }

fn is_worked(side: Side, cloth: Cloth) -> Bool {
  cloth.count_sewn(side.maker, side.center, reach) >= min_stitches
}

fn Motifs.has_room(self, maker: SnailId) -> Bool {
  @named.count_by(it => it.maker, maker) < max_motifs_each
}

fn Motifs.has_offer(self, offer: Side) -> Bool { @offers.get(offer.maker) == offer }

// An offer is open to any other snail, for as long as its maker has enough stitches there and room
// for another motif.
fn Motifs.is_open_to(self, id: SnailId, offer: Side, cloth: Cloth) -> Bool {
  offer.maker != id and is_worked(offer, cloth) and @has_room(offer.maker)
}

// Whether a snail at `along` stands within an offer that's open to her, on its other face. This is
// for claims, and doesn't use `is_open_to`, so as not to share a slip with it.
spec fn Motifs.is_open(self, offer: Side, id: SnailId, along: Along, cloth: Cloth) -> Bool {
  offer.maker != id
    and ribbon.gap(offer.center, opposite(along)) <= reach
    and is_worked(offer, cloth)
    and @has_room(offer.maker)
}

spec fn Motifs.can_answer(self, side: Side, offer: Side, cloth: Cloth) -> Bool {
  @is_open(offer, side.maker, side.center, cloth)
    and @has_room(side.maker)
    and is_worked(Side { ..side, center: opposite(offer.center) }, cloth)
}

// Whether a snail could answer this offer, given enough stitches of her own on its other face.
pub fn Motifs.would_accept(self, offer: Side, id: SnailId, cloth: Cloth) -> Bool {
  claim result == (@is_open(offer, id, opposite(offer.center), cloth) and @has_room(id))

  @has_room(id) and @is_open_to(id, offer, cloth)
}

// The earliest few of the waiting offers that are wanted.
pub fn Motifs.first_offers(self, count: Size, is_wanted: fn(Side) -> Bool) -> List<Side> {
  var found = List<Side>()
  for row in @offers.all_by(it => it.serial) {
    if found.size == count { break }
    if row.read(is_wanted) { found.push(row.value()) }
  }

  found
}

pub fn Motifs.is_waiting(self, offer: Serial) -> Bool {
  @offers.count_by(it => it.serial, offer) > 0
}

// The motifs that answered one of `maker`'s offers after `serial`, with their numbers.
pub fn Motifs.answers_after(self, maker: SnailId, serial: Serial) -> List<(Int, Motif)> {
  @named
    .all_with_key(it => it.maker, maker)
    .to_list()
    .filter(((_, motif)) => { motif.first.maker == maker and motif.second.serial > serial })
}

// The first few of the offers that a snail here could answer, nearest first.
pub fn Motifs.offers_beneath(
  self,
  id: SnailId,
  along: Along,
  count: Size,
  cloth: Cloth,
  snails: Snails,
) -> List<Side> {
  claim every offer in result { @has_offer(offer) and @is_open(offer, id, along, cloth) }
  claim every maker: SnailId {
    if @offers.row(maker) is some(offer) and @is_open(offer, id, along, cloth) {
      result.has(offer) or result.size >= count
    }
  }

  claim every far in 0..result.size {
    every near in 0..far {
      ribbon.gap(result[near].center, opposite(along))
        <= ribbon.gap(result[far].center, opposite(along))
    }
  }

  var found = List<Side>()
  centers = centers_beneath(along)
  for done, center in centers {
    invariant every offer in found { centers[..done].has(offer.center) }
    invariant every maker: SnailId {
      if @offers.row(maker) is some(offer) and @is_open(offer, id, along, cloth) {
        found.has(offer) or found.size >= count or not centers[..done].has(offer.center)
      }
    }

    if found.size >= count { break }
    found.append(@open_offers_at(center, id, count - found.size, cloth, snails))
  }

  found
}

// Where an offer can be that a snail here stands within. The nearest come first, and of two that
// are as near, the western one.
fn centers_beneath(along: Along) -> List<Along> {
  claim every center: Along {
    result.has(center) == (ribbon.gap(center, opposite(along)) <= reach)
  }

  claim every far in 0..result.size {
    every near in 0..far {
      ribbon.gap(result[near], opposite(along)) <= ribbon.gap(result[far], opposite(along))
    }
  }

  ribbon.stretch(opposite(along), reach).sorted_by(center => ribbon.gap(center, opposite(along)))
}

// Of the offers at one place that are open to a snail, the few whose makers' names sort first.
// Every snail may have one there, which is more than a connection has the memory to copy.
fn Motifs.open_offers_at(
  self,
  center: Along,
  id: SnailId,
  count: Size,
  cloth: Cloth,
  snails: Snails,
) -> List<Side> {
  claim every offer in result {
    @has_offer(offer) and offer.center == center and @is_open(offer, id, opposite(center), cloth)
  }

  claim every maker: SnailId {
    if @offers.row(maker) is some(offer) and offer.center == center {
      if @is_open(offer, id, opposite(center), cloth) { result.has(offer) or result.size >= count }
    }
  }

  var first = List<(Text, Side)>()
  for row in @offers.all_with_key(it => it.center, center) {
    invariant every named in first {
      @has_offer(named.1)
        and named.1.center == center
        and @is_open(named.1, id, opposite(center), cloth)
    }

    invariant every maker: SnailId {
      if @offers.row(maker) is some(offer)
          and offer.center == center
          and @is_open(offer, id, opposite(center), cloth) {
        first.any(named => named.1 == offer) or first.size >= count or _rest.rows_left().has(maker)
      }
    }

    name = snail.name_of(snails, row.key())
    place = first.count(other => other.0 < name)
    if place >= count { continue }

    offer = row.value()
    if offer.maker != row.key() { panic("an offer is kept under its maker") }
    if @is_open_to(id, offer, cloth) {
      first.insert(place, (name, offer))
      first.truncate(count)
    }
  }

  first.map(named => named.1)
}

// Names `side`. Returns the new motif's number, or none if this is only an offer so far.
pub fn Motifs.name(edit self, side: Side, cloth: Cloth, snails: Snails, lap: Int) -> Int? {
  // A motif takes two snails on opposite faces, each with enough stitches sewn from her own.
  claim every number: Int {
    if @named.row(number) is some(motif) and (old @named).row(number) is none {
      motif.first.maker != motif.second.maker
        and (motif.first.center - motif.second.center).abs() == ribbon.length
        and cloth.count_sewn(motif.first.maker, motif.first.center, reach) >= min_stitches
        and cloth.count_sewn(motif.second.maker, motif.second.center, reach) >= min_stitches
    }
  }

  // It either answers one offer that was waiting, or becomes her own offer.
  claim if succeeds and result is some(number) {
    number == (old @named).size() + 1
      and (old @named).row(number) is none
      and @named.differs_only_at(old @named, number)
      and @named.row(number) is some(motif)
      and motif.second == Side { ..side, center: motif.second.center }
      and (old self).has_offer(motif.first)
      and @offers.differs_only_at(old @offers, motif.first.maker)
      and @offers.row(motif.first.maker) is none
  }

  claim if succeeds and result is none {
    identical(@named, old @named)
      and @offers.differs_only_at(old @offers, side.maker)
      and @offers.row(side.maker) == side
  }

  // She stands within it, both have room for it, and it keeps a picture of each one's face.
  claim if succeeds and result is some(number) and @named.row(number) is some(motif) {
    (old self).is_open(motif.first, side.maker, side.center, cloth)
      and (old self).has_room(side.maker)
      and motif.pictures == (portrait(motif.first, cloth), portrait(motif.second, cloth))
  }

  // It's signed with the names that its makers have now.
  claim if succeeds and result is some(number) and @named.row(number) is some(motif) {
    snails.row(motif.first.maker)?.name(motif.first.maker) == motif.names().0
      and snails.row(side.maker)?.name(side.maker) == motif.names().1
  }

  // If there's an offer that she can answer, a motif is made, and no such offer is nearer.
  claim every maker: SnailId {
    if (old @offers).row(maker) is some(offer) and (old self).can_answer(side, offer, cloth) {
      succeeds
        and result is some(number)
        and @named.row(number) is some(motif)
        and ribbon.gap(motif.first.center, opposite(side.center))
          <= ribbon.gap(offer.center, opposite(side.center))
    }
  }

  if not @has_room(side.maker) { fail Refusal.too_many_motifs }
  centers = centers_beneath(side.center)
  for done, center in centers {
    invariant every maker: SnailId {
      if @offers.row(maker) is some(offer) and @can_answer(side, offer, cloth) {
        not centers[..done].has(offer.center)
      }
    }

    second = Side { ..side, center: opposite(center) }
    if not is_worked(second, cloth) { continue }
    [first, ..] = @open_offers_at(center, side.maker, 1, cloth, snails) else continue

    number = @named.size() + 1
    pictures = (portrait(first, cloth), portrait(second, cloth))
    signatures = (snail.name_of(snails, first.maker), snail.name_of(snails, second.maker))
    @named.insert(number, Motif { first, second, pictures, lap, signatures })
    @offers.remove(first.maker)
    return number
  }

  if not is_worked(side, cloth) { fail Refusal.too_little_work }
  @offers.put(side.maker, side)
  none
}

fn portrait(side: Side, cloth: Cloth) -> Picture {
  picture.of_thread(cloth, ribbon.around(side.center - reach), 2 * reach + 1)
}

// The numbers of the latest few motifs that take in this place.
pub fn Motifs.numbers_at(self, along: Along, count: Size) -> List<Int> {
  numbers = ribbon.stretch(along, reach).flat_map(center => {
    @named.all_with_key(it => it.center, center).reversed().limit(count).keys()
  })

  numbers.sorted().last_items(count)
}

// The store's rule for a new motif. It doesn't use `is_worked`, so as not to share a slip with it.
pub fn Motif.is_made_by_two(self, cloth: Cloth) -> Bool {
  @first.maker != @second.maker
    and (@first.center - @second.center).abs() == ribbon.length
    and cloth.count_sewn(@first.maker, @first.center, reach) >= min_stitches
    and cloth.count_sewn(@second.maker, @second.center, reach) >= min_stitches
}

// Whether each offer that has changed since `before` is `id`'s, or has become the next motif, and
// each new motif is her answer to an offer that was waiting.
pub fn Motifs.is_changed_only_by(self, id: SnailId, before: Motifs) -> Bool {
  answered = @named.get(before.named.size() + 1)?.first.maker
  @offers.all_changes(before.offers, (maker, _, row) => match row {
    some(offer) => maker == id and offer.maker == id
    none => maker == id or maker == answered
  })
    and @named.all_changes(before.named, (_, _, row) => {
      row is some(motif) and motif.second.maker == id and before.has_offer(motif.first)
    })
}

// Whether each offer and motif since `before` has a serial that was given out meanwhile.
pub fn Motifs.is_numbered(self, before: Motifs, from: Serials, to: Serials) -> Bool {
  @offers.all_changes(
    before.offers,
    (_, _, row) => row is not some(offer) or to.is_new(offer.serial, from),
  )
    and @named.all_changes(
      before.named,
      (_, _, row) => row is not some(motif) or to.is_new(motif.second.serial, from),
    )
}

pub fn Motifs.is_unchanged(self, before: Motifs) -> Bool {
  @offers.all_changes(before.offers, (_, _, _) => false)
    and @named.all_changes(before.named, (_, _, _) => false)
}
