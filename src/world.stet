// Everything that's saved.
part saving

import system
import server/rules
import server/saved_state
import server/store
import ./album { Album }
import ./ancient { Age }
import ./cloth { Cloth }
import ./knots { Knots }
import ./memory
import ./motifs { Motifs, Side, Title }
import ./news { Bookmarks, Reading }
import ./picture { Picture }
import ./refusal { Refusal }
import ./ribbon { Along, Spot }
import ./serial { Serials }
import ./snail { Move, Name, Snail, Snails }
import ./snail_id { SnailId }
import ./stitch { Stitch }

const max_snails = 100_000

pub type World {
  snails: Snails = store.Table(max_rows: max_snails),
  pub readonly cloth: Cloth = Cloth.new(),
  pub readonly knots: Knots = Knots.new(),
  pub readonly age: Age = Age {},
  pub readonly motifs: Motifs = Motifs.new(),
  album: Album = Album.new(),
  pub readonly serials: Serials = Serials.new(),
  pub readonly bookmarks: Bookmarks = Bookmarks.new(),
}

pub World is store.Tables

pub const database = saved_state.Database<World>.new()

// One step of the ancient snail's redyes all that's piled on a column, which has no bound but the
// number of snails. If the store refused it for its size, she could never get past.
pub const store_options = saved_state.Options { max_change_bytes: system.no_limit }

pub fn World.new() -> World { World {} }

pub fn World.password_hash(self, id: SnailId) -> Text? { @snails.get(id)?.hash() }

// Who has this name now.
pub fn World.id_of(self, name: Str) -> SnailId? {
  claim every id: SnailId { (result == id) == @is_called(id, name) }

  @snails.find(it => it.name, name)?.0
}

spec fn World.is_called(self, id: SnailId, name: Str) -> Bool {
  @snails.row(id) is some(one) and one.name(id) == name
}

spec fn World.has_no_namesakes(self) -> Bool {
  every id: SnailId, other: SnailId {
    if id != other and @snails.row(id) is some(one) { not @is_called(other, one.name(id)) }
  }
}

pub proof fn new_world_has_no_namesakes() { claim World.new().has_no_namesakes() }

pub fn World.name_of(self, id: SnailId) -> Text { snail.name_of(@snails, id) }

// The id of the next snail, if she hatches under this name. It's spelled as her name is, like those
// on older ribbons, unless an earlier snail has that id. Then it's a number, which no name is.
fn World.next_id(self, name: Name) -> SnailId {
  if @snails.has(SnailId(name)) { SnailId("{@snails.size()}") } else { SnailId(name) }
}

pub fn World.hatch(edit self, name: Name, password_hash: Str) {
  claim succeeds == ((old self).id_of(name) is none and (old @snails).size() < max_snails)
  claim identical(self, World { ..old self, snails: @snails })
  claim if succeeds {
    (old @snails).row((old self).next_id(name)) is none
      and @snails.differs_only_at(old @snails, (old self).next_id(name))
      and @snails.row((old self).next_id(name))?.hash() == password_hash
      and @is_called((old self).next_id(name), name)
  }

  if @id_of(name) is not none { fail Refusal.name_taken }
  if @snails.size() >= max_snails { fail Refusal.too_many_snails }
  @snails.insert(@next_id(name), snail.hatchling(name, password_hash, @snails.size()))
}

pub fn World.rename(edit self, id: SnailId, name: Name) {
  // It's refused just if another snail has the name. That changes nothing, and nor does her own.
  claim fails == any other: SnailId { other != id and (old self).is_called(other, name) }
  claim if fails or (old self).is_called(id, name) { identical(self, old self) }

  // Otherwise it's hers, and nobody else's.
  claim if succeeds {
    every other: SnailId { @is_called(other, name) == (other == id) }
  }

  // Nothing else changes, about her or anything else.
  claim identical(self, World { ..old self, snails: @snails })
  claim @snails.differs_only_at(old @snails, id)
  claim if (old @snails).row(id) is some(was) {
    @snails.row(id) is some(now)
      and (now.hash(), now.spot, now.dye, now.trail, now.lens)
        == (was.hash(), was.spot, was.dye, was.trail, was.lens)
  }

  match @id_of(name) {
    none => @snails.put(id, @snail(id).renamed(name))
    some(holder) => if holder != id { fail Refusal.name_taken }
  }
}

pub fn World.snail(self, id: SnailId) -> Snail {
  @snails.get(id) else panic("a snail who has signed in is never removed")
}

pub fn World.spot_of(self, id: SnailId) -> Spot {
  @snails.read(id, one => one.spot) else panic("a snail who has signed in is never removed")
}

// Where a line of moves pulled at the cloth, and the first spot that it had no thread for.
pub data Outcome { path: Set<Spot>, ran_out: Spot? }

// If this fails, the change that it's in is discarded, so a line is done whole or not at all.
pub fn World.play(edit self, id: SnailId, moves: [Move]) -> Outcome {
  // Whatever a snail does, every other snail's stitches and knots stay just as they were.
  claim every stitch: Stitch, layer: Int {
    if (old @cloth).thread(stitch, layer) is some(was) and was.maker != id {
      @cloth.thread(stitch, layer) == was
    }
  }

  claim every spot: Spot, layer: Int {
    if (old @knots).knot(spot, layer) is some(was) and was.maker != id {
      @knots.knot(spot, layer) == was
    }
  }

  claim @cloth.is_work_of(id, old @cloth, @age) and @knots.is_work_of(id, old @knots)
  claim if succeeds { @snails.differs_only_at(old @snails, id) }
  claim @serials.latest >= old @serials.latest
    and @cloth.has_serials(old @cloth, old @serials, @serials)
    and @knots.has_serials(old @knots, old @serials, @serials)

  // No move changes her name.
  claim if (old @snails).row(id) is some(was) { @is_called(id, was.name(id)) }

  // She's saved where her moves lead, one step at a time.
  claim if succeeds and (old @snails).row(id) is some(was) {
    @snails.row(id) is some(now) and snail.moved_by_all(was.spot, moves) == now.spot
  }

  // She pulls at the cloth wherever one of her moves begins or ends.
  claim if succeeds and (old @snails).row(id) is some(was) {
    every done in 0..=moves.size {
      snail.moved_by_all(was.spot, moves[..done]) is some(spot) and result.path.has(spot)
    }
  }

  // So one crawl straight on has her on the other face after half a lap, and home after a whole.
  claim if succeeds and moves is [:crawl(:e | :w, steps)] and steps > 0 {
    (old @snails).row(id) is some(was)
      and @snails.row(id) is some(now)
      and (now.spot == was.spot) == (steps == ribbon.lap)
      and (now.spot.beneath().along == was.spot.along) == (steps * 2 == ribbon.lap)
  }

  // Whatever is left on her spool, a line that only crawls straight on is never refused.
  claim if moves.all(move => move is :crawl(:e | :w, _)) { succeeds }

  // A line that only goes changes no stitch, knot, offer or motif.
  claim if moves.all(move => move is :go(_, _)) {
    succeeds and identical(self, World { ..old self, snails: @snails })
  }

  var player = @snail(id)
  var path = Set.of([player.spot])
  var ran_out: Spot? = none
  spec home = player.spot
  for done, move in moves {
    invariant snail.moved_by_all(home, moves[..done]) == player.spot
    invariant every earlier in 0..=done {
      snail.moved_by_all(home, moves[..earlier]) is some(spot) and path.has(spot)
    }

    track = player.make(id, move, @age, edit @cloth, edit @knots, edit @serials)
    path.extend(track.spots)
    path.add(player.spot)
    ran_out = ran_out else track.ran_out
  }

  proof if moves is [:crawl(direction, steps)] and direction is :e | :w and steps > 0 {
    ribbon.straight_on_leads_home(home, direction, steps)
  }

  @snails.put(id, player)
  Outcome { path, ran_out }
}

// Returns the new motif's number, or none if the other face has yet to be named.
pub fn World.name_motif(edit self, id: SnailId, title: Title) -> Int? {
  side = Side { maker: id, center: @spot_of(id).along, title, serial: @serials.next() }
  @motifs.name(side, @cloth, @snails, @age.lap())
}

// The first few of the offers that she could answer where she stands, nearest first.
pub fn World.offers_beneath(self, id: SnailId, count: Size) -> List<Side> {
  @motifs.offers_beneath(id, @spot_of(id).along, count, @cloth, @snails)
}

// Returns false if the reading is out of date, and mustn't be sent.
pub fn World.mark_heard(edit self, id: SnailId, reading: Reading) -> Bool {
  // It changes no stitch, knot, offer or motif, and nobody else's bookmark.
  claim identical(self, World { ..old self, bookmarks: @bookmarks })
  claim @bookmarks.differs_only_at(old @bookmarks, id)

  // A reading is heard just if her bookmark is still where it began, and then it's where it ended.
  claim result == ((old @bookmarks).of(id) == reading.from)
  claim @bookmarks.of(id) == if result { reading.to } else { (old @bookmarks).of(id) }

  @bookmarks.move_on(id, reading)
}

// The ancient snail takes one step.
pub fn World.advance(edit self) {
  claim @age.steps == old @age.steps + 1

  // No old thread that she reaches is missed.
  claim every stitch: Stitch, layer: Int {
    if (old @cloth).thread(stitch, layer) is some(was)
        and (stitch.spot.along - @age.steps) % ribbon.length == 0
        and was.sewn.steps + ribbon.lap <= @age.steps {
      @cloth.thread(stitch, layer)?.dye == @age.season().dye
    }
  }

  @age = @age.next()
  if @age.spot().along == 0 { @album.add(@age.laps_done(), @whole_ribbon()) }
  @cloth.redye(@age)
}

pub fn World.picture(self, start: Along, columns: Size) -> Picture {
  picture.of(@cloth, @knots, start, columns)
}

pub fn World.whole_ribbon(self) -> Picture { @picture(0, ribbon.lap) }

// The whole ribbon as it was when the ancient snail finished this lap.
pub fn World.on_lap(self, lap: Int) -> Picture {
  if not 1 <= lap <= @age.laps_done() { fail Refusal.no_such_lap(@age.laps_done()) }
  @album.page(lap) else panic("the first lap always has a page")
}
