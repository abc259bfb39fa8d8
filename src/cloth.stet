// The thread on the ribbon. A snail's stitch and its reverse are one row, so they can't disagree,
// and only this module can edit the rows.
import server/store
import ./ancient { Age }
import ./dye { Dye }
import ./piles
import ./refusal { Refusal }
import ./ribbon { Across, Along, Spot, Steps }
import ./serial { Serial, Serials }
import ./snail_id { SnailId }
import ./stitch { Lie, Slant, Stitch }

// How many stitches one snail may have on the ribbon, so that she can't fill it alone.
pub const spool_size = 2_000

pub data Thread { maker: SnailId, dye: Dye, sewn: Age = Age {}, serial: Serial = 0 }

// How a thread lies on the face that it was worked from. Keys are saved, so these can't change.
type LieCode = u8
const sewn_through: LieCode = 0
const run_underneath: LieCode = 1

// The spot that a stitch was worked from, its slant's glyph there, and how it lies.
type Pile = (Along, Across, u8, LieCode)

// A pile and a layer in it. Later thread is on a higher layer, and unpicking may leave gaps.
type Key = (Along, Across, u8, LieCode, Int)

// A maker and a pile, in an order that keeps her stitches together, and within them those that go
// through one column.
type OwnKey = (SnailId, LieCode, Along, Across, u8)

fn own_key(maker: SnailId, pile: Pile) -> OwnKey {
  (along, across, glyph, lie) = pile
  (maker, lie, along, across, glyph)
}

data ThreadIndexes { own: store.Index<OwnKey>, serial: store.Index<Int> }

ThreadIndexes is store.Indexes<Key, Thread> {
  fn add_keys(edit self, key: Key, thread: Thread) {
    @own.add_unique(own_key(thread.maker, pile_at(key)))
    @serial.add(thread.serial)
  }
}

pub type Cloth { threads: store.Table<Key, Thread, store.InMemory, ThreadIndexes> = store.Table() }

// The first version had one thread for each stitch, and no layers.
pub Cloth is store.Tables { threads as store.key_version(2, by: on_first_layer) }

fn on_first_layer(pile: Pile) -> Key? { key_at(pile, 0) }

pub fn Cloth.new() -> Cloth { Cloth {} }

// Only memory.stet needs this.
pub fn Cloth.count_all(self) -> Int { @threads.size() }

fn pile_of(stitch: Stitch) -> Pile {
  worked = if stitch.lie is :front | :underneath { stitch } else { stitch.reverse() }
  (
    worked.spot.along,
    worked.spot.across,
    worked.slant.glyph,
    if worked.lie is :front { sewn_through } else { run_underneath },
  )
}

fn stitch_of(pile: Pile) -> Stitch {
  (along, across, glyph, lie) = pile
  Stitch {
    spot: Spot { along, across },
    slant: Slant.all.first_where(slant => slant.glyph == glyph) else panic("`pile_of` made it"),
    lie: if lie == sewn_through { :front } else { :underneath },
  }
}

// It's one expression, since the proofs about layers don't go through if the pile is taken apart.
fn key_at(pile: Pile, layer: Int) -> Key { (pile.0, pile.1, pile.2, pile.3, layer) }

fn pile_at(key: Key) -> Pile {
  (along, across, glyph, lie, _) = key
  (along, across, glyph, lie)
}

// Where its maker stood.
fn spot_at(key: Key) -> Spot {
  (along, across, _, _, _) = key
  Spot { along, across }
}

pub spec fn Cloth.thread(self, stitch: Stitch, layer: Int) -> Thread? {
  @threads.row(key_at(pile_of(stitch), layer))
}

pub spec fn Cloth.is_sewn_by(self, maker: SnailId, stitch: Stitch) -> Bool {
  any layer: Int { @thread(stitch, layer)?.maker == maker }
}

// The latest few threads of this stitch, from the top down.
pub fn Cloth.top_threads(self, stitch: Stitch, count: Size) -> List<Thread> {
  @threads.all().under(pile_of(stitch)).reversed().limit(count).values()
}

pub fn Cloth.count_threads(self, stitch: Stitch) -> Int { @threads.count_under(pile_of(stitch)) }

pub proof fn stitch_and_reverse_agree(cloth: Cloth, stitch: Stitch, count: Size) {
  claim every layer: Int {
    cloth.thread(stitch, layer) == cloth.thread(stitch.reverse(), layer)
  }

  claim cloth.top_threads(stitch, count) == cloth.top_threads(stitch.reverse(), count)
}

pub fn Cloth.spool_left(self, maker: SnailId) -> Int {
  spool_size - @threads.all_by(it => it.own).under(maker).count()
}

// How many stitches `maker` has sewn through from this face, within `reach` along the ribbon.
pub fn Cloth.count_sewn(self, maker: SnailId, center: Along, reach: Steps) -> Int {
  require reach < ribbon.length  // A longer stretch would overlap itself.

  (west, east) = (ribbon.around(center - reach), ribbon.around(center + reach))
  if west <= east { return @count_between(maker, west, east) }
  @count_between(maker, west, ribbon.lap - 1) + @count_between(maker, 0, east)
}

fn Cloth.count_between(self, maker: SnailId, west: Along, east: Along) -> Int {
  @threads
    .all_by(it => it.own)
    .from((maker, sewn_through, west))
    .through((maker, sewn_through, east))
    .count()
}

// Each of `maker`'s stitches, as she saw it when she sewed it.
pub fn Cloth.stitches_of(self, maker: SnailId) -> List<(Stitch, Serial)> {
  @threads.all_by(it => it.own).under(maker).map(row => {
    (stitch_of(pile_at(row.key())), row.read(thread => thread.serial))
  })
}

// Visits the threads that were sewn after `serial` in that order, until `visit` returns false. The
// spot is where its maker stood.
pub fn Cloth.scan_after(self, serial: Serial, visit: fn(Spot, Thread) -> Bool) {
  for row in @threads.all_by(it => it.serial).after(serial) {
    if not row.read(thread => visit(spot_at(row.key()), thread)) { return }
  }
}

// Makes a stitch and its reverse, over any that others have there. If the maker already has it,
// hers stays as it is.
pub fn Cloth.sew(edit self, stitch: Stitch, take thread: Thread) {
  claim fails
    == (not (old self).is_sewn_by(old thread.maker, stitch)
      and (old self).spool_left(old thread.maker) <= 0)
  claim if succeeds { @is_sewn_by(old thread.maker, stitch) }
  claim if fails or (old self).is_sewn_by(old thread.maker, stitch) { identical(self, old self) }
  claim @is_work_of(old thread.maker, old self, old thread.sewn)

  // All that's new is this thread, on this stitch.
  claim every other: Stitch, layer: Int {
    if (old self).thread(other, layer) is none and @thread(other, layer) is some(added) {
      added == old thread and (other == stitch or other == stitch.reverse())
    }
  }

  // No stitch is ever sewn away.
  claim every other: Stitch, layer: Int {
    if (old self).thread(other, layer) is some(was) { @thread(other, layer) == was }
  }

  pile = pile_of(stitch)
  if @has_own(thread.maker, pile) { return }
  if @spool_left(thread.maker) <= 0 { fail Refusal.spool_empty }
  top = @threads.all().under(pile).reversed().limit(1).keys().first()
  layer = if top is some((_, _, _, _, top_layer)) { top_layer + 1 } else { 0 }
  @threads.insert(key_at(pile, layer), thread)
}

fn Cloth.has_own(self, maker: SnailId, pile: Pile) -> Bool {
  @threads.find(it => it.own, own_key(maker, pile)) is not none
}

// Takes out the stitches that `maker` has within `reach` steps of a spot, from either face.
pub fn Cloth.unpick(edit self, maker: SnailId, spot: Spot, reach: Steps) {
  claim every now: Age { @is_work_of(maker, old self, now) }

  // Nobody else's are touched.
  claim every stitch: Stitch, layer: Int {
    if (old self).thread(stitch, layer) is some(was) and was.maker != maker {
      @thread(stitch, layer) == was
    }
  }

  // Hers go if they're within reach on either face, and stay if they aren't.
  claim every stitch: Stitch, layer: Int {
    if (old self).thread(stitch, layer) is some(was) and was.maker == maker {
      if spot.distance(stitch.spot) <= reach or spot.distance(stitch.spot.beneath()) <= reach {
        @thread(stitch, layer) is none
      } else {
        @thread(stitch, layer) == was
      }
    }
  }

  for key in @threads.all_by(it => it.own).under(maker).keys() {
    worked_from = spot_at(key)
    if min(spot.distance(worked_from), spot.distance(worked_from.beneath())) <= reach {
      @threads.remove(key)
    }
  }
}

// Dyes the old thread where the ancient snail is, from edge to edge and right through the cloth.
pub fn Cloth.redye(edit self, now: Age) {
  // She makes no stitch and takes none away, and each stays its maker's, on its own layer.
  claim every stitch: Stitch, layer: Int {
    @thread(stitch, layer)?.maker == (old self).thread(stitch, layer)?.maker
  }

  // Old thread that she's on gets the season's color, buried or not, and any other is left alone.
  claim every stitch: Stitch, layer: Int {
    if (old self).thread(stitch, layer) is some(was) {
      if (stitch.spot.along - now.steps) % ribbon.length == 0
          and was.sewn.steps + ribbon.lap <= now.steps {
        @thread(stitch, layer) == Thread { ..was, dye: now.season().dye }
      } else {
        @thread(stitch, layer) == was
      }
    }
  }

  @redye_column(now.spot().along, now)
  @redye_column(now.spot().beneath().along, now)
}

fn Cloth.redye_column(edit self, along: Along, now: Age) {
  claim every key: Key {
    match (old @threads).row(key) {
      none => @threads.row(key) is none
      some(was) => @threads.row(key)
        == if spot_at(key).along == along { was.redyed(now) } else { was }
    }
  }

  keys = @threads.all().under(along).keys()
  for done, key in keys {
    invariant every other: Key {
      match (old @threads).row(other) {
        none => @threads.row(other) is none
        some(was) => @threads.row(other)
          == if keys[..done].has(other) { was.redyed(now) } else { was }
      }
    }

    thread = @threads.get(key) else panic("the walk found it")
    if thread.redyed(now) != thread { @threads.put(key, thread.redyed(now)) }
  }
}

fn Thread.redyed(self, now: Age) -> Thread {
  if now.finds_old(@sewn) { Thread { ..self, dye: now.season().dye } } else { self }
}

// Every stitch at a spot and its top thread, with those that were sewn from this face first.
pub fn Cloth.stitches_at(self, spot: Spot) -> List<(Stitch, Thread)> {
  var found = List<(Stitch, Thread)>()
  tops = @tops_worked_from(spot) + @tops_worked_from(spot.beneath())
  for lie in Lie.all {
    for slant in Slant.all {
      stitch = Stitch { spot, slant, lie }
      pile = pile_of(stitch)
      if tops.first_where(top => top.0 == pile) is some(top) { found.push((stitch, top.1)) }
    }
  }

  found
}

// The top thread of each pile that was worked from this spot.
fn Cloth.tops_worked_from(self, spot: Spot) -> List<(Pile, Thread)> {
  piles.tops<Key, Thread, Pile, Thread>(
    pile => @threads.all().under((spot.along, spot.across)).before(pile),
    pile_at,
    thread => copy thread,
  )
}

// What `is_changed_only_by` means, for every row. It's in this form that a proof follows it
// through a line of moves.
pub spec fn Cloth.is_work_of(self, id: SnailId, before: Cloth, now: Age) -> Bool {
  @threads.has_same_origin(before.threads) and every key: Key {
    if @threads.row(key) != before.threads.row(key) {
      (if before.threads.row(key) is some(was) { was.maker == id })
        and (if @threads.row(key) is some(thread) { thread.maker == id and thread.sewn == now })
    }
  }
}

// Whether each stitch that has been sewn, altered or unpicked since `before` is `id`'s, and each
// that she has sewn is dated `now`.
pub fn Cloth.is_changed_only_by(self, id: SnailId, before: Cloth, now: Age) -> Bool {
  @threads.all_changes(before.threads, (_, was, thread) => {
    (was is none or was?.maker == id)
      and (thread is none or (thread?.maker == id and thread?.sewn == now))
  })
}

// What `is_numbered` means, for every row.
pub spec fn Cloth.has_serials(self, before: Cloth, from: Serials, to: Serials) -> Bool {
  every key: Key {
    if @threads.row(key) != before.threads.row(key) and @threads.row(key) is some(thread) {
      to.is_new(thread.serial, from)
    }
  }
}

// Whether each stitch that has been sewn since `before` has a serial that was given out meanwhile.
pub fn Cloth.is_numbered(self, before: Cloth, from: Serials, to: Serials) -> Bool {
  @threads.all_changes(
    before.threads,
    (_, _, row) => row is not some(thread) or to.is_new(thread.serial, from),
  )
}

// Whether all that has changed since `before` is the color of thread that's a lap old by `now`.
pub fn Cloth.is_only_redyed(self, before: Cloth, now: Age) -> Bool {
  @threads.all_changes(before.threads, (_, old_row, new_row) => {
    old_row is some(was)
      and new_row is some(thread)
      and thread == Thread { ..was, dye: thread.dye }
      and was.sewn.steps + ribbon.lap <= now.steps
  })
}
