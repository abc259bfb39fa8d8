// The thread on the ribbon. A stitch and its reverse are one row, so they can't disagree, and only
// this module can edit the rows.
import server/store
import ./ancient { Age }
import ./dye { Dye }
import ./refusal { Refusal }
import ./ribbon { Across, Along, Spot, Steps }
import ./stitch { Lie, Slant, Stitch }

// How many stitches one snail may have on the ribbon, so that she can't fill it alone.
pub const spool_size = 2_000

pub data Thread { maker: Text, dye: Dye, sewn: Age = Age {} }

// The spot that a stitch was worked from, its slant's glyph there, and 1 if it runs underneath.
type Key = (Along, Across, u8, u8)

data ThreadIndexes { maker: store.Index<Text> }

ThreadIndexes is store.Indexes<Key, Thread> {
  fn add_keys(edit self, _key: Key, thread: Thread) { @maker.add(thread.maker) }
}

pub type Cloth { threads: store.Table<Key, Thread, store.InMemory, ThreadIndexes> = store.Table() }

pub Cloth is store.Tables

pub fn Cloth.new() -> Cloth { Cloth {} }

fn key_of(stitch: Stitch) -> Key {
  worked = if stitch.lie is :front | :underneath { stitch } else { stitch.reverse() }
  (
    worked.spot.along,
    worked.spot.across,
    worked.slant.glyph,
    if worked.lie is :front { 0 } else { 1 },
  )
}

// Returns the thread of this stitch, if anyone has made it.
pub fn Cloth.thread(self, stitch: Stitch) -> Thread? { @threads.get(key_of(stitch)) }

pub spec fn Cloth.is_sewn_by(self, maker: Str, stitch: Stitch) -> Bool {
  @thread(stitch)?.maker == maker
}

pub proof fn stitch_and_reverse_agree(cloth: Cloth, stitch: Stitch) {
  claim cloth.thread(stitch) == cloth.thread(stitch.reverse())
}

pub fn Cloth.spool_left(self, maker: Str) -> Int {
  spool_size - @threads.count_by(it => it.maker, maker)
}

// How many stitches `maker` has sewn through from this face, within `reach` along the ribbon.
pub fn Cloth.count_sewn(self, maker: Str, center: Along, reach: Steps) -> Int {
  keys = @threads.all_with_key(it => it.maker, maker).keys()
  keys.count(((along, _, _, underneath)) => underneath == 0 and ribbon.gap(along, center) <= reach)
}

// Makes a stitch and its reverse. If they're already there, they stay whose they were.
pub fn Cloth.sew(edit self, stitch: Stitch, take thread: Thread) {
  claim fails
    == ((old self).thread(stitch) is none and (old self).spool_left(old thread.maker) <= 0)
  claim if succeeds {
    @thread(stitch) == ((old self).thread(stitch) else old thread)
  }

  claim every other: Stitch {
    other == stitch or other == stitch.reverse() or @thread(other) == (old self).thread(other)
  }

  // No stitch is ever sewn away.
  claim every other: Stitch {
    if (old self).thread(other) is some(was) { @thread(other) == was }
  }

  key = key_of(stitch)
  if @threads.has(key) { return }
  if @spool_left(thread.maker) <= 0 { fail Refusal.spool_empty }
  @threads.insert(key, thread)
}

// Takes out the stitches that `maker` has within `reach` steps of a spot, from either face.
pub fn Cloth.unpick(edit self, maker: Str, spot: Spot, reach: Steps) {
  // Nobody else's are touched.
  claim every stitch: Stitch {
    if (old self).thread(stitch) is some(was) and was.maker != maker { @thread(stitch) == was }
  }

  // Hers go if they're within reach on either face, and stay if they aren't.
  claim every stitch: Stitch {
    if (old self).thread(stitch) is some(was) and was.maker == maker {
      if spot.distance(stitch.spot) <= reach or spot.distance(stitch.spot.beneath()) <= reach {
        @thread(stitch) is none
      } else {
        @thread(stitch) == was
      }
    }
  }

  for key in @threads.all_with_key(it => it.maker, maker).keys() {
    worked_from = Spot { along: key.0, across: key.1 }
    if min(spot.distance(worked_from), spot.distance(worked_from.beneath())) <= reach {
      @threads.remove(key)
    }
  }
}

// Dyes the old thread where the ancient snail is, from edge to edge and right through the cloth.
pub fn Cloth.redye(edit self, now: Age) {
  // She makes no stitch and takes none away, and each stays its maker's.
  claim every stitch: Stitch { @thread(stitch)?.maker == (old self).thread(stitch)?.maker }

  // Old thread that she's on gets the season's color, and any other is left alone.
  claim every stitch: Stitch {
    if (old self).thread(stitch) is some(was) {
      if (stitch.spot.along - now.steps) % ribbon.length == 0
          and was.sewn.steps + ribbon.lap <= now.steps {
        @thread(stitch) == Thread { ..was, dye: now.season().dye }
      } else {
        @thread(stitch) == was
      }
    }
  }

  @redye_column(now.spot().along, now)
  @redye_column(now.spot().beneath().along, now)
}

fn Cloth.redye_column(edit self, along: Along, now: Age) {
  claim every key: Key {
    match (old @threads).row(key) {
      none => @threads.row(key) is none
      some(was) => @threads.row(key) == if key.0 == along { was.redyed(now) } else { was }
    }
  }

  keys = @threads.all().under(along).keys()
  for done, key in keys {
    invariant every other: Key {
      match (old @threads).row(other) {
        none => @threads.row(other) is none
        some(was) => @threads.row(other)
          == if keys[..done].has(other) { was.redyed(now) } else { was }
      }
    }

    thread = @threads.get(key) else panic("the walk found it")
    if thread.redyed(now) != thread { @threads.put(key, thread.redyed(now)) }
  }
}

fn Thread.redyed(self, now: Age) -> Thread {
  if now.finds_old(@sewn) { Thread { ..self, dye: now.season().dye } } else { self }
}

// Every stitch at a spot, with those that were sewn from this face first.
pub fn Cloth.stitches_at(self, spot: Spot) -> List<(Stitch, Thread)> {
  var found = List<(Stitch, Thread)>()
  for lie in Lie.all {
    for slant in Slant.all {
      stitch = Stitch { spot, slant, lie }
      if @thread(stitch) is some(thread) { found.push((stitch, thread)) }
    }
  }

  found
}

// What `is_changed_only_by` means, for every row. It's in this form that a proof follows it
// through a line of moves.
pub spec fn Cloth.is_work_of(self, name: Str, before: Cloth, now: Age) -> Bool {
  @threads.has_same_origin(before.threads) and every key: Key {
    if @threads.row(key) != before.threads.row(key) {
      (if before.threads.row(key) is some(was) { was.maker == name })
        and (if @threads.row(key) is some(thread) { thread.maker == name and thread.sewn == now })
    }
  }
}

// Whether each stitch that has been sewn, altered or unpicked since `before` is `name`'s, and each
// that she has sewn is dated `now`.
pub fn Cloth.is_changed_only_by(self, name: Str, before: Cloth, now: Age) -> Bool {
  @threads.all_changes(before.threads, (_, was, thread) => {
    (was is none or was?.maker == name)
      and (thread is none or (thread?.maker == name and thread?.sewn == now))
  })
}

// Whether all that has changed since `before` is the color of thread that's a lap old by `now`.
pub fn Cloth.is_only_redyed(self, before: Cloth, now: Age) -> Bool {
  @threads.all_changes(before.threads, (_, old_row, new_row) => {
    old_row is some(was)
      and new_row is some(thread)
      and thread == Thread { ..was, dye: thread.dye }
      and was.sewn.steps + ribbon.lap <= now.steps
  })
}
