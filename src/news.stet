// What others have made of a snail's work. It's looked up on the ribbon when she asks, so sewing
// costs the same however many would hear of it, and whatever has been unpicked is never found.
import server/store
import ./bulletin { Bulletin, Line }
import ./serial { Serial }
import ./snail_id { SnailId }
import ./work { Work }
import ./world { World }

const max_lines = 10

// How far a snail has got with her news.
pub data Bookmark {
  // No stitch, knot or motif up to here is news any more. What wasn't by her work when she asked
  // never will be, since only work that's older than it counts.
  heard: Serial = 0,
  // An offer can become news long after it was made, if its maker unpicks too much and then sews it
  // again. So these are remembered one by one.
  heard_offers: Set<Serial> = Set(),
  // Her latest reply that had news.
  last_reply: Text? = none,
}

pub type Bookmarks { marks: store.Table<SnailId, Bookmark> = store.Table() }

pub Bookmarks is store.Tables

pub fn Bookmarks.new() -> Bookmarks { Bookmarks {} }

pub fn Bookmarks.of(self, id: SnailId) -> Bookmark { @marks.get(id) else Bookmark {} }

// A snail's next reply, if she has news, and how hearing it moves her bookmark.
pub type Reading {
  pub readonly reply: Text?,
  pub readonly from: Bookmark,
  pub readonly to: Bookmark,
}

// Returns false if her bookmark has moved since the reading was made, which may then be a repeat.
pub fn Bookmarks.move_on(edit self, id: SnailId, reading: Reading) -> Bool {
  if @of(id) != reading.from { return false }
  @marks.put(id, reading.to)
  true
}

pub spec fn Bookmarks.differs_only_at(self, before: Bookmarks, id: SnailId) -> Bool {
  @marks.has_same_origin(before.marks) and @marks.differs_only_at(before.marks, id)
}

pub fn Bookmarks.is_changed_only_by(self, id: SnailId, before: Bookmarks) -> Bool {
  @marks.all_changes(before.marks, (changed, _, _) => changed == id)
}

pub fn Bookmarks.is_unchanged(self, before: Bookmarks) -> Bool {
  @marks.all_changes(before.marks, (_, _, _) => false)
}

pub fn read_next(world: World, id: SnailId) -> Reading {
  claim result.from == world.bookmarks.of(id)

  // What `news again` repeats is her latest reply that had news.
  claim result.to.last_reply
    == if result.reply is none { result.from.last_reply } else { result.reply }

  from = world.bookmarks.of(id)
  var mark = copy from
  found = gather(world, id, mark, max_lines)

  // It stays where it is if the reply stopped at an offer that's behind it.
  mark.heard = match found.stopped_at {
    some(next) => max(mark.heard, next - 1)
    none => world.serials.latest
  }

  mark.heard_offers.retain(serial => world.motifs.is_waiting(serial))
  for line in found.lines {
    if line is :offer(side) { mark.heard_offers.add(side.serial) }
  }

  reply = found.text(world)
  mark.last_reply = reply else mark.last_reply
  Reading { reply, from, to: mark }
}

// It looks with no room for a line, so that it stops at the first piece.
pub fn has_any(world: World, id: SnailId) -> Bool {
  gather(world, id, world.bookmarks.of(id), 0).stopped_at is not none
}

// There may be any number of stitches, so they're walked in order, and only until the reply is
// full.
fn gather(world: World, id: SnailId, mark: Bookmark, room: Size) -> Bulletin {
  hers = work.of(id, world.cloth, world.knots)
  var found = Bulletin(room)
  var others = all_but_stitches(world, id, hers, mark, room).sorted_by(other => -other.0)
  if hers.began is some(began) {
    world.cloth.scan_after(max(mark.heard, began), (spot, thread) => {
      if not hers.is_by(spot, thread.serial) or thread.maker == id { return true }
      add_earlier(edit found, edit others, thread.serial)
      found.add_stitch(thread.serial, thread.maker, spot)
      found.stopped_at is none
    })
  }

  add_earlier(edit found, edit others, world.serials.latest + 1)
  found
}

// `others` has the earliest last.
fn add_earlier(edit found: Bulletin, edit others: List<(Serial, Line)>, before: Int) {
  while others.last() is some(next) and next.0 < before {
    found.add_line(next.0, next.1)
    _ = others.pop()
  }
}

fn all_but_stitches(
  world: World,
  id: SnailId,
  hers: Work,
  mark: Bookmark,
  room: Size,
) -> List<(Serial, Line)> {
  // One more than fits is enough to stop the reply.
  offers = world.motifs.first_offers(room + 1, offer => {
    hers.is_enough_for(offer)
      and not mark.heard_offers.has(offer.serial)
      and world.motifs.would_accept(offer, id, world.cloth)
  })

  var found = List<(Serial, Line)>()
  for offer in offers { found.push((offer.serial, :offer(offer))) }

  if hers.began is some(began) {
    knots = world.knots.first_after(max(mark.heard, began), room + 1, (spot, knot) => {
      knot.maker != id and hers.is_by(spot, knot.serial)
    })

    for (spot, knot) in knots { found.push((knot.serial, :knot(spot, knot))) }
  }

  for (number, motif) in world.motifs.answers_after(id, mark.heard) {
    found.push((motif.second.serial, :motif(number, motif)))
  }

  found
}
