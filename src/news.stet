// What others have made of a snail's work. It's looked up on the ribbon when she asks, so sewing
// costs the same however many would hear of it, and whatever has been unpicked is never found.
import server/store
import ./bulletin { Bulletin }
import ./serial { Serial }
import ./work
import ./world { World }

pub const max_lines = 10

// How far a snail has got with her news.
pub data Bookmark {
  // Nothing up to here is news any more. What wasn't by her work when she asked never will be,
  // since only work that's older than it counts.
  heard: Serial = 0,
}

pub type Bookmarks { marks: store.Table<Text, Bookmark> = store.Table() }

pub Bookmarks is store.Tables

pub fn Bookmarks.new() -> Bookmarks { Bookmarks {} }

pub fn Bookmarks.of(self, name: Str) -> Bookmark { @marks.get(name) else Bookmark {} }

pub fn Bookmarks.put(edit self, name: Str, take mark: Bookmark) { @marks.put(name, mark) }

pub fn Bookmarks.is_changed_only_by(self, name: Str, before: Bookmarks) -> Bool {
  @marks.all_changes(before.marks, (changed, _, _) => changed == name)
}

pub fn Bookmarks.is_unchanged(self, before: Bookmarks) -> Bool {
  @marks.all_changes(before.marks, (_, _, _) => false)
}

// Her next reply, if she has news, and where her bookmark belongs once she has heard it.
pub fn next_reply(world: World, name: Str) -> (Text?, Bookmark) {
  mark = world.bookmarks.of(name)
  found = gather(world, name, mark, max_lines)
  heard = if found.stopped_at is some(next) { next - 1 } else { world.serials.latest }
  (found.text(), Bookmark { heard })
}

fn gather(world: World, name: Str, mark: Bookmark, room: Size) -> Bulletin {
  hers = work.of(name, world.cloth, world.knots)
  var found = Bulletin(room)
  began = hers.began else return found
  world.cloth.scan_after(max(mark.heard, began), (spot, thread) => {
    if hers.is_by(spot, thread.serial) and thread.maker != name {
      found.add_stitch(thread.serial, thread.maker, spot)
    }

    found.stopped_at is none
  })

  found
}
