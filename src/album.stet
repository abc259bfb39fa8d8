// How the whole ribbon looked at the end of each of the ancient snail's laps. This grows forever,
// so it's on disk, and a lap that looked just like the one before it has no row.
import server/store
import ./picture { Picture }

pub type Album {
  pages: store.Table<Int, Picture, store.OnDisk> = store.Table(),
  // A copy of just the last page, in memory, so that an unreadable one can't stop the ancient snail
  // from finishing a lap.
  latest: store.Table<Int, Picture> = store.Table(),
}

pub Album is store.Tables

pub fn Album.new() -> Album { Album {} }

// The lap has to be a finished one.
pub fn Album.page(self, lap: Int) -> Picture? {
  @pages.all().through(lap).reversed().limit(1).values().first()
}

pub fn Album.add(edit self, lap: Int, take page: Picture) {
  if @latest.all().values().has(page) { return }
  @latest.clear()
  @latest.put(lap, page)
  @pages.put(lap, page)
}

// Whether the laps up to `laps_done` look as they did in `before`.
pub fn Album.keeps_laps(self, before: Album, laps_done: Int) -> Bool {
  @pages.all_changes(before.pages, (lap, _, _) => lap > laps_done)
}

pub fn Album.is_unchanged(self, before: Album) -> Bool {
  @pages.all_changes(before.pages, (_, _, _) => false)
    and @latest.all_changes(before.latest, (_, _, _) => false)
}
