// Threads and knots are both kept in piles. A row's key is its pile and then its layer there, so a
// pile's rows are together, and the latest is last.
import server/store

// Each pile in a range of rows, from last to first, with what `read` gives for its top row.
// `rows_before` gives the part of the range that's before a pile, or all of it for none.
//
// At a buried row the walk starts again from the next pile, so that a deep pile costs no more than
// a shallow one.
pub fn tops<Key: store.SavedKey, Row: Copy + Owned, Pile: Copy + Equal + Owned, Top: Owned>(
  rows_before: fn(Pile?) -> store.Iter<Key, Row>,
  pile_at: fn(Key) -> Pile,
  read: fn(Row) -> Top,
) -> List<(Pile, Top)> {
  var found = List<(Pile, Top)>()
  loop {
    last = copy found.last()?.0
    var rows = rows_before(last).reversed()
    loop {
      row = rows.next() else return found
      pile = pile_at(row.key())
      if pile == found.last()?.0 { break }
      found.push((pile, row.read(read)))
    }
  }
}
