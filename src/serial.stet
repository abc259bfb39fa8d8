// Each stitch, knot, offer and motif gets the next serial number, so that they can be put in the
// order that they happened. Whatever was saved before there were serials has 0.
import server/store

pub type Serial = Size

// Some numbers go unused, as when a snail sews a stitch that she already has.
pub type Serials { pub readonly latest: Serial = 0 }

pub Serials is store.Row

pub fn Serials.new() -> Serials { Serials {} }

// Whether this number has been given out since `before`.
pub fn Serials.is_new(self, serial: Serial, before: Serials) -> Bool {
  before.latest < serial <= @latest
}

pub fn Serials.next(edit self) -> Serial {
  @latest += 1
  @latest
}
