// The shape of a stitch, and of its reverse.
must not panic

import ./ribbon { Spot }

pub table Slant | glyph: u8 {
  flat          | '-'
  upright       | '|'
  rising        | '/'
  falling       | '\\'
}

// The same line, flipped edge for edge.
pub table mirror(slant: Slant) -> Slant {
  :flat    => :flat
  :upright => :upright
  :rising  => :falling
  :falling => :rising
}

// How a thread lies, as seen from one face.
pub type Lie =
  | front       // sewn through the cloth from this face
  | back        // sewn through from the other face
  | underneath  // run under this face, where it only makes a pucker
  | loose       // run under the other face, so it lies on top of this one

pub table turn_over(lie: Lie) -> Lie {
  :front      => :back
  :back       => :front
  :underneath => :loose
  :loose      => :underneath
}

pub data Stitch { spot: Spot, slant: Slant, lie: Lie }

// The same piece of thread, as seen from the other face.
pub fn Stitch.reverse(self) -> Stitch {
  claim result.spot == @spot.beneath()
  claim (result.slant is :rising) == (@slant is :falling)
  claim (result.slant is :flat) == (@slant is :flat)

  // What's run underneath lies on top of the other face.
  claim (result.lie is :loose) == (@lie is :underneath)

  Stitch { spot: @spot.beneath(), slant: mirror(@slant), lie: turn_over(@lie) }
}

pub proof fn reversing_twice_changes_nothing(stitch: Stitch) {
  claim stitch.reverse().reverse() == stitch
}
