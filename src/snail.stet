// A player's snail, and the moves that she can make.
import ./refusal { Refusal }
import ./ribbon { Direction, Spot, Steps }

pub type Name = Text where 2 <= it.size <= 16 and it.bytes.all(byte => byte is 'a'..='z')

pub data Snail { password_hash: Text, spot: Spot }

pub type Move = crawl(Direction, Steps) | through

// This has no factor in common with the cloth's length, so the nests spread over all of it.
const nest_spacing = 37

// Snails hatch in pairs, on opposite faces of one piece of cloth, so each soon has a neighbor.
pub fn nest(snails_before: Size) -> Spot {
  along = ribbon.around(30 + snails_before / 2 * nest_spacing)
  spot = Spot { along, across: ribbon.middle }
  if snails_before % 2 == 0 { spot } else { spot.beneath() }
}

pub fn Snail.make(edit self, move: Move) {
  match move {
    :crawl(direction, steps) => for _ in 0..steps {
      @spot = @spot.step(direction) else fail Refusal.over_the_edge
    }
    :through => @spot = @spot.beneath()
  }
}
