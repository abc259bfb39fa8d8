// The ribbon's shape. Its half twist joins the two faces into one surface, twice as long as the
// cloth, and a Spot is a place on that surface. Saved data depends on these sizes.
must not panic

pub const length = 240  // of the cloth, which is half a lap
pub const lap = 2 * length
pub const width = 11

pub type Along = Int where 0 <= it < lap     // It grows eastward.
pub type Across = Int where 0 <= it < width  // It grows southward.
pub type Steps = Int where 0 <= it <= lap

pub const middle: Across = width / 2

pub data Spot { along: Along, across: Across }

pub table Direction | east: Int | south: Int {
  n                 | 0         | -1
  ne                | 1         | -1
  e                 | 1         | 0
  se                | 1         | 1
  s                 | 0         | 1
  sw                | -1        | 1
  w                 | -1        | 0
  nw                | -1        | -1
}

// Where any number of steps east of the start comes to.
pub fn around(steps: Int) -> Along { steps.floor_mod(lap) }

// The same place along the cloth, on its other face.
pub fn opposite(along: Along) -> Along { around(along + length) }

// The other face of the same piece of cloth.
pub fn Spot.beneath(self) -> Spot {
  // It's half a lap away, flipped edge for edge.
  claim (result.along - @along).abs() * 2 == lap and result.across + @across == width - 1

  Spot { along: opposite(@along), across: width - 1 - @across }
}

// Returns none at the edge. The ribbon has no ends.
pub fn Spot.step(self, direction: Direction) -> Spot? {
  claim (result is none) == not 0 <= @across + direction.south < width

  across = try Across.of(@across + direction.south)
  Spot { along: around(@along + direction.east), across }
}

// The fewest steps from one to the other, without going through the cloth.
pub fn Spot.distance(self, other: Spot) -> Int {
  max(gap(@along, other.along), (@across - other.across).abs())
}

// The spots that a snail comes onto as she crawls the shorter way along her row, east if they're
// equal, and then north or south.
pub fn Spot.way_to(self, goal: Spot) -> List<Spot> {
  east = if around(goal.along - @along) <= length { 1 } else { -1 }
  var way = List.filled_by(gap(@along, goal.along), i => {
    Spot { along: around(@along + east * (i + 1)), across: @across }
  })

  for across in @across + 1..=goal.across { way.push(Spot { ..goal, across }) }
  for across in reverse goal.across..@across { way.push(Spot { ..goal, across }) }

  way
}

// How far apart two places are along the ribbon, the shorter way around.
pub fn gap(a: Along, b: Along) -> Int { min(around(a - b), around(b - a)) }

// The places within `reach` of `center`, from west to east.
pub fn stretch(center: Along, reach: Steps) -> List<Along> {
  claim every along: Along { result.has(along) == (gap(along, center) <= reach) }

  places = List.filled_by(2 * reach + 1, i => around(center - reach + i))
  prove every along: Along {
    if around(along - center) <= reach { places[reach + around(along - center)] == along }
  }

  prove every along: Along {
    if around(center - along) <= reach { places[reach - around(center - along)] == along }
  }

  places
}

pub fn Spot.label(self) -> Text { "{@along},{@across}" }

// Where a snail is after crawling straight on, one step at a time.
pub spec fn crawled(from: Spot, direction: Direction, steps: Int) -> Spot? {
  if steps <= 0 { return from }
  (try crawled(from, direction, steps - 1)).step(direction)
}

proof fn crawling_keeps_its_row(home: Spot, direction: Direction, steps: Int) {
  require direction is :e | :w, steps >= 0
  claim crawled(home, direction, steps) is some(spot)
    and spot.across == home.across
    and spot.along == (home.along + direction.east * steps).floor_mod(lap)

  if steps > 0 { crawling_keeps_its_row(home, direction, steps - 1) }
}

// Crawling straight on, either way, never meets an end. After half a lap you're on the other face
// of the cloth where you began, and after a whole lap, and no sooner, you're home.
pub proof fn straight_on_leads_home(home: Spot, direction: Direction, steps: Int) {
  require direction is :e | :w, 0 < steps <= lap
  claim crawled(home, direction, steps) is some(spot)
    and (spot == home) == (steps == lap)
    and (spot.beneath().along == home.along) == (steps * 2 == lap)

  crawling_keeps_its_row(home, direction, steps)
}

pub proof fn beneath_twice_is_here(spot: Spot) { claim spot.beneath().beneath() == spot }

expect Spot { along: 10, across: 2 }.beneath() == Spot { along: 250, across: 8 }
expect Spot { along: 479, across: 1 }.step(:ne) == Spot { along: 0, across: 0 }
expect Spot { along: 0, across: 10 }.step(:sw) is none
