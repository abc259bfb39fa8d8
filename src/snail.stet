// A player's snail, and the moves that she can make.
import server/store
import ./ancient { Age }
import ./cloth { Cloth, Thread }
import ./dye { Dye }
import ./knots { Knot, Knots, max_knots_each, Note }
import ./picture { Lens }
import ./refusal { Refusal }
import ./ribbon { Across, Along, Direction, Spot, Steps }
import ./serial { Serials }
import ./snail_id { SnailId }
import ./stitch { Lie, Slant, Stitch }

pub type Name = Text where 2 <= it.size <= 16 and it.bytes.all(byte => byte is 'a'..='z')

// What a snail's thread does as she crawls.
pub type Trail = on_top | underneath | snipped

// The hash is private, so that code which is handed a snail to describe can't put it in a reply.
pub type Snail {
  password_hash: Text,
  // One who hatched before there was `rename` has none until she renames, and is called by her id.
  chosen_name: Name? = none,
  pub spot: Spot,
  pub dye: Dye,
  pub trail: Trail = :on_top,
  pub lens: Lens = :plain,
}

pub Snail is store.Row

pub fn Snail.name(self, id: SnailId) -> Text { @chosen_name else Text(id) }

pub fn Snail.renamed(self, name: Name) -> Snail { Snail { ..self, chosen_name: name } }

// The store refuses any change that would leave two snails with one name.
pub data SnailIndexes { name: store.Index<Text> }

pub SnailIndexes is store.Indexes<SnailId, Snail> {
  fn add_keys(edit self, id: SnailId, snail: Snail) { @name.add_unique(snail.name(id)) }
}

pub type Snails = store.Table<SnailId, Snail, store.InMemory, SnailIndexes>

// What players call her now.
pub fn name_of(snails: Snails, id: SnailId) -> Text {
  snails.read(id, one => one.name(id)) else panic("a snail is never removed")
}

// package.stet says who may call this.
pub fn Snail.hash(self) -> Text { @password_hash }

pub type Move =
  | crawl(Direction, Steps)
  | go(Along, Across?)
  | through
  | tug
  | dip
  | snip
  | sew
  | stitch(List<Slant>)
  | dye(Dye)
  | unpick(reach: Steps)
  | tie(Note)
  | untie
  | view(Lens)

// This has no factor in common with the cloth's length, so the nests spread over all of it.
const nest_spacing = 37

// Snails hatch in pairs, on opposite faces of one piece of cloth, so each soon has a neighbor.
fn nest(snails_before: Size) -> Spot {
  along = ribbon.around(30 + snails_before / 2 * nest_spacing)
  spot = Spot { along, across: ribbon.middle }
  if snails_before % 2 == 0 { spot } else { spot.beneath() }
}

pub fn hatchling(name: Name, password_hash: Str, snails_before: Size) -> Snail {
  Snail {
    password_hash,
    chosen_name: name,
    spot: nest(snails_before),
    dye: Dye.all[snails_before % Dye.all.size],
  }
}

table slant_of(direction: Direction) -> Slant {
  :e or :w   => :flat
  :n or :s   => :upright
  :ne or :sw => :rising
  :nw or :se => :falling
}

table lie_of(trail: Trail) -> Lie? {
  :on_top     => :front
  :underneath => :underneath
  :snipped    => none
}

// Where a move takes a snail, or none if that's over the edge.
pub spec fn moved(from: Spot, move: Move) -> Spot? {
  match move {
    :crawl(direction, steps) => ribbon.crawled(from, direction, steps)
    :go(along, across) => Spot { along, across: across else from.across }
    :through => from.beneath()
    else => from
  }
}

// The same for a line of moves.
pub spec fn moved_by_all(from: Spot, moves: [Move]) -> Spot? {
  last = moves.last() else return from
  moved(try moved_by_all(from, moves[..moves.size - 1]), last)
}

// How many steps a line of moves would crawl. One that goes over the edge is counted to its end, as
// if that crawl had kept to its row.
pub fn count_steps(from: Spot, moves: [Move]) -> Int {
  var steps = 0, spot = from
  for move in moves {
    match move {
      :crawl(direction, count) => {
        steps += count
        spot.along = ribbon.around(spot.along + direction.east * count)
        spot.across = Across.of(spot.across + direction.south * count) else spot.across
      }
      :go(along, across) => {
        goal = Spot { along, across: across else spot.across }
        steps += spot.way_to(goal).size
        spot = copy goal
      }
      :through => spot = spot.beneath()
      else => {}
    }
  }

  steps
}

// The spots that a snail came onto, and the first that she had no thread for.
pub data Track { spots: List<Spot> = [], ran_out: Spot? = none }

spec fn Track.has_run_out_by(self, step: Int) -> Bool {
  any earlier, spot in @spots { earlier <= step and @ran_out == spot }
}

// Makes one move. Its claims are in four groups: every move, crawling, stitches and knots.
pub fn Snail.make(
  edit self,
  id: SnailId,
  move: Move,
  now: Age,
  edit cloth: Cloth,
  edit knots: Knots,
  edit serials: Serials,
) -> Track {
  // --- Every move ---
  // All that she sews or ties is in her name and dated now, and she takes out only her own.
  claim cloth.is_work_of(id, old cloth, now) and knots.is_work_of(id, old knots)

  // What she adds is numbered after all that came before.
  claim serials.latest >= old serials.latest
    and cloth.has_serials(old cloth, old serials, serials)
    and knots.has_serials(old knots, old serials, serials)

  // She ends up where the move leads, with the same password and name.
  claim if succeeds { moved(old @spot, move) == @spot }
  claim @password_hash == old @password_hash and @chosen_name == old @chosen_name

  // --- Crawling ---
  // Only the edge can stop a crawl, so nothing stops one that's straight on.
  claim if move is :crawl(_, _) { succeeds or fails Refusal.over_the_edge }
  claim if move is :crawl(:e | :w, _) { succeeds }

  // Her track has each spot that a crawl brings her to.
  claim if succeeds and move is :crawl(direction, steps) {
    result.spots.size == steps and every step, spot in result.spots {
      ribbon.crawled(old @spot, direction, step + 1) == spot
    }
  }

  // A crawl snips her thread just when it says that she ran out, which takes an empty spool and a
  // stitch that isn't hers yet.
  claim if succeeds and result.ran_out is some(spot) {
    move is :crawl(direction, _)
      and lie_of(old @trail) is some(lie)
      and not cloth.is_sewn_by(id, Stitch { spot, slant: slant_of(direction), lie })
      and cloth.spool_left(id) <= 0
      and @trail is :snipped
  }

  claim if succeeds and move is :crawl(_, _) and result.ran_out is none { @trail == old @trail }

  // Nothing stops `go`, and it changes only where she is.
  claim if move is :go(_, _) {
    succeeds
      and identical(self, Snail { ..old self, spot: @spot })
      and identical(cloth, old cloth)
      and identical(knots, old knots)
  }

  // --- Stitches ---
  // Whatever others have sewn there, each stitch that she types or trails is her own.
  claim if succeeds and move is :stitch(slants) {
    every slant in slants {
      cloth.is_sewn_by(id, Stitch { spot: @spot, slant, lie: :front })
    }
  }

  claim if succeeds and move is :crawl(direction, _) and lie_of(old @trail) is some(lie) {
    every step, spot in result.spots {
      cloth.is_sewn_by(id, Stitch { spot, slant: slant_of(direction), lie })
        or result.has_run_out_by(step)
    }
  }

  // Unpicking takes just those of her stitches that are within reach of her, on either face.
  claim if move is :unpick(reach) {
    every stitch: Stitch, layer: Int {
      if (old cloth).thread(stitch, layer) is some(was) and was.maker == id {
        (cloth.thread(stitch, layer) is none)
          == (@spot.distance(stitch.spot) <= reach
            or @spot.distance(stitch.spot.beneath()) <= reach)
      }
    }
  }

  // No other move loses or alters a stitch, even one of her own.
  claim if move is not :unpick(_) {
    every stitch: Stitch, layer: Int {
      if (old cloth).thread(stitch, layer) is some(was) { cloth.thread(stitch, layer) == was }
    }
  }

  // --- Knots ---
  // Only her own knots can stop her tying one.
  claim if move is :tie(_) {
    fails == ((old knots).is_tied_by(id, @spot) or (old knots).count_of(id) >= max_knots_each)
  }

  // One that she ties is there, and one that she unties is gone.
  claim if succeeds and move is :tie(note) {
    any layer: Int {
      knots.knot(@spot, layer) == Knot { maker: id, note, serial: serials.latest, tied_at: @spot }
    }
  }

  claim if succeeds and move is :untie { not knots.is_tied_by(id, @spot) }

  // A knot of her own stays too, unless she unties it where it is.
  claim every spot: Spot, layer: Int {
    if (old knots).knot(spot, layer) is some(was) and knots.knot(spot, layer) != was {
      move is :untie and (spot == @spot or spot == @spot.beneath())
    }
  }

  thread = Thread { maker: id, dye: @dye, sewn: now }
  match move {
    :crawl(direction, steps) => return @crawl(direction, steps, thread, edit cloth, edit serials)
    :go(along, across) => return @go(Spot { along, across: across else @spot.across })
    :through => @spot = @spot.beneath()
    :tug => {}  // Every move tugs at the cloth, and this one does nothing else.
    :dip => @trail = if @trail is :underneath { :on_top } else { :underneath }
    :snip => @trail = :snipped
    :sew => @trail = :on_top
    :stitch(slants) => for slant in slants {
      stitch = Stitch { spot: @spot, slant, lie: :front }
      cloth.sew(stitch, Thread { ..thread, serial: serials.next() })
    }
    :dye(color) => @dye = color
    :unpick(reach) => cloth.unpick(id, @spot, reach)
    :tie(note) => {
      knots.tie(@spot, Knot { maker: id, note, serial: serials.next(), tied_at: @spot })
    }
    :untie => knots.untie(id, @spot)
    :view(lens) => @lens = lens
  }

  Track {}
}

fn Snail.go(edit self, goal: Spot) -> Track {
  track = Track { spots: @spot.way_to(goal) }
  @spot = goal
  track
}

// Each step leaves a stitch where it ends. If her spool runs out, her thread is snipped.
fn Snail.crawl(
  edit self,
  direction: Direction,
  steps: Steps,
  thread: Thread,
  edit cloth: Cloth,
  edit serials: Serials,
) -> Track {
  var track = Track {}
  for done in 0..steps {
    invariant ribbon.crawled(old @spot, direction, done) == @spot
    invariant @trail == if track.ran_out is none { old @trail } else { :snipped }
    invariant track.ran_out is none or track.has_run_out_by(track.spots.size - 1)

    @spot = @spot.step(direction) else fail Refusal.over_the_edge
    track.spots.push(@spot)
    lie = lie_of(@trail) else continue
    stitch = Stitch { spot: @spot, slant: slant_of(direction), lie }
    cloth.sew(stitch, Thread { ..thread, serial: serials.next() }) catch :spool_empty {
      @trail = :snipped
      track.ran_out = @spot
    }
  }

  track
}
