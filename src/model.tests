// Four snails play at random, on the real world and on a plain model of the rules in README.md and
// NOTES.md. The model keeps a stitch once for each face, knows snails only by name, and shares no
// code or constants with the server.
import random
import ./motifs { Motif }
import ./news
import ./picture { Picture }
import ./protocol
import ./refusal { Refusal }
import ./ribbon { Spot }
import ./snail { Name }
import ./snail_id { SnailId }
import ./view
import ./world { World }

type Place = (Int, Int)  // along and across

data Piece { place: Place, slant: Char, lie: Text }
data Yarn { maker: Text, dye: Text, sewn: Int }
data Player { place: Place, dye: Text, trail: Text = "front", spool: Int = 2_000 }
data Look { glyph: Char, dye: Char = ' ' }  // The dye is its initial.
data Offer { maker: Text, center: Int }

type Made = stitch(Piece) | knot(Place) | offer(Offer) | motif(Text, caption: Text)
data Deed { maker: Text, made: Made, heard_by: Set<Text> = Set() }

data Model {
  players: Map<Text, Player>,
  pieces: Map<Piece, List<Yarn>> = Map(),  // latest first
  offers: List<Offer> = [],
  motifs: List<(Offer, Offer)> = [],
  steps: Int = 0,
  unsewn: List<Place> = [],  // each place where a spool ran out
  laps: List<Map<Place, Look>> = [],
  deeds: List<Deed> = [],  // all that's still there, earliest first
}

fn under(place: Place) -> Place { ((place.0 + 240) % 480, 10 - place.1) }

fn apart(a: Int, b: Int) -> Int { min((a - b).abs(), 480 - (a - b).abs()) }

fn is_within(steps: Int, one: Place, other: Place) -> Bool {
  [one, under(one)].any(place => {
    apart(place.0, other.0) <= steps and (place.1 - other.1).abs() <= steps
  })
}

fn has_hers(pile: [Yarn], name: Str) -> Bool { pile.any(yarn => yarn.maker == name) }

// Returns false if she needs thread and has none.
fn Model.sew(edit self, name: Str, slant: Char, lie: Str) -> Bool {
  me = @players[name]
  piece = Piece { place: me.place, slant, lie }
  if @pieces.get(piece) is some(pile) and has_hers(pile, name) { return true }
  if @spool_left(name) == 0 { return false }
  flipped = match slant {
    '/' => '\\'
    '\\' => '/'
    else => slant
  }

  other_lie = if lie == "front" { "back" } else { "loose" }
  for face in [piece, Piece { place: under(me.place), slant: flipped, lie: other_lie }] {
    @pieces.get_or_insert(face, []).insert(0, Yarn { maker: name, dye: me.dye, sewn: @steps })
  }

  @deeds.push(Deed { maker: name, made: :stitch(piece) })
  true
}

fn Model.spool_left(self, name: Str) -> Int {
  @players[name].spool - @pieces.count((_, pile) => has_hers(pile, name)) / 2
}

fn Deed.is_knot_at(self, place: Place) -> Bool {
  @made is :knot(tied) and is_within(0, tied, place)
}

// Their makers, latest first.
fn Model.knots_at(self, place: Place) -> List<Text> {
  @deeds.filter(deed => deed.is_knot_at(place)).map(deed => deed.maker).reversed()
}

// Returns false if the move is refused.
fn Model.make(edit self, name: Str, word: Str) -> Bool {
  var me = @players[name]
  match word {
    "n" | "ne" | "e" | "se" | "s" | "sw" | "w" | "nw" => {
      (east, south) = (word.count("e") - word.count("w"), word.count("s") - word.count("n"))
      me.place = ((me.place.0 + east + 480) % 480, me.place.1 + south)
      if not 0 <= me.place.1 <= 10 { return false }
      @players[name] = me
      slant: Char = if east == 0 {
        '|'
      } else if south == 0 {
        '-'
      } else if east == south {
        '\\'
      } else {
        '/'
      }

      if me.trail != "snipped" and not @sew(name, slant, me.trail) {
        me.trail = "snipped"
        @unsewn.push(me.place)
      }
    }
    "x" => return @sew(name, '/', "front") and @sew(name, '\\', "front")
    "/" => return @sew(name, '/', "front")
    "+" => return @sew(name, '-', "front") and @sew(name, '|', "front")
    "go 1,4" => me.place = (1, 4)
    "go 238" => me.place.0 = 238
    "through" => me.place = under(me.place)
    "dip" => me.trail = if me.trail == "underneath" { "front" } else { "underneath" }
    "snip" => me.trail = "snipped"
    "sew" => me.trail = "front"
    "dye woad" => me.dye = "woad"
    "unpick 1" => {
      for piece, edit pile in @pieces {
        if is_within(1, piece.place, me.place) { pile.retain(yarn => yarn.maker != name) }
      }

      @pieces.retain((_, pile) => not pile.is_empty())
      @deeds.retain(deed => {
        not (deed.maker == name
          and deed.made is :stitch(piece)
          and is_within(1, piece.place, me.place))
      })
    }
    "knot hello" => {
      if @knots_at(me.place).has(name) { return false }
      @deeds.push(Deed { maker: name, made: :knot(me.place) })
    }
    "untie" => {
      if not @knots_at(me.place).has(name) { return false }
      @deeds.retain(deed => not (deed.maker == name and deed.is_knot_at(me.place)))
    }
    else => panic("the model has no {word}")
  }

  @players[name] = me
  true
}

fn Model.is_worked(self, side: Offer) -> Bool {
  @pieces.count((piece, pile) => {
    has_hers(pile, side.maker) and piece.lie == "front" and apart(piece.place.0, side.center) <= 7
  }) >= 8
}

// Returns false if it's refused.
fn Model.name_side(edit self, name: Str) -> Bool {
  along = @players[name].place.0
  for offset in [0, -1, 1, -2, 2, -3, 3, -4, 4, -5, 5, -6, 6, -7, 7] {
    second = Offer { maker: name, center: (along + offset + 480) % 480 }
    for first in @offers.sorted_by(offer => offer.maker[..]) {
      if first.maker == name or apart(first.center, second.center) != 240 { continue }
      if not @is_worked(first) or not @is_worked(second) { continue }
      @motifs.push((first, second))
      @offers.retain(offer => offer != first)
      @deeds.retain(deed => deed.made != :offer(first))
      caption = "Motif {@motifs.size}, from lap {@steps / 480 + 1}: "
        + "{first.maker}'s \"rose\" at {first.center} and {name}'s \"rose\" at {second.center}."
      @deeds.push(Deed { maker: name, made: :motif(first.maker, caption) })
      return true
    }
  }

  if not @is_worked(Offer { maker: name, center: along }) { return false }
  @offers.retain(offer => offer.maker != name)
  @offers.push(Offer { maker: name, center: along })
  @deeds.retain(deed => not (deed.maker == name and deed.made is :offer(_)))
  @deeds.push(Deed { maker: name, made: :offer(Offer { maker: name, center: along }) })
  true
}

// Returns false if it's refused. The name is rewritten everywhere but in the motifs' captions.
fn Model.rename(edit self, was: Str, now: Str) -> Bool {
  if @players.has(now) { return now == was }
  @players[now] = @players.swap_remove(was) else panic("she's playing")
  for _, edit pile in @pieces {
    for edit yarn in pile { rewrite(edit yarn.maker, was, now) }
  }

  for edit offer in @offers { rewrite(edit offer.maker, was, now) }
  for edit deed in @deeds {
    rewrite(edit deed.maker, was, now)
    if edit deed.made is :offer(offer) { rewrite(edit offer.maker, was, now) }
    if edit deed.made is :motif(offerer, _) { rewrite(edit offerer, was, now) }
    if deed.heard_by.has(was) {
      deed.heard_by.swap_remove(was)
      deed.heard_by.add(now)
    }
  }

  true
}

fn rewrite(edit name: Text, was: Str, now: Str) {
  if name == was { name = now }
}

fn Model.is_news(self, name: Str, index: Int) -> Bool {
  deed = @deeds[index]
  if deed.maker == name or deed.heard_by.has(name) { return false }
  earlier = @deeds[..index]
  match deed.made {
    :stitch(Piece { place, .. }) | :knot(place) => earlier.any(work => {
      work.maker == name
        and work.made is :stitch(Piece { place: hers, .. }) | :knot(hers)
        and is_within(3, hers, place)
    })
    :offer(offer) => @is_worked(offer)
      and earlier.count(work => {
        work.maker == name
          and work.made is :stitch(piece)
          and piece.lie == "front"
          and apart(piece.place.0, (offer.center + 240) % 480) <= 7
      }) >= 8
    :motif(offerer, _) => offerer == name
  }
}

fn label(place: Place) -> Text { "{place.0},{place.1}" }

fn Model.read_knots(self, name: Str) -> Text {
  (along, across) = @players[name].place
  var lines = List<Text>()
  for east in -5..=5 {
    for row in max(across - 5, 0)..=min(across + 5, 10) {
      place = ((along + east + 480) % 480, row)
      makers = @knots_at(place)
      for maker in makers.first_items(3) {
        lines.push("{maker}'s knot at {label(place)} says: hello")
      }

      if makers.size > 3 { lines.push("And {makers.size - 3} more at {label(place)}.") }
    }
  }

  if lines.is_empty() { "There's no knot within 5 steps." } else { lines.join("\n") }
}

fn Model.hear_news(edit self, name: Str) -> Text? {
  var lines = Map<Text, Text>(), counts = Map<Text, Int>()
  for index in 0..@deeds.size {
    if not @is_news(name, index) { continue }
    Deed { maker, made, .. } = @deeds[index]
    key = if made is :stitch(piece) { "{maker} {piece.place.0 / 60}" } else { "{index}" }
    if lines.size == 10 and not lines.has(key) {
      return "{lines.values().join("\n")}\nThere's more news."
    }

    counts.increment(key)
    lines[key] = match made {
      :stitch(piece) =>
        "{maker} sewed {counts[key]} stitch{if counts[key] == 1 { "" } else { "es" }} "
          + "by your work, the latest at {label(piece.place)}, beneath {label(under(piece.place))}."
      :knot(place) => "{maker}'s knot at {label(place)} says: hello"
      :offer(offer) =>
        "{maker} calls her side \"rose\", and waits for yours at {(offer.center + 240) % 480}."
      :motif(_, caption) => caption
    }

    @deeds[index].heard_by.add(name)
  }

  if lines.is_empty() { none } else { lines.values().join("\n") }
}

fn Model.advance(edit self) {
  @steps += 1
  if @steps % 480 == 0 { @laps.push(@looks()) }
  dye = ["celadon", "honey", "bracken", "dusk"][@steps / 480 / 3 % 4]
  for piece, edit pile in @pieces {
    if piece.place.0 % 240 != @steps % 240 { continue }
    for edit yarn in pile {
      if @steps - yarn.sewn >= 480 { yarn.dye = dye }
    }
  }
}

// What an unrolled ribbon shows wherever it isn't bare.
fn Model.looks(self) -> Map<Place, Look> {
  var looks = Map<Place, Look>()
  for place, here in @pieces.keys().group_by(piece => piece.place) {
    front = Set.of(here.filter(piece => piece.lie == "front").map(piece => piece.slant))
    showing = Set.of(here.filter(piece => piece.lie != "underneath").map(piece => piece.slant))
    if front.has('/') and front.has('\\') {
      looks[place] = Look { glyph: 'x', dye: @dye_of(Piece { place, slant: '/', lie: "front" }) }
      continue
    }

    glyph: Char = match showing.keys().sorted() {
      [] => '.'
      [slant] => slant
      ['/', '\\'] => 'x'
      ['-', '|'] => '+'
      else => '*'
    }

    first = ["front", "back", "loose"]
      .flat_map(lie => `-|/\`.char_list().map(slant => Piece { place, slant, lie }))
      .first_where(piece => here.has(piece))
    looks[place] = Look { glyph, dye: if first is some(piece) { @dye_of(piece) } else { ' ' } }
  }

  for index, deed in @deeds {
    :knot(tied) = deed.made else continue
    for place in [tied, under(tied)] {
      is_crossed = `/\`.char_list().all(slant => {
        @deeds[index..].any(later => later.made == :stitch(Piece { place, slant, lie: "front" }))
      })

      if not is_crossed { looks[place] = Look { glyph: 'o' } }
    }
  }

  looks
}

fn Model.dye_of(self, piece: Piece) -> Char { Char(@pieces[piece][0].dye[0]) }

// This leaves out the patch that di sewed before play began.
fn looks_of(picture: Picture) -> Map<Place, Look> {
  var looks = Map<Place, Look>()
  for across, row in picture.rows {
    for along, glyph in row.glyphs {
      if glyph == ' ' or 100 <= along % 240 < 145 { continue }
      looks[(along, across)] = Look { glyph: Char(glyph), dye: Char(row.dyes[along]) }
    }
  }

  looks
}

fn spot_at(place: Place) -> Spot { Spot { along: place.0, across: place.1 } }

fn offers_of(motif: Motif) -> (Offer, Offer) {
  (first, second) = motif.names()
  (
    Offer { maker: first, center: motif.first.center },
    Offer { maker: second, center: motif.second.center },
  )
}

fn id_of(world: World, name: Str) -> SnailId { world.id_of(name) else panic("there's no {name}") }

fn expect_alike(world: World, model: Model) {
  for name, player in model.players {
    expect world.spot_of(id_of(world, name)) == spot_at(player.place)
    expect world.cloth.spool_left(id_of(world, name)) == model.spool_left(name)
    expect view.read_knots(world, id_of(world, name)) == model.read_knots(name)
  }

  var pieces = Map<Piece, List<Yarn>>()
  for place in Set.of(model.pieces.keys().map(piece => piece.place)) {
    for (stitch, top) in world.cloth.stitches_at(spot_at(place)) {
      expect world.cloth.top_threads(stitch, 1) == [top]
      piece = Piece { place, slant: Char(stitch.slant.glyph), lie: stitch.lie.name }
      pieces[piece] = world.cloth.top_threads(stitch, 99).map(thread => {
        Yarn { maker: world.name_of(thread.maker), dye: thread.dye.name, sewn: thread.sewn.steps }
      })
    }
  }

  expect pieces == model.pieces
  for deed in model.deeds {
    :knot(place) = deed.made else continue
    for face in [place, under(place)] {
      expect world.knots.latest_at(spot_at(face), 99).map(knot => world.name_of(knot.maker))
        == model.knots_at(face)
    }
  }

  made = world.motifs.named.all().values()
  expect made.map(offers_of) == model.motifs
}

// Returns false if she had no news.
fn expect_same_news(edit world: World, edit model: Model, name: Name) -> Bool {
  reply = model.hear_news(name)
  expect news.has_any(world, id_of(world, name)) == (reply is not none)
  reading = news.read_next(world, id_of(world, name))
  expect reading.reply == reply and world.mark_heard(id_of(world, name), reading)
  reply is not none
}

const all_names: [Name] = ["abe", "ann", "bo", "cy", "di", "eve"]

const shared_moves: [Str] = [
  "n", "ne", "e", "se", "s", "sw", "w", "nw", "x", "x", "+", "through", "dip", "snip", "sew",
  "dye woad", "unpick 1", "untie", "go 1,4", "go 238",
]

// The store discards a change that fails, and so does this.
fn try_edit(edit world: World, make_edit: fn(edit World) fails Refusal) -> Bool {
  var draft = copy world
  make_edit(edit draft) catch _ { return false }
  world = draft
  true
}

fn try_line(edit world: World, name: Name, line: Str, runs_out: Place? = none) -> Bool {
  try_edit(edit world, draft => {
    :moves(moves) = protocol.parse(line) else panic("that's no move")
    outcome = draft.play(id_of(draft, name), moves)
    expect outcome.ran_out == runs_out.map(spot_at)
  })
}

test "the world agrees with a plain model" (seed: u64) {
  set_time_limit(120s)
  var rng = random.new(seed), world = World.new(), model = Model { players: Map() }

  // They start around the seam, where a wrong sum would show.
  for (name, line, place, dye) in [
    ("ann", "w31", (479, 5), "fern"),
    ("bo", "w29", (241, 5), "rose"),
    ("cy", "w65", (2, 5), "plum"),
    ("di", "w68", (239, 5), "ivory"),
  ] {
    world.hatch(name, "hash")
    expect try_line(edit world, name, "snip {line} sew dye {dye}")
    model.players[name] = Player { place, dye }
  }

  // di has used all but 20 of her stitches, well out of everyone's way.
  patch = List.filled(11, "{"x + e ".repeat(45)} w45").join(" s ")
  expect try_line(edit world, "di", "snip n5 w139 {patch} e139 n5 sew")
  model.players["di"].spool = 20

  // In some games they ask so seldom that replies fill up.
  asks_every = 1 + rng.below(30)
  var names: List<Name> = ["ann", "bo", "cy", "di"]
  for _ in 0..530 {
    if rng.below(15) == 0 {
      (who, wanted) = (rng.below(names.size), all_names[rng.below(all_names.size)])
      is_done = model.rename(names[who], wanted)
      expect try_edit(edit world, draft => draft.rename(id_of(draft, names[who]), wanted))
        == is_done
      if is_done { names[who] = wanted }
    }

    if rng.below(asks_every) == 0 {
      _ = expect_same_news(edit world, edit model, names[rng.below(names.size)])
    }

    name = names[rng.below(names.size)]
    match rng.below(20) {
      0 => for _ in 0..rng.below(500) {
        world.advance()
        model.advance()
      }
      1..=4 => expect try_edit(edit world, draft => {
        _ = draft.name_motif(id_of(draft, name), "rose")
      }) == model.name_side(name)
      5 => expect try_line(edit world, name, "knot hello") == model.make(name, "knot hello")
      else => {
        words = List.filled_by(1 + rng.below(5), _ => shared_moves[rng.below(shared_moves.size)])
        var draft = copy model
        is_done = words.all(word => draft.make(name, word))
        runs_out = draft.unsewn.get(model.unsewn.size)
        if is_done { model = draft }
        expect try_line(edit world, name, words.join(" "), runs_out) == is_done
      }
    }
  }

  for name in names {
    while expect_same_news(edit world, edit model, name) {}
  }

  expect all_names.all(name => (world.id_of(name) is not none) == model.players.has(name))
  expect_alike(world, model)
  expect looks_of(world.whole_ribbon()) == model.looks()
  for index, looks in model.laps { expect looks_of(world.on_lap(index + 1)) == looks }
}

const moves_on_a_spot: [Str] = [
  "knot hello", "knot hello", "untie", "x", "/", "unpick 1", "through",
]

test "knots and crosses that pile up on one spot agree with the model" (seed: u64) {
  var rng = random.new(seed), world = World.new(), model = Model { players: Map() }
  for name in all_names {
    world.hatch(name, "hash")
    expect try_line(edit world, name, "go 1,4 dye fern")
    model.players[name] = Player { place: (1, 4), dye: "fern" }
  }

  for _ in 0..60 {
    name = all_names[rng.below(all_names.size)]
    word = moves_on_a_spot[rng.below(moves_on_a_spot.size)]
    expect try_line(edit world, name, word) == model.make(name, word)
    expect view.read_knots(world, id_of(world, name)) == model.read_knots(name)

    looks = model.looks()
    for place in [(1, 4), under((1, 4))] {
      glyph = Char(world.picture(place.0, 1).rows[place.1].glyphs[0])
      expect glyph == (looks.get(place)?.glyph else ' ')
    }
  }

  for name in all_names {
    while expect_same_news(edit world, edit model, name) {}
  }
}
