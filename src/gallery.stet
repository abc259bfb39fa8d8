// Puts motifs, and offers to name one, into words.
import ./awake { Notice }
import ./motifs { Motif, Side, Title }
import ./picture { Lens }
import ./refusal { Refusal }
import ./ribbon
import ./snail_id { SnailId }
import ./world { World }

const page_size = 20
const max_nearby = 3

fn describe(side: Side, name: Str) -> Text { "{name}'s \"{side.title}\" at {side.center}" }

pub fn caption(number: Int, motif: Motif) -> Text {
  names = motif.names()
  "Motif {number}, from lap {motif.lap}: "
    + "{describe(motif.first, names.0)} and {describe(motif.second, names.1)}."
}

fn caption_of(world: World, number: Int) -> Text {
  caption(number, world.motifs.named.get(number) else panic("a motif is never removed"))
}

pub fn show(world: World, number: Int, lens: Lens) -> Text {
  motif = world.motifs.named.get(number) else fail Refusal.no_such_motif
  "{motif.pictures.0.draw(lens)}\n{motif.pictures.1.draw(lens)}\n{caption(number, motif)}"
}

// Lists one page of motifs, counting down from `latest`.
pub fn list(world: World, latest: Int?) -> Text {
  named = world.motifs.named
  if named.size() == 0 { return "No motif has been named yet." }
  rows = named.all().through(latest else named.size()).reversed().limit(page_size).to_list()
  (earliest, _) = rows.last() else fail Refusal.no_such_motif
  captions = rows.map(((number, motif)) => caption(number, motif)).join("\n")
  if earliest == 1 { captions } else { "{captions}\nFor earlier ones: motifs {earliest - 1}" }
}

fn invitation(world: World, maker: SnailId, title: Title) -> Text {
  name = world.name_of(maker)
  "Beneath you, {name} calls her side \"{title}\", and waits for a name for this one."
}

// The motifs that a snail is standing in, and the offers that she could answer.
pub fn nearby(world: World, id: SnailId) -> List<Text> {
  along = world.spot_of(id).along
  offers = world.offers_beneath(id, max_nearby)
  world.motifs.numbers_at(along, max_nearby).map(number => caption_of(world, number))
    + offers.map(offer => invitation(world, offer.maker, offer.title))
}

pub fn offer_notices(
  world: World,
  id: SnailId,
  title: Title,
  awake_ids: [SnailId],
) -> List<Notice> {
  beneath = world.spot_of(id).beneath()
  awake_ids
    .filter(other => ribbon.gap(world.spot_of(other).along, beneath.along) <= motifs.reach)
    .map(other => Notice { to: other, text: invitation(world, id, title) })
}

pub fn motif_notices(world: World, number: Int, awake_ids: [SnailId]) -> List<Notice> {
  text = "Newly named! {caption_of(world, number)}"
  awake_ids.map(other => Notice { to: other, text })
}
