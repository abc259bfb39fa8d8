// One reply's worth of news, and its words.
import ./gallery
import ./knots { Knot }
import ./motifs { Motif, Side }
import ./picture
import ./ribbon { Spot }
import ./serial { Serial }
import ./snail_id { SnailId }
import ./view
import ./world { World }

// One sewer's stitches from one panel. `latest` is where she stood for the last of them.
pub data Stitches { maker: SnailId, latest: Spot, count: Int = 1 }

pub type Line = stitches(Stitches) | knot(Spot, Knot) | offer(Side) | motif(Int, Motif)

// Things have to be added in the order that they happened.
pub type Bulletin {
  max_lines: Size,
  pub readonly lines: List<Line> = [],
  // The first thing that there was no room for. Nothing later is taken, even if it would fit.
  pub readonly stopped_at: Serial? = none,
}

pub fn Bulletin.new(max_lines: Size) -> Bulletin { Bulletin { max_lines } }

pub fn Bulletin.add_line(edit self, serial: Serial, take line: Line) {
  if @stopped_at is not none { return }
  if @lines.size < @max_lines { @lines.push(line) } else { @stopped_at = serial }
}

pub fn Bulletin.add_stitch(edit self, serial: Serial, maker: SnailId, spot: Spot) {
  if @stopped_at is not none { return }
  for edit line in @lines {
    if edit line is :stitches(sewn) and panel(sewn.latest) == panel(spot) and sewn.maker == maker {
      sewn.count += 1
      sewn.latest = spot
      return
    }
  }

  @add_line(serial, :stitches(Stitches { maker, latest: spot }))
}

fn panel(spot: Spot) -> Int { spot.along / picture.panel_steps }

// Returns none if there's no news.
pub fn Bulletin.text(self, world: World) -> Text? {
  if @lines.is_empty() { return none }
  news = @lines.map(line => describe(world, line)).join("\n")
  if @stopped_at is none { news } else { "{news}\nThere's more news." }
}

fn describe(world: World, line: Line) -> Text {
  match line {
    :stitches(sewn) => "{world.name_of(sewn.maker)} sewed "
      + "{sewn.count.with_noun("stitch", "stitches")} by your work, "
      + "the latest at {sewn.latest.label()}, beneath {sewn.latest.beneath().label()}."
    :knot(spot, knot) => view.describe_knot(world, spot, knot)
    :offer(side) => "{world.name_of(side.maker)} calls her side \"{side.title}\", "
      + "and waits for yours at {ribbon.opposite(side.center)}."
    :motif(number, motif) => gallery.caption(number, motif)
  }
}
