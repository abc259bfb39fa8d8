// Pictures of the ribbon: what each spot looks like, and how that's put on a player's screen.
import ./cloth { Cloth, Thread }
import ./dye { Dye }
import ./knots { Knots }
import ./ribbon { Along, Spot }
import ./serial { Serial }
import ./stitch { Slant, Stitch }

// How a player's client shows dyes: not at all, by a terminal's colors, or each as a letter.
pub type Lens = plain | color | letters

// For each spot in a row, what's drawn there and its dye's code. A space stands for none.
pub data Row { glyphs: List<u8> = [], dyes: List<u8> = [] }

// A stretch of the ribbon, from edge to edge. Its first column is at `start`.
pub data Picture { start: Along, columns: Size, rows: List<Row> }

// What's drawn on one spot.
data Mark { glyph: u8, dye: u8 = ' ' }

// The thread and the knots.
pub fn of(cloth: Cloth, knots: Knots, start: Along, columns: Size) -> Picture {
  var rows = List.filled(ribbon.width, Row {})
  for column in 0..columns {
    along = ribbon.around(start + column)
    tied = knots.tops_at(along)
    for across in 0..ribbon.width {
      spot = Spot { along, across }
      latest_knot = tied.first_where(((place, _)) => place == spot).map(((_, serial)) => serial)
      mark = mark_of(cloth.stitches_at(spot), latest_knot)
      edit row = rows[across]
      row.glyphs.push(mark.glyph)
      row.dyes.push(mark.dye)
    }
  }

  Picture { start, columns, rows }
}

// The same with no knots, as a motif keeps it.
pub fn of_thread(cloth: Cloth, start: Along, columns: Size) -> Picture {
  of(cloth, Knots.new(), start, columns)
}

// What a spot looks like, given each of its stitches with the thread that's on top.
fn mark_of(stitches: [(Stitch, Thread)], latest_knot: Serial?) -> Mark {
  // A cross covers other thread, so that a rose stays tidy on the face that it was sewn from.
  cross =
    stitches.filter(((stitch, _)) => stitch.lie is :front and stitch.slant is :rising | :falling)
  has_cross = cross.size == 2

  // It covers knots too, if both of its threads came after them.
  if latest_knot is some(tied) {
    is_covered = has_cross and cross.all(((_, thread)) => thread.serial > tied)
    if not is_covered { return Mark { glyph: 'o' } }
  }

  if stitches.is_empty() { return Mark { glyph: ' ' } }
  if has_cross { return mark_of_showing(cross) }
  mark_of_showing(stitches.filter(((stitch, _)) => stitch.lie is not :underneath))
}

// The color is the first thread's. If none shows, there's just the pucker of those underneath.
fn mark_of_showing(shown: [(Stitch, Thread)]) -> Mark {
  [(_, first), ..] = shown else return Mark { glyph: '.' }
  glyph: u8 = match Slant.all.filter(slant => shown.any(((stitch, _)) => stitch.slant == slant)) {
    [slant] => slant.glyph
    [:rising, :falling] => 'x'
    [:flat, :upright] => '+'
    else => '*'
  }

  Mark { glyph, dye: first.dye.code }
}

// Draws something on top of the thread, if its spot is in the picture.
pub fn Picture.put(edit self, spot: Spot, symbol: u8) {
  column = ribbon.around(spot.along - @start)
  if column >= @columns { return }
  edit row = @rows[spot.across]
  row.glyphs[column] = symbol
  row.dyes[column] = ' '
}

// Each panel of an unrolled ribbon has this many steps. A snail's view is one wider, and isn't cut.
pub const panel_steps = 60

// The picture between the ribbon's two edges. A long one is cut into panels that fit a terminal.
pub fn Picture.draw(self, lens: Lens) -> Text {
  var lines = List<Text>()
  step = if @columns <= panel_steps + 1 { panel_steps + 1 } else { panel_steps }
  for from in 0..@columns by step {
    to = min(from + step, @columns)
    lines.push("   {ruler(@start + from, to - from)}")
    for across, row in @rows {
      number = "{across}".pad_start(2)
      lines.push("{number} {draw_row(row.glyphs[from..to], row.dyes[from..to], lens)}".trim_end())
    }

    lines.push("   {"=".repeat(to - from)}")
  }

  lines.join("\n")
}

// The north edge, with a number starting at every tenth place where there's room for it.
fn ruler(start: Int, columns: Int) -> Text {
  var edge = ""
  while edge.size < columns {
    along = ribbon.around(start + edge.size)
    label = "{along}"
    edge.add(if along % 10 == 0 and edge.size + label.size <= columns { label } else { "=" })
  }

  edge
}

fn draw_row(glyphs: [u8], dyes: [u8], lens: Lens) -> Text {
  var line = ""
  for column, symbol in glyphs {
    match (lens, Dye.from_code(dyes[column])) {
      (:plain, _) | (_, none) => line.push_char(Char(symbol))
      (:letters, some(color)) => line.push_char(Char(color.letter))
      (:color, some(color)) => line.add("\u{1b}[38;5;{color.shade}m{Char(symbol)}\u{1b}[0m")
    }
  }

  line
}
