// Pictures of the ribbon: what each spot looks like, and how that's put on a player's screen.
import ./cloth { Cloth, Thread }
import ./dye { Dye }
import ./ribbon { Along, Spot }
import ./serial { Serial }
import ./stitch { Slant, Stitch }

// How a player's client shows dyes: not at all, by a terminal's colors, or each as a letter.
pub type Lens = plain | color | letters

// For each spot in a row, what's drawn there and its dye's code. A space stands for none.
pub data Row { glyphs: List<u8> = [], dyes: List<u8> = [] }

// A stretch of the ribbon, from edge to edge. Its first column is at `start`.
pub data Picture { start: Along, columns: Size, rows: List<Row> }

pub fn of(cloth: Cloth, start: Along, columns: Size) -> Picture {
  var rows = List<Row>()
  for across in 0..ribbon.width {
    var row = Row {}
    for column in 0..columns {
      stitches = cloth.stitches_at(Spot { along: ribbon.around(start + column), across })
      shown = showing(stitches)
      row.glyphs.push(if stitches.is_empty() { ' ' } else { glyph(shown) })
      row.dyes.push(if shown is [(_, thread), ..] { thread.dye.code } else { ' ' })
    }

    rows.push(row)
  }

  Picture { start, columns, rows }
}

// Those of a spot's stitches that can be seen.
fn showing(stitches: [(Stitch, Thread)]) -> List<(Stitch, Thread)> {
  // A cross covers what's under it, so that a rose stays tidy on the face that it was sewn from.
  cross =
    stitches.filter(((stitch, _)) => stitch.lie is :front and stitch.slant is :rising | :falling)
  if cross.size == 2 { return cross }
  stitches.filter(((stitch, _)) => stitch.lie is not :underneath)
}

// Whether a cross that's sewn from this face shows here, with both threads later than `serial`.
pub fn is_crossed_after(cloth: Cloth, spot: Spot, serial: Serial) -> Bool {
  [Slant.rising, Slant.falling].all(slant => {
    cloth.top_threads(Stitch { spot, slant, lie: :front }, 1) is [top] and top.serial > serial
  })
}

fn glyph(shown: [(Stitch, Thread)]) -> u8 {
  match Slant.all.filter(slant => shown.any(((stitch, _)) => stitch.slant == slant)) {
    [] => '.'
    [slant] => slant.glyph
    [:rising, :falling] => 'x'
    [:flat, :upright] => '+'
    else => '*'
  }
}

// Draws something on top of the thread, if its spot is in the picture.
pub fn Picture.put(edit self, spot: Spot, symbol: u8) {
  column = ribbon.around(spot.along - @start)
  if column >= @columns { return }
  edit row = @rows[spot.across]
  row.glyphs[column] = symbol
  row.dyes[column] = ' '
}

// Each panel of an unrolled ribbon has this many steps. A snail's view is one wider, and isn't cut.
pub const panel_steps = 60

// The picture between the ribbon's two edges. A long one is cut into panels that fit a terminal.
pub fn Picture.draw(self, lens: Lens) -> Text {
  var lines = List<Text>()
  step = if @columns <= panel_steps + 1 { panel_steps + 1 } else { panel_steps }
  for from in 0..@columns by step {
    to = min(from + step, @columns)
    lines.push("   {ruler(@start + from, to - from)}")
    for across, row in @rows {
      number = "{across}".pad_start(2)
      lines.push("{number} {draw_row(row.glyphs[from..to], row.dyes[from..to], lens)}".trim_end())
    }

    lines.push("   {"=".repeat(to - from)}")
  }

  lines.join("\n")
}

// The north edge, with a number starting at every tenth place where there's room for it.
fn ruler(start: Int, columns: Int) -> Text {
  var edge = ""
  while edge.size < columns {
    along = ribbon.around(start + edge.size)
    label = "{along}"
    edge.add(if along % 10 == 0 and edge.size + label.size <= columns { label } else { "=" })
  }

  edge
}

fn draw_row(glyphs: [u8], dyes: [u8], lens: Lens) -> Text {
  var line = ""
  for column, symbol in glyphs {
    match (lens, Dye.from_code(dyes[column])) {
      (:plain, _) | (_, none) => line.push_char(Char(symbol))
      (:letters, some(color)) => line.push_char(Char(color.letter))
      (:color, some(color)) => line.add("\u{1b}[38;5;{color.shade}m{Char(symbol)}\u{1b}[0m")
    }
  }

  line
}
