import ./stitch { Lie }

fn sew(edit cloth: Cloth, along: Along, slants: [Slant], lie: Lie) {
  for slant in slants {
    stitch = Stitch { spot: Spot { along, across: 0 }, slant, lie }
    cloth.sew(stitch, Thread { maker: "ann", dye: :woad })
  }
}

fn sampler() -> Cloth {
  var cloth = Cloth.new()
  sew(edit cloth, 0, [:rising], :front)
  sew(edit cloth, 1, [:rising], :underneath)
  sew(edit cloth, 2, [:rising, :falling], :front)
  sew(edit cloth, 2, [:flat], :underneath)
  sew(edit cloth, 3, [:flat], :front)
  sew(edit cloth, 3, [:upright], :back)
  sew(edit cloth, 5, [:rising], :front)
  sew(edit cloth, 5, [:falling], :loose)
  cloth
}

test "what's tidy on one face is a tangle on the other" {
  expect of_thread(sampler(), 0, 6).draw(:plain).lines()[1] == ` 0 /.x+ x`
  expect of_thread(sampler(), 240, 6).draw(:plain).lines()[11] == `10 \\*+ \`
}

test "a lens shows dyes as letters or as colors" {
  expect of_thread(sampler(), 0, 3).draw(:letters).lines()[1] == " 0 w.w"
  expect of_thread(sampler(), 0, 2).draw(:color).lines()[1] == " 0 \u{1b}[38;5;33m/\u{1b}[0m."
}

test "where threads share a spot, the color is that of one sewn from this face" {
  var cloth = Cloth.new()
  sew(edit cloth, 0, Slant.all, each(:back, :loose, :underneath))
  stitch = Stitch { spot: Spot { along: 0, across: 0 }, slant: each(Slant.all), lie: :front }
  cloth.sew(stitch, Thread { maker: "bo", dye: :fern })
  expect of_thread(cloth, 0, 1).draw(:letters).lines()[1] == " 0 f"
}

test "a cross keeps its own color over the stem that it hides" {
  var cloth = Cloth.new()
  stem = Stitch { spot: Spot { along: 0, across: 0 }, slant: :flat, lie: :front }
  cloth.sew(stem, Thread { maker: "bo", dye: :fern })
  sew(edit cloth, 0, [:rising, :falling], :front)
  expect of_thread(cloth, 0, 1).draw(:letters).lines()[1] == " 0 w"
}

test "a spot's color is that of a thread which is drawn there" (threads: List<(Slant, Lie, Dye)>) {
  var cloth = Cloth.new()
  spot = Spot { along: 0, across: 0 }
  for (slant, lie, dye) in threads {
    cloth.sew(Stitch { spot, slant, lie }, Thread { maker: "ann", dye })
  }

  (picture, stitches) = (of_thread(cloth, 0, 1), cloth.stitches_at(spot))
  symbol = Char(picture.rows[0].glyphs[0])
  strokes = match symbol {
    'x' => `/\`
    '+' => "-|"
    '*' => `-|/\`
    else => "{symbol}"
  }

  on_top = stitches.filter(((stitch, _)) => stitch.lie is not :underneath)
  expect on_top.is_empty() or on_top.any(((stitch, thread)) => {
    strokes.has(stitch.slant.glyph)
      and picture.draw(:color).contains(";{thread.dye.shade}m{symbol}")
  })
}

test "a picture runs on over the seam" {
  var picture = of_thread(sampler(), 469, 21)
  picture.put(Spot { along: 478, across: 0 }, '@')
  picture.put(Spot { along: 10, across: 0 }, '&')
  expect picture.draw(:plain).lines()[..2] == ["   =470=======0=========", " 0          @ /.x+ x"]
}

test "stitches sewn through the cloth draw as each other's mirror" (sewn: List<(u8, Slant, Bool)>) {
  var cloth = Cloth.new()
  for (place, slant, is_front) in sewn {
    spot = Spot { along: place % 3, across: Int(place) % ribbon.width }
    stitch = Stitch { spot, slant, lie: if is_front { :front } else { :back } }
    cloth.sew(stitch, Thread { maker: "ann", dye: :woad })
  }

  (near, far) = (of_thread(cloth, 0, 3), of_thread(cloth, 240, 3))
  for across, row in near.rows {
    for column, symbol in row.glyphs {
      pair = [symbol, far.rows[10 - across].glyphs[column]].sorted().utf8_lossy()
      expect ["  ", "--", "||", `/\`, "++", "xx", "*x", "**"].has(pair)
    }
  }
}
