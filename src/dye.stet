// The colors of thread. `shade` is one of a terminal's 256 colors.
pub table Dye | shade: u8 {
  madder      | 160
  saffron     | 220
  woad        | 33
  fern        | 34
  plum        | 134
  rose        | 211
  oak         | 94
  ivory       | 230
  celadon     | 115
  honey       | 178
  bracken     | 166
  dusk        | 104
}

// What stands for a dye where there's no color.
pub fn Dye.letter(self) -> u8 { @name[0] }

pub fn Dye.from_letter(letter: u8) -> Dye? { Dye.all.first_where(dye => dye.letter() == letter) }

expect Set.of(Dye.all.map(dye => dye.letter())).size == Dye.all.size
