// The colors of thread. `shade` is one of a terminal's 256 colors, and `letter` stands for the dye
// where there's no color. `code` stands for it in a saved picture, and so can never change.
pub table Dye | shade: u8 | letter: u8 | code: u8 {
  madder      | 160       | 'm'        | 'm'
  saffron     | 220       | 's'        | 's'
  woad        | 33        | 'w'        | 'w'
  fern        | 34        | 'f'        | 'f'
  plum        | 134       | 'p'        | 'p'
  rose        | 211       | 'r'        | 'r'
  oak         | 94        | 'k'        | 'o'
  ivory       | 230       | 'i'        | 'i'
  celadon     | 115       | 'c'        | 'c'
  honey       | 178       | 'h'        | 'h'
  bracken     | 166       | 'b'        | 'b'
  dusk        | 104       | 'd'        | 'd'
}

pub fn Dye.from_code(code: u8) -> Dye? { Dye.all.first_where(dye => dye.code == code) }

expect Set.of(Dye.all.map(dye => dye.letter)).size == Dye.all.size
expect "mswfproichbd".bytes.filter_map(code => Dye.from_code(code)) == Dye.all
