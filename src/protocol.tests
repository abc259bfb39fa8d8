import ./ribbon

test "a line may hold several moves, with or without a space before a count" {
  expect parse("E 3 nw2  through s")
    == :moves([:crawl(:e, 3), :crawl(:nw, 2), :through, :crawl(:s, 1)])
}

test "a count is at most a lap, and only follows what takes one" {
  expect parse("e 480") == :moves([:crawl(:e, ribbon.lap)])
  expect parse(each("e 481", "e 99999999999999999999999", "e2x")) fails :bad_count
  expect parse(each("3", "through 2", "e 1 1", "e look", "east")) fails :unknown_word
}

test "any line is either read or refused" (line: List<u8>) {
  _ = parse(line) catch _ { return }
}

test "stitches, dyes and unpicking mix with crawling" {
  expect parse(`dye Fern \ e unpick unpick 3`)
    == :moves([:dye(:fern), :stitch([:falling]), :crawl(:e, 1), :unpick(0), :unpick(3)])
  expect parse(each("dye", "dye tartan", "dye 3")) fails :no_such_dye
}

test "go takes a place or a spot on the ribbon, and nothing else" {
  expect parse("GO 479,10 - go0 go 0,0")
    == :moves([:go(479, 10), :stitch([:flat]), :go(0, none), :go(0, 0)])
  spot = each("", "x", "480", "3,11", "3,", ",3", "3, 4", "-3", "3,-4", "3,+4", "3,4,5", "3x")
  expect parse("go {spot}") fails :usage("go ALONG[,ACROSS]")
  expect parse("go 99999999999999999999999") fails :usage(_)
}

test "news takes again, or nothing" {
  expect parse("News ") == :news and parse("news  Again") == :news_again
  expect parse(each("news 2", "news again again", "news e")) fails :usage("news [again]")
}

test "a note keeps its case, and can't take over a reader's terminal" {
  expect parse("KNOT  Héron, e 3 ") == :moves([:tie("Héron, e 3")])
  expect parse("knot {"𝄞".repeat(200)}") is :moves(_)
  note = each("", "a\u{1b}[2J", "a\rb", "a\u{9b}b", "a\u{202e}b", "a".repeat(201))
  expect parse("knot {note}") fails :bad_note
}

test "unroll takes a lap, a lens, both or neither" {
  expect parse("unroll") == :unroll(Unrolling {})
  expect parse("unroll 12") == :unroll(Unrolling { lap: 12 })
  expect parse("unroll Color") == :unroll(Unrolling { lens: :color })
  expect parse("unroll 2 letters") == :unroll(Unrolling { lap: 2, lens: :letters })
  expect parse(each("unroll all", "unroll 1 2", "unroll 99999999999999999999")) fails :usage(_)
}

test "a snail's name is 2 to 16 letters, in any case" {
  name = each("Bo", "ABCDEFGHijklmnop")
  expect parse("hatch {name} Lettuce leaf") == :hatch(name.lower_ascii(), "Lettuce leaf")
  expect parse("hatch {each("b", "abcdefghijklmnopq", "b0", "zoë")} lettuce leaf") fails :bad_name
}

test "a motif's name is 1 to 40 characters, and can't take over a reader's terminal" {
  expect parse("name {"É".repeat(40)}") == :name_motif("É".repeat(40))
  expect parse("name {each("", "a\u{1b}[2J", "a".repeat(41))}") fails :bad_title
}

test "a double quote is the reason for refusing only a name that's otherwise good" {
  expect parse("name {`"`.repeat(each(1, 40))}") fails :quote_in_title
  expect parse("name \"{each("\u{1b}", "a".repeat(40))}") fails :bad_title
}

test "rename takes one name, on a line of its own" {
  expect parse(" Rename  ABCDEFGHijklmnop ") == :rename("abcdefghijklmnop")
  expect parse("rename {each("", "rosa bud", "rosa\te3", "r 2")}") fails :usage("rename NAME")
  expect parse("rename {each("r", "r2d2", "abcdefghijklmnopq", "zoë")}") fails :bad_name
  expect parse("e3 rename rosa") fails :unknown_word
}
