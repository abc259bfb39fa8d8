// Reads what a player types.
import ./dye { Dye }
import ./knots { Note }
import ./motifs { Title }
import ./picture { Lens }
import ./refusal { Refusal }
import ./ribbon { Across, Along, Direction, Steps }
import ./snail { Move, Name }

pub const max_line_size = 1024

// With no lap it's the ribbon as it is now, and with no lens it's the player's usual one.
pub data Unrolling { lap: Int? = none, lens: Lens? = none }

pub type Request =
  | hatch(name: Name, password: Text)
  | wake(name: Name, password: Text)
  | rename(Name)
  | moves(List<Move>)
  | look
  | peek
  | feel
  | read_knots
  | season
  | unroll(Unrolling)
  | name_motif(Title)
  | show_motif(Int)
  | list_motifs(latest: Int?)
  | news
  | news_again
  | help
  | quit

pub fn parse(line: [u8]) -> Request {
  text = line.utf8() else fail Refusal.unknown_word
  (word, rest) = split_word(text)
  match word.lower_ascii() {
    "hatch" => {
      (name, password) = parse_credentials(rest, "hatch NAME PASSWORD")
      :hatch(name, password)
    }
    "wake" => {
      (name, password) = parse_credentials(rest, "wake NAME PASSWORD")
      :wake(name, password)
    }
    "rename" => {
      [name] = rest.words().list() else fail Refusal.usage("rename NAME")
      :rename(parse_name(name))
    }
    "" | "look" | "l" => :look
    "peek" | "p" => :peek
    "feel" | "f" => :feel
    "knot" => :moves([:tie(Note.of(rest) else fail Refusal.bad_note)])
    "read" | "r" => :read_knots
    "season" => :season
    "unroll" => :unroll(parse_unrolling(rest.lower_ascii()) else fail Refusal.usage(unroll_usage))
    "name" => :name_motif(parse_title(rest))
    "motif" => :show_motif(rest.to_int() else fail Refusal.usage("motif NUMBER"))
    "motifs" if rest.is_empty() => :list_motifs(none)
    "motifs" => :list_motifs(rest.to_int() else fail Refusal.usage("motifs [NUMBER]"))
    "news" if rest.is_empty() => :news
    "news" if rest.lower_ascii() == "again" => :news_again
    "news" => fail Refusal.usage("news [again]")
    "help" | "?" => :help
    "quit" => :quit
    else => :moves(parse_moves(text.lower_ascii()))
  }
}

// Returns the first word, and what follows it.
fn split_word(text: Str) -> (Str, Str) {
  (word, rest) = text.trim().cut(' ')
  (word, (rest else "").trim())
}

fn parse_credentials(text: Str, usage: Str) -> (Name, Text) {
  (name, password) = split_word(text)
  if password.is_empty() { fail Refusal.usage(usage) }
  (parse_name(name), password)
}

fn parse_name(word: Str) -> Name { Name.of(word.lower_ascii()) else fail Refusal.bad_name }

// A caption puts double quotes around a title. `Title` itself has to allow them, since older
// ribbons may have such titles.
fn parse_title(text: Str) -> Title {
  title = Title.of(text) else fail Refusal.bad_title
  if title.has('"') { fail Refusal.quote_in_title }
  title
}

const unroll_usage = "unroll [LAP] [plain|color|letters]"

fn parse_unrolling(text: Str) -> Unrolling? {
  match text.words().list() {
    [] => Unrolling {}
    [lap] if lap[0].is_digit() => Unrolling { lap: try lap.to_int() }
    [lens] => Unrolling { lens: try Lens.from_name(lens) }
    [lap, lens] => Unrolling { lap: try lap.to_int(), lens: try Lens.from_name(lens) }
    else => none
  }
}

const digits = ascii_set("0123456789")

// A count follows its move, as in "e 3" or "e3".
fn parse_moves(text: Str) -> List<Move> {
  var words = Deque<Text>(), moves = List<Move>()
  for word in text.words() {
    at = word.find_in(digits) else word.size
    if at > 0 { words.push_back(word[..at]) }
    if at < word.size { words.push_back(word[at..]) }
  }

  while words.pop_front() is some(word) { moves.push(parse_move(word, edit words)) }

  moves
}

// Takes what belongs to this move from the words that follow it.
fn parse_move(word: Str, edit rest: Deque<Text>) -> Move {
  if Direction.from_name(word) is some(direction) {
    return :crawl(direction, take_count(edit rest) else 1)
  }

  match word {
    "go" => parse_go(rest.pop_front() else "") else fail Refusal.usage("go ALONG[,ACROSS]")
    "through" => :through
    "tug" => :tug
    "dip" | "d" => :dip
    "snip" => :snip
    "sew" => :sew
    "x" => :stitch([:rising, :falling])
    "+" => :stitch([:flat, :upright])
    "/" => :stitch([:rising])
    "\\" => :stitch([:falling])
    "-" => :stitch([:flat])
    "|" => :stitch([:upright])
    "dye" => :dye(Dye.from_name(rest.pop_front() else "") else fail Refusal.no_such_dye)
    "unpick" => :unpick(take_count(edit rest) else 0)
    "untie" => :untie
    "view" => :view(
      Lens.from_name(rest.pop_front() else "") else fail Refusal.usage("view plain|color|letters")
    )
    else => fail Refusal.unknown_word
  }
}

fn parse_go(spot: Str) -> Move? {
  (first, rest) = spot.cut(',')
  along = try Along.of(try first.parse_digits(10))
  second = rest else return :go(along, none)
  :go(along, try Across.of(try second.parse_digits(10)))
}

fn take_count(edit words: Deque<Text>) -> Steps? {
  if not (try words.first())[0].is_digit() { return none }
  count = (try words.pop_front()).parse_digits(10) else fail Refusal.bad_count
  Steps.of(count) else fail Refusal.bad_count
}
