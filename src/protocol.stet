// Reads what a player types.
import ./refusal { Refusal }
import ./snail { Name }

pub const max_line_size = 1024

pub type Request =
  | hatch(name: Name, password: Text)
  | wake(name: Name, password: Text)
  | look
  | help
  | quit

pub fn parse(line: [u8]) -> Request {
  (word, rest) = split_word(line.utf8() else fail Refusal.unknown_word)
  match word.lower_ascii() {
    "hatch" => {
      (name, password) = parse_credentials(rest, "hatch NAME PASSWORD")
      :hatch(name, password)
    }
    "wake" => {
      (name, password) = parse_credentials(rest, "wake NAME PASSWORD")
      :wake(name, password)
    }
    "" | "look" | "l" => :look
    "help" | "?" => :help
    "quit" => :quit
    else => fail Refusal.unknown_word
  }
}

// Returns the first word, and what follows it.
fn split_word(text: Str) -> (Str, Str) {
  (word, rest) = text.trim().cut(' ')
  (word, (rest else "").trim())
}

fn parse_credentials(text: Str, usage: Str) -> (Name, Text) {
  (name, password) = split_word(text)
  if password.is_empty() { fail Refusal.usage(usage) }
  (Name.of(name.lower_ascii()) else fail Refusal.bad_name, password)
}
