// What a player may write for others to read, in a knot's note or a motif's title.

// Other players' terminals print it, so it can't hold an escape or a line break.
pub fn is_printable(text: Str, max_chars: Int) -> Bool {
  1 <= text.char_count() <= max_chars and not text.chars.any(char => char.is_unsafe_to_print())
}
