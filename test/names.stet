// Names for the snails of a crowd, by their numbers. The tests in src/ use these too.

// These have 16 letters, which is the most that a name may, and sort by their numbers.
pub fn sorted_name(number: Int) -> Text { spell(number.zero_pad(16).bytes) }

// Like real players' names, these are short, and don't come in the order that they sort.
pub fn scattered_name(number: Int) -> Text { "sn" + spell(number.zero_pad(4).bytes.reversed()) }

fn spell(digits: [u8]) -> Text { digits.map(digit => "{Char(digit - '0' + 'a')}").join("") }
