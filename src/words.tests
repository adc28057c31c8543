// The teacher's rule for what a word is, on a few symbols of each kind. Only tests use it.

pub type Kind = letter | digit | joiner | inner_sign | invisible | other

pub table Symbol | character: Char | kind: Kind {
  a              | 'a'             | :letter
  alef           | 'א'             | :letter
  one            | '1'             | :digit
  apostrophe     | '\''            | :joiner
  acute          | '´'             | :joiner
  hyphen         | '-'             | :joiner
  colon          | ':'             | :inner_sign
  quote          | '"'             | :inner_sign
  direction_mark | '\u{200f}'      | :invisible
  zero_width     | '\u{200b}'      | :invisible
  space          | ' '             | :other
  comma          | ','             | :other
  kanji          | '犬'            | :other
}

pub fn spelled(symbols: [Symbol]) -> Text { symbols.map(symbol => "{symbol.character}").join("") }

fn visible_kinds(text: Str) -> List<Kind> {
  text.chars
    .map(
      character => Symbol.all.first_where(symbol => symbol.character == character)?.kind else :other
    )
    .filter(kind => kind is not :invisible)
}

// Whether a bracket between `head` and `tail` would stand inside a word.
pub fn is_inside(head: Str, tail: Str) -> Bool {
  match (visible_kinds(head).reversed()[..], visible_kinds(tail)[..]) {
    ([:letter | :digit | :joiner, ..], [:letter | :digit | :joiner, ..]) => true
    ([:letter, ..], [:inner_sign, :letter, ..]) => true
    ([:inner_sign, :letter, ..], [:letter, ..]) => true
    else => false
  }
}
