// Spells sentences and choices as the old reader expects them.

const special = ascii_set(`[|]\`)

pub fn escape(text: Str) -> Text {
  var escaped = ""
  for character in text.chars {
    if character is '[' | '|' | ']' | '\\' { escaped.push('\\') }
    escaped.push_char(character)
  }

  escaped
}

// How many characters `text` takes up once it's escaped.
pub fn width(text: Str) -> Int {
  text.char_count() + text.bytes.count(byte => special.has(byte))
}

pub fn choices(texts: [Text]) -> Text { "[{texts.map(text => escape(text)).join("|")}]" }

pub fn choices_width(texts: [Text]) -> Int { 1 + texts.sum(text => width(text) + 1) }

expect choices(["a|b", ""]) == `[a\|b|]` and choices_width(["a|b", ""]) == 7
expect escape(`é [a|b] \`) == `é \[a\|b\] \\`

test "the width is that of the escaped text" (text: Text) {
  expect width(text) == escape(text).char_count()
}
