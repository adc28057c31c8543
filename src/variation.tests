fn shown(from: Str, to: Str) -> List<Text> {
  variations(Sentence(from), Sentence(to)).map(change => {
    "{from[..change.start]}[{from[change.start..change.end]}|{change.words}]{from[change.end..]}"
  })
}

test "shared phrases and punctuation stay outside" {
  expect shown("I see the dog.", "I can hear the dog.") == ["I [see|can hear] the dog."]
  expect shown("Hello.", "Hello!") == ["Hello[.|!]"]
}

test "words aren't cut, even at an apostrophe, a hyphen or an accent" {
  expect shown("the dog", "the dogs") == ["the [dog|dogs]"]
  expect shown("I'm here", "I am here") == ["[I'm|I am] here"]
  expect shown("un grand-père", "un beau-père") == ["un [grand-père|beau-père]"]
  expect shown("le cafe\u{301}", "le cafe") == ["le [cafe\u{301}|cafe]"]
}

test "a typeset hyphen or apostrophe holds a word together too" {
  joiner = each("\u{2011}", "\u{ad}", "·", "‘")
  expect shown("un grand{joiner}père", "un beau{joiner}père")
    == ["un [grand{joiner}père|beau{joiner}père]"]
}

test "an optional word can take the space on either side" {
  expect shown("a big dog", "a dog") == ["a [big |]dog", "a[ big|] dog"]
}

test "a repeated word can be any of its copies" {
  expect shown("no no no", "no no") == ["no no[ no|]", "no [no |]no", "no[ no|] no", "[no |]no no"]
}

test "a long run of one word gives few variations" {
  expect shown("ha ".repeat(500), "ha ".repeat(499)).size == 8
}

test "a script without spaces is cut between characters" {
  expect shown("私は学生です", "僕は学生です") == ["[私|僕]は学生です"]
}

test "a variation always gives the other sentence" (start: Text, a: Text, b: Text, end: Text) {
  from = start + a + end
  to = start + b + end
  for change in variations(Sentence(from), Sentence(to)) {
    expect "{from[..change.start]}{change.words}{from[change.end..]}" == to
  }
}
