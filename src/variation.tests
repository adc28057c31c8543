import ./words { Symbol }

fn shown(from: Str, to: Str) -> List<Text> {
  Sentence(from).variations(Sentence(to)).map(change => {
    "{from[..change.start]}[{from[change.start..change.end]}|{change.words}]{from[change.end..]}"
  })
}

test "shared phrases and punctuation stay outside" {
  expect shown("I see the dog.", "I can hear the dog.") == ["I [see|can hear] the dog."]
  expect shown("Hello.", "Hello!") == ["Hello[.|!]"]
}

test "words aren't cut, even at an apostrophe, a hyphen or an accent" {
  expect shown("the dog", "the dogs") == ["the [dog|dogs]"]
  expect shown("I'm here", "I am here") == ["[I'm|I am] here"]
  expect shown("un grand-père", "un beau-père") == ["un [grand-père|beau-père]"]
  expect shown("le cafe\u{301}", "le cafe") == ["le [cafe\u{301}|cafe]"]
}

test "a typeset hyphen or apostrophe holds a word together too" {
  joiner = each("\u{2011}", "\u{ad}", "·", "‘")
  expect shown("un grand{joiner}père", "un beau{joiner}père")
    == ["un [grand{joiner}père|beau{joiner}père]"]
}

type Symbols = List<Symbol> where it.size <= 4

test "a sentence may be cut exactly where that's not inside a word" (start: Symbols, end: Symbols) {
  head = words.spelled(start)
  tail = words.spelled([each(Symbol.all), each(Symbol.all)] + end)
  expect Sentence(head + tail).can_cut[head.size] == not words.is_inside(head, tail)
}

test "each sign that holds a word together does so beside anything invisible" {
  sign = each("", "'", "´", "`", "‛", "′", "᾽", "-", ":", "*", "_", "\"")
  hidden = each("", "\u{200f}", "\u{180e}", "\u{200c}", "\u{2060}", "\u{ad}", "\u{200e}\u{200d}")
  word = "e\u{301}{each("{hidden}{sign}", "{sign}{hidden}")}n"
  expect Sentence(word).pieces().size == 1
}

test "an invisible character doesn't part a letter from its accent or its vowel sign" {
  expect Sentence(each("cafe\u{200f}\u{301}", "e\u{200b}\u{301}:n", "क\u{200e}िस")).pieces().size
    == 1
}

test "numbers, other signs and scripts without spaces may still be cut at a sign" {
  (head, sign, tail) = each(
    ("10", ":", "30"),
    ("a", "*", "2"),
    ("and", "/", "or"),
    ("猫", ":", "犬"),
    ("ユーザー", ":", "Tom"),
    ("ก", "\u{200b}", "ข"),
  )

  sentence = Sentence("{head}{sign}{tail}")
  expect sentence.can_cut[head.size] and sentence.can_cut[head.size + sign.size]
}

test "an optional word can take the space on either side" {
  expect shown("a big dog", "a dog") == ["a [big |]dog", "a[ big|] dog"]
}

test "a repeated word can be any of its copies" {
  expect shown("no no no", "no no") == ["no no[ no|]", "no [no |]no", "no[ no|] no", "[no |]no no"]
}

test "a long run of one word gives few variations" {
  expect shown("ha ".repeat(500), "ha ".repeat(499)).size == 8
}

test "a script without spaces is cut between characters" {
  expect shown("私は学生です", "僕は学生です") == ["[私|僕]は学生です"]
}

test "a variation always gives the other sentence" (start: Text, a: Text, b: Text, end: Text) {
  from = start + a + end
  to = start + b + end
  for change in Sentence(from).variations(Sentence(to)) {
    expect "{from[..change.start]}{change.words}{from[change.end..]}" == to
  }
}

test "sentences cross at a word or a sign that both have" {
  var rng = random.new(0)
  expect Sentence("a dog").crossings(Sentence("my old cat"), 99, edit rng).sorted()
    == ["a cat", "a old cat"]
  expect Sentence("dog").crossings(Sentence("dogs"), 99, edit rng).is_empty()
  expect Sentence("a ".repeat(999)).crossings(Sentence("b ".repeat(999)), 5, edit rng).size == 5
}

test "an ending is all of the signs after the last word, and nothing else" {
  phrase = each("¡Sí, hoy", "at 5 p.m", "un po'", "cafe\u{301}", "5 m²", "猫だ。犬", "ကား", "")
  (typed, signs) = each(
    ("", ""),
    (".", "."),
    ("\u{a0}.", "."),
    ("!.", "!."),
    (". . .", "..."),
    (" ? »", "?»"),
    (".'", ".'"),
    (" -", "-"),
    ("。」", "。」"),
    (" 🙂", "🙂"),
    ("\u{200f}", ""),
    ("\u{200f}?\u{200f}", "?"),
  )

  expect ending(phrase + typed) == signs
}
