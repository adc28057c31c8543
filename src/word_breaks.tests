import ./words { Symbol }

type Symbols = List<Symbol> where it.size <= 4

test "a sentence may be cut exactly where that's not inside a word" (start: Symbols, end: Symbols) {
  head = words.spelled(start)
  tail = words.spelled([each(Symbol.all), each(Symbol.all)] + end)
  expect Sentence(head + tail).can_cut[head.size] == not words.is_inside(head, tail)
}

test "each sign that holds a word together does so beside anything invisible" {
  sign = each("", "'", "´", "`", "‛", "′", "᾽", "-", ":", "*", "_", "\"")
  hidden = each("", "\u{200f}", "\u{180e}", "\u{200c}", "\u{2060}", "\u{ad}", "\u{200e}\u{200d}")
  word = "e\u{301}{each("{hidden}{sign}", "{sign}{hidden}")}n"
  expect Sentence(word).pieces().size == 1
}

test "an invisible character doesn't part a letter from its accent or its vowel sign" {
  expect Sentence(each("cafe\u{200f}\u{301}", "e\u{200b}\u{301}:n", "क\u{200e}िस")).pieces().size
    == 1
}

test "numbers, other signs and scripts without spaces may still be cut at a sign" {
  (head, sign, tail) = each(
    ("10", ":", "30"),
    ("a", "*", "2"),
    ("and", "/", "or"),
    ("猫", ":", "犬"),
    ("ユーザー", ":", "Tom"),
    ("ก", "\u{200b}", "ข"),
  )

  sentence = Sentence("{head}{sign}{tail}")
  expect sentence.can_cut[head.size] and sentence.can_cut[head.size + sign.size]
}
