import ./words { Symbol }

type Symbols = List<Symbol> where it.size <= 4

test "a sentence may be cut exactly where that's not inside a word" (start: Symbols, end: Symbols) {
  head = words.spelled(start)
  tail = words.spelled([each(Symbol.all), each(Symbol.all)] + end)
  expect Sentence(head + tail).can_cut[head.size] == not words.is_inside(head, tail)
}

test "each sign that holds a word together does so beside anything invisible" {
  sign = each("", "'", "´", "`", "‛", "′", "᾽", "-", ":", "*", "_", "\"")
  hidden = each("", "\u{200f}", "\u{180e}", "\u{200c}", "\u{2060}", "\u{ad}", "\u{200e}\u{200d}")
  word = "e\u{301}{each("{hidden}{sign}", "{sign}{hidden}")}n"
  expect Sentence(word).pieces().size == 1
}

test "an invisible character doesn't part a letter from its accent or its vowel sign" {
  expect Sentence(each("cafe\u{200f}\u{301}", "e\u{200b}\u{301}:n", "क\u{200e}िस")).pieces().size
    == 1
}

test "numbers, other signs and scripts without spaces may still be cut at a sign" {
  (head, sign, tail) = each(
    ("10", ":", "30"),
    ("a", "*", "2"),
    ("and", "/", "or"),
    ("猫", ":", "犬"),
    ("ユーザー", ":", "Tom"),
    ("ก", "\u{200b}", "ข"),
  )

  sentence = Sentence("{head}{sign}{tail}")
  expect sentence.can_cut[head.size] and sentence.can_cut[head.size + sign.size]
}

fn pieces_of(text: Str) -> List<Text> { Sentence(text).pieces().map(piece => piece.text) }

test "the long vowel of Japanese holds on only to a word character that it touches" {
  vowel = each("ー", "ｰ")
  expect pieces_of("メ{vowel}ル") == ["メ", vowel, "ル"]
  expect pieces_of("メ{vowel}{vowel}T") == ["メ", "{vowel}{vowel}T"]
  expect pieces_of("{vowel}\u{200f}T") == [vowel, "\u{200f}", "T"]
}

test "just outside a word, an invisible character is part of it only if it's a joiner" {
  joiner = each("\u{ad}", "\u{2060}")
  expect pieces_of("{joiner}a{joiner} ") == ["{joiner}a{joiner}", " "]
  expect pieces_of("\u{200f}a\u{200f} ") == ["\u{200f}", "a", "\u{200f}", " "]
}
