test "an ending is all of the signs after the last word, and nothing else" {
  phrase = each("¡Sí, hoy", "at 5 p.m", "un po'", "cafe\u{301}", "5 m²", "猫だ。犬", "ကား", "")
  (typed, signs) = each(
    ("", ""),
    (".", "."),
    ("\u{a0}.", "."),
    ("!.", "!."),
    (". . .", "..."),
    (" ? »", "?»"),
    (".'", ".'"),
    (" -", "-"),
    ("。」", "。」"),
    (" 🙂", "🙂"),
    ("\u{200f}", ""),
    ("\u{200f}?\u{200f}", "?"),
  )

  expect ending(phrase + typed) == signs
}
