test "the final stop goes, with any spaces before it" {
  bare = each("I see", "Dr. Lee is here", "at 5 p.m", "猫だ。犬だ", "Really?", "a")
  spaces = each("", " ", "  ", "\t", "\u{a0}", "\u{202f}", " \u{3000}")
  expect without_stop("{bare}{spaces}{each(".", "。")}") == bare
}

test "a sentence that ends in anything else stays as it is" {
  expect without_stop(
    each("Yes", "¿Vienes?", "¡Hola!", "Well…", "\"No.\"", "はい．", "כן.\u{200f}")
  ) is none
}

test "several stops stay, and so does a stop by itself" {
  expect without_stop(each("Bueno...", "So..", "ええ。。", "a.。", "a。.", "Bueno. . .", ".", "。"))
    is none
}

test "an answer is followed by its form without the stop, if the stop is optional" {
  answers: List<Text> = ["Yes.", "Yes!", "Sure", "はい。"]
  expect FinalStop.optional.accepted(answers) == ["Yes.", "Yes", "Yes!", "Sure", "はい。", "はい"]
  expect FinalStop.required.accepted(answers) == answers
}

test "a form that was typed stays where it is" {
  answers: List<Text> = ["b", "a.", "b.", "c.", "c", "a"]
  expect FinalStop.optional.accepted(answers) == answers
}

table Symbol | character: Char {
  letter     | 'a'
  stop       | '.'
  wide_stop  | '。'
  space      | ' '
  wide_space | '\u{3000}'
  bang       | '!'
}

test "a stop is dropped exactly if it is the only one at the end, and follows something" (
  symbols: List<Symbol>,
) {
  var kept = copy symbols
  ends_in_a_stop = kept.pop() is some(:stop | :wide_stop)
  while kept.last() is some(:space | :wide_space) { _ = kept.pop() }

  sentence = symbols.map(symbol => "{symbol.character}").join("")
  if ends_in_a_stop and kept.last() is some(:letter | :bang) {
    expect without_stop(sentence) == kept.map(symbol => "{symbol.character}").join("")
  } else {
    expect without_stop(sentence) is none
  }
}
