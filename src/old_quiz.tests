// These tests run the real Python module.

fn expansions(lines: Str) -> List<Text> {
  [exercise] = OldQuiz.read("? prompt\n{lines}\n") else panic("the quiz has one prompt")
  exercise.answers
}

fn refusal(quiz: Str) -> Text {
  _ = OldQuiz.read(quiz) catch e { return e.message }
  "it was read"
}

test "the reader takes one choice from each pair of brackets" {
  expect expansions("[I|We] see [it|her].")
    == ["I see it.", "I see her.", "We see it.", "We see her."]
  expect expansions("a [big |]dog") == ["a big dog", "a dog"]
  expect expansions("[very |][very |]good\ngood") == ["very very good", "very good", "good"]
}

test "a backslash makes a character ordinary" {
  expect expansions(`\?a \[b\] [\||\\]`) == [`?a [b] |`, `?a [b] \`]
}

test "lines end at LF or CR LF, and nowhere else" {
  expect expansions("a\r\nb\u{2028}c\u{c}d") == ["a", "b\u{2028}c\u{c}d"]
}

test "the reader refuses what isn't a quiz" {
  expect refusal("a").contains("line 1: an answer comes before any prompt")
  expect refusal("? p\n[a|b").contains("line 2: a bracket isn't closed")
  expect refusal("? p\n[a|[b|c]]").contains("line 2: unexpected [")
  expect refusal("? p\na|b").contains("line 2: unexpected |")
  expect refusal("? p\na]").contains("line 2: unexpected ]")
  expect refusal("? p\na\\").contains("line 2: the line ends with a backslash")
}

test "the writer gives each answer a line, and the reader gets them back" {
  exercises = [
    Exercise { prompt: "Hallo [du]", answers: ["Hello", "Hi"] },
    Exercise { prompt: "?", answers: [`? [a|b] \`] },
  ]

  quiz = OldQuiz.write(exercises)
  expect quiz == "? Hallo [du]\nHello\nHi\n\n? ?\n" + `\? \[a\|b\] \\` + "\n"
  expect OldQuiz.read(quiz) == exercises
}
