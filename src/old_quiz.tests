// These tests run the real Python module.
import ./samples { expansions }
import ./second_reader

fn refusal(quiz: Str) -> Text {
  _ = OldQuiz.read(quiz) catch e { return e.message }
  "it was read"
}

test "the reader takes one choice from each pair of brackets" {
  expect expansions(["[I|We] see [it|her]."])
    == ["I see it.", "I see her.", "We see it.", "We see her."]
  expect expansions(["a [big |]dog"]) == ["a big dog", "a dog"]
  expect expansions(["[very |][very |]good\ngood"]) == ["very very good", "very good", "good"]
}

test "a backslash makes a character ordinary" {
  expect expansions([`\?a \[b\] [\||\\]`]) == [`?a [b] |`, `?a [b] \`]
}

test "lines end at LF or CR LF, and nowhere else" {
  expect expansions(["a\r\nb\u{2028}c\u{c}d"]) == ["a", "b\u{2028}c\u{c}d"]
}

test "the reader refuses what isn't a quiz" {
  expect refusal("a").contains("line 1: an answer comes before any prompt")
  expect refusal("? p\n[a|b").contains("line 2: a bracket isn't closed")
  expect refusal("? p\n[a|[b|c]]").contains("line 2: unexpected [")
  expect refusal("? p\na|b").contains("line 2: unexpected |")
  expect refusal("? p\na]").contains("line 2: unexpected ]")
  expect refusal("? p\na\\").contains("line 2: the line ends with a backslash")
}

test "the writer gives each answer a line, and the reader gets them back" {
  exercises = [
    Exercise { prompt: "Hallo [du]", answers: ["Hello", "Hi"] },
    Exercise { prompt: "?", answers: [`? [a|b] \`] },
  ]

  quiz = OldQuiz.write(exercises)
  expect quiz == "? Hallo [du]\nHello\nHi\n\n? ?\n" + `\? \[a\|b\] \\` + "\n"
  expect OldQuiz.read(quiz) == exercises
}

// What the old reader finds, sorted. Repeats are left in, since it promises to have none.
fn old_reading(quiz: Str) -> List<Exercise>? {
  exercises = OldQuiz.read(quiz) catch e {
    expect e.message.contains("FormatError")
    return none
  }

  exercises.map(exercise => Exercise { ..exercise, answers: exercise.answers.sorted() })
}

fn expect_agreement(quiz: Str) {
  expect (quiz, old_reading(quiz)) == (quiz, second_reader.read(quiz))
}

test "the two readers agree on every short text" {
  symbols = ["a", " ", "[", "|", "]", `\`, "?", "\r", "\n"]
  var texts: List<Text> = [""]
  for _ in 0..4 {
    texts = texts.flat_map(text => symbols.map(symbol => text + symbol))
    for text in texts {
      expect_agreement(text)
      expect_agreement("? p\n{text}")
    }
  }
}

// Besides the format's own characters, these are ones that Python likes to strip, split at or fold.
table Symbol        | text: Str {
  lower             | "a"
  upper             | "A"
  space             | " "
  tab               | "\t"
  wide_space        | "\u{a0}"
  accented          | "é"
  combined          | "e\u{301}"
  emoji             | "🐕"
  direction_mark    | "\u{200f}"
  byte_order_mark   | "\u{feff}"
  line_separator    | "\u{2028}"
  next_line         | "\u{85}"
  carriage_return   | "\r"
  zero              | "\u{0}"
  hash              | "#"
  question_mark     | "?"
  escaped_letter    | `\n`
  escaped_open      | `\[`
  escaped_bar       | `\|`
  escaped_close     | `\]`
  escaped_backslash | `\\`
}

type Phrase = List<Symbol> where it.size <= 3
type Choices = List<Phrase> where it.size <= 5
type Piece = plain(Phrase) | brackets(Choices)
type Line = List<Piece> where it.size <= 5
type Lines = List<Line> where it.size <= 6

fn spelled(phrase: Phrase) -> Text { phrase.map(symbol => symbol.text).join("") }

fn quiz_of(lines: Lines) -> Text {
  var quiz = "? p\n"
  for line in lines {
    for piece in line {
      quiz.add(match piece {
        :plain(phrase) => spelled(phrase)
        :brackets(choices) => "[{choices.map(choice => spelled(choice)).join("|")}]"
      })
    }

    quiz.add("\n")
  }

  quiz
}

test "the two readers agree on drawn lines" (lines: Lines) {
  quiz = quiz_of(lines)
  expect old_reading(quiz) is not none
  expect_agreement(quiz)
}

test "the two readers agree on drawn lines with a slip in them" (lines: Lines, position: u16) {
  var quiz = quiz_of(lines)
  at = quiz.first_bytes(Int(position) % (quiz.size + 1)).size
  quiz.insert(at, each("[", "|", "]", `\`, "\n", "\n?"))
  expect_agreement(quiz)
}

// A longer text can stand for more sentences than any reader could hold: `[a|b]` doubles them.
type ShortText = Text where it.size <= 64

test "the two readers agree on any characters" (text: ShortText) { expect_agreement("? p\n{text}") }

// Drawn lines are seldom this large.
test "the two readers agree on many choices, many brackets and many lines" {
  numbers = List.filled_by(300, number => "{number}")
  lines = each("[{numbers.join("|")}]", "[a|b] ".repeat(12), "[|]".repeat(100), numbers.join("\n"))
  expect_agreement("? p\n{lines}")
}
