// What the tests of several modules make their sentences from.
import ./old_quiz { OldQuiz }

// Every sentence that the real Python reader finds in these answer lines.
pub fn expansions(lines: [Text]) -> List<Text> {
  [exercise] = OldQuiz.read("? p\n{lines.join("\n")}\n") else panic("the quiz has one prompt")
  exercise.answers
}

// `without_stop` is what's left of an ending once its stop is left off, or none if it can't be.
pub table Ending | text: Str | without_stop: Str? {
  bare           | ""        | none
  stop           | "."       | ""
  spaced_stop    | " ."      | ""
  no_break_stop  | "\u{a0}." | ""
  wide_stop      | "。"      | ""
  quoted_stop    | "\"."     | "\""
  question       | "?"       | none
  bang           | "!"       | none
  surprise       | "?!"      | none
  ellipsis       | "..."     | none
}
