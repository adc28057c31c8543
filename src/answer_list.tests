import ./list_problem { Problem }
import ./old_quiz { Exercise }
import ./report

fn exercises_in(list: Str) -> List<Exercise> { parse(list).map(listed => listed.exercise) }

test "each prompt gets the sentences below it" {
  expect exercises_in("? Hallo\nHello\nHi\n\n\n?Ja\nYes [sic]\n? Nein\nNo") == [
    Exercise { prompt: "Hallo", answers: ["Hello", "Hi"] },
    Exercise { prompt: "Ja", answers: ["Yes [sic]"] },
    Exercise { prompt: "Nein", answers: ["No"] },
  ]
}

test "a byte-order mark, CR LF and the spaces around a line are dropped, and nothing else" {
  expect exercises_in("\u{feff}? ¿Qué?\r\n \tWhat  now ?\u{a0}\r\n")
    == [Exercise { prompt: "¿Qué?", answers: ["What  now ?"] }]
}

test "lists that are joined end to end stay separate, whatever byte-order marks they begin with" {
  seam = each("\n\u{feff}", "\r\n\u{feff}\u{feff}", "\n\u{feff} ", "\n\n \u{feff}", "\u{feff}\n")
  expect exercises_in("\u{feff}? Ja\nYes{seam}? Nein\nNo")
    == [Exercise { prompt: "Ja", answers: ["Yes"] }, Exercise { prompt: "Nein", answers: ["No"] }]
}

test "a list that is joined to the middle of a line is refused" {
  expect parse("\u{feff}? Ja\nYes\u{feff}? Nein\nNo") fails InvalidList {
    line_number: 2,
    problem: :byte_order_mark,
  }
}

test "two lines with a word processor's line break between them don't become one sentence" {
  expect parse("? Ja\nYes{each("\u{2028}", "\u{b}")}Yeah") fails InvalidList {
    line_number: 2,
    problem: :other_break,
  }
}

test "an empty list has no exercises" { expect parse(each("", "\n \n")).is_empty() }

test "a mistake is reported with its line" {
  expect parse("Hello") fails InvalidList { line_number: 1, problem: :no_prompt }
  expect parse("? a\nb\n? \nc") fails InvalidList { line_number: 3, problem: :empty_prompt }
  expect parse("? a\nb\rc") fails InvalidList { line_number: 2, problem: :carriage_return }
  expect parse(each("? a", "? a\n? b\nc", "? a\n\nb")) fails InvalidList {
    line_number: 1,
    problem: :no_answers,
  }
}

test "a prompt without its question mark doesn't become an answer" {
  expect parse("? Ja\nYes\n\nNein\nNo") fails InvalidList { line_number: 4, problem: :no_prompt }
}

test "a prompt or a blank line behind an invisible character doesn't become an answer" {
  hidden = each("\u{200f}", "\u{200e} ", "\u{61c}", "\u{202b}", "\u{200b}\u{2060}")
  expect parse("? Ja\nYes\n{hidden}{each("? Nein", "\nNein")}\nNo") fails InvalidList {
    line_number: 3,
    problem: :disguised,
  }
}

test "a control character doesn't hide a prompt or a blank line" {
  // Joining files with `copy` on Windows leaves a Ctrl-Z at the end.
  expect parse("? Ja\nYes\n\u{1a}{each("? Nein\nNo", "")}") fails InvalidList {
    line_number: 3,
    problem: :disguised,
  }
}

test "a list in UTF-16 is refused, even where its bytes are also UTF-8" {
  list = "? Ja\nYes\n\n? Nein\nNo\n".chars.map(character => "{character}\u{0}").join("")
  expect parse(list) fails InvalidList { line_number: 3, problem: :disguised }
}

test "a prompt with another script's question mark doesn't become an answer" {
  expect parse("? Ja\nYes\n{each("？", "؟", "\u{200f}؟")} Nein\nNo") fails InvalidList {
    line_number: 3,
    problem: :other_question_mark,
  }
}

test "a sentence may open with a Spanish question mark, and end with any" {
  answer = each("¿Qué?", "何？", "ماذا؟")
  expect exercises_in("? Was?\n{answer}") == [Exercise { prompt: "Was?", answers: [answer] }]
}

test "a sentence keeps its invisible characters" {
  answer = "\u{200f}מה?\u{200f}"
  expect exercises_in("? Was?\n{answer}") == [Exercise { prompt: "Was?", answers: [answer] }]
}

test "any text is read or refused" (lines: List<Text>) {
  exercises = exercises_in("? " + lines.join("\n")) catch InvalidList { .. } { return }
  expect exercises.all(exercise => not exercise.prompt.is_empty() and exercise.answers.size > 0)
}

table Padding     | text: Str {
  bare            | ""
  spaces          | " \t"
  wide_spaces     | "\u{a0}\u{3000}"
  byte_order_mark | "\u{feff}"
  mixed           | "\u{feff} \u{feff}"
}

table Phrase | text: Str {
  word       | "Yes"
  question   | "Why  not ?"
  hebrew     | "\u{200f}כן\u{200f}"
  separated  | "a\t? b"
}

data TypedLine { before: Padding, phrase: Phrase, after: Padding, has_return: Bool }
type TypedAnswers = List<TypedLine> where not it.is_empty()
data TypedExercise { blanks: List<Padding>, prompt: TypedLine, answers: TypedAnswers }

fn TypedLine.typed(self, sign: Str = "") -> Text {
  ending = if @has_return { "\r\n" } else { "\n" }
  "{@before.text}{sign}{@phrase.text}{@after.text}{ending}"
}

test "a list reads the same however it's laid out" (exercises: List<TypedExercise>) {
  var list = ""
  for exercise in exercises {
    for blank in exercise.blanks { list.add("{blank.text}\n") }
    list.add(exercise.prompt.typed("? "))
    for answer in exercise.answers { list.add(answer.typed()) }
  }

  expected = exercises.map(exercise => Exercise {
    prompt: exercise.prompt.phrase.text,
    answers: exercise.answers.map(answer => "{answer.phrase.text}"),
  })

  expect exercises_in(list) == expected
  expect exercises_in(list.trim_suffix("\n")) == expected
}

// All but the line numbers, which depend on the blank lines.
fn contents(exercises: [Listed]) -> List<(Exercise, List<Text>)> {
  exercises.map(listed => (listed.exercise, listed.wrong))
}

test "an exercise that was read can be written and read again" (prompt: Text, lines: List<Text>) {
  exercises = parse("? {prompt}\n" + lines.join("\n")) catch InvalidList { .. } { return }
  expect contents(parse(exercises.map(listed => report.write_exercise(listed)).join("")))
    == contents(exercises)
}

test "a mark names a wrong sentence for its own exercise, wherever it is among the answers" {
  expect parse("\n? Ja\n! No\nYes\n !  \u{a0}Not  so \nYeah\n! No\n\n\n? Nein\nNo") == [
    Listed {
      line_number: 2,
      exercise: Exercise { prompt: "Ja", answers: ["Yes", "Yeah"] },
      wrong: ["No", "Not  so", "No"],
    },
    Listed { line_number: 10, exercise: Exercise { prompt: "Nein", answers: ["No"] } },
  ]
}

test "any other line that starts with ! is an answer" {
  answer = each("!Gâi tsēs", "!", "!! a", "\u{200f}!a", "！", "！a", "！\u{200b}a", "a！ b")
  expect contents(parse("? p\n{answer} ")) == [(Exercise { prompt: "p", answers: [answer] }, [])]
}

test "a line that only looks like a mark is refused" {
  start =
    each("!\t", "!\u{a0}", "!\u{3000}", "!\u{200b}", "!\u{200f} ", "！ ", "！\t", "！\u{3000}")
  expect parse(
    "? p\na\n{each("", " ", "\u{200f}")}{start}{each("b", "\u{200f}")}"
  ) fails InvalidList { line_number: 3, problem: :lookalike_mark }
}

table Hidden | text: Str {
  nothing    | ""
  direction  | "\u{200f}"
  several    | "\u{200b}\u{1a}\u{2060}"
}

table Cell     | text: Str         | is_answer: Bool {
  prompt       | "? No, thanks."   | false
  tight_prompt | "?No, thanks."    | false
  mark         | "! No, thank."    | false
  wide_mark    | "!\u{3000}No, no" | false
  unseen_mark  | "! \u{200f}"      | false
  sentence     | "Nein, danke."    | true
  question     | "¿Sí, o no?"      | true
  click        | "!Gâi tsēs, Ana"  | true
  bang         | "!"               | true
  bangs        | "!! Nein, nie"    | true
  spaced       | " ? Oui, non "    | true
  speech       | "\"?\", he wrote" | true
}

data QuotedLine { cell: Cell, before: Hidden, after: Hidden, is_closed: Bool }

fn QuotedLine.typed(self) -> Text {
  line = "{@before.text}\"{@after.text}{@cell.text}{if @is_closed { "\"" } else { "" }}"
  unicode.trim(line)
}

test "quoted lines are answers, quotes and all, unless one was meant as a prompt or a mark" (
  lines: List<QuotedLine>,
) {
  answers: List<Text> = ["Danke."] + lines.map(line => line.typed())
  list = "? Thank you.\n{answers.join("\n")}"
  if lines.find_where(line => not line.cell.is_answer) is some(index) {
    refused_at = parse(list).size catch InvalidList(invalid) { invalid.line_number }
    expect refused_at == index + 3
  } else {
    expect contents(parse(list)) == [(Exercise { prompt: "Thank you.", answers }, [])]
  }
}

test "a sentence that is both listed and marked is refused at the later line" {
  body = each("!   a\nb\na\n! a", "a\nb\n! a \na", "a\n! b\nb\n! a", "! a\n! a\na")
  expect parse("? p\na\n? q\n{body}") fails InvalidList {
    line_number: 6,
    problem: :listed_and_wrong,
  }
}

test "a mark that is alone, outside an exercise or behind an invisible character is refused" {
  expect parse("? a\nb\n? c\n! d\n! e") fails InvalidList { line_number: 3, problem: :only_marks }
  expect parse("! a\n? b\nc") fails InvalidList { line_number: 1, problem: :stray_mark }
  expect parse("? a\nb\n\n! c") fails InvalidList { line_number: 4, problem: :stray_mark }
  expect parse("? a\nb\n{each("\u{200f}", "\u{1a} ")}! c") fails InvalidList {
    line_number: 3,
    problem: :disguised_mark,
  }
}

test "an optional stop can't let in a sentence that is marked wrong" {
  list = "? p\na\n? q\n{each("! a\nb\na.\na .", "a.\nb\n! a\n! b", "b.\n! a\na 。\n! b")}"
  expect parse(list, :optional) fails InvalidList { line_number: 6, problem: :optional_and_wrong }
  expect parse("? p\na\n! a\na.", :optional) fails InvalidList {
    line_number: 3,
    problem: :listed_and_wrong,
  }
}

test "a mark that differs from an answer by a stop is no contradiction otherwise" {
  expect parse("? p\na.\n! a")[0].accepted().answers == ["a."]
  expect parse("? p\na\n! a.", :optional)[0].accepted().answers == ["a"]
}

// Each row is a different thing to a mark, in three encodings that are all the same to it.
table Letter | encodings: [Str; 3] {
  plain      | ["e", "e", "e"]
  capital    | ["E", "E", "E"]
  wide       | ["ｅ", "ｅ", "ｅ"]
  acute      | ["\u{e9}", "e\u{301}", "e\u{200e}\u{301}"]
  stacked    | ["\u{1ec7}", "e\u{323}\u{302}", "e\u{302}\u{200f}\u{323}"]
  spaced     | ["e e", "e\u{200f} e", "e \u{61c}e"]
  far_apart  | ["e  e", "e \u{200f} e", "e  \u{202c}e"]
  unjoined   | ["e\u{200c}", "e\u{2066}\u{200c}", "e\u{200c}\u{2069}"]
  zero_width | ["e\u{200b}", "e\u{202b}\u{200b}", "e\u{200b}\u{202e}"]
}

table Margin | text: Str {
  bare       | ""
  direction  | "\u{200f}"
  spaced     | "\u{202a} \u{2067}\u{a0}\u{202d}"
}

type Encoding = Int where 0 <= it <= 2
type Letters = List<Letter> where 1 <= it.size <= 2
data Spelling { before: Margin, encodings: [Encoding; 2], after: Margin }

fn Spelling.typed(self, letters: Letters, stop: Str = "") -> Text {
  var text = "{@before.text}"
  for index, letter in letters { text.add(letter.encodings[@encodings[index]]) }
  "{text}{@after.text}{stop}"
}

test "a mark contradicts an answer exactly if it has the same letters, however they're spelled" (
  letters: Letters,
  other_letters: Letters?,
  answer_spelling: Spelling,
  mark_spelling: Spelling,
) {
  (final_stop, stop) = each((FinalStop.required, ""), (FinalStop.optional, "."))
  marked = other_letters else letters
  answer = answer_spelling.typed(letters, stop)
  mark = mark_spelling.typed(marked)
  list = "? p\n{each("{answer}\n! {mark}", "! {mark}\n{answer}")}"
  if marked == letters {
    problem: Problem = if stop == "" { :listed_and_wrong } else { :optional_and_wrong }
    expect parse(list, final_stop) fails InvalidList { line_number: 3, problem }
  } else {
    expect contents(parse(list, final_stop))
      == [(Exercise { prompt: "p", answers: [answer] }, [mark])]
  }
}
