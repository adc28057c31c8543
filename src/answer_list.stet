// Reads and writes the teacher's list. Each exercise is a prompt after a question mark, and then
// its accepted sentences, one on each line. Brackets mean nothing here.
import unicode
import ./old_quiz { Exercise }

pub table Problem     | message: Str {
  no_prompt           | "this sentence isn't below a prompt; start each exercise with a ? line"
  empty_prompt        | "the prompt is empty"
  no_answers          | "the exercise has no answers"
  carriage_return     | "there's a carriage return inside the line"
  other_break         | "there's a soft line break or a page break inside the line; use a plain line break"
  byte_order_mark     | "there's a byte-order mark inside the line; end each list with a line break"
  disguised           | "this looks like a prompt or a blank line, but starts with an invisible mark"
  other_question_mark | "this looks like a prompt, but its question mark isn't the plain ?"
}

// Every other sign that Unicode calls a question mark, apart from those that open a sentence, as ¿.
const other_question_marks = "\u{37e}\u{55e}\u{61f}\u{1367}\u{1945}\u{2047}\u{2049}\u{2753}\u{2754}"
  + "\u{2cfa}\u{2cfb}\u{2e2e}\u{2e54}\u{a60f}\u{a6f7}\u{fe16}\u{fe56}\u{ff1f}\u{11143}\u{1fbc4}"

pub data InvalidList { line_number: Int, problem: Problem }

pub fn parse(list: Str) -> List<Exercise> {
  // Each sentence goes to the nearest prompt above it, and to no other.
  claim if succeeds { entries_of(result) == entries_in(trimmed_lines(list)) }
  claim succeeds == is_well_formed(trimmed_lines(list))

  group_lines(trimmed_lines(list))
}

fn trimmed_lines(list: Str) -> List<Str> { list.lines().map(line => trimmed(line)) }

// Any line may have a byte-order mark, since lists that are joined end to end each bring their own.
fn trimmed(line: Str) -> Str {
  unicode.trim_where(line, character => character.is_space() or character == '\u{feff}')
}

spec fn answers_in(lines: [Str]) -> [Text] {
  lines.filter(line => line != "" and not line.starts_with("?")).map(line => "{line}")
}

spec type Entry = prompt([u8]) | sentence([u8])

// What the teacher wrote, from top to bottom.
spec fn entries_in(lines: [Str]) -> [Entry] { lines.flat_map(line => line_entries(line)) }

spec fn line_entries(line: Str) -> [Entry] {
  if line == "" { return [] }
  if line.starts_with("?") { return [:prompt(unicode.trim(line[1..]).bytes)] }
  [:sentence(line.bytes)]
}

// Each prompt, followed by its own answers. Moving an answer to another prompt changes this.
spec fn entries_of(exercises: [Exercise]) -> [Entry] {
  exercises.flat_map(exercise => exercise_entries(exercise))
}

spec fn exercise_entries(exercise: Exercise) -> [Entry] {
  [Entry.prompt(exercise.prompt.bytes)]
    + exercise.answers.map(answer => Entry.sentence(answer.bytes))
}

spec fn is_sentence(line: Str) -> Bool { line != "" and not line.starts_with("?") }

spec fn is_well_formed(lines: [Str]) -> Bool {
  every index in 0..lines.size { is_in_place(lines, index) }
}

spec fn is_in_place(lines: [Str], index: Int) -> Bool {
  line = lines.get(index) else return false
  if line.has('\r') or line.contains("\u{feff}") { return false }
  if line.chars.any(is_other_break) or starts_with_other_mark(line) { return false }
  if line.starts_with("?") {
    return line != "?" and index + 1 < lines.size and is_sentence(lines[index + 1])
  }

  line == "" or (index > 0 and lines[index - 1] != "" and is_sentence(visible_part(line)))
}

fn group_lines(lines: [Str]) -> List<Exercise> {
  claim if succeeds { entries_of(result) == entries_in(lines) }
  claim succeeds == is_well_formed(lines)

  // No line is lost or made up: each is blank, a prompt or an answer.
  claim if succeeds { result.size == lines.count(line => line.starts_with("?")) }
  claim if succeeds {
    result.flat_map(exercise => exercise.answers) == answers_in(lines)
  }

  var exercises = List<Exercise>()
  for index, line in lines {
    invariant exercises.size == lines[..index].count(earlier => earlier.starts_with("?"))
    invariant exercises.flat_map(exercise => exercise.answers) == answers_in(lines[..index])
    invariant entries_of(exercises) == entries_in(lines[..index])
    invariant every earlier in 0..index { is_in_place(lines, earlier) }

    if problem_at(lines, index) is some(problem) {
      fail InvalidList { line_number: index + 1, problem }
    }

    if is_prompt(line) {
      exercises.push(Exercise { prompt: unicode.trim(line.trim_prefix("?")), answers: [] })
    } else if is_answer(line) {
      add_answer(edit exercises, line)
    }
  }

  exercises
}

fn add_answer(edit exercises: List<Exercise>, answer: Str) {
  require not exercises.is_empty()
  claim exercises.size == old exercises.size
  claim entries_of(exercises) == entries_of(old exercises) + [Entry.sentence(answer.bytes)]
  claim exercises.flat_map(exercise => exercise.answers)
    == (old exercises).flat_map(exercise => exercise.answers) + ["{answer}"]

  last = exercises.size - 1
  spec before = exercises
  exercises[last].answers.push(answer)
  prove entries_of(before) == entries_of(before[..last]) + exercise_entries(before[last])
  prove entries_of(exercises) == entries_of(exercises[..last]) + exercise_entries(exercises[last])
}

fn is_prompt(line: Str) -> Bool { line.starts_with("?") }
fn is_answer(line: Str) -> Bool { not line.is_empty() and not is_prompt(line) }

fn problem_at(lines: [Str], index: Size) -> Problem? {
  claim (result is none) == is_in_place(lines, index)

  line = lines[index]
  if line.has('\r') { return :carriage_return }
  if line.chars.any(is_other_break) { return :other_break }
  if line.contains("\u{feff}") { return :byte_order_mark }
  if starts_with_other_mark(line) { return :other_question_mark }
  if line == "?" { return :empty_prompt }
  if is_prompt(line) and not (lines.get(index + 1) is some(next) and is_answer(next)) {
    return :no_answers
  }

  // A blank line ends an exercise. Otherwise a prompt whose question mark was forgotten would
  // become an accepted answer of the exercise above it.
  if is_answer(line) and (index == 0 or lines[index - 1].is_empty()) { return :no_prompt }

  // The same would happen below a prompt or a blank line that only looks like one, as when an
  // editor for Hebrew or Arabic starts each line with a direction mark.
  if is_answer(line) and not is_answer(visible_part(line)) { return :disguised }

  none
}

// Besides CR and LF, these are the characters at which an editor may start a new line.
fn is_other_break(character: Char) -> Bool {
  character is '\u{b}' | '\u{c}' | '\u{1c}'..='\u{1e}' | '\u{85}' | '\u{2028}' | '\u{2029}'
}

// A keyboard for Japanese or Arabic types its own question mark, where the teacher meant a prompt.
fn starts_with_other_mark(line: Str) -> Bool {
  visible_part(line).chars.first() is some(first) and other_question_marks.chars.has(first)
}

fn visible_part(line: Str) -> Str { unicode.trim_where(line, is_invisible) }

fn is_invisible(character: Char) -> Bool {
  character.is_space()
    or unicode.is_default_ignorable(character)
    or unicode.category(character) is :control | :format
    or character == '\u{2800}'  // the blank of Braille
}

// An exercise as the teacher would list it, with a blank line to end it.
pub spec fn listing(exercise: Exercise) -> [u8] {
  "? ".bytes
    + exercise.prompt.bytes
    + ['\n']
    + exercise.answers.flat_map(answer => answer.bytes + ['\n'])
    + ['\n']
}

pub fn write(exercise: Exercise) -> Text {
  claim result.bytes == listing(exercise)

  var list = "? {exercise.prompt}\n"
  for answer in exercise.answers { list.add("{answer}\n") }
  list + "\n"
}
