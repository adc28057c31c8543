// Reads and writes the teacher's list. Each exercise is a prompt after a question mark, and then
// its accepted sentences, one on each line. Among them, a mark such as `! I has a car.` names a
// sentence that's wrong. Brackets mean nothing here.
import unicode
import ./characters { is_blank, is_invisible }
import ./full_stop { FinalStop }
import ./marks
import ./old_quiz { Exercise }

pub table Problem     | message: Str {
  no_prompt           | "this sentence isn't below a prompt; start each exercise with a ? line"
  empty_prompt        | "the prompt is empty"
  no_answers          | "the exercise has no answers"
  carriage_return     | "there's a carriage return inside the line"
  other_break         | "there's a soft line break or a page break inside the line; use a plain line break"
  byte_order_mark     | "there's a byte-order mark inside the line; end each list with a line break"
  disguised           | "this looks like a prompt or a blank line, but starts with an invisible mark"
  other_question_mark | "this looks like a prompt, but its question mark isn't the plain ?"
  stray_mark          | "this ! line isn't in an exercise; put it among the exercise's answers"
  disguised_mark      | "this looks like a ! line, but starts with an invisible character"
  lookalike_mark      | "this looks like a ! line, but doesn't start with the plain ! and a plain space"
  quoted              | "this looks like a prompt or a ! line, but is in quotation marks"
  only_marks          | "the exercise has no answers, only sentences that are marked wrong"
  listed_and_wrong    | "this sentence is both listed as an answer and marked wrong"
  optional_and_wrong  | "this sentence is both accepted without its full stop and marked wrong"
}

// Every other sign that Unicode calls a question mark, apart from those that open a sentence, as ¿.
const other_question_marks = "\u{37e}\u{55e}\u{61f}\u{1367}\u{1945}\u{2047}\u{2049}\u{2753}\u{2754}"
  + "\u{2cfa}\u{2cfb}\u{2e2e}\u{2e54}\u{a60f}\u{a6f7}\u{fe16}\u{fe56}\u{ff1f}\u{11143}\u{1fbc4}"

pub data InvalidList { line_number: Int, problem: Problem }

// An exercise as the list has it.
pub data Listed {
  line_number: Int,        // of the prompt
  exercise: Exercise,      // with just the answers that were typed
  wrong: List<Text> = [],  // the sentences that are marked wrong, which aren't answers
  final_stop: FinalStop = :required,
}

// The exercise with every sentence that the quiz is to accept.
pub fn Listed.accepted(self) -> Exercise {
  claim result.prompt == @exercise.prompt
  claim result.answers == @final_stop.counted(@exercise.answers)

  Exercise { prompt: @exercise.prompt, answers: @final_stop.accepted(@exercise.answers) }
}

pub fn parse(list: Str, final_stop: FinalStop = :required) -> List<Listed> {
  // Each answer and each mark goes to the nearest prompt above it, and to no other.
  claim if succeeds { is_grouping(result, trimmed_lines(list)) }
  claim if succeeds {
    result.map(listed => listed.line_number) == prompt_line_numbers(trimmed_lines(list))
  }

  claim if succeeds {
    every listed in result { listed.final_stop == final_stop and is_consistent(listed) }
  }

  // A list is refused only if a line is out of place, or an exercise's marks make no sense.
  claim succeeds
    == (is_well_formed(trimmed_lines(list)) and any group_lines(_, _) returned grouped {
      is_grouping(grouped, trimmed_lines(list))
        and every listed in grouped { listed.final_stop == final_stop and is_consistent(listed) }
    })

  lines = trimmed_lines(list)
  exercises = group_lines(lines, final_stop)
  for listed in exercises { check_marks(listed, lines) }
  exercises
}

// Whether `sentence`, pasted as a line of an exercise, is read as just that answer.
pub fn reads_as_answer(sentence: Str) -> Bool {
  exercises = parse("? prompt\n{sentence}\n") catch _ { return false }
  exercises is [listed] and listed.exercise.answers is [answer] and answer == sentence
}

fn trimmed_lines(list: Str) -> List<Str> { list.lines().map(line => trimmed(line)) }

// Any line may have a byte-order mark, since lists that are joined end to end each bring their own.
fn trimmed(line: Str) -> Str {
  unicode.trim_where(line, character => character.is_space() or character == '\u{feff}')
}

spec fn answers_in(lines: [Str]) -> [Text] {
  lines.filter(line => is_sentence(line) and not line.starts_with("! ")).map(line => "{line}")
}

spec fn prompt_line_numbers(lines: [Str]) -> [Int] {
  last = lines.last() else return []
  prompt_line_numbers(lines[..lines.size - 1])
    + if last.starts_with("?") { [lines.size] } else { [] }
}

spec type Entry = prompt([u8]) | sentence([u8])

// Answers and marks may be mixed, so each kind is compared with the prompts alone.
spec fn is_grouping(exercises: [Listed], lines: [Str]) -> Bool {
  entries_of(exercises, false) == entries_in(lines, false)
    and entries_of(exercises, true) == entries_in(lines, true)
}

// What the teacher wrote, from top to bottom: the prompts, and either the marks or the answers.
spec fn entries_in(lines: [Str], are_marks: Bool) -> [Entry] {
  lines.flat_map(line => line_entries(line, are_marks))
}

spec fn line_entries(line: Str, are_marks: Bool) -> [Entry] {
  if line == "" { return [] }
  if line.starts_with("?") { return [:prompt(unicode.trim(line[1..]).bytes)] }
  if line.starts_with("! ") != are_marks { return [] }
  if are_marks { [:sentence(trimmed(line[2..]).bytes)] } else { [:sentence(line.bytes)] }
}

// Each prompt, followed by its own sentences. Moving a sentence to another prompt changes this.
spec fn entries_of(exercises: [Listed], are_marks: Bool) -> [Entry] {
  exercises.flat_map(listed => exercise_entries(listed, are_marks))
}

spec fn exercise_entries(listed: Listed, are_marks: Bool) -> [Entry] {
  sentences = if are_marks { listed.wrong } else { listed.exercise.answers }
  [Entry.prompt(listed.exercise.prompt.bytes)]
    + sentences.map(sentence => Entry.sentence(sentence.bytes))
}

// It has answers, and nothing that they count as is marked wrong.
pub spec fn is_consistent(listed: Listed) -> Bool {
  not listed.exercise.answers.is_empty()
    and every answer in listed.accepted().answers { not marks.is_marked(answer, listed.wrong) }
}

spec fn is_sentence(line: Str) -> Bool { line != "" and not line.starts_with("?") }

spec fn is_well_formed(lines: [Str]) -> Bool {
  every index in 0..lines.size { is_in_place(lines, index) }
}

spec fn is_in_place(lines: [Str], index: Int) -> Bool {
  line = lines.get(index) else return false
  if line.has('\r') or line.contains("\u{feff}") { return false }
  if line.chars.any(is_other_break) or starts_with_other_mark(line) { return false }
  if visible_part(line).starts_with("! ") and not line.starts_with("! ") { return false }
  if is_lookalike_mark(line) or is_quoted_prompt_or_mark(line) { return false }
  if line.starts_with("?") {
    return line != "?" and index + 1 < lines.size and is_sentence(lines[index + 1])
  }

  line == "" or (index > 0 and lines[index - 1] != "" and is_sentence(visible_part(line)))
}

fn group_lines(lines: [Str], final_stop: FinalStop) -> List<Listed> {
  claim if succeeds { is_grouping(result, lines) }
  claim if succeeds {
    result.map(listed => listed.line_number) == prompt_line_numbers(lines)
  }

  claim succeeds == is_well_formed(lines)
  claim if succeeds {
    every listed in result { listed.final_stop == final_stop }
  }

  // No line is lost or made up: each is blank, a prompt, a mark or an answer.
  claim if succeeds { result.size == lines.count(line => line.starts_with("?")) }
  claim if succeeds {
    result.flat_map(listed => listed.exercise.answers) == answers_in(lines)
  }

  var exercises = List<Listed>()
  for index, line in lines {
    invariant exercises.size == lines[..index].count(earlier => earlier.starts_with("?"))
    invariant exercises.flat_map(listed => listed.exercise.answers) == answers_in(lines[..index])
    invariant entries_of(exercises, false) == entries_in(lines[..index], false)
    invariant entries_of(exercises, true) == entries_in(lines[..index], true)
    invariant exercises.map(listed => listed.line_number) == prompt_line_numbers(lines[..index])
    invariant every earlier in 0..index { is_in_place(lines, earlier) }

    if problem_at(lines, index) is some(problem) {
      fail InvalidList { line_number: index + 1, problem }
    }

    if is_prompt(line) {
      exercise = Exercise { prompt: unicode.trim(line.trim_prefix("?")), answers: [] }
      exercises.push(Listed { line_number: index + 1, exercise, final_stop })
    } else if is_mark(line) {
      add_sentence(edit exercises, marked_sentence(line), is_wrong: true)
    } else if is_answer_or_mark(line) {
      add_sentence(edit exercises, line, is_wrong: false)
    }
  }

  exercises
}

fn add_sentence(edit exercises: List<Listed>, sentence: Str, is_wrong: Bool) {
  require not exercises.is_empty()
  claim exercises.size == old exercises.size
  claim exercises.map(listed => listed.line_number)
    == (old exercises).map(listed => listed.line_number)
  claim entries_of(exercises, is_wrong)
    == entries_of(old exercises, is_wrong) + [Entry.sentence(sentence.bytes)]
  claim entries_of(exercises, not is_wrong) == entries_of(old exercises, not is_wrong)
  claim exercises.flat_map(listed => listed.exercise.answers)
    == (old exercises).flat_map(listed => listed.exercise.answers)
      + if is_wrong { [] } else { ["{sentence}"] }

  last = exercises.size - 1
  if is_wrong {
    exercises[last].wrong.push(sentence)
  } else {
    exercises[last].exercise.answers.push(sentence)
  }
}

fn check_marks(listed: Listed, lines: [Str]) {
  claim succeeds == is_consistent(listed)

  if listed.exercise.answers.is_empty() {
    fail InvalidList { line_number: listed.line_number, problem: :only_marks }
  }

  if listed.wrong.is_empty() { return }
  wrong = marks.keys(listed.wrong)
  if listed.accepted().answers.any(answer => wrong.has(marks.key(answer))) {
    fail first_contradiction(listed, lines)
  }
}

// Names the first line below the prompt that marks an answer above it, or the reverse.
fn first_contradiction(listed: Listed, lines: [Str]) -> InvalidList {
  var is_wrong = Map<Text, Bool>()
  for index in listed.line_number..lines.size {
    line = lines[index]
    sentences: List<Text> = if is_mark(line) {
      [marked_sentence(line)]
    } else {
      listed.final_stop.accepted([line])
    }

    for sentence in sentences {
      key = marks.key(sentence)
      if is_wrong.get_or_insert(key, is_mark(line)) == is_mark(line) { continue }
      is_typed = marks.keys(listed.exercise.answers).has(key)
      return InvalidList {
        line_number: index + 1,
        problem: if is_typed { :listed_and_wrong } else { :optional_and_wrong },
      }
    }
  }

  panic("the exercise has a contradiction")
}

fn is_prompt(line: Str) -> Bool { line.starts_with("?") }
fn is_mark(line: Str) -> Bool { line.starts_with("! ") }
fn is_answer_or_mark(line: Str) -> Bool { not line.is_empty() and not is_prompt(line) }
fn marked_sentence(mark: Str) -> Str { trimmed(mark.trim_prefix("! ")) }

fn problem_at(lines: [Str], index: Size) -> Problem? {
  claim (result is none) == is_in_place(lines, index)

  line = lines[index]
  if line.has('\r') { return :carriage_return }
  if line.chars.any(is_other_break) { return :other_break }
  if line.contains("\u{feff}") { return :byte_order_mark }
  if starts_with_other_mark(line) { return :other_question_mark }
  if is_quoted_prompt_or_mark(line) { return :quoted }
  if line == "?" { return :empty_prompt }
  if is_prompt(line) and not (lines.get(index + 1) is some(next) and is_answer_or_mark(next)) {
    return :no_answers
  }

  // A blank line ends an exercise. Otherwise a prompt whose question mark was forgotten would
  // become an accepted answer of the exercise above it.
  if is_answer_or_mark(line) and (index == 0 or lines[index - 1].is_empty()) {
    return if is_mark(line) { :stray_mark } else { :no_prompt }
  }

  // The same would happen below a prompt or a blank line that only looks like one, as when an
  // editor for Hebrew or Arabic starts each line with a direction mark.
  visible = visible_part(line)
  if is_answer_or_mark(line) and not is_answer_or_mark(visible) { return :disguised }
  if is_mark(visible) and not is_mark(line) { return :disguised_mark }
  if is_lookalike_mark(line) { return :lookalike_mark }

  none
}

// Besides CR and LF, these are the characters at which an editor may start a new line.
fn is_other_break(character: Char) -> Bool {
  character is '\u{b}' | '\u{c}' | '\u{1c}'..='\u{1e}' | '\u{85}' | '\u{2028}' | '\u{2029}'
}

// A keyboard for Japanese or Arabic types its own question mark, where the teacher meant a prompt.
fn starts_with_other_mark(line: Str) -> Bool {
  visible_part(line).chars.first() is some(first) and other_question_marks.chars.has(first)
}

// As an answer, such a line would make the quiz accept what the teacher meant to turn down.
fn is_lookalike_mark(line: Str) -> Bool {
  (_, start) = unicode.split_prefix_where(line, is_blank)
  if start.strip_prefix("!")?.chars.first() is some(next) { return next != ' ' and is_blank(next) }

  start.strip_prefix("！")?.chars.first() is some(next) and next.is_space()
}

// A spreadsheet puts quotation marks around each line that has a comma.
fn is_quoted_prompt_or_mark(line: Str) -> Bool {
  (_, start) = unicode.split_prefix_where(line, is_blank)
  quoted = start.strip_prefix("\"") else return false
  (_, cell) = unicode.split_prefix_where(quoted, is_invisible)
  is_prompt(cell) or (cell.strip_prefix("!")?.chars.first() is some(next) and next.is_space())
}

fn visible_part(line: Str) -> Str { unicode.trim_where(line, is_blank) }
