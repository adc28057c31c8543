// Reads the teacher's list. Each exercise is a prompt after a question mark, and then its accepted
// sentences, one on each line. Brackets mean nothing here.
import unicode
import ./old_quiz { Exercise }

pub table Problem | message: Str {
  no_prompt       | "this sentence isn't below a prompt; start each exercise with a ? line"
  empty_prompt    | "the prompt is empty"
  no_answers      | "the exercise has no answers"
  carriage_return | "there's a carriage return inside the line"
  byte_order_mark | "there's a byte-order mark inside the line; end each list with a line break"
  disguised       | "this looks like a prompt or a blank line, but starts with an invisible mark"
}

pub data InvalidList { line_number: Int, problem: Problem }

pub fn parse(list: Str) -> List<Exercise> { group_lines(list.lines().map(line => trimmed(line))) }

// Any line may have a byte-order mark, since lists that are joined end to end each bring their own.
fn trimmed(line: Str) -> Str {
  unicode.trim_where(line, character => character.is_space() or character == '\u{feff}')
}

spec fn answers_in(lines: [Str]) -> [Text] {
  lines.filter(line => line != "" and not line.starts_with("?")).map(line => "{line}")
}

fn group_lines(lines: [Str]) -> List<Exercise> {
  // No line is lost or made up: each is blank, a prompt or an answer.
  claim if succeeds { result.size == lines.count(line => line.starts_with("?")) }
  claim if succeeds {
    result.flat_map(exercise => exercise.answers) == answers_in(lines)
  }

  var exercises = List<Exercise>()
  for index, line in lines {
    invariant exercises.size == lines[..index].count(earlier => earlier.starts_with("?"))
    invariant exercises.flat_map(exercise => exercise.answers) == answers_in(lines[..index])

    if problem_at(lines, index) is some(problem) {
      fail InvalidList { line_number: index + 1, problem }
    }

    if is_prompt(line) {
      exercises.push(Exercise { prompt: unicode.trim(line.trim_prefix("?")), answers: [] })
    } else if is_answer(line) {
      exercises[exercises.size - 1].answers.push(line)
    }
  }

  exercises
}

fn is_prompt(line: Str) -> Bool { line.starts_with("?") }
fn is_answer(line: Str) -> Bool { not line.is_empty() and not is_prompt(line) }

fn problem_at(lines: [Str], index: Size) -> Problem? {
  line = lines[index]
  if line.has('\r') { return :carriage_return }
  if line.contains("\u{feff}") { return :byte_order_mark }
  if line == "?" { return :empty_prompt }
  if is_prompt(line) and not (lines.get(index + 1) is some(next) and is_answer(next)) {
    return :no_answers
  }

  // A blank line ends an exercise. Otherwise a prompt whose question mark was forgotten would
  // become an accepted answer of the exercise above it.
  if is_answer(line) and (index == 0 or lines[index - 1].is_empty()) { return :no_prompt }

  // The same would happen below a prompt or a blank line that only looks like one, as when an
  // editor for Hebrew or Arabic starts each line with a direction mark.
  if is_answer(line) and not is_answer(visible_part(line)) { return :disguised }

  none
}

fn visible_part(line: Str) -> Str {
  unicode.trim_where(line, character => {
    character.is_space() or unicode.is_default_ignorable(character)
  })
}
