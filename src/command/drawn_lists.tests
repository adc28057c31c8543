// Whole runs on drawn lists, which the independent reader judges.
import server/scenarios { run_command }
import /src/old_quiz { Exercise }
import /src/samples { Ending }
import /src/second_reader
import ./helpers { summary, summary_after_reports, with_tool }

table Word | text: Str {
  the      | "the"
  dog      | "dog"
  special  | `[a|\]`
  hebrew   | "כן\u{200f}"
  japanese | "犬だ"
}

type Words = List<Word> where 1 <= it.size <= 3
data Answer { words: Words, ending: Ending }
type Answers = List<Answer> where 1 <= it.size <= 6
data Drawn { prompt: Word, answers: Answers, has_byte_order_mark: Bool }
type Course = List<Drawn> where it.size <= 4
type FewLines = Int where 1 <= it <= 3
type FewCharacters = Int where 8 <= it <= 30

fn Answer.phrase(self) -> Text { @words.map(word => word.text).join(" ") }

fn Drawn.exercise(self) -> Exercise {
  Exercise {
    prompt: @prompt.text,
    answers: @answers.map(answer => answer.phrase() + answer.ending.text),
  }
}

fn Drawn.accepted(self, is_stop_optional: Bool) -> Exercise {
  var exercise = @exercise()
  for answer in @answers {
    if is_stop_optional and answer.ending.without_stop is some(rest) {
      exercise.answers.push(answer.phrase() + rest)
    }
  }

  exercise
}

fn typed(exercise: Exercise) -> Text { "? {exercise.prompt}\n{exercise.answers.join("\n")}\n" }

// This judges only the bytes that go in and come out, and takes nothing from the program's checks.
test "each exercise comes out in order, exact and within the limits, or is given back" (
  course: Course,
  max_lines: FewLines,
  max_width: FewCharacters,
  is_stop_optional: Bool,
) with scenarios {
  with_tool(() => {
    list = course.map(
      drawn => (if drawn.has_byte_order_mark { "\u{feff}" } else { "" }) + typed(drawn.exercise())
    )
    option = if is_stop_optional { "--optional-stop" } else { "" }
    run = run_command(
      "--max-lines {max_lines} --max-width {max_width} {option}",
      input: list.join(""),
    )
    expect not run.stderr.contains("because of a bug")

    var reports = run.stderr[..], written = List<Exercise>()
    for drawn in course {
      (reason, rest) = reports.cut('\n')
      if rest?.strip_prefix(typed(drawn.exercise()) + "\n") is some(later) {
        expect reason.starts_with("fold-answers: not written: ")
        reports = later
      } else {
        written.push(second_reader.normalized(drawn.accepted(is_stop_optional)))
      }
    }

    expect second_reader.read(run.stdout) == written
    counts = "{written.size} of {course.size.with_noun("exercise", "exercises")}"
    expect reports
      == if written.size == course.size { summary(counts) } else { summary_after_reports(counts) }
    expect run.exit_code == if written.size == course.size { 0 } else { 1 }
    for block in run.stdout.split_text("\n\n") {
      lines = block.lines()
      expect lines.size <= 1 + max_lines
      expect lines.all(line => line.starts_with("?") or line.char_count() <= max_width)
    }
  })
}
