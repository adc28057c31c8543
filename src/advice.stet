// Says how to make a reported exercise fit. The writer's search is a heuristic, so nothing here
// predicts what it will do: each remedy is tried out, just as the teacher's next run would try it.
import ./answer_list { Listed }
import ./notation
import ./old_quiz { Exercise }
import ./review { Limit, Limits }
import ./writer

// Three remedies, of which any one is enough. Each is none if it wasn't found.
pub data Advice { max_lines: Limit?, max_width: Limit? }

type Dimension = lines | width

// Returns none if the exercise is written as it is.
pub fn find(listed: Listed, limits: Limits) -> Advice? {
  if is_written(listed.exercise, limits) { return none }

  Advice {
    max_lines: least_limit(listed.exercise, limits, :lines),
    max_width: least_limit(listed.exercise, limits, :width),
  }
}

fn is_written(exercise: Exercise, limits: Limits) -> Bool {
  _ = writer.approved_text(exercise, limits) catch _ { return false }
  true
}

// Raises one of the limits, at which the exercise is reported, until the exercise is written.
fn least_limit(exercise: Exercise, limits: Limits, dimension: Dimension) -> Limit? {
  // That's a line for each answer, or one line that has every answer as a choice.
  (given, ample) = match dimension {
    :lines => (limits.max_lines, exercise.answers.size)
    :width => (limits.max_width, notation.choices_width(exercise.answers))
  }

  var too_low: Limit = given, enough: Limit = given
  loop {
    if too_low >= ample { return none }
    enough = min(2 * too_low, ample)
    if is_written(exercise, with_limit(limits, dimension, enough)) { break }
    too_low = enough
  }

  while enough - too_low > 1 {
    middle = too_low + (enough - too_low) / 2
    if is_written(exercise, with_limit(limits, dimension, middle)) {
      enough = middle
    } else {
      too_low = middle
    }
  }

  enough
}

fn with_limit(limits: Limits, dimension: Dimension, limit: Limit) -> Limits {
  match dimension {
    :lines => Limits { ..limits, max_lines: limit }
    :width => Limits { ..limits, max_width: limit }
  }
}

pub fn write(listed: Listed, advice: Advice) -> Text {
  var block = "line {listed.line_number}: {listed.exercise.prompt}\n"
  if advice.max_lines is some(limit) { block.add("fits with --max-lines {limit}\n") }
  if advice.max_width is some(limit) { block.add("fits with --max-width {limit}\n") }
  block + "found nothing to add\n"
}
