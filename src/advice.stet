// Says how to make a reported exercise fit. The writer's search is a heuristic, so nothing here
// predicts what it will do: each remedy is tried out, just as the teacher's next run would try it.
import ./answer_list { Listed }
import ./cover
import ./notation
import ./old_quiz { Exercise }
import ./phrasebook { Phrasebook }
import ./review { Limit, Limits }
import ./writer

const max_additions = 10

// Three remedies, of which any one is enough. Each is none if it wasn't found.
pub data Advice { max_lines: Limit?, max_width: Limit?, additions: List<Text>? }

type Dimension = lines | width

// Returns none if the exercise is written as it is.
pub fn find(listed: Listed, limits: Limits) -> Advice? {
  if is_written(listed.exercise, limits) { return none }

  Advice {
    max_lines: least_limit(listed.exercise, limits, :lines),
    max_width: least_limit(listed.exercise, limits, :width),
    additions: fewest_additions(listed, limits),
  }
}

fn is_written(exercise: Exercise, limits: Limits) -> Bool {
  _ = writer.approved_text(exercise, limits) catch _ { return false }
  true
}

// Raises one of the limits, at which the exercise is reported, until the exercise is written.
fn least_limit(exercise: Exercise, limits: Limits, dimension: Dimension) -> Limit? {
  // That's a line for each answer, or one line that has every answer as a choice.
  (given, ample) = match dimension {
    :lines => (limits.max_lines, exercise.answers.size)
    :width => (limits.max_width, notation.choices_width(exercise.answers))
  }

  if given >= ample { return none }
  var too_low: Limit = given, step = 1
  var enough = estimated_limit(exercise, limits, dimension, given, ample)
  if not is_written(exercise, with_limit(limits, dimension, enough)) { return none }

  // A search that fails is the slow kind, so this comes down from above, in steps that double.
  while enough - too_low > 1 {
    limit = enough - min(step, (enough - too_low) / 2)
    if is_written(exercise, with_limit(limits, dimension, limit)) {
      step = 2 * (enough - limit)
      enough = limit
    } else {
      too_low = limit
    }
  }

  enough
}

// About the least limit at which a quick search finds a fit, or `ample` if there's none below that.
fn estimated_limit(
  exercise: Exercise,
  limits: Limits,
  dimension: Dimension,
  given: Limit,
  ample: Limit,
) -> Limit {
  var too_low: Limit = given, enough: Limit = ample
  while enough - too_low > 1 {
    limit = too_low + min(too_low, (enough - too_low) / 2)
    if writer.fits_quickly(exercise, with_limit(limits, dimension, limit)) {
      enough = limit
    } else {
      too_low = limit
    }
  }

  enough
}

fn with_limit(limits: Limits, dimension: Dimension, limit: Limit) -> Limits {
  match dimension {
    :lines => Limits { ..limits, max_lines: limit }
    :width => Limits { ..limits, max_width: limit }
  }
}

fn fewest_additions(listed: Listed, limits: Limits) -> List<Text>? {
  exercise = listed.exercise
  if exercise.answers.any(answer => notation.width(answer) > limits.max_width) { return none }

  phrasebook = Phrasebook(exercise.answers, listed.wrong)
  proposals = cover.find_additions(Set.of(exercise.answers), limits, phrasebook, max_additions)
  for proposal in reverse proposals {
    // The order of the answers steers the writer, so they're tried in the order that's printed.
    additions = proposal.sorted()
    if may_suggest(additions, listed) and is_written(with_added(exercise, additions), limits) {
      return without_needless(additions, exercise, limits)
    }
  }

  none
}

// The search keeps to these rules too, but it isn't proved.
fn may_suggest(additions: [Text], listed: Listed) -> Bool {
  1 <= additions.size <= max_additions and additions.all(sentence => {
    not listed.wrong.has(sentence)
      and not listed.exercise.answers.has(sentence)
      and answer_list.reads_as_answer(sentence)
  })
}

// Dropping one sentence can make another needless, so after each drop they're all tried again.
fn without_needless(take additions: List<Text>, exercise: Exercise, limits: Limits) -> List<Text> {
  var index = 0
  while index < additions.size and additions.size > 1 {
    fewer = additions[..index] + additions[index + 1..]
    if is_written(with_added(exercise, fewer), limits) {
      additions = fewer
      index = 0
    } else {
      index += 1
    }
  }

  additions
}

fn with_added(exercise: Exercise, additions: [Text]) -> Exercise {
  Exercise { prompt: exercise.prompt, answers: exercise.answers + additions }
}

pub fn write(listed: Listed, advice: Advice) -> Text {
  var block = "line {listed.line_number}: {listed.exercise.prompt}\n"
  if advice.max_lines is some(limit) { block.add("fits with --max-lines {limit}\n") }
  if advice.max_width is some(limit) { block.add("fits with --max-width {limit}\n") }
  additions = advice.additions else return block + "found nothing to add\n"
  block + "fits if you add:\n{additions.join("\n")}\n"
}
