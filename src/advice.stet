// Says how to make a reported exercise fit. The writer's search is a heuristic, so nothing here
// predicts what it will do: each remedy is tried out, just as the teacher's next run would try it.
import ./advice_review { ends_as_required, is_marked_without_stop, max_additions }
import ./cover
import ./listed { Listed }
import ./marks
import ./notation
import ./old_quiz { Exercise }
import ./phrasebook { Phrasebook }
import ./review { Limit, Limits }
import ./writer

// Three remedies, of which any one is enough. Each is none if it wasn't found.
pub data Advice { max_lines: Limit?, max_width: Limit?, additions: List<Text>? }

type Dimension = lines | width

// Returns none if the exercise is written as it is.
pub fn find(listed: Listed, limits: Limits) -> Advice? {
  spec exercise = listed.accepted()
  claim if result is none { writer.approved_text(exercise, limits) returned _ }
  claim if result is not none { writer.approved_text(exercise, limits) failed _ }

  // Each limit was enough, with the other unchanged, and one less wasn't.
  claim if result?.max_lines is some(max_lines) {
    max_lines > limits.max_lines
      and writer.approved_text(exercise, Limits { ..limits, max_lines }) returned _
      and writer.approved_text(exercise, Limits { ..limits, max_lines: max_lines - 1 }) failed _
  }

  claim if result?.max_width is some(max_width) {
    max_width > limits.max_width
      and writer.approved_text(exercise, Limits { ..limits, max_width }) returned _
      and writer.approved_text(exercise, Limits { ..limits, max_width: max_width - 1 }) failed _
  }

  // None of them is needless.
  claim if result?.additions is some(additions) {
    every index in 0..additions.size {
      any writer.approved_text(tried, tried_limits) failed _ {
        is_extended(tried, listed, additions[..index] + additions[index + 1..])
          and tried_limits == limits
      }
    }
  }

  // The additions were enough, below the answers and with the limits unchanged.
  claim if result?.additions is some(additions) {
    any writer.approved_text(tried, tried_limits) returned _ {
      is_extended(tried, listed, additions) and tried_limits == limits
    }
  }

  claim if result?.additions is some(additions) {
    1 <= additions.size <= 10 and additions.is_sorted() and every sentence in additions {
      not marks.is_marked(sentence, listed.wrong) and not exercise.answers.has(sentence)
    }
  }

  // Nor does one let in a marked sentence by its optional stop.
  claim if result?.additions is some(additions) {
    every sentence in additions { not is_marked_without_stop(sentence, listed) }
  }

  // Where an answer has an optional stop, each one ends as an answer that was typed does.
  claim if result?.additions is some(additions) {
    every sentence in additions { ends_as_required(sentence, listed) }
  }

  accepted = listed.accepted()
  if is_written(accepted, limits) { return none }

  Advice {
    max_lines: least_limit(accepted, limits, :lines),
    max_width: least_limit(accepted, limits, :width),
    additions: fewest_additions(listed, limits),
  }
}

// What a run is to accept once `additions` are pasted below the answers.
spec fn is_extended(tried: Exercise, listed: Listed, additions: [Text]) -> Bool {
  tried.prompt == listed.exercise.prompt
    and tried.answers == listed.final_stop.counted(listed.exercise.answers + additions)
}

fn is_written(exercise: Exercise, limits: Limits) -> Bool {
  _ = writer.approved_text(exercise, limits) catch _ { return false }
  true
}

// Raises one of the limits, at which the exercise is reported, until the exercise is written.
fn least_limit(exercise: Exercise, limits: Limits, dimension: Dimension) -> Limit? {
  claim if result is some(least) {
    least > (if dimension is :lines { limits.max_lines } else { limits.max_width })
      and writer.approved_text(exercise, with_limit(limits, dimension, least)) returned _
      and (with_limit(limits, dimension, least - 1) == limits
        or writer.approved_text(exercise, with_limit(limits, dimension, least - 1)) failed _)
  }

  // That's a line for each answer, or one line that has every answer as a choice.
  (given, ample) = match dimension {
    :lines => (limits.max_lines, exercise.answers.size)
    :width => (limits.max_width, notation.choices_width(exercise.answers))
  }

  if given >= ample { return none }
  var too_low: Limit = given, step = 1
  var enough = estimated_limit(exercise, limits, dimension, given, ample)
  if not is_written(exercise, with_limit(limits, dimension, enough)) { return none }

  // A search that fails is the slow kind, so this comes down from above, in steps that double.
  while enough - too_low > 1 {
    invariant given <= too_low < enough and step >= 1

    // Both ends have been tried, so this holds even if the search fails at some higher limit.
    invariant writer.approved_text(exercise, with_limit(limits, dimension, enough)) returned _
    invariant too_low == given
      or writer.approved_text(exercise, with_limit(limits, dimension, too_low)) failed _

    limit = enough - min(step, (enough - too_low) / 2)
    if is_written(exercise, with_limit(limits, dimension, limit)) {
      step = 2 * (enough - limit)
      enough = limit
    } else {
      too_low = limit
    }
  }

  enough
}

// About the least limit at which a quick search finds a fit, or `ample` if there's none below that.
fn estimated_limit(
  exercise: Exercise,
  limits: Limits,
  dimension: Dimension,
  given: Limit,
  ample: Limit,
) -> Limit {
  claim if given < ample { given < result }

  var too_low: Limit = given, enough: Limit = ample
  while enough - too_low > 1 {
    limit = too_low + min(too_low, (enough - too_low) / 2)
    if writer.fits_quickly(exercise, with_limit(limits, dimension, limit)) {
      enough = limit
    } else {
      too_low = limit
    }
  }

  enough
}

fn with_limit(limits: Limits, dimension: Dimension, limit: Limit) -> Limits {
  match dimension {
    :lines => Limits { ..limits, max_lines: limit }
    :width => Limits { ..limits, max_width: limit }
  }
}

fn fewest_additions(listed: Listed, limits: Limits) -> List<Text>? {
  exercise = listed.accepted()
  if exercise.answers.any(answer => notation.width(answer) > limits.max_width) { return none }

  book = Phrasebook(listed.exercise.answers, listed.wrong, listed.final_stop)
  proposals = cover.find_additions(Set.of(exercise.answers), limits, book, max_additions)
  for proposal in reverse proposals {
    // The order of the answers steers the writer, so they're tried in the order that's printed.
    additions = proposal.sorted()
    if advice_review.approves(additions, listed)
        and is_written(with_added(listed, additions).accepted(), limits) {
      return without_needless(additions, listed, limits)
    }
  }

  none
}

// Dropping one sentence can make another needless, so after each drop they're all tried again.
fn without_needless(take additions: List<Text>, listed: Listed, limits: Limits) -> List<Text> {
  claim result.size <= (old additions).size
    and every sentence in result { (old additions).has(sentence) }
  claim if (old additions).size >= 1 { result.size >= 1 }
  claim if (old additions).is_sorted() { result.is_sorted() }

  var index = 0
  while index < additions.size and additions.size > 1 {
    invariant every needed in 0..index {
      any writer.approved_text(tried, tried_limits) failed _ {
        is_extended(tried, listed, additions[..needed] + additions[needed + 1..])
          and tried_limits == limits
      }
    }

    fewer = additions[..index] + additions[index + 1..]
    if is_written(with_added(listed, fewer).accepted(), limits) {
      additions = fewer
      index = 0
    } else {
      index += 1
    }
  }

  additions
}

// The exercise once the teacher has pasted `additions` below its answers.
fn with_added(listed: Listed, additions: [Text]) -> Listed {
  var extended = copy listed
  extended.exercise.answers.extend(additions)
  extended
}

pub fn write(listed: Listed, advice: Advice) -> Text {
  claim result.bytes
    == "line {listed.line_number}: {listed.exercise.prompt}\n".bytes
      + (if advice.max_lines is some(limit) { "fits with --max-lines {limit}\n".bytes } else { [] })
      + (if advice.max_width is some(limit) { "fits with --max-width {limit}\n".bytes } else { [] })
      + if advice.additions is some(additions) {
        "fits if you add:\n".bytes + additions.join("\n").bytes + ['\n']
      } else {
        "found nothing to add\n".bytes
      }

  var block = "line {listed.line_number}: {listed.exercise.prompt}\n"
  if advice.max_lines is some(limit) { block.add("fits with --max-lines {limit}\n") }
  if advice.max_width is some(limit) { block.add("fits with --max-width {limit}\n") }
  additions = advice.additions else return block + "found nothing to add\n"
  block + "fits if you add:\n{additions.join("\n")}\n"
}
