// Says how to make a reported exercise fit. The writer's search is a heuristic, so nothing here
// predicts what it will do: each remedy is tried out, just as the teacher's next run would try it.
import ./answer_list { Listed }
import ./cover
import ./endings { ending }
import ./full_stop
import ./marks
import ./notation
import ./old_quiz { Exercise }
import ./phrasebook { Phrasebook }
import ./review { Limit, Limits }
import ./writer

const max_additions = 10

// Three remedies, of which any one is enough. Each is none if it wasn't found.
pub data Advice { max_lines: Limit?, max_width: Limit?, additions: List<Text>? }

type Dimension = lines | width

// Returns none if the exercise is written as it is.
pub fn find(listed: Listed, limits: Limits) -> Advice? {
  spec exercise = listed.accepted()
  claim if result is none { writer.approved_text(exercise, limits) returned _ }
  claim if result is not none { writer.approved_text(exercise, limits) failed _ }

  // Each limit was enough, with the other unchanged, and one less wasn't.
  claim if result?.max_lines is some(max_lines) {
    max_lines > limits.max_lines
      and writer.approved_text(exercise, Limits { ..limits, max_lines }) returned _
      and writer.approved_text(exercise, Limits { ..limits, max_lines: max_lines - 1 }) failed _
  }

  claim if result?.max_width is some(max_width) {
    max_width > limits.max_width
      and writer.approved_text(exercise, Limits { ..limits, max_width }) returned _
      and writer.approved_text(exercise, Limits { ..limits, max_width: max_width - 1 }) failed _
  }

  // None of them is needless.
  claim if result?.additions is some(additions) {
    every index in 0..additions.size {
      any writer.approved_text(tried, tried_limits) failed _ {
        is_extended(tried, listed, additions[..index] + additions[index + 1..])
          and tried_limits == limits
      }
    }
  }

  // The additions were enough, below the answers and with the limits unchanged.
  claim if result?.additions is some(additions) {
    any writer.approved_text(tried, tried_limits) returned _ {
      is_extended(tried, listed, additions) and tried_limits == limits
    }
  }

  claim if result?.additions is some(additions) {
    1 <= additions.size <= 10 and additions.is_sorted() and every sentence in additions {
      not marks.is_marked(sentence, listed.wrong) and not exercise.answers.has(sentence)
    }
  }

  // Nor does one let in a marked sentence by its optional stop.
  claim if result?.additions is some(additions) {
    every sentence in additions { not is_marked_without_stop(sentence, listed) }
  }

  // Where an answer has an optional stop, each one ends as an answer that was typed does.
  claim if result?.additions is some(additions) {
    every sentence in additions { ends_as_required(sentence, listed) }
  }

  accepted = listed.accepted()
  if is_written(accepted, limits) { return none }

  Advice {
    max_lines: least_limit(accepted, limits, :lines),
    max_width: least_limit(accepted, limits, :width),
    additions: fewest_additions(listed, limits),
  }
}

// What a run is to accept once `additions` are pasted below the answers.
spec fn is_extended(tried: Exercise, listed: Listed, additions: [Text]) -> Bool {
  tried.prompt == listed.exercise.prompt
    and tried.answers == listed.final_stop.counted(listed.exercise.answers + additions)
}

spec fn is_marked_without_stop(sentence: Text, listed: Listed) -> Bool {
  listed.final_stop is :optional
    and full_stop.without_stop(sentence) is some(bare)
    and marks.is_marked(bare, listed.wrong)
}

spec fn ends_as_required(sentence: Text, listed: Listed) -> Bool {
  typed = listed.exercise.answers
  if listed.final_stop is :required { return true }
  if every answer in typed { full_stop.without_stop(answer) is none } { return true }

  ending(sentence) != "" and any answer in typed { ending(answer) == ending(sentence) }
}

fn is_written(exercise: Exercise, limits: Limits) -> Bool {
  _ = writer.approved_text(exercise, limits) catch _ { return false }
  true
}

// Raises one of the limits, at which the exercise is reported, until the exercise is written.
fn least_limit(exercise: Exercise, limits: Limits, dimension: Dimension) -> Limit? {
  claim if result is some(least) {
    least > (if dimension is :lines { limits.max_lines } else { limits.max_width })
      and writer.approved_text(exercise, with_limit(limits, dimension, least)) returned _
      and (with_limit(limits, dimension, least - 1) == limits
        or writer.approved_text(exercise, with_limit(limits, dimension, least - 1)) failed _)
  }

  // That's a line for each answer, or one line that has every answer as a choice.
  (given, ample) = match dimension {
    :lines => (limits.max_lines, exercise.answers.size)
    :width => (limits.max_width, notation.choices_width(exercise.answers))
  }

  if given >= ample { return none }
  var too_low: Limit = given, step = 1
  var enough = estimated_limit(exercise, limits, dimension, given, ample)
  if not is_written(exercise, with_limit(limits, dimension, enough)) { return none }

  // A search that fails is the slow kind, so this comes down from above, in steps that double.
  while enough - too_low > 1 {
    invariant given <= too_low < enough and step >= 1

    // Both ends have been tried, so this holds even if the search fails at some higher limit.
    invariant writer.approved_text(exercise, with_limit(limits, dimension, enough)) returned _
    invariant too_low == given
      or writer.approved_text(exercise, with_limit(limits, dimension, too_low)) failed _

    limit = enough - min(step, (enough - too_low) / 2)
    if is_written(exercise, with_limit(limits, dimension, limit)) {
      step = 2 * (enough - limit)
      enough = limit
    } else {
      too_low = limit
    }
  }

  enough
}

// About the least limit at which a quick search finds a fit, or `ample` if there's none below that.
fn estimated_limit(
  exercise: Exercise,
  limits: Limits,
  dimension: Dimension,
  given: Limit,
  ample: Limit,
) -> Limit {
  claim if given < ample { given < result }

  var too_low: Limit = given, enough: Limit = ample
  while enough - too_low > 1 {
    limit = too_low + min(too_low, (enough - too_low) / 2)
    if writer.fits_quickly(exercise, with_limit(limits, dimension, limit)) {
      enough = limit
    } else {
      too_low = limit
    }
  }

  enough
}

fn with_limit(limits: Limits, dimension: Dimension, limit: Limit) -> Limits {
  match dimension {
    :lines => Limits { ..limits, max_lines: limit }
    :width => Limits { ..limits, max_width: limit }
  }
}

fn fewest_additions(listed: Listed, limits: Limits) -> List<Text>? {
  exercise = listed.accepted()
  if exercise.answers.any(answer => notation.width(answer) > limits.max_width) { return none }

  book = Phrasebook(listed.exercise.answers, listed.wrong, listed.final_stop)
  proposals = cover.find_additions(Set.of(exercise.answers), limits, book, max_additions)
  for proposal in reverse proposals {
    // The order of the answers steers the writer, so they're tried in the order that's printed.
    additions = proposal.sorted()
    if may_suggest(additions, listed) and is_written(with_added(listed, additions), limits) {
      return without_needless(additions, listed, limits)
    }
  }

  none
}

// The search keeps to these rules too, but it isn't proved.
fn may_suggest(additions: [Text], listed: Listed) -> Bool {
  claim if result {
    1 <= additions.size <= 10 and every sentence in additions {
      not marks.is_marked(sentence, listed.wrong)
        and not is_marked_without_stop(sentence, listed)
        and not listed.accepted().answers.has(sentence)
        and ends_as_required(sentence, listed)
    }
  }

  if phrasebook.required_endings(listed.exercise.answers, listed.final_stop) is some(endings)
      and not additions.all(sentence => endings.has(ending(sentence))) {
    return false
  }

  answers = listed.accepted().answers
  wrong = marks.keys(listed.wrong)
  1 <= additions.size <= max_additions
    and listed.final_stop.accepted(additions).all(sentence => not wrong.has(marks.key(sentence)))
    and additions.all(
      sentence => not answers.has(sentence) and answer_list.reads_as_answer(sentence)
    )
}

// Dropping one sentence can make another needless, so after each drop they're all tried again.
fn without_needless(take additions: List<Text>, listed: Listed, limits: Limits) -> List<Text> {
  claim result.size <= (old additions).size
    and every sentence in result { (old additions).has(sentence) }
  claim if (old additions).size >= 1 { result.size >= 1 }
  claim if (old additions).is_sorted() { result.is_sorted() }

  var index = 0
  while index < additions.size and additions.size > 1 {
    invariant every needed in 0..index {
      any writer.approved_text(tried, tried_limits) failed _ {
        is_extended(tried, listed, additions[..needed] + additions[needed + 1..])
          and tried_limits == limits
      }
    }

    fewer = additions[..index] + additions[index + 1..]
    if is_written(with_added(listed, fewer), limits) {
      additions = fewer
      index = 0
    } else {
      index += 1
    }
  }

  additions
}

fn with_added(listed: Listed, additions: [Text]) -> Exercise {
  answers = listed.final_stop.accepted(listed.exercise.answers + additions)
  Exercise { prompt: listed.exercise.prompt, answers }
}

pub fn write(listed: Listed, advice: Advice) -> Text {
  claim result.bytes
    == "line {listed.line_number}: {listed.exercise.prompt}\n".bytes
      + (if advice.max_lines is some(limit) { "fits with --max-lines {limit}\n".bytes } else { [] })
      + (if advice.max_width is some(limit) { "fits with --max-width {limit}\n".bytes } else { [] })
      + if advice.additions is some(additions) {
        "fits if you add:\n".bytes + additions.join("\n").bytes + ['\n']
      } else {
        "found nothing to add\n".bytes
      }

  var block = "line {listed.line_number}: {listed.exercise.prompt}\n"
  if advice.max_lines is some(limit) { block.add("fits with --max-lines {limit}\n") }
  if advice.max_width is some(limit) { block.add("fits with --max-width {limit}\n") }
  additions = advice.additions else return block + "found nothing to add\n"
  block + "fits if you add:\n{additions.join("\n")}\n"
}
