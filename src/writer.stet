// The new writer. What `write` returns is a proposal until review.approve has passed it.
import ./cover { Effort }
import ./notation
import ./old_quiz { Exercise }
import ./review { Limits }

pub type Unfit = answer_too_long(Text) | no_way_found

// The exercise as it goes into the quiz. If this fails, the exercise is reported.
pub fn approved_text(exercise: Exercise, limits: Limits) -> Text {
  claim if succeeds { review.approve(result, exercise, limits) returned _ }

  text = write(exercise, limits)
  review.approve(text, exercise, limits)
  text
}

// Runs just the start of the search, so it finds some of the fits that `write` does, and no others.
pub fn fits_quickly(exercise: Exercise, limits: Limits) -> Bool {
  effort = Effort { attempts_to_fit: 200, work_to_fit: 4_000_000, attempts_to_shorten: 0 }
  _ = write(exercise, limits, effort) catch _ { return false }
  true
}

fn write(exercise: Exercise, limits: Limits, effort: Effort = Effort {}) -> Text {
  answers = Set.of(exercise.answers)
  for answer in answers {
    // No line is shorter than a sentence that it accepts, so brackets can't help.
    if notation.width(answer) > limits.max_width { fail Unfit.answer_too_long(answer) }
  }

  lines = cover.find(answers, limits, effort) else fail Unfit.no_way_found
  "? {exercise.prompt}\n{lines.join("\n")}\n"
}
