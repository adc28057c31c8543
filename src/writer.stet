// The new writer. What `write` returns is a proposal until review.approve has passed it.
import ./cover
import ./notation
import ./old_quiz { Exercise }
import ./review { Limits }

pub type Unfit = answer_too_long(Text) | no_way_found

// The exercise as it goes into the quiz. If this fails, the exercise is reported.
pub fn approved_text(exercise: Exercise, limits: Limits) -> Text {
  text = write(exercise, limits)
  review.approve(text, exercise, limits)
  text
}

fn write(exercise: Exercise, limits: Limits) -> Text {
  answers = Set.of(exercise.answers)
  for answer in answers {
    // No line is shorter than a sentence that it accepts, so brackets can't help.
    if notation.width(answer) > limits.max_width { fail Unfit.answer_too_long(answer) }
  }

  lines = cover.find(answers, limits) else fail Unfit.no_way_found
  "? {exercise.prompt}\n{lines.join("\n")}\n"
}
