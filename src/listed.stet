import ./full_stop { FinalStop }
import ./old_quiz { Exercise }

// An exercise as the list has it.
pub data Listed {
  line_number: Int,        // of the prompt
  exercise: Exercise,      // with just the answers that were typed
  wrong: List<Text> = [],  // the sentences that are marked wrong, which aren't answers
  final_stop: FinalStop = :required,
}

// The exercise with every sentence that the quiz is to accept.
pub fn Listed.accepted(self) -> Exercise {
  claim result.prompt == @exercise.prompt
  claim result.answers == @final_stop.counted(@exercise.answers)

  Exercise { prompt: @exercise.prompt, answers: @final_stop.accepted(@exercise.answers) }
}
