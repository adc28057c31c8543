// The old Python reader and writer, in legacy/quiz_format.py. old_quiz.py answers the port.
import glue

// A prompt and the sentences that are right for it, with no brackets or escapes.
pub data Exercise { prompt: Text, answers: List<Text> }

pub port OldQuiz {
  // Expands every bracketed choice. This is what decides which sentences a quiz accepts.
  read(quiz: Str) readonly -> List<Exercise> fails glue.LibraryError

  // Writes a line for each answer. The command replaces this, and only tests call it.
  write(exercises: [Exercise]) readonly -> Text
}
