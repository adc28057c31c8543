// Decides whether the text written for an exercise may go out. It takes nothing on trust from the
// code that wrote it: the old reader says what the text accepts.
import ./old_quiz { Exercise, OldQuiz }

pub type Limit = Int where it >= 1

// What the quiz allows for one exercise's answers. The width is in characters, brackets included.
pub data Limits { max_lines: Limit, max_width: Limit }

pub data Difference {
  missing: List<Text>,  // The teacher listed these, and the quiz rejects them.
  extra: List<Text>,    // The quiz accepts these, and the teacher didn't list them.
}

pub type Defect = over_limits | unreadable(Text) | other_prompt | other_answers(Difference)

pub fn compare(listed: [Text], expanded: [Text]) -> Difference {
  claim every sentence: Text {
    result.missing.has(sentence) == (listed.has(sentence) and not expanded.has(sentence))
  }

  claim every sentence: Text {
    result.extra.has(sentence) == (expanded.has(sentence) and not listed.has(sentence))
  }

  Difference { missing: only_in(listed, expanded), extra: only_in(expanded, listed) }
}

fn only_in(sentences: [Text], others: [Text]) -> List<Text> {
  Set.of(sentences).difference(Set.of(others)).keys()
}

// The first line of `text` is the prompt, which the limits don't cover.
fn fits(text: Str, limits: Limits) -> Bool {
  lines = text.lines()
  lines.size > 0
    and lines.size - 1 <= limits.max_lines
    and lines[1..].all(line => line.char_count() <= limits.max_width)
}

spec fn is_within(text: Str, limits: Limits) -> Bool {
  1 <= text.lines().size <= 1 + limits.max_lines
    and every line in text.lines()[1..] { line.char_count() <= limits.max_width }
}

// What the reader found is this one exercise, with no sentence added or lost.
pub spec fn is_exactly(read_back: [Exercise], exercise: Exercise) -> Bool {
  read_back.size == 1
    and read_back[0].prompt == exercise.prompt
    and (every sentence in read_back[0].answers { exercise.answers.has(sentence) })
    and (every sentence in exercise.answers { read_back[0].answers.has(sentence) })
}

// Fails with a Defect unless `text` is this exercise and is within the limits.
pub fn approve(text: Str, exercise: Exercise, limits: Limits) {
  claim succeeds
    == (is_within(text, limits)
      and any OldQuiz.read(quiz) returned found { quiz == text and is_exactly(found, exercise) })

  // A text within the limits isn't refused without asking the reader.
  claim if is_within(text, limits) { OldQuiz.read(text) called }

  if not fits(text, limits) { fail Defect.over_limits }

  read_back = OldQuiz.read(text) catch e { fail Defect.unreadable(e.message) }
  [expanded] = read_back else fail Defect.other_prompt
  if expanded.prompt != exercise.prompt { fail Defect.other_prompt }

  difference = compare(exercise.answers, expanded.answers)
  if not difference.missing.is_empty() or not difference.extra.is_empty() {
    fail Defect.other_answers(difference)
  }
}
