// Words the report on an exercise that can't be written: the reason, and then the exercise itself.
import ./listed { Listed }
import ./review { Defect, Limits }
import ./writer { Unfit }

pub fn explain_unfit(unfit: Unfit, limits: Limits) -> Text {
  width = limits.max_width.with_noun("character", "characters")
  match unfit {
    :answer_too_long(answer) => "this answer alone takes more than {width}: {answer}"
    :no_way_found =>
      "found no way to fit the answers in {limits.max_lines.with_noun("line", "lines")} of {width}"
  }
}

pub fn explain_defect(defect: Defect) -> Text {
  "because of a bug in this program, " + match defect {
    :over_limits => "its lines exceed the limits"
    :unreadable(message) => "the old reader refuses it: {message}"
    :other_prompt => "the old reader doesn't find just this prompt"
    :other_answers(difference) => "the old reader finds other answers"
      + difference.missing.map(sentence => "\n  missing: {sentence}").join("")
      + difference.extra.map(sentence => "\n  extra: {sentence}").join("")
  }
}

// An exercise as the teacher would list it, with a blank line to end it.
pub spec fn listing(listed: Listed) -> [u8] {
  "? ".bytes
    + listed.exercise.prompt.bytes
    + ['\n']
    + listed.exercise.answers.flat_map(answer => answer.bytes + ['\n'])
    + listed.wrong.flat_map(sentence => "! ".bytes + sentence.bytes + ['\n'])
    + ['\n']
}

pub fn write_exercise(listed: Listed) -> Text {
  claim result.bytes == listing(listed)

  var list = "? {listed.exercise.prompt}\n"
  for answer in listed.exercise.answers { list.add("{answer}\n") }
  for sentence in listed.wrong { list.add("! {sentence}\n") }
  list + "\n"
}
