// Says which sentences advice may suggest for an exercise.
import ./answer_list
import ./endings { ending }
import ./full_stop { FinalStop }
import ./marks
import ./word_breaks { Sentence }

pub type Phrasebook {
  pieces: Set<Text>,
  wrong: Set<Text>,  // the keys of the marks, with and without an optional stop
  final_stop: FinalStop,
  endings: Set<Text>?,
  pub readonly stop: Text?,  // the first optional stop in the answers, with the spaces before it
}

// `answers` are the ones that were typed, since leaving off a stop can make a new ending.
pub fn Phrasebook.new(
  answers: [Text],
  wrong: [Text],
  final_stop: FinalStop = :required,
) -> Phrasebook {
  Phrasebook {
    pieces: Set.of(answers.flat_map(answer => Sentence(answer).pieces().map(piece => piece.text))),
    wrong: Set.of(final_stop.accepted(wrong.map(mark => marks.key(mark)))),
    final_stop,
    endings: required_endings(answers, final_stop),
    stop: if final_stop is :optional { first_stop(answers) } else { none },
  }
}

fn first_stop(answers: [Text]) -> Text? {
  for answer in answers {
    if full_stop.without_stop(answer) is some(bare) { return copy answer[bare.size..] }
  }

  none
}

// A suggestion must have one of these endings. It's none if no answer has an optional stop.
pub fn required_endings(answers: [Text], final_stop: FinalStop) -> Set<Text>? {
  claim (result is none)
    == (final_stop is :required
      or every answer in answers { full_stop.without_stop(answer) is none })
  claim if result is some(endings) {
    every signs in endings {
      signs != "" and any answer in answers { ending(answer) == signs }
    }
  }

  if final_stop is :required or answers.all(answer => full_stop.without_stop(answer) is none) {
    return none
  }

  Set.of(answers.map(answer => ending(answer)).filter(signs => signs != ""))
}

// Phrases that are whole words in their own sentences can still run together into a new word, or
// leave a space or a question mark at the start.
pub fn Phrasebook.allows(self, sentence: Str) -> Bool {
  not @final_stop.accepted([marks.key(sentence)]).any(form => @wrong.has(form))
    and Sentence(sentence).pieces().all(piece => @pieces.has(piece.text))
    and answer_list.reads_as_answer(sentence)
}

// The most sentences that one suggestion stands for.
pub fn Phrasebook.forms_per_suggestion(self) -> Int {
  if @endings is none { 1 } else { 2 }
}

// What the teacher would paste to gain just the `unlisted` sentences. It's none if they have a
// sentence only with its stop, or only without it, or with an ending that no answer has.
pub fn Phrasebook.suggestions(self, unlisted: [Text], listed: Set<Text>) -> List<Text>? {
  endings = @endings else return copy unlisted
  suggestions = full_stop.full_forms(unlisted)
  gained = @final_stop.accepted(suggestions)
  if not gained.all(sentence => unlisted.has(sentence) or listed.has(sentence)) { return none }
  if not suggestions.all(sentence => endings.has(ending(sentence))) { return none }

  suggestions
}
