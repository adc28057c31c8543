// Says which sentences advice may suggest for an exercise.
import unicode
import ./answer_list
import ./full_stop { FinalStop }
import ./marks
import ./variation { Sentence }

pub type Phrasebook {
  pieces: Set<Text>,
  wrong: Set<Text>,  // the keys of the marks, with and without an optional stop
  final_stop: FinalStop,
  endings: Set<Text>?,  // how the answers end, or none if no answer has an optional stop
}

pub fn Phrasebook.new(
  answers: [Text],
  wrong: [Text],
  final_stop: FinalStop = :required,
) -> Phrasebook {
  has_optional_stop =
    final_stop is :optional and answers.any(answer => full_stop.without_stop(answer) is not none)
  Phrasebook {
    pieces: Set.of(answers.flat_map(answer => Sentence(answer).pieces().map(piece => piece.text))),
    wrong: Set.of(final_stop.accepted(wrong.map(mark => marks.key(mark)))),
    final_stop,
    endings: if has_optional_stop {
      Set.of(full_stop.full_forms(answers).map(answer => ending(answer)))
    } else {
      none
    },
  }
}

// Phrases that are whole words in their own sentences can still run together into a new word, or
// leave a space or a question mark at the start.
pub fn Phrasebook.allows(self, sentence: Str) -> Bool {
  not @final_stop.accepted([marks.key(sentence)]).any(form => @wrong.has(form))
    and Sentence(sentence).pieces().all(piece => @pieces.has(piece.text))
    and answer_list.reads_as_answer(sentence)
}

// The most sentences that one suggestion stands for.
pub fn Phrasebook.forms_per_suggestion(self) -> Int {
  if @endings is none { 1 } else { 2 }
}

// What the teacher would paste to gain just the `unlisted` sentences. It's none if they have a
// sentence only with its stop, or only without it.
pub fn Phrasebook.suggestions(self, unlisted: [Text], listed: Set<Text>) -> List<Text>? {
  endings = @endings else return copy unlisted
  suggestions = full_stop.full_forms(unlisted)
  gained = @final_stop.accepted(suggestions)
  if not gained.all(sentence => unlisted.has(sentence) or listed.has(sentence)) { return none }
  if not suggestions.all(sentence => endings.has(ending(sentence))) { return none }

  suggestions
}

// The sign that a sentence ends in, which is empty if it ends in a word.
fn ending(sentence: Str) -> Text {
  var characters = sentence.chars
  if characters.next_back() is some(last) and unicode.is_punctuation_or_symbol(last) {
    "{last}"
  } else {
    ""
  }
}
