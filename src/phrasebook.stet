// The search's rules on what advice may suggest for an exercise. A suggestion
// - isn't marked wrong, with or without an optional stop
// - has only the answers' own words and signs
// - reads as that same answer once it's pasted
// - brings in no form, with or without an optional stop, that the lines don't accept
// - has an ending that was typed, if any answer has an optional stop
//
// `allows` has the first three, which a line can keep to as it grows. `suggestions` has the last
// two, which only finished lines can meet. advice_review.stet checks what the search finds, by
// itself.
import ./answer_list
import ./draft { Draft }
import ./endings { ending }
import ./full_stop { FinalStop }
import ./marks
import ./word_breaks { Sentence }

pub type Phrasebook {
  pieces: Set<Text>,
  wrong: Set<Text>,  // the keys of the marks, with and without an optional stop
  stops: Stops,
}

// What --optional-stop comes to in one exercise.
type Stops =
  | required
  | optional_but_untyped  // No answer has a stop, so the option only matters to the marks.
  | optional(TypedStops)

data TypedStops {
  first: Text,         // the first optional stop in the answers, with the spaces before it
  endings: Set<Text>,  // every ending that an answer has
}

// `answers` are the ones that were typed, since leaving off a stop can make a new ending.
pub fn Phrasebook.new(
  answers: [Text],
  wrong: [Text],
  final_stop: FinalStop = :required,
) -> Phrasebook {
  Phrasebook {
    pieces: Set.of(answers.flat_map(answer => Sentence(answer).pieces().map(piece => piece.text))),
    wrong: Set.of(final_stop.accepted(wrong.map(mark => marks.key(mark)))),
    stops: Stops(answers, final_stop),
  }
}

fn Stops.new(answers: [Text], final_stop: FinalStop) -> Stops {
  if final_stop is :required { return :required }
  first = first_stop(answers) else return :optional_but_untyped
  endings = Set.of(answers.map(answer => ending(answer)).filter(signs => signs != ""))
  :optional(TypedStops { first, endings })
}

fn first_stop(answers: [Text]) -> Text? {
  for answer in answers {
    if full_stop.without_stop(answer) is some(bare) { return copy answer[bare.size..] }
  }

  none
}

fn Stops.final_stop(self) -> FinalStop {
  if self is :required { :required } else { :optional }
}

// Whether a line may accept this unlisted sentence. It mustn't be marked wrong. And phrases that
// are whole words in their own sentences can still run together into a new word, or leave a space
// or a question mark at the start.
pub fn Phrasebook.allows(self, sentence: Str) -> Bool {
  not @stops.final_stop().accepted([marks.key(sentence)]).any(form => @wrong.has(form))
    and Sentence(sentence).pieces().all(piece => @pieces.has(piece.text))
    and answer_list.reads_as_answer(sentence)
}

// What the teacher would paste to gain just the `unlisted` sentences. It's none if they have a
// sentence only with its stop, or only without it, or with an ending that no answer has.
pub fn Phrasebook.suggestions(self, unlisted: [Text], listed: Set<Text>) -> List<Text>? {
  :optional(typed) = @stops else return copy unlisted
  suggestions = full_stop.full_forms(unlisted)
  gained = FinalStop.optional.accepted(suggestions)
  if not gained.all(sentence => unlisted.has(sentence) or listed.has(sentence)) { return none }
  if not suggestions.all(sentence => typed.endings.has(ending(sentence))) { return none }

  suggestions
}

// The most sentences that one suggestion stands for.
pub fn Phrasebook.forms_per_suggestion(self) -> Int {
  if @stops is :optional(_) { 2 } else { 1 }
}

// The stop that a line has to offer before its unlisted sentences can be suggested, because one of
// them has no ending. It's none if the line needs no stop, or already offers it.
pub fn Phrasebook.missing_stop(self, line: Draft, listed: Set<Text>) -> Text? {
  :optional(typed) = @stops else return none
  if ending(line.seed) != "" { return none }
  sentences = line.sentences()
  if sentences.has("{line.seed}{typed.first}") { return none }
  if sentences.all(sentence => listed.has(sentence) or ending(sentence) != "") { return none }

  typed.first
}
