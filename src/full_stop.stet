// Says what an answer counts as when a student may leave off its final full stop.
import unicode

pub type FinalStop = required | optional

// The sentences that `answers` count as. Each is followed by its form without the stop, unless the
// teacher typed that form too. It then stays where it is, since the order steers the writer.
pub fn FinalStop.accepted(self, answers: [Text]) -> List<Text> {
  claim result == @counted(answers)

  if self is :required { return copy answers }

  typed = Set.of(answers)
  var sentences = List<Text>()
  for answer in answers {
    sentences.push(answer)
    if without_stop(answer) is some(bare) and not typed.has(bare) { sentences.push(bare) }
  }

  sentences
}

// The same for claims, whose lists may be of any size.
pub spec fn FinalStop.counted(self, answers: [Text]) -> [Text] {
  if self is :required { answers } else { answers.flat_map(answer => forms(answer, answers)) }
}

spec fn forms(answer: Text, typed: [Text]) -> [Text] {
  if without_stop(answer) is some(bare) and not typed.has("{bare}") {
    [answer, "{bare}"]
  } else {
    [answer]
  }
}

// Leaves out each sentence that is just another one without its stop.
pub fn full_forms(sentences: [Text]) -> List<Text> {
  bare = Set.of(sentences.filter_map(sentence => without_stop(sentence).map(form => "{form}")))
  sentences.filter(sentence => not bare.has(sentence))
}

// Drops the final stop and the spaces before it. Returns none if the sentence doesn't end in a
// stop, ends in several, or is only a stop.
pub fn without_stop(sentence: Str) -> Str? {
  spaced = try (sentence.strip_suffix(".") else sentence.strip_suffix("。"))
  (bare, _) = unicode.split_suffix_where(spaced, character => character.is_space())
  if bare.is_empty() or ends_in_stop(bare) { none } else { bare }
}

fn ends_in_stop(sentence: Str) -> Bool { sentence.ends_with(".") or sentence.ends_with("。") }
