// Says what an answer counts as when a student may leave off its final full stop.

pub type FinalStop = required | optional

// The sentences that `answers` count as. Each is followed by its form without the stop, unless the
// teacher typed that form too. It then stays where it is, since the order steers the writer.
pub fn FinalStop.accepted(self, answers: [Text]) -> List<Text> {
  claim result == @counted(answers)
  claim if self is :required { result == answers }

  // No answer is lost, each optional stop may be left off, and nothing else may.
  claim every answer in answers { result.has(answer) }
  claim every answer in answers {
    if self is :optional and without_stop(answer) is some(bare) { result.has("{bare}") }
  }

  claim every sentence in result {
    answers.has(sentence) or any answer in answers { without_stop(answer) == sentence }
  }

  // If both forms are always typed, nothing changes.
  claim if answers.all(
    answer => without_stop(answer).map(bare => answers.has("{bare}")) else true
  ) {
    result == answers
  }

  if self is :required { return copy answers }

  typed = Set.of(answers)
  var sentences = List<Text>()
  for index, answer in answers {
    invariant every earlier in answers[..index] {
      if without_stop(earlier) is some(bare) { answers.has("{bare}") or sentences.has("{bare}") }
    }

    sentences.push(answer)
    if without_stop(answer) is some(bare) and not typed.has(bare) { sentences.push(bare) }
  }

  sentences
}

// What `accepted` has to return. Claims use this, since their lists may be of any size.
pub spec fn FinalStop.counted(self, answers: [Text]) -> [Text] {
  if self is :required { answers } else { answers.flat_map(answer => forms(answer, answers)) }
}

spec fn forms(answer: Text, typed: [Text]) -> [Text] {
  if without_stop(answer) is some(bare) and not typed.has("{bare}") {
    [answer, "{bare}"]
  } else {
    [answer]
  }
}

// Leaves out each sentence that is just another one without its stop.
pub fn full_forms(sentences: [Text]) -> List<Text> {
  bare = Set.of(sentences.filter_map(sentence => without_stop(sentence).map(form => "{form}")))
  sentences.filter(sentence => not bare.has(sentence))
}

// Drops the final stop and the spaces before it. Returns none if the sentence doesn't end in a
// stop, ends in several, or is only a stop.
pub fn without_stop(sentence: Str) -> Str? {
  // All that's dropped is one stop and the spaces before it.
  claim if result is some(bare) {
    sentence.strip_prefix(bare) is some(dropped) and is_spaced_stop(dropped)
  }

  // What's left isn't empty, and doesn't end in a space or another stop.
  claim if result is some(bare) {
    bare != "" and not ends_in_space(bare) and not bare.ends_with(".") and not bare.ends_with("。")
  }

  spaced = try (sentence.strip_suffix(".") else sentence.strip_suffix("。"))
  bare = without_final_spaces(spaced)
  if bare.is_empty() or ends_in_stop(bare) { none } else { bare }
}

spec fn is_spaced_stop(text: Str) -> Bool {
  spaces = (text.strip_suffix(".") else text.strip_suffix("。")) else return false
  spaces.chars.all(character => character.is_space())
}

spec fn ends_in_space(text: Str) -> Bool {
  text.char_list().last() is some(last) and last.is_space()
}

fn without_final_spaces(text: Str) -> Str {
  claim text.strip_prefix(result) is some(spaces)
    and spaces.chars.all(character => character.is_space())

  claim not ends_in_space(result)

  var end: Size = text.size
  loop {
    invariant end <= text.size and text.is_boundary(end)

    var characters = text[..end].chars
    last = characters.next_back() else break
    proof utf8_chars_cut(text[..end], end - last.utf8_size())
    prove text[..end].char_list().last() == last
    if not last.is_space() { break }
    end -= last.utf8_size()
  }

  text[..end]
}

fn ends_in_stop(sentence: Str) -> Bool { sentence.ends_with(".") or sentence.ends_with("。") }
