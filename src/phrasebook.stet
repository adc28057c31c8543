// Says which sentences advice may suggest for an exercise.
import ./answer_list
import ./variation { Sentence }

pub type Phrasebook { pieces: Set<Text>, wrong: Set<Text> }

pub fn Phrasebook.new(answers: [Text], wrong: [Text]) -> Phrasebook {
  Phrasebook {
    pieces: Set.of(answers.flat_map(answer => Sentence(answer).pieces().map(piece => piece.text))),
    wrong: Set.of(wrong),
  }
}

// Phrases that are whole words in their own sentences can still run together into a new word, or
// leave a space or a question mark at the start.
pub fn Phrasebook.allows(self, sentence: Str) -> Bool {
  not @wrong.has(sentence)
    and Sentence(sentence).pieces().all(piece => @pieces.has(piece.text))
    and answer_list.reads_as_answer(sentence)
}
