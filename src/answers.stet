// An exercise's answers as the search uses them. It knows each by its position in the list.
import ./word_breaks { Sentence }

// `texts` is an index, which finds a sentence's position by its text.
pub type Answers { pub readonly sentences: List<Sentence>, pub readonly texts: Set<Text> }
  claim @sentences.size == @texts.size
  claim every position, sentence in @sentences { sentence.text == @texts.key_at(position) }

pub fn Answers.new(texts: Set<Text>) -> Answers {
  Answers { sentences: texts.map(text => Sentence(text)), texts }
}

pub fn Answers.size(self) -> Size { @sentences.size }
pub fn Answers.has(self, text: Str) -> Bool { @texts.has(text) }
