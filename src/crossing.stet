// Makes new sentences from the start of one answer and the end of another.
import random { Rng }
import ./word_breaks { Sentence }

// Draws up to `count` ways to begin as `first` does and end as `second` does, changing over at a
// word or a sign that both have. Two long sentences have too many to try them all.
pub fn draw_crossings(first: Sentence, second: Sentence, count: Int, edit rng: Rng) -> List<Text> {
  var second_starts = Map<Text, List<Int>>()
  for piece in second.pieces() {
    second_starts.get_or_insert(piece.text, []).push(piece.start)
  }

  shared = first.pieces().filter(piece => second_starts.has(piece.text))

  var crossings = Set<Text>()
  for _ in 0..count {
    piece = rng.choice(shared) else break
    second_start = rng.choice(second_starts[piece.text]) else panic("both have the piece")
    crossings.put("{first.text[..piece.start]}{second.text[second_start..]}")
  }

  crossings.into_list()
}
