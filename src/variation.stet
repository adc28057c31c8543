// Finds where two sentences differ, in whole words.
import ./word_breaks { Sentence }

// In a long run of one word, a change is only tried near the run's ends. Trying it everywhere makes
// the search a hundred times slower there.
const slides_per_end = 4

// One sentence becomes another when the bytes from `start` to `end` are replaced by `words`.
pub data Variation { start: Size, end: Size, words: Text } where start <= end

// The shortest replacements that turn `sentence` into `other`. There are several if the change can
// slide, as in `a [big |]dog` and `a[ big|] dog`, since any of them may be the one that stays clear
// of the other brackets.
pub fn variations(sentence: Sentence, other: Sentence) -> List<Variation> {
  shorter = min(sentence.text.size, other.text.size)
  head = shared_head(sentence, other, shorter)
  tail = shared_tail(sentence, other, shorter)
  if head + tail <= shorter { return [between(sentence, other, head, tail)] }

  var starts = List<Size>()
  for start in reverse shared_head(sentence, other, shorter - tail)..head + 1 {
    if sentence.can_cut[start] and other.can_cut[start] { starts.push(start) }
  }

  if starts.size > 2 * slides_per_end {
    starts.remove_range(slides_per_end, starts.size - slides_per_end)
  }

  starts.map(
    start => between(sentence, other, start, shared_tail(sentence, other, shorter - start))
  )
}

fn between(sentence: Sentence, other: Sentence, head: Size, tail: Size) -> Variation {
  Variation {
    start: head,
    end: sentence.text.size - tail,
    words: other.text[head..other.text.size - tail],
  }
}

// The size of the whole words that both sentences start with, up to `limit` bytes.
fn shared_head(sentence: Sentence, other: Sentence, limit: Size) -> Size {
  var size = min(sentence.text.common_prefix(other.text).size, limit)
  while not (sentence.can_cut[size] and other.can_cut[size]) { size -= 1 }
  size
}

fn shared_tail(sentence: Sentence, other: Sentence, limit: Size) -> Size {
  var size = min(sentence.text.common_suffix(other.text).size, limit)
  while not (sentence.can_cut[sentence.text.size - size]
      and other.can_cut[other.text.size - size]) {
    size -= 1
  }

  size
}
