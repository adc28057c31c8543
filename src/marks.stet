// Says when a mark names a sentence. Answers are compared with each other exactly, and not by this.
import unicode

// A mark names each sentence that has the same key. The key is never printed.
pub fn key(sentence: Str) -> Text {
  // Direction marks go first, since one may stand between a letter and its accents.
  var undirected = ""
  for character in sentence.chars {
    if not is_direction_mark(character) { undirected.push_char(character) }
  }

  unicode.nfd(unicode.trim(undirected))
}

pub fn keys(sentences: [Text]) -> Set<Text> { Set.of(sentences.map(sentence => key(sentence))) }

// Unicode's bidirectional controls.
fn is_direction_mark(character: Char) -> Bool {
  character is '\u{61c}' | '\u{200e}' | '\u{200f}' | '\u{202a}'..='\u{202e}'
    | '\u{2066}'..='\u{2069}'
}

pub spec fn is_marked(sentence: Str, wrong: [Text]) -> Bool {
  any mark in wrong { key(mark) == key(sentence) }
}
