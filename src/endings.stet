// Says which signs a sentence ends with.
import unicode
import ./characters { is_blank }
import ./word_breaks { Sentence }

// The signs after the last word, without spaces or invisible characters. An apostrophe or a hyphen
// that touches the word is part of it, as in `un po'`.
pub fn ending(sentence: Str) -> Text {
  var signs = ""
  for piece in Sentence(sentence).pieces() {
    visible = piece.text.chars.filter(character => not is_blank(character))
    if visible.all(character => unicode.is_punctuation_or_symbol(character)) {
      for sign in visible { signs.push_char(sign) }
    } else {
      signs.clear()
    }
  }

  signs
}
