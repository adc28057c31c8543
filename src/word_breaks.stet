// Says what a word is, and so where in a sentence a bracket may stand.
import unicode
import ./characters { is_invisible }

// The signs that hold a word together, in any script. U+2060 is the invisible word joiner.
const apostrophes = "'‘’´`‛′\u{1fbd}\u{55a}\u{5f3}\u{5f4}\u{ff07}"

const hyphens = "-\u{ad}\u{58a}\u{5be}\u{1400}\u{1806}\u{2010}\u{2011}\u{2e17}\u{2e40}\u{2e5d}"
  + "\u{30a0}\u{fe63}\u{ff0d}"

const joiners = Set.of("{apostrophes}{hyphens}·\u{2060}".char_list())

// `can_cut[i]` says whether a bracket may stand before byte i, or at the end.
pub type Sentence { pub readonly text: Text, pub readonly can_cut: List<Bool> }
  where can_cut.size == text.size + 1

// What a grapheme can be in a word. An inner sign is only part of one between two letters.
type Role = letter | digit_or_joiner | inner_sign | outside

// A grapheme that can be seen.
data Seen { role: Role = :outside, end: Size = 0 }

pub fn Sentence.new(text: Str) -> Sentence {
  var can_cut = List.filled(text.size + 1, false), at = 0, follows_word = false
  var last = Seen {}, second_last = Seen {}
  for grapheme in unicode.graphemes(text) {
    is_word = grapheme.chars.any(is_word_character)
    can_cut[at] = not (follows_word and is_word)
    follows_word = is_word

    if grapheme.chars.first_where(character => not is_invisible(character)) is some(base) {
      role = role_of(base, follows_invisible: at > last.end)
      if word_so_far(second_last, last, role) is some(seen) {
        for inside in seen.end..=at { can_cut[inside] = false }
      }

      second_last = last
      last = Seen { role, end: at + grapheme.size }
    }

    at += grapheme.size
  }

  can_cut[text.size] = true
  Sentence { text, can_cut }
}

// If the next grapheme carries a word on, this returns the one that it joins.
fn word_so_far(second_last: Seen, last: Seen, next: Role) -> Seen? {
  match (second_last.role, last.role, next) {
    (_, :letter | :digit_or_joiner, :letter | :digit_or_joiner) => last
    (:letter, :inner_sign, :letter) => second_last
    else => none
  }
}

fn role_of(base: Char, follows_invisible: Bool) -> Role {
  if base is ':' | '*' | '_' | '"' { return :inner_sign }

  // Unicode gives the long vowel of Japanese no script of its own.
  if base is 'ー' | 'ｰ' { return :outside }
  if is_word_character(base) {
    return if unicode.is_letter(base) { :letter } else { :digit_or_joiner }
  }

  // An invisible character can leave an accent in a grapheme by itself.
  is_stray_accent = follows_invisible
    and unicode.category(base) is :nonspacing_mark | :spacing_mark | :enclosing_mark
    and has_spaces(unicode.script(base))
  if is_stray_accent { :letter } else { :outside }
}

// A word, or a space or a sign between words.
pub data Piece { start: Size, text: Text }

pub fn Sentence.pieces(self) -> List<Piece> {
  var pieces = List<Piece>(), start = 0
  for end in 1..=@text.size {
    if not @can_cut[end] { continue }
    pieces.push(Piece { start, text: @text[start..end] })
    start = end
  }

  pieces
}

fn is_word_character(character: Char) -> Bool {
  // This is asked twice of most characters in a list, so the commonest skip the tables.
  if character == ' ' { return false }
  if character is 'a'..='z' or joiners.has(character) { return true }

  (unicode.is_letter(character) or unicode.is_digit(character))
    and has_spaces(unicode.script(character))
}

// In a script that has no spaces we can't see where words end, so each character stands alone.
fn has_spaces(script: unicode.Script) -> Bool {
  script is not :han | :hiragana | :katakana | :thai | :lao | :khmer | :myanmar | :tibetan
}
