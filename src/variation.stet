// Finds where two sentences differ, in whole words.
import random { Rng }
import unicode
import ./characters { is_blank, is_invisible }

// In a long run of one word, a change is only tried near the run's ends. Trying it everywhere makes
// the search a hundred times slower there.
const slides_per_end = 4

// The signs that hold a word together, in any script. U+2060 is the invisible word joiner.
const apostrophes = "'‘’´`‛′\u{1fbd}\u{55a}\u{5f3}\u{5f4}\u{ff07}"

const hyphens = "-\u{ad}\u{58a}\u{5be}\u{1400}\u{1806}\u{2010}\u{2011}\u{2e17}\u{2e40}\u{2e5d}"
  + "\u{30a0}\u{fe63}\u{ff0d}"

const joiners = Set.of("{apostrophes}{hyphens}·\u{2060}".char_list())

// `can_cut[i]` says whether a bracket may stand before byte i, or at the end.
pub type Sentence { pub readonly text: Text, can_cut: List<Bool> }
  where can_cut.size == text.size + 1

// One sentence becomes another when the bytes from `start` to `end` are replaced by `words`.
pub data Variation { start: Size, end: Size, words: Text } where start <= end

// What a grapheme can be in a word. An inner sign is only part of one between two letters.
type Role = letter | digit_or_joiner | inner_sign | outside

// A grapheme that can be seen.
data Seen { role: Role = :outside, end: Size = 0 }

pub fn Sentence.new(text: Str) -> Sentence {
  var can_cut = List.filled(text.size + 1, false), at = 0, follows_word = false
  var last = Seen {}, second_last = Seen {}
  for grapheme in unicode.graphemes(text) {
    is_word = grapheme.chars.any(is_word_character)
    can_cut[at] = not (follows_word and is_word)
    follows_word = is_word

    if grapheme.chars.first_where(character => not is_invisible(character)) is some(base) {
      role = role_of(base, follows_invisible: at > last.end)
      if word_so_far(second_last, last, role) is some(seen) {
        for inside in seen.end..=at { can_cut[inside] = false }
      }

      second_last = last
      last = Seen { role, end: at + grapheme.size }
    }

    at += grapheme.size
  }

  can_cut[text.size] = true
  Sentence { text, can_cut }
}

// If the next grapheme carries a word on, this returns the one that it joins.
fn word_so_far(second_last: Seen, last: Seen, next: Role) -> Seen? {
  match (second_last.role, last.role, next) {
    (_, :letter | :digit_or_joiner, :letter | :digit_or_joiner) => last
    (:letter, :inner_sign, :letter) => second_last
    else => none
  }
}

fn role_of(base: Char, follows_invisible: Bool) -> Role {
  if base is ':' | '*' | '_' | '"' { return :inner_sign }

  // Unicode gives the long vowel of Japanese no script of its own.
  if base is 'ー' | 'ｰ' { return :outside }
  if is_word_character(base) {
    return if unicode.is_letter(base) { :letter } else { :digit_or_joiner }
  }

  // An invisible character can leave an accent in a grapheme by itself.
  is_stray_accent = follows_invisible
    and unicode.category(base) is :nonspacing_mark | :spacing_mark | :enclosing_mark
    and has_spaces(unicode.script(base))
  if is_stray_accent { :letter } else { :outside }
}

pub fn Sentence.can_cut_at(self, at: Size) -> Bool { @can_cut[at] }

// A word, or a space or a sign between words.
pub data Piece { start: Size, text: Text }

pub fn Sentence.pieces(self) -> List<Piece> {
  var pieces = List<Piece>(), start = 0
  for end in 1..=@text.size {
    if not @can_cut[end] { continue }
    pieces.push(Piece { start, text: @text[start..end] })
    start = end
  }

  pieces
}

// The signs after the last word, without spaces or invisible characters. An apostrophe or a hyphen
// that touches the word is part of it, as in `un po'`.
pub fn ending(sentence: Str) -> Text {
  var signs = ""
  for piece in Sentence(sentence).pieces() {
    visible = piece.text.chars.filter(character => not is_blank(character))
    if visible.all(character => unicode.is_punctuation_or_symbol(character)) {
      for sign in visible { signs.push_char(sign) }
    } else {
      signs.clear()
    }
  }

  signs
}

fn is_word_character(character: Char) -> Bool {
  // This is asked twice of most characters in a list, so the commonest skip the tables.
  if character == ' ' { return false }
  if character is 'a'..='z' or joiners.has(character) { return true }

  (unicode.is_letter(character) or unicode.is_digit(character))
    and has_spaces(unicode.script(character))
}

// In a script that has no spaces we can't see where words end, so each character stands alone.
fn has_spaces(script: unicode.Script) -> Bool {
  script is not :han | :hiragana | :katakana | :thai | :lao | :khmer | :myanmar | :tibetan
}

// Draws up to `count` ways to begin as this sentence does and end as `other` does, changing over at
// a word or a sign that both have. Two long sentences have too many to try them all.
pub fn Sentence.crossings(self, other: Sentence, count: Int, edit rng: Rng) -> List<Text> {
  var other_starts = Map<Text, List<Int>>()
  for piece in other.pieces() { other_starts.get_or_insert(piece.text, []).push(piece.start) }
  shared = @pieces().filter(piece => other_starts.has(piece.text))

  var crossings = Set<Text>()
  for _ in 0..count {
    piece = rng.choice(shared) else break
    other_start = rng.choice(other_starts[piece.text]) else panic("both have the piece")
    crossings.put("{@text[..piece.start]}{other.text[other_start..]}")
  }

  crossings.into_list()
}

// The shortest replacements that turn this sentence into `other`. There are several if the change
// can slide, as in `a [big |]dog` and `a[ big|] dog`, since any of them may be the one that stays
// clear of the other brackets.
pub fn Sentence.variations(self, other: Sentence) -> List<Variation> {
  shorter = min(@text.size, other.text.size)
  head = @shared_head(other, shorter)
  tail = @shared_tail(other, shorter)
  if head + tail <= shorter { return [@variation(other, head, tail)] }

  var starts = List<Size>()
  for start in reverse @shared_head(other, shorter - tail)..head + 1 {
    if @can_cut[start] and other.can_cut[start] { starts.push(start) }
  }

  if starts.size > 2 * slides_per_end {
    starts.remove_range(slides_per_end, starts.size - slides_per_end)
  }

  starts.map(start => @variation(other, start, @shared_tail(other, shorter - start)))
}

fn Sentence.variation(self, other: Sentence, head: Size, tail: Size) -> Variation {
  Variation { start: head, end: @text.size - tail, words: other.text[head..other.text.size - tail] }
}

// The size of the whole words that both sentences start with, up to `limit` bytes.
fn Sentence.shared_head(self, other: Sentence, limit: Size) -> Size {
  var size = min(@text.common_prefix(other.text).size, limit)
  while not (@can_cut[size] and other.can_cut[size]) { size -= 1 }
  size
}

fn Sentence.shared_tail(self, other: Sentence, limit: Size) -> Size {
  var size = min(@text.common_suffix(other.text).size, limit)
  while not (@can_cut[@text.size - size] and other.can_cut[other.text.size - size]) { size -= 1 }
  size
}
