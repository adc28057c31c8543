// Says what a word is, and so where in a sentence a bracket may stand.
import unicode
import ./characters { is_invisible }

// The signs that hold a word together, in any script. U+2060 is the invisible word joiner.
const apostrophes = "'‘’´`‛′\u{1fbd}\u{55a}\u{5f3}\u{5f4}\u{ff07}"

const hyphens = "-\u{ad}\u{58a}\u{5be}\u{1400}\u{1806}\u{2010}\u{2011}\u{2e17}\u{2e40}\u{2e5d}"
  + "\u{30a0}\u{fe63}\u{ff0d}"

const joiners = Set.of("{apostrophes}{hyphens}·\u{2060}".char_list())

// `can_cut[i]` says whether a bracket may stand before byte i, or at the end.
pub type Sentence { pub readonly text: Text, pub readonly can_cut: List<Bool> }
  where can_cut.size == text.size + 1

// A character as a person sees it, such as a letter with its accents. It ends before byte `end`.
data Grapheme { role: Role = :other, has_word_character: Bool = false, end: Size = 0 }

// What a grapheme can be in a word. That goes by its first character that can be seen.
type Role = letter | digit_or_joiner | inner_sign | invisible | other

// The graphemes that the next one may be joined to.
data Behind {
  adjacent: Grapheme = Grapheme {},
  last_seen: Grapheme = Grapheme {},  // This is also `adjacent`, unless that's invisible.
  second_last_seen: Grapheme = Grapheme {},
}

pub fn Sentence.new(text: Str) -> Sentence {
  var can_cut = List.filled(text.size + 1, false), behind = Behind {}
  for characters in unicode.graphemes(text) {
    start = behind.adjacent.end
    next = Grapheme {
      role: role_of(characters, follows_invisible: behind.adjacent.role is :invisible),
      has_word_character: characters.chars.any(is_word_character),
      end: start + characters.size,
    }

    match behind.joined_to(next) {
      none => can_cut[start] = true
      // The word takes in any inner sign or invisible characters on the way.
      some(joined) => for inside in joined.end..start { can_cut[inside] = false }
    }

    behind.push(next)
  }

  can_cut[text.size] = true
  Sentence { text, can_cut }
}

// This is the whole rule for words. It returns the furthest grapheme back that `next` is joined to,
// or none if `next` doesn't carry a word on.
fn Behind.joined_to(self, next: Grapheme) -> Grapheme? {
  match (@second_last_seen.role, @last_seen.role, next.role) {
    (:letter, :inner_sign, :letter) => @second_last_seen
    (_, :letter | :digit_or_joiner, :letter | :digit_or_joiner) => @last_seen

    // A few word characters have neither of those roles, and hold on only to what they touch. The
    // soft hyphen is one, since it's invisible, and `ー` is another.
    _ if @adjacent.has_word_character and next.has_word_character => @adjacent
    else => none
  }
}

fn Behind.push(edit self, next: Grapheme) {
  @adjacent = next
  if next.role is :invisible { return }
  @second_last_seen = @last_seen
  @last_seen = next
}

fn role_of(grapheme: Str, follows_invisible: Bool) -> Role {
  base = grapheme.chars.first_where(character => not is_invisible(character)) else return :invisible
  if base is ':' | '*' | '_' | '"' { return :inner_sign }

  // Unicode gives the long vowel of Japanese no script of its own, so it passes for a word
  // character. With a letter's role it would also reach across the colon in `ユーザー:Tom`.
  if base is 'ー' | 'ｰ' { return :other }
  if is_word_character(base) {
    return if unicode.is_letter(base) { :letter } else { :digit_or_joiner }
  }

  // An invisible character can leave an accent in a grapheme by itself.
  is_stray_accent = follows_invisible
    and unicode.category(base) is :nonspacing_mark | :spacing_mark | :enclosing_mark
    and has_spaces(unicode.script(base))
  if is_stray_accent { :letter } else { :other }
}

// A word, or a space or a sign between words.
pub data Piece { start: Size, text: Text }

pub fn Sentence.pieces(self) -> List<Piece> {
  var pieces = List<Piece>(), start = 0
  for end in 1..=@text.size {
    if not @can_cut[end] { continue }
    pieces.push(Piece { start, text: @text[start..end] })
    start = end
  }

  pieces
}

fn is_word_character(character: Char) -> Bool {
  // This is asked twice of most characters in a list, so the commonest skip the tables.
  if character == ' ' { return false }
  if character is 'a'..='z' or joiners.has(character) { return true }

  (unicode.is_letter(character) or unicode.is_digit(character))
    and has_spaces(unicode.script(character))
}

// In a script that has no spaces we can't see where words end, so each character stands alone.
fn has_spaces(script: unicode.Script) -> Bool {
  script is not :han | :hiragana | :katakana | :thai | :lao | :khmer | :myanmar | :tibetan
}
