// Splits the teacher's list into lines, says what each one is, and refuses one that's out of place.
import unicode
import ./characters { is_blank, is_invisible }
import ./list_problem { InvalidList, Problem }

// Every other sign that Unicode calls a question mark, apart from those that open a sentence, as ¿.
const other_question_marks = "\u{37e}\u{55e}\u{61f}\u{1367}\u{1945}\u{2047}\u{2049}\u{2753}\u{2754}"
  + "\u{2cfa}\u{2cfb}\u{2e2e}\u{2e54}\u{a60f}\u{a6f7}\u{fe16}\u{fe56}\u{ff1f}\u{11143}\u{1fbc4}"

pub type Kind = blank | prompt | mark | answer

// A line without the spaces around it.
pub type Line { pub readonly text: Str, pub readonly kind: Kind }
  claim (@kind is :blank) == (@text == "")
  claim (@kind is :prompt) == @text.starts_with("?")
  claim (@kind is :mark) == @text.starts_with("! ")

fn Line.new(text: Str) -> Line { Line { text, kind: kind_of(text) } }

fn kind_of(text: Str) -> Kind {
  if text.is_empty() { return :blank }
  if text.starts_with("?") { return :prompt }
  if text.starts_with("! ") { :mark } else { :answer }
}

// The prompt or the sentence, without the sign in front of it.
pub fn Line.content(self) -> Str {
  match @kind {
    :prompt => unicode.trim(@text.trim_prefix("?"))
    :mark => trimmed(@text.trim_prefix("! "))
    :blank | :answer => @text
  }
}

pub fn read(list: Str) -> List<Line> {
  claim succeeds == is_well_formed(trimmed_lines(list))
  claim if succeeds { texts(result) == trimmed_lines(list) }

  lines = trimmed_lines(list).map(text => Line(text))
  for index in 0..lines.size {
    invariant every earlier in 0..index { is_in_place(texts(lines), earlier) }

    if problem_at(lines, index) is some(problem) {
      fail InvalidList { line_number: index + 1, problem }
    }
  }

  lines
}

pub fn trimmed_lines(list: Str) -> List<Str> { list.lines().map(line => trimmed(line)) }

// Any line may have a byte-order mark, since lists that are joined end to end each bring their own.
pub fn trimmed(line: Str) -> Str {
  unicode.trim_where(line, character => character.is_space() or character == '\u{feff}')
}

pub spec fn texts(lines: [Line]) -> [Str] { lines.map(line => line.text) }

spec fn is_sentence(line: Str) -> Bool { line != "" and not line.starts_with("?") }

pub spec fn is_well_formed(lines: [Str]) -> Bool {
  every index in 0..lines.size { is_in_place(lines, index) }
}

spec fn is_in_place(lines: [Str], index: Int) -> Bool {
  line = lines.get(index) else return false
  start = visible_start(line)
  if line.has('\r') or line.contains("\u{feff}") { return false }
  if line.chars.any(is_other_break) or starts_with_other_question_mark(start) { return false }
  if start.starts_with("! ") and visible_start(start[2..]) != "" and not line.starts_with("! ") {
    return false
  }

  if is_lookalike_mark(start) or is_quoted_prompt_or_mark(start) { return false }
  if line.starts_with("?") {
    return line != "?" and index + 1 < lines.size and is_sentence(lines[index + 1])
  }

  line == "" or (index > 0 and lines[index - 1] != "" and is_sentence(start))
}

fn problem_at(lines: [Line], index: Size) -> Problem? {
  claim (result is none) == is_in_place(texts(lines), index)

  line = lines[index]
  if hidden_break(line.text) is some(problem) { return problem }

  // A blank line ends an exercise. Otherwise a prompt whose question mark was forgotten would
  // become an accepted answer of the exercise above it.
  is_in_exercise = index > 0 and lines[index - 1].kind is not :blank
  has_sentence_below = lines.get(index + 1)?.kind is some(:answer | :mark)
  match line.kind {
    :blank => none
    :prompt if line.text == "?" => :empty_prompt
    :prompt => if has_sentence_below { none } else { :no_answers }
    :mark => if is_in_exercise { none } else { :stray_mark }
    :answer if is_in_exercise => disguise(line.text)

    // These two say better than :no_prompt does why a line that opens an exercise isn't its prompt.
    :answer => match disguise(line.text) {
      some(:other_question_mark) => :other_question_mark
      some(:quoted) => :quoted
      else => :no_prompt
    }
  }
}

// A sign that this is really two lines. If there are several, the first kind here is reported.
fn hidden_break(text: Str) -> Problem? {
  if text.has('\r') { return :carriage_return }
  if text.chars.any(is_other_break) { return :other_break }
  if text.contains("\u{feff}") { :byte_order_mark } else { none }
}

// Besides CR and LF, these are the characters at which an editor may start a new line.
fn is_other_break(character: Char) -> Bool {
  character is '\u{b}' | '\u{c}' | '\u{1c}'..='\u{1e}' | '\u{85}' | '\u{2028}' | '\u{2029}'
}

// How a line that would be read as an answer looks like something else to the teacher. The signs
// that it may start with rule each other out, so a line has one disguise at most.
fn disguise(answer: Str) -> Problem? {
  start = visible_start(answer)
  match kind_of(start) {
    :blank | :prompt => :disguised
    :mark if visible_start(start.trim_prefix("! ")) == "" => none  // It looks like a lone `!`.
    :mark => :disguised_mark
    :answer if starts_with_other_question_mark(start) => :other_question_mark
    :answer if is_lookalike_mark(start) => :lookalike_mark
    :answer if is_quoted_prompt_or_mark(start) => :quoted
    :answer => none
  }
}

// The text from its first character that can be seen. An editor for Hebrew or Arabic may start each
// line with a direction mark.
fn visible_start(text: Str) -> Str {
  claim if text == "" or text.starts_with("?") or text.starts_with("! ") { result == text }

  unicode.split_prefix_where(text, is_blank).1
}

// A keyboard for Japanese or Arabic types its own question mark, where the teacher meant a prompt.
fn starts_with_other_question_mark(start: Str) -> Bool {
  claim if start == "" or start.starts_with("?") or start.starts_with("! ") { not result }

  start.chars.first() is some(first) and other_question_marks.chars.has(first)
}

// As an answer, such a line would make the quiz accept what the teacher meant to turn down.
fn is_lookalike_mark(start: Str) -> Bool {
  if start.strip_prefix("!")?.chars.first() is some(next) { return next != ' ' and is_blank(next) }

  start.strip_prefix("！")?.chars.first() is some(next) and next.is_space()
}

// A spreadsheet puts quotation marks around each line that has a comma.
fn is_quoted_prompt_or_mark(start: Str) -> Bool {
  quoted = start.strip_prefix("\"") else return false
  (_, cell) = unicode.split_prefix_where(quoted, is_invisible)
  cell.starts_with("?") or (cell.strip_prefix("!")?.chars.first() is some(next) and next.is_space())
}
