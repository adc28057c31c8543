import ./answer_list
import ./full_stop { FinalStop }
import ./old_quiz { OldQuiz }
import ./samples { Ending, expansions }

fn exercise_of(lines: Str, final_stop: FinalStop = :required) -> Listed {
  answer_list.parse("? p\n{lines}", final_stop)[0]
}

fn room(max_lines: Limit, max_width: Limit) -> Limits { Limits { max_lines, max_width } }

test "an exercise that fits gets no advice" {
  expect find(exercise_of("Hello\nHi"), room(1, 10)) is none
}

test "each limit is the least that's enough, with the other unchanged" {
  some(advice) = find(exercise_of("one\ntwo\nthree\nfour\nfive"), room(2, 5)) else panic("fits")
  expect (advice.max_lines, advice.max_width) == (5, "[one|two|four]".size)
}

test "more lines can't help an answer that is too long, however many are allowed" {
  some(advice) =
    find(exercise_of("Yes [sic]"), room(each(1, Int.max_value()), 10)) else panic("fits")
  expect (advice.max_lines, advice.max_width) == (none, 11)
}

type BlindReader {}

BlindReader is OldQuiz {
  fn read(self, _quiz: Str) -> List<Exercise> { [] }
  forward write
}

test "a remedy that the old reader doesn't confirm isn't given" with OldQuiz = BlindReader {} {
  some(advice) = find(exercise_of("Hello\nHi"), room(1, 9)) else panic("fits")
  expect (advice.max_lines, advice.max_width) == (none, none)
}

// All that `line` accepts, but for the sentences at these positions.
fn exercise_without(line: Str, dropped: [Int]) -> Listed {
  var answers = expansions([line])
  for position in reverse dropped { answers.remove(position) }
  exercise_of(answers.join("\n"))
}

test "ten sentences may be suggested, and no more" {
  line = "[a|b|c|d|e|f|g|h|i|j|k|l] and then [yes|no]"
  ten = exercise_without(line, List.filled_by(10, row => 2 * row))
  expect fewest_additions(ten, room(1, line.size))
    == "abcdefghij".chars.map(letter => "{letter} and then yes")

  eleven = exercise_without(line, List.filled_by(11, row => 2 * row))
  expect fewest_additions(eleven, room(1, line.size)) is none
}

test "if one addition is marked wrong, another is found" {
  answers = "I can see a dog.\nI can see a cat.\nWe can see a dog.\n"
    + "He will hear a fox.\nHe will hear a hen.\nIt will hear a fox."
  (wrong, other) =
    each(("We can see a cat.", "It will hear a hen."), ("It will hear a hen.", "We can see a cat."))

  expect fewest_additions(exercise_of("{answers}\n! {wrong}"), room(3, 30)) == ["{other}"]
}

test "a sentence that isn't needed is dropped" {
  listed = exercise_without("[I|We] can see a [dog|cat].", [3])
  additions: List<Text> = ["I can see a cat.", "We can see a cat.", "We can see a dog."]
  expect without_needless(additions, listed, room(1, 27)) == ["We can see a cat."]
}

test "a combination that would read as a mark isn't suggested" {
  answers = "Oh! we see\nOh!, we see\n!, we see"
  limits = room(1, "[Oh|]![,|] we see".size)
  expect fewest_additions(exercise_of(answers), limits) is none
  expect fewest_additions(exercise_of(answers.replace("!", "*")), limits) == ["* we see"]
}

test "a combination that would be refused for looking like a mark isn't suggested" {
  answers = "Oh!\u{a0}we see\nOh!,\u{a0}we see\n!,\u{a0}we see"
  limits = room(1, "[Oh|]![,|] we see".size)
  expect fewest_additions(exercise_of(answers), limits) is none
  expect fewest_additions(exercise_of(answers.replace("!", "*")), limits) == ["*\u{a0}we see"]
}

test "combinations are found even if no answer is one change away from the others" {
  line = "[I|We] would like to see a [dog|big cat]."
  expect fewest_additions(exercise_without(line, [1, 2]), room(1, line.size))
    == ["I would like to see a big cat.", "We would like to see a dog."]
}

test "combinations are found even if no sentence at all is one change away from every choice" {
  line = "[They|All of us] really [notice|have seen] a big dog[| in the garden| right now]."
  expect fewest_additions(exercise_without(line, [0, 1, 11]), room(1, line.size)) == [
    "All of us really have seen a big dog right now.",
    "They really notice a big dog in the garden.",
    "They really notice a big dog.",
  ]
}

test "a sentence with an optional stop is suggested once, and counts once toward the ten" {
  set_time_limit(120s)
  line = "[a|b|c|d|e|f|g|h|i|j|k|l] and then [yes|no]."
  limits = room(1, line.size + "[|]".size)
  ten = exercise_without(line, List.filled_by(10, row => 2 * row))
  expect fewest_additions(Listed { ..ten, final_stop: :optional }, limits)
    == "abcdefghij".chars.map(letter => "{letter} and then yes.")

  eleven = exercise_without(line, List.filled_by(11, row => 2 * row))
  expect fewest_additions(Listed { ..eleven, final_stop: :optional }, limits) is none
}

fn tired(ending: Str) -> Text {
  "Estoy cansado{ending}\nEstoy cansada{ending}\nYo estoy cansado{ending}\n"
}

test "a suggestion ends as the answers do, even if both forms were typed" {
  ending = each(".", "。", " .", "!", "...", "")
  expect fewest_additions(exercise_of(tired(ending), :optional), room(1, 40))
    == ["Yo estoy cansada{ending}"]
  expect fewest_additions(exercise_of(tired("") + tired("."), :optional), room(1, 40))
    == ["Yo estoy cansada."]
}

test "a sentence that was typed only without its stop may be suggested with it" {
  expect fewest_additions(exercise_of(tired(".") + "Yo estoy cansada", :optional), room(1, 40))
    == ["Yo estoy cansada."]
}

test "beside an answer that has a stop, answers without one get no suggestion without one" {
  // At this width, their line has no room for a stop.
  listed = exercise_of(tired("") + "Tengo mucho sueño ahora mismo.", :optional)
  expect fewest_additions(listed, room(2, 36)) is none
}

test "a line whose answers all lack a stop gains one, if its suggestions need an ending" {
  stop = each(".", " .", "。")
  listed = exercise_of(tired("") + "Tengo mucho sueño ahora mismo{stop}", :optional)
  expect fewest_additions(listed, room(2, 40))
    == ["Estoy cansada", "Estoy cansado", "Yo estoy cansada", "Yo estoy cansado"].map(
      bare => "{bare}{stop}"
    )
}

test "a mark turns a suggestion down, with or without its stop" {
  listed = exercise_of("{tired(".")}! Yo estoy cansada{each(".", "")}", :optional)
  expect fewest_additions(listed, each(room(1, 40), room(2, 34))) is none
}

test "a mark turns a suggestion down, whatever the accents and direction marks of either" {
  (accent, other_accent) = each(("\u{e1}", "a\u{301}"), ("a\u{301}", "\u{e1}"))
  (ending, other_ending, final_stop): (Str, Str, FinalStop) = each(
    (".", ". \u{200f}", :required),
    (".\u{200f}", ".", :required),
    (".", ".\u{200f}", :optional),
    (".", "\u{200f}", :optional),
    (" \u{200f}.", "", :optional),
    (".\u{200f}", "", :optional),
    ("", ".\u{200f}", :optional),
  )

  answers = tired(" ac{accent}{ending}")
  missing = "Yo estoy cansada ac{accent}{ending}"
  limits = room(1, 48)
  expect fewest_additions(exercise_of(answers, final_stop), limits) == [missing]

  marked = "{answers}! \u{202b}Yo estoy cansada ac{other_accent}{other_ending}"
  expect not (fewest_additions(exercise_of(marked, final_stop), limits) else []).has(missing)
}

// Without spaces of their own, these run together into new words, marks and prompts.
table Fragment | text: Str {
  word         | "dog"
  phrase       | "we can see"
  space        | " "
  bang         | "!"
  question     | "?"
  special      | `[|\`
  japanese     | "犬だ"
}

type Choice = List<Fragment> where it.size <= 2
data Pair { first: Choice, second: Choice }

fn Pair.texts(self) -> List<Text> {
  [@first, @second].map(choice => choice.map(fragment => fragment.text).join(""))
}

// This follows the advice as a teacher would, from the printed block to the text of a list.
test "each printed remedy works, whatever the sentences are made of" (
  head: Pair,
  tail: Pair,
  is_marked: Bool,
  final_stop: FinalStop,
  has_stops: Bool,
) {
  set_time_limit(120s)
  stop = if has_stops { "." } else { "" }
  sentences =
    head.texts().flat_map(start => tail.texts().map(end => "{start} a long way {end}{stop}"))
  list = "? p\n{sentences[..3].join("\n")}\n" + if is_marked { "! {sentences[3]}\n" } else { "" }
  [listed] = answer_list.parse(list, final_stop) catch _ { return } else return
  width =
    listed.exercise.answers.map(answer => notation.width(answer)).max() else panic("no answers")
  limits = room(1, width + 12)
  advice = find(listed, limits) else return

  lines = write(listed, advice).lines()
  more_lines = lines[1].trim_prefix("fits with --max-lines ").to_int() else panic("no lines")
  more_width = lines[2].trim_prefix("fits with --max-width ").to_int() else panic("no width")
  expect is_written(listed.accepted(), room(more_lines, limits.max_width))
  expect is_written(listed.accepted(), room(1, more_width))
  if lines[3..] == ["found nothing to add"] { return }

  [extended] =
    answer_list.parse(list + lines[4..].join("\n"), final_stop) else panic("it added a prompt")
  expect extended.wrong == listed.wrong and is_written(extended.accepted(), limits)
}

fn signs_after_last_letter(sentence: Str) -> Text {
  last = sentence.bytes.find_last_where(byte => byte.is_letter()) else panic("it has a word")
  sentence[last + 1..].replace(" ", "").replace("\u{a0}", "")
}

type Slack = Int where 0 <= it <= 8

test "with an optional stop, a suggestion has the whole ending of an answer" (
  endings: [Ending; 3],
  slack: Slack,
) {
  set_time_limit(120s)
  phrases = ["I see the big old dog", "I see the big old hound", "We see the big old dog"]
  answers = List.filled_by(3, index => "{phrases[index]}{endings[index].text}")
  if answers.all(answer => full_stop.without_stop(answer) is none) { return }

  listed = exercise_of(answers.join("\n"), :optional)
  limits = room(1, "[I|We] see the big old [dog|hound][.|]".size + slack)
  for suggestion in fewest_additions(listed, limits) else [] {
    signs = signs_after_last_letter(suggestion)
    expect signs != "" and answers.any(answer => signs_after_last_letter(answer) == signs)
  }
}
