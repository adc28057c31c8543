// A second reader of the quiz format, which tests compare with the Python one. It follows the
// format's description and shares no code with that reader or with the writer, so keep it apart.
import ./old_quiz { Exercise }

type Token = literal(Char) | open | bar | close

// Each exercise with its sentences sorted, or none if the text isn't a quiz.
pub fn read(quiz: Str) -> List<Exercise>? {
  var exercises = List<Exercise>()
  for ended_line in quiz.split_inclusive('\n') {
    line = ended_line.strip_suffix("\r\n") else ended_line.trim_suffix("\n")
    if line.strip_prefix("?") is some(prompt) {
      exercises.push(Exercise { prompt: prompt.trim_prefix(" "), answers: [] })
    } else if line != "" {
      if exercises.is_empty() { return none }
      exercises[exercises.size - 1].answers.append(try sentences(try tokens(line)))
    }
  }

  exercises.map(exercise => normalized(exercise))
}

// The order of an exercise's answers doesn't matter, and nor do repeats.
pub fn normalized(exercise: Exercise) -> Exercise {
  Exercise { prompt: exercise.prompt, answers: Set.of(exercise.answers).keys().sorted() }
}

fn tokens(line: Str) -> List<Token>? {
  var found = List<Token>(), is_escaped = false
  for character in line.chars {
    match character {
      _ if is_escaped => found.push(:literal(character))
      '\\' => {}
      '[' => found.push(:open)
      '|' => found.push(:bar)
      ']' => found.push(:close)
      else => found.push(:literal(character))
    }

    is_escaped = character == '\\' and not is_escaped
  }

  if is_escaped { none } else { found }
}

// Puts each choice of the first brackets in front of all that the rest of the line accepts.
fn sentences(line: [Token]) -> List<Text>? {
  open = line.find(:open) else return [try plain_text(line)]
  close = open + (try line[open..].find(:close))
  head = try plain_text(line[..open])
  tails = try sentences(line[close + 1..])

  var found = Set<Text>()
  for choice in line[open + 1..close].split_where(token => token is :bar) {
    middle = try plain_text(choice)
    for tail in tails { found.put("{head}{middle}{tail}") }
  }

  found.into_list()
}

fn plain_text(part: [Token]) -> Text? {
  var text = ""
  for token in part {
    :literal(character) = token else return none
    text.push_char(character)
  }

  text
}

expect read("? p\r\n[b|a] \\[[|c]\n")
  == [Exercise { prompt: "p", answers: ["a [", "a [c", "b [", "b [c"] }]

expect read(each("a", "? p\n[a", "? p\na]", "? p\na|b", "? p\n[[a]]", "? p\na\\")) is none
