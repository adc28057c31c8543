// Refuses an exercise whose marks make no sense.
import ./list_lines { Line }
import ./list_problem { InvalidList }
import ./listed { Listed }
import ./marks

// It has answers, and nothing that they count as is marked wrong.
pub spec fn is_consistent(listed: Listed) -> Bool {
  not listed.exercise.answers.is_empty()
    and every answer in listed.accepted().answers { not marks.is_marked(answer, listed.wrong) }
}

// `body` is the exercise's own lines, below its prompt.
pub fn check_marks(listed: Listed, body: [Line]) {
  claim succeeds == is_consistent(listed)

  if listed.exercise.answers.is_empty() {
    fail InvalidList { line_number: listed.line_number, problem: :only_marks }
  }

  if listed.wrong.is_empty() { return }
  wrong = marks.keys(listed.wrong)
  if listed.accepted().answers.any(answer => wrong.has(marks.key(answer))) {
    fail first_contradiction(listed, body)
  }
}

// Names the first line that marks an answer above it, or the reverse.
fn first_contradiction(listed: Listed, body: [Line]) -> InvalidList {
  var first_kinds = Map<Text, list_lines.Kind>()
  for index, line in body {
    sentences: List<Text> = if line.kind is :mark {
      [line.content()]
    } else {
      listed.final_stop.accepted([line.content()])
    }

    for sentence in sentences {
      key = marks.key(sentence)
      if first_kinds.get_or_insert(key, line.kind) == line.kind { continue }
      is_typed = marks.keys(listed.exercise.answers).has(key)
      return InvalidList {
        line_number: listed.line_number + 1 + index,
        problem: if is_typed { :listed_and_wrong } else { :optional_and_wrong },
      }
    }
  }

  panic("the exercise has a contradiction")
}
