// Reads the teacher's list. Each exercise is a prompt after a question mark, and then its accepted
// sentences, one on each line. Among them, a mark such as `! I has a car.` names a sentence that's
// wrong. Brackets mean nothing here.
import unicode
import ./full_stop { FinalStop }
import ./list_lines { Line, is_well_formed, texts, trimmed, trimmed_lines }
import ./list_problem { InvalidList }
import ./listed { Listed }
import ./mark_check { check_marks, is_consistent }
import ./old_quiz { Exercise }

pub fn parse(list: Str, final_stop: FinalStop = :required) -> List<Listed> {
  // Each answer and each mark goes to the nearest prompt above it, and to no other.
  claim if succeeds { is_grouping(result, trimmed_lines(list)) }
  claim if succeeds {
    result.map(listed => listed.line_number) == prompt_line_numbers(trimmed_lines(list))
  }

  claim if succeeds {
    every listed in result { listed.final_stop == final_stop and is_consistent(listed) }
  }

  // A list is refused only if a line is out of place, or an exercise's marks make no sense.
  claim succeeds
    == (is_well_formed(trimmed_lines(list)) and any group_lines(_, _) returned grouped {
      is_grouping(grouped, trimmed_lines(list))
        and every listed in grouped { listed.final_stop == final_stop and is_consistent(listed) }
    })

  lines = list_lines.read(list)
  exercises = group_lines(lines, final_stop)
  for listed in exercises { check_marks(listed, body_of(listed, lines)) }
  exercises
}

// The lines of an exercise's answers and marks, which follow its prompt with no gap.
fn body_of(listed: Listed, lines: [Line]) -> [Line] {
  lines[listed.line_number..][..listed.exercise.answers.size + listed.wrong.size]
}

// Whether `sentence`, pasted as a line of an exercise, is read as just that answer.
pub fn reads_as_answer(sentence: Str) -> Bool {
  exercises = parse("? prompt\n{sentence}\n") catch _ { return false }
  exercises is [listed] and listed.exercise.answers is [answer] and answer == sentence
}

spec fn prompt_line_numbers(lines: [Str]) -> [Int] {
  last = lines.last() else return []
  prompt_line_numbers(lines[..lines.size - 1])
    + if last.starts_with("?") { [lines.size] } else { [] }
}

spec type Entry = prompt([u8]) | sentence([u8])

// Answers and marks may be mixed, so each kind is compared with the prompts alone.
spec fn is_grouping(exercises: [Listed], lines: [Str]) -> Bool {
  entries_of(exercises, false) == entries_in(lines, false)
    and entries_of(exercises, true) == entries_in(lines, true)
}

// What the teacher wrote, from top to bottom: the prompts, and either the marks or the answers.
spec fn entries_in(lines: [Str], are_marks: Bool) -> [Entry] {
  lines.flat_map(line => line_entries(line, are_marks))
}

spec fn line_entries(line: Str, are_marks: Bool) -> [Entry] {
  if line == "" { return [] }
  if line.starts_with("?") { return [:prompt(unicode.trim(line[1..]).bytes)] }
  if line.starts_with("! ") != are_marks { return [] }
  if are_marks { [:sentence(trimmed(line[2..]).bytes)] } else { [:sentence(line.bytes)] }
}

// Each prompt, followed by its own sentences. Moving a sentence to another prompt changes this.
spec fn entries_of(exercises: [Listed], are_marks: Bool) -> [Entry] {
  exercises.flat_map(listed => exercise_entries(listed, are_marks))
}

spec fn exercise_entries(listed: Listed, are_marks: Bool) -> [Entry] {
  sentences = if are_marks { listed.wrong } else { listed.exercise.answers }
  [Entry.prompt(listed.exercise.prompt.bytes)]
    + sentences.map(sentence => Entry.sentence(sentence.bytes))
}

fn group_lines(lines: [Line], final_stop: FinalStop) -> List<Listed> {
  claim is_grouping(result, texts(lines))
  claim result.map(listed => listed.line_number) == prompt_line_numbers(texts(lines))
  claim every listed in result { listed.final_stop == final_stop }

  var exercises = List<Listed>()
  for index, line in lines {
    invariant entries_of(exercises, false) == entries_in(texts(lines)[..index], false)
    invariant entries_of(exercises, true) == entries_in(texts(lines)[..index], true)
    invariant exercises.map(listed => listed.line_number)
      == prompt_line_numbers(texts(lines)[..index])

    match line.kind {
      :blank => {}
      :prompt => {
        exercise = Exercise { prompt: line.content(), answers: [] }
        exercises.push(Listed { line_number: index + 1, exercise, final_stop })
      }
      :mark => add_sentence(edit exercises, line.content(), is_wrong: true)
      :answer => add_sentence(edit exercises, line.content(), is_wrong: false)
    }
  }

  exercises
}

fn add_sentence(edit exercises: List<Listed>, sentence: Str, is_wrong: Bool) {
  require not exercises.is_empty()
  claim exercises.size == old exercises.size
  claim exercises.map(listed => listed.line_number)
    == (old exercises).map(listed => listed.line_number)
  claim entries_of(exercises, is_wrong)
    == entries_of(old exercises, is_wrong) + [Entry.sentence(sentence.bytes)]
  claim entries_of(exercises, not is_wrong) == entries_of(old exercises, not is_wrong)

  last = exercises.size - 1
  if is_wrong {
    exercises[last].wrong.push(sentence)
  } else {
    exercises[last].exercise.answers.push(sentence)
  }
}
