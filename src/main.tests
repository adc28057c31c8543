// What main does when its output or the old reader fails. The other tests of the command are in
// command/.
import server/scenarios { start_command }
import ./command/helpers { with_tool }
import ./old_quiz { OldQuiz }

test "lost output is an error" with scenarios {
  with_tool(() => {
    process = start_command(each("list", "list --advise --max-width 9"))
    process.close_output()
    expect process.wait_for_exit(1m) == 3
  })
}

type FakeStderr { written: List<u8> = [] }

FakeStderr is Stderr {
  fn write(edit self, bytes: [u8]) -> Stderr.write {
    @written.extend(bytes)
    :done
  }
}

test "an exercise that the old reader expands differently isn't written"
    with Stderr = FakeStderr {} {
  listed = Listed { line_number: 1, exercise: Exercise { prompt: "Ja", answers: ["Yes"] } }
  OldQuiz.read.answer_next([Exercise { prompt: "Ja", answers: ["No"] }])
  expect write_or_report([listed], Limits { max_lines: 4, max_width: 80 }) == Outcome {}
  expect Stderr.written.contains("missing: Yes\n  extra: No\n? Ja\nYes")
}

test "a lost report is remembered, and holds nothing else back" with Stderr = FakeStderr {} {
  exercises = answer_list.parse("? a\nlost\n? b\nx\n? c\nkept")
  Stderr.write.answer_next(:failed(:full))
  expect write_or_report(exercises, Limits { max_lines: 1, max_width: 1 })
    == Outcome { texts: ["? b\nx\n"], is_report_lost: true }
  expect Stderr.written.ends_with("? c\nkept\n\n")
}
