// These tests run the real main, and the real Python, on a simulated machine.
import server/scenarios { CommandResult, run_command, start_command, write_file }
import ./old_quiz { OldQuiz }
import ./samples { Ending }
import ./second_reader

const greetings = "? Hallo\nHello\nHi\n\n? Ja\nYes [sic]\n"

fn with_tool(scene: fn()) {
  scenarios.run(main, autostart: false, files: [("list", greetings)], scene)
}

fn summary(counts: Str) -> Text {
  "fold-answers: wrote {counts}, each matched with the list by the old reader\n"
}

fn summary_after_reports(counts: Str) -> Text {
  summary(counts).trim_end() + "; use --advise to see how to make the rest fit\n"
}

fn refusal(message: Str) -> CommandResult {
  CommandResult { exit_code: 2, stderr: "fold-answers: {message}\n" }
}

test "a list in a file or on standard input becomes a quiz" with scenarios {
  with_tool(() => {
    expected = CommandResult {
      stdout: "? Hallo\nHello\nHi\n\n? Ja\nYes \\[sic\\]\n",
      stderr: summary("2 of 2 exercises"),
    }

    expect run_command("list") == expected
    expect run_command("", input: greetings) == expected
    expect run_command("", input: "") == CommandResult { stderr: summary("0 of 0 exercises") }
  })
}

test "two lists that each begin with a byte-order mark give two exercises" with scenarios {
  with_tool(() => {
    expect run_command("", input: "\u{feff}? Ja\nYes\n\u{feff}? Nein\nNo\n")
      == CommandResult { stdout: "? Ja\nYes\n\n? Nein\nNo\n", stderr: summary("2 of 2 exercises") }
  })
}

test "an exercise that doesn't fit is given back whole, and the rest are written" with scenarios {
  with_tool(() => {
    list = "? Hallo\nHello\nHi\n\n? Ja\nYes\n"
    expect run_command("--max-lines 1 --max-width 9", input: list) == CommandResult {
      exit_code: 1,
      stdout: "? Ja\nYes\n",
      stderr: "fold-answers: not written: found no way to fit the answers in 1 line of 9 "
        + "characters\n? Hallo\nHello\nHi\n\n"
        + summary_after_reports("1 of 2 exercises"),
    }
  })
}

test "brackets keep a word whole, and still stand beside the signs between words" with scenarios {
  with_tool(() => {
    (answers, line) = each(
      ("I don´t go.\nI won´t go.", "I [don´t|won´t] go."),
      (
        "Die Lehrer*innen kommen.\nDie Schüler*innen kommen.",
        "Die [Lehrer*innen|Schüler*innen] kommen.",
      ),
      ("Se on EU:n lippu.\nSe on USA:n lippu.", "Se on [EU:n|USA:n] lippu."),
      ("I don'\u{200f}t stay.\nI won'\u{200f}t stay.", "I [don'\u{200f}t|won'\u{200f}t] stay."),
      ("He said \"yes\" to me.\nHe said \"no\" to me.", "He said \"[yes|no]\" to me."),
      ("Er sagt: ja, gern.\nEr meint: ja, gern.", "Er [sagt|meint]: ja, gern."),
      ("\"Nein, danke.\"", "\"Nein, danke.\""),
    )

    expect run_command("", input: "? p\n{answers}\n").stdout == "? p\n{line}\n"
  })
}

test "an exercise that only fits with a cut word is reported" with scenarios {
  with_tool(() => {
    run = run_command("--max-lines 1 --max-width 18", input: "? p\nI don´t go.\nI won´t go.\n")
    expect (run.exit_code, run.stdout) == (1, "")
  })
}

test "an answer that is too long once it's escaped is named" with scenarios {
  with_tool(() => {
    expect run_command("list --max-width 11").exit_code == 0
    expect run_command("list --max-width 10") == CommandResult {
      exit_code: 1,
      stdout: "? Hallo\nHello\nHi\n",
      stderr: "fold-answers: not written: this answer alone takes more than 10 characters: "
        + "Yes [sic]\n? Ja\nYes [sic]\n\n"
        + summary_after_reports("1 of 2 exercises"),
    }
  })
}

test "the limits are 4 lines of 80 characters, and each option changes its own" with scenarios {
  with_tool(() => {
    four = "? p\n" + ["a", "b", "c", "d"].map(letter => "{letter.repeat(80)}\n").join("")
    five = four + "e\n"
    wide = "? p\n{"é".repeat(81)}\n"
    expect run_command("", input: four).stdout == four
    expect run_command("--max-lines 3", input: four).exit_code == 1
    expect run_command("--max-width 79", input: four).exit_code == 1
    expect run_command("", input: five).exit_code == 1
    expect run_command("--max-lines 5", input: five).stdout == five
    expect run_command("", input: wide).exit_code == 1
    expect run_command("--max-width 81", input: wide).stdout == wide
  })
}

test "a report has the teacher's own characters" with scenarios {
  with_tool(() => {
    text = each("כן\u{200f}", "\u{202b}نعم\u{202c}", "a\u{9b}b", "a\u{1b}b", "a\u{0}b", `\xe2`)
    exercise = "? {text}\n{text}\nx\n"
    expect run_command("--max-width 1", input: exercise) == CommandResult {
      exit_code: 1,
      stderr: "fold-answers: not written: this answer alone takes more than 1 character: {text}\n"
        + "{exercise}\n"
        + summary_after_reports("0 of 1 exercise"),
    }
  })
}

const cars = "? Mám auto.\nI have a car.\n! I have a automobile.\nI have the car.\n"
  + "I have the automobile.\n"

test "a sentence that is marked wrong stays out of the quiz" with scenarios {
  with_tool(() => {
    list = "{cars}\n? Good day.\n! Good day.\n!Gâi tsēs\n"
    expect run_command("--max-lines 1 --max-width 38", input: list) == CommandResult {
      stdout: "? Mám auto.\nI have [a car|the car|the automobile].\n\n? Good day.\n!Gâi tsēs\n",
      stderr: summary("2 of 2 exercises"),
    }

    expect run_command(
      "",
      input: "? Mám auto.\n!   I have a car.\nI have the car.\nI have a car.\n",
    ) == refusal("line 4: this sentence is both listed as an answer and marked wrong")
  })
}

test "a report has the marks below the answers, in their order" with scenarios {
  with_tool(() => {
    expect run_command("--max-lines 1 --max-width 32", input: "{cars}! A car.\n\n? Ja.\nYes.\n")
      == CommandResult {
        exit_code: 1,
        stdout: "? Ja.\nYes.\n",
        stderr: "fold-answers: not written: found no way to fit the answers in 1 line of 32 "
          + "characters\n? Mám auto.\nI have a car.\nI have the car.\nI have the automobile.\n"
          + "! I have a automobile.\n! A car.\n\n"
          + summary_after_reports("1 of 2 exercises"),
      }
  })
}

const tired = "? I am tired.\nEstoy cansado.\nEstoy cansada.\nYo estoy cansado.\n"

test "a line that only looks like a mark is refused" with scenarios {
  with_tool(() => {
    problem = "this looks like a ! line, but doesn't start with the plain ! and a plain space"
    options = each("", "--advise")
    expect run_command(options, input: "{tired}!\u{a0}Yo estoy cansada.\n")
      == refusal("line 5: {problem}")
    expect run_command(
      options,
      input: "? I like cats.\n猫が好きです。\n！\u{3000}猫を好きだです。\n",
    ) == refusal("line 3: {problem}")
  })
}

test "a prompt or a mark that a spreadsheet has quoted is refused" with scenarios {
  with_tool(() => {
    problem = "this looks like a prompt or a ! line, but is in quotation marks"
    expect run_command("", input: "? Thank you.\nDanke.\n\"? No, thanks.\"\nLieber nicht.\n")
      == refusal("line 3: {problem}")
    expect run_command("", input: "? Nein, danke.\nNo thanks.\nNo thank you.\n\"! No, thank.\"\n")
      == refusal("line 4: {problem}")
  })
}

test "there's no advice if everything fits, or if the list is refused" with scenarios {
  with_tool(() => {
    expect run_command("--advise", input: "{tired}\n{cars}")
      == CommandResult { stderr: "fold-answers: 2 of 2 exercises fit\n" }
    expect run_command("--advise", input: "? Ja.\nYes.\n\n? Nein.\n! Yes.\n")
      == refusal("line 4: the exercise has no answers, only sentences that are marked wrong")
  })
}

test "advice has a block for each exercise that would be reported" with scenarios {
  with_tool(() => {
    list = "{greetings}\n? Nein\nNo\n"
    expect run_command("--advise --max-lines 1 --max-width 9", input: list) == CommandResult {
      exit_code: 1,
      stdout: """
        line 1: Hallo
        fits with --max-lines 2
        fits with --max-width 10
        found nothing to add

        line 5: Ja
        fits with --max-width 11
        found nothing to add

        """,
      stderr: "fold-answers: 1 of 3 exercises fit\n",
    }
  })
}

fn advice_for(list: Str, max_width: Int) -> Text {
  run = run_command("--advise --max-lines 1 --max-width {max_width}", input: list)
  expect run.exit_code == 1
  run.stdout
}

test "advice names the combinations that were forgotten" with scenarios {
  with_tool(() => {
    expect advice_for(tired, max_width: 40) == """
      line 1: I am tired.
      fits with --max-lines 2
      fits with --max-width 47
      fits if you add:
      Yo estoy cansada.

      """

    list = """
      {tired}
      ? Je ne sais pas où il habite.
      I don't know where he lives.
      I don't know where he is living.
      I do not know where he lives.
      I do not know where he resides.

      ? Gute Besserung!
      I do hope that you will be feeling a great deal better very soon.
      """

    expect advice_for(list, max_width: 60) == """
      line 6: Je ne sais pas où il habite.
      fits with --max-lines 2
      fits with --max-width 116
      fits if you add:
      I do not know where he is living.
      I don't know where he resides.

      line 12: Gute Besserung!
      fits with --max-width 65
      found nothing to add

      """
  })
}

test "a mark turns a suggestion down, for its own exercise alone" with scenarios {
  with_tool(() => {
    list = "{cars}\n{cars.replace("! I have a automobile.\n", "")}"
    expect advice_for(list, max_width: 32) == """
      line 1: Mám auto.
      fits with --max-lines 2
      fits with --max-width 38
      found nothing to add

      line 7: Mám auto.
      fits with --max-lines 2
      fits with --max-width 38
      fits if you add:
      I have a automobile.

      """
  })
}

test "a mark refuses an answer whose accent is encoded another way" with scenarios {
  with_tool(() => {
    expect run_command("", input: "? It is fine.\nEst\u{e1} bien.\n! Esta\u{301} bien.\n")
      == refusal("line 3: this sentence is both listed as an answer and marked wrong")
  })
}

test "a mark that ends in a direction mark turns a suggestion down" with scenarios {
  with_tool(() => {
    expect advice_for("{tired}! Yo estoy cansada.\u{200f}\n", max_width: 40) == """
      line 1: I am tired.
      fits with --max-lines 2
      fits with --max-width 47
      found nothing to add

      """
  })
}

fn quiz_with_optional_stop(list: Str) -> Text {
  run = run_command("--optional-stop", input: list)
  expect run.exit_code == 0
  run.stdout
}

test "with --optional-stop, an answer is also accepted without its stop" with scenarios {
  with_tool(() => {
    write_file("list.txt", "? Ich sehe den Hund.\nI see the dog.\nI see the hound.\n")
    expect run_command("--optional-stop list.txt") == CommandResult {
      stdout: "? Ich sehe den Hund.\nI see the [dog|hound][.|]\n",
      stderr: summary("1 of 1 exercise"),
    }

    expect quiz_with_optional_stop("? I like cats.\n猫が好きです。\n\n? Very well.\nTrès bien .\n")
      == "? I like cats.\n猫が好きです[。|]\n\n? Very well.\nTrès bien[ .|]\n"
    expect quiz_with_optional_stop("? Um 17 Uhr.\nat 5 p.m.\n") == "? Um 17 Uhr.\nat 5 p.m[.|]\n"
  })
}

test "--optional-stop leaves other endings alone, and adds no stop" with scenarios {
  with_tool(() => {
    list =
      "? Are you coming?\n¿Vienes?\n\n? Hello!\n¡Hola!\n\n? Well...\nBueno...\n\n? A full stop\n.\n"
    expect quiz_with_optional_stop(list) == list
    expect quiz_with_optional_stop(
      "? Dr. Lee ist hier.\nDr. Lee is here.\nDr. Lee is here\n\n? Danke.\nThank you\n"
    ) == "? Dr. Lee ist hier.\nDr. Lee is here[.|]\n\n? Danke.\nThank you\n"
  })
}

test "--optional-stop changes nothing if both forms are listed, in any order" with scenarios {
  with_tool(() => {
    list = "? p\nI see a dog.\nI see a cat\nHello.\nI see a cat.\nHello\nI see a dog\n"
    limits = each("", "--max-width 12", "--max-width 12 --max-lines 6", "--max-width 12 --advise")
    expect run_command("--optional-stop {limits}", input: list) == run_command(limits, input: list)
  })
}

test "with --optional-stop, a report has just the lines that were typed" with scenarios {
  with_tool(() => {
    list = "? Guten Morgen.\nGood morning.\nHello there.\n\n? Ja.\nYes.\n"
    expect run_command("--optional-stop --max-lines 1 --max-width 20", input: list)
      == CommandResult {
        exit_code: 1,
        stdout: "? Ja.\nYes[.|]\n",
        stderr: "fold-answers: not written: found no way to fit the answers in 1 line of 20 "
          + "characters\n? Guten Morgen.\nGood morning.\nHello there.\n\n"
          + summary_after_reports("1 of 2 exercises"),
      }
  })
}

test "with --optional-stop, a list that marks an answer's other form is refused" with scenarios {
  with_tool(() => {
    expect run_command("--optional-stop {each("", "--advise")}", input: "? Ja.\nYes.\n! Yes\n")
      == refusal("line 3: this sentence is both accepted without its full stop and marked wrong")
  })
}

test "with --optional-stop, the limits that are advised leave room for it" with scenarios {
  with_tool(() => {
    run = run_command(
      "--optional-stop --advise --max-lines 1 --max-width 4",
      input: "? Ja.\nYes.\n",
    )
    expect run.stdout
      == "line 1: Ja.\nfits with --max-lines 2\nfits with --max-width 7\nfound nothing to add\n"
  })
}

test "with --optional-stop, a missing sentence is suggested once, with its stop" with scenarios {
  with_tool(() => {
    options = "--optional-stop --max-lines 1 --max-width 40"
    expect run_command("{options} --advise", input: tired) == CommandResult {
      exit_code: 1,
      stdout: """
        line 1: I am tired.
        fits with --max-lines 2
        fits with --max-width 50
        fits if you add:
        Yo estoy cansada.

        """,
      stderr: "fold-answers: 0 of 1 exercise fit\n",
    }

    expect run_command(options, input: "{tired}Yo estoy cansada.\n").stdout
      == "? I am tired.\n[Estoy|Yo estoy] [cansado|cansada][.|]\n"
  })
}

fn advice_with_optional_stop(answers: Str, max_width: Int) -> Text {
  options = "--optional-stop --advise --max-lines 1 --max-width {max_width}"
  run = run_command(options, input: "? p\n{answers}")
  expect run.exit_code == 1
  run.stdout.trim_prefix("line 1: p\nfits with --max-lines 2\n")
}

test "with --optional-stop, one answer without a stop doesn't cost a suggestion its own"
    with scenarios {
  with_tool(() => {
    expect advice_with_optional_stop("I see the dog.\nI see the hound\nWe see the dog.\n", 31)
      == "fits with --max-width 77\nfits if you add:\nI see the hound.\nWe see the hound.\n"
  })
}

test "with --optional-stop, advice makes up no ending" with scenarios {
  with_tool(() => {
    expect advice_with_optional_stop("Yo estoy tan cansado hoy!\nYo estoy cansado hoy.\n", 45)
      == "fits with --max-width 52\nfits if you add:\nYo estoy cansado hoy!\nYo estoy tan cansado hoy.\n"
    expect advice_with_optional_stop("Très bien.\nTrès bon...\n", 22)
      == "fits with --max-width 24\nfound nothing to add\n"
  })
}

test "the closing line writes both of its numbers with a comma" with scenarios {
  with_tool(() => {
    list = "? a\nb\n".repeat(1000)
    expect run_command("", input: list).stderr == summary("1,000 of 1,000 exercises")
    expect run_command("--advise", input: list)
      == CommandResult { stderr: "fold-answers: 1,000 of 1,000 exercises fit\n" }
  })
}

test "bad input writes nothing" with scenarios {
  with_tool(() => {
    write_file("latin1", concat(["? a\n", [0xe9]]))
    expect run_command("latin1") == refusal("the list isn't UTF-8")
    expect run_command("x") == refusal("\"x\": no such file or folder")
    expect run_command("", input: "? a\nb\n? c") == refusal("line 3: the exercise has no answers")
    expect run_command("list --max-lines 0") is CommandResult { exit_code: 2, stdout: "", .. }
  })
}

test "lost output is an error" with scenarios {
  with_tool(() => {
    process = start_command(each("list", "list --advise --max-width 9"))
    process.close_output()
    expect process.wait_for_exit(1m) == 3
  })
}

type FakeStderr { written: List<u8> = [] }

FakeStderr is Stderr {
  fn write(edit self, bytes: [u8]) -> Stderr.write {
    @written.extend(bytes)
    :done
  }
}

test "an exercise that the old reader expands differently isn't written"
    with Stderr = FakeStderr {} {
  listed = Listed { line_number: 1, exercise: Exercise { prompt: "Ja", answers: ["Yes"] } }
  OldQuiz.read.answer_next([Exercise { prompt: "Ja", answers: ["No"] }])
  expect write_or_report([listed], Limits { max_lines: 4, max_width: 80 }) == Outcome {}
  expect Stderr.written.contains("missing: Yes\n  extra: No\n? Ja\nYes")
}

test "a lost report is remembered, and holds nothing else back" with Stderr = FakeStderr {} {
  exercises = answer_list.parse("? a\nlost\n? b\nx\n? c\nkept")
  Stderr.write.answer_next(:failed(:full))
  expect write_or_report(exercises, Limits { max_lines: 1, max_width: 1 })
    == Outcome { texts: ["? b\nx\n"], is_report_lost: true }
  expect Stderr.written.ends_with("? c\nkept\n\n")
}

table Word | text: Str {
  the      | "the"
  dog      | "dog"
  special  | `[a|\]`
  hebrew   | "כן\u{200f}"
  japanese | "犬だ"
}

type Words = List<Word> where 1 <= it.size <= 3
data Answer { words: Words, ending: Ending }
type Answers = List<Answer> where 1 <= it.size <= 6
data Drawn { prompt: Word, answers: Answers, has_byte_order_mark: Bool }
type Course = List<Drawn> where it.size <= 4
type FewLines = Int where 1 <= it <= 3
type FewCharacters = Int where 8 <= it <= 30

fn Answer.phrase(self) -> Text { @words.map(word => word.text).join(" ") }

fn Drawn.exercise(self) -> Exercise {
  Exercise {
    prompt: @prompt.text,
    answers: @answers.map(answer => answer.phrase() + answer.ending.text),
  }
}

fn Drawn.accepted(self, is_stop_optional: Bool) -> Exercise {
  var exercise = @exercise()
  for answer in @answers {
    if is_stop_optional and answer.ending.without_stop is some(rest) {
      exercise.answers.push(answer.phrase() + rest)
    }
  }

  exercise
}

fn typed(exercise: Exercise) -> Text { "? {exercise.prompt}\n{exercise.answers.join("\n")}\n" }

// This judges only the bytes that go in and come out, and takes nothing from the program's checks.
test "each exercise comes out in order, exact and within the limits, or is given back" (
  course: Course,
  max_lines: FewLines,
  max_width: FewCharacters,
  is_stop_optional: Bool,
) with scenarios {
  with_tool(() => {
    list = course.map(
      drawn => (if drawn.has_byte_order_mark { "\u{feff}" } else { "" }) + typed(drawn.exercise())
    )
    option = if is_stop_optional { "--optional-stop" } else { "" }
    run = run_command(
      "--max-lines {max_lines} --max-width {max_width} {option}",
      input: list.join(""),
    )
    expect not run.stderr.contains("because of a bug")

    var reports = run.stderr[..], written = List<Exercise>()
    for drawn in course {
      (reason, rest) = reports.cut('\n')
      if rest?.strip_prefix(typed(drawn.exercise()) + "\n") is some(later) {
        expect reason.starts_with("fold-answers: not written: ")
        reports = later
      } else {
        written.push(second_reader.normalized(drawn.accepted(is_stop_optional)))
      }
    }

    expect second_reader.read(run.stdout) == written
    counts = "{written.size} of {course.size.with_noun("exercise", "exercises")}"
    expect reports
      == if written.size == course.size { summary(counts) } else { summary_after_reports(counts) }
    expect run.exit_code == if written.size == course.size { 0 } else { 1 }
    for block in run.stdout.split_text("\n\n") {
      lines = block.lines()
      expect lines.size <= 1 + max_lines
      expect lines.all(line => line.starts_with("?") or line.char_count() <= max_width)
    }
  })
}
