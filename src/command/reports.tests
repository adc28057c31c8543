// What comes back of an exercise that doesn't fit.
import server/scenarios { CommandResult, run_command }
import ./helpers { cars, summary_after_reports, with_tool }

test "an exercise that doesn't fit is given back whole, and the rest are written" with scenarios {
  with_tool(() => {
    list = "? Hallo\nHello\nHi\n\n? Ja\nYes\n"
    expect run_command("--max-lines 1 --max-width 9", input: list) == CommandResult {
      exit_code: 1,
      stdout: "? Ja\nYes\n",
      stderr: "fold-answers: not written: found no way to fit the answers in 1 line of 9 "
        + "characters\n? Hallo\nHello\nHi\n\n"
        + summary_after_reports("1 of 2 exercises"),
    }
  })
}

test "an exercise that only fits with a cut word is reported" with scenarios {
  with_tool(() => {
    run = run_command("--max-lines 1 --max-width 18", input: "? p\nI don´t go.\nI won´t go.\n")
    expect (run.exit_code, run.stdout) == (1, "")
  })
}

test "an answer that is too long once it's escaped is named" with scenarios {
  with_tool(() => {
    expect run_command("list --max-width 11").exit_code == 0
    expect run_command("list --max-width 10") == CommandResult {
      exit_code: 1,
      stdout: "? Hallo\nHello\nHi\n",
      stderr: "fold-answers: not written: this answer alone takes more than 10 characters: "
        + "Yes [sic]\n? Ja\nYes [sic]\n\n"
        + summary_after_reports("1 of 2 exercises"),
    }
  })
}

test "a report has the teacher's own characters" with scenarios {
  with_tool(() => {
    text = each("כן\u{200f}", "\u{202b}نعم\u{202c}", "a\u{9b}b", "a\u{1b}b", "a\u{0}b", `\xe2`)
    exercise = "? {text}\n{text}\nx\n"
    expect run_command("--max-width 1", input: exercise) == CommandResult {
      exit_code: 1,
      stderr: "fold-answers: not written: this answer alone takes more than 1 character: {text}\n"
        + "{exercise}\n"
        + summary_after_reports("0 of 1 exercise"),
    }
  })
}

test "a report has the marks below the answers, in their order" with scenarios {
  with_tool(() => {
    expect run_command("--max-lines 1 --max-width 32", input: "{cars}! A car.\n\n? Ja.\nYes.\n")
      == CommandResult {
        exit_code: 1,
        stdout: "? Ja.\nYes.\n",
        stderr: "fold-answers: not written: found no way to fit the answers in 1 line of 32 "
          + "characters\n? Mám auto.\nI have a car.\nI have the car.\nI have the automobile.\n"
          + "! I have a automobile.\n! A car.\n\n"
          + summary_after_reports("1 of 2 exercises"),
      }
  })
}

test "an exercise that only fits if two brackets meet inside a word is reported" with scenarios {
  with_tool(() => {
    list = "? Ich gehe trotzdem.\nI will go any, way.\nI will go any,way.\nI will go any way.\n"
      + "I will go anyway.\n"
    run = run_command("--max-lines 1 --max-width 25", input: list)
    expect (run.exit_code, run.stdout) == (1, "") and run.stderr.contains("found no way to fit")
  })
}

test "only the answers in a quiz are escaped, and not its prompts or a report" with scenarios {
  with_tool(() => {
    run = run_command("--max-width 11", input: "? Ja [so]\nYes [sic]\n\n? Nein\nNo [sic] |\n")
    expect (run.exit_code, run.stdout) == (1, "? Ja [so]\nYes \\[sic\\]\n")
    expect run.stderr.contains("more than 11 characters: No [sic] |\n? Nein\nNo [sic] |\n")
  })
}
