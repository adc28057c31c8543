// The tests in this folder run the real main, and the real Python, on a simulated machine. This
// file has the lists and the helpers that they share.
import server/scenarios { CommandResult, run_command }
import /src/main

pub const greetings = "? Hallo\nHello\nHi\n\n? Ja\nYes [sic]\n"

// This lacks one combination, `Yo estoy cansada.`
pub const tired = "? I am tired.\nEstoy cansado.\nEstoy cansada.\nYo estoy cansado.\n"

// The combination that this lacks is marked wrong.
pub const cars = "? Mám auto.\nI have a car.\n! I have a automobile.\nI have the car.\n"
  + "I have the automobile.\n"

// The machine has `greetings` in a file named list.
pub fn with_tool(scene: fn()) {
  scenarios.run(main.main, autostart: false, files: [("list", greetings)], scene)
}

// The quiz for a list in which every exercise fits.
pub fn quiz_for(list: Str, options: Str = "") -> Text {
  run = run_command(options, input: list)
  expect run.exit_code == 0
  run.stdout
}

// The advice for a list that doesn't fit on one line of this width.
pub fn advice_for(list: Str, max_width: Int, options: Str = "") -> Text {
  run = run_command("--advise --max-lines 1 --max-width {max_width} {options}", input: list)
  expect run.exit_code == 1
  run.stdout
}

pub fn summary(counts: Str) -> Text {
  "fold-answers: wrote {counts}, each matched with the list by the old reader\n"
}

pub fn summary_after_reports(counts: Str) -> Text {
  summary(counts).trim_end() + "; use --advise to see how to make the rest fit\n"
}

pub fn refusal(message: Str) -> CommandResult {
  CommandResult { exit_code: 2, stderr: "fold-answers: {message}\n" }
}
