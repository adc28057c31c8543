// Input that ends a run before anything is written.
import server/scenarios { CommandResult, run_command, write_file }
import ./helpers { refusal, tired, with_tool }

test "bad input writes nothing" with scenarios {
  with_tool(() => {
    write_file("latin1", concat(["? a\n", [0xe9]]))
    expect run_command("latin1") == refusal("the list isn't UTF-8")
    expect run_command("x") == refusal("\"x\": no such file or folder")
    expect run_command("", input: "? a\nb\n? c") == refusal("line 3: the exercise has no answers")
    expect run_command("list --max-lines 0") is CommandResult { exit_code: 2, stdout: "", .. }
  })
}

test "a line that only looks like a mark is refused" with scenarios {
  with_tool(() => {
    problem = "this looks like a ! line, but doesn't start with the plain ! and a plain space"
    options = each("", "--advise")
    expect run_command(options, input: "{tired}!\u{a0}Yo estoy cansada.\n")
      == refusal("line 5: {problem}")
    expect run_command(
      options,
      input: "? I like cats.\n猫が好きです。\n！\u{3000}猫を好きだです。\n",
    ) == refusal("line 3: {problem}")
  })
}

test "a prompt or a mark that a spreadsheet has quoted is refused" with scenarios {
  with_tool(() => {
    problem = "this looks like a prompt or a ! line, but is in quotation marks"
    expect run_command("", input: "? Thank you.\nDanke.\n\"? No, thanks.\"\nLieber nicht.\n")
      == refusal("line 3: {problem}")
    expect run_command("", input: "? Nein, danke.\nNo thanks.\nNo thank you.\n\"! No, thank.\"\n")
      == refusal("line 4: {problem}")
  })
}

test "a mark refuses an answer whose accent is encoded another way" with scenarios {
  with_tool(() => {
    expect run_command("", input: "? It is fine.\nEst\u{e1} bien.\n! Esta\u{301} bien.\n")
      == refusal("line 3: this sentence is both listed as an answer and marked wrong")
  })
}

test "a prompt that lacks its question mark is refused below a blank line" with scenarios {
  with_tool(() => {
    expect run_command("", input: "? Ja.\nYes.\n\nNein.\nNo.\n")
      == refusal("line 4: this sentence isn't below a prompt; start each exercise with a ? line")
  })
}
