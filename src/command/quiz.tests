// What goes into a quiz.
import server/scenarios { CommandResult, run_command, write_file }
import ./helpers { cars, greetings, quiz_for, refusal, summary, with_tool }

const example: Str = embed "../../example.txt"

test "a list in a file or on standard input becomes a quiz" with scenarios {
  with_tool(() => {
    expected = CommandResult {
      stdout: "? Hallo\nHello\nHi\n\n? Ja\nYes \\[sic\\]\n",
      stderr: summary("2 of 2 exercises"),
    }

    expect run_command("list") == expected
    expect run_command("", input: greetings) == expected
    expect run_command("", input: "") == CommandResult { stderr: summary("0 of 0 exercises") }
  })
}

test "two lists that each begin with a byte-order mark give two exercises" with scenarios {
  with_tool(() => {
    expect run_command("", input: "\u{feff}? Ja\nYes\n\u{feff}? Nein\nNo\n")
      == CommandResult { stdout: "? Ja\nYes\n\n? Nein\nNo\n", stderr: summary("2 of 2 exercises") }
  })
}

test "brackets keep a word whole, and still stand beside the signs between words" with scenarios {
  with_tool(() => {
    (answers, line) = each(
      ("I don´t go.\nI won´t go.", "I [don´t|won´t] go."),
      (
        "Die Lehrer*innen kommen.\nDie Schüler*innen kommen.",
        "Die [Lehrer*innen|Schüler*innen] kommen.",
      ),
      ("Se on EU:n lippu.\nSe on USA:n lippu.", "Se on [EU:n|USA:n] lippu."),
      ("I don'\u{200f}t stay.\nI won'\u{200f}t stay.", "I [don'\u{200f}t|won'\u{200f}t] stay."),
      ("He said \"yes\" to me.\nHe said \"no\" to me.", "He said \"[yes|no]\" to me."),
      ("Er sagt: ja, gern.\nEr meint: ja, gern.", "Er [sagt|meint]: ja, gern."),
      ("私は学生です。\n僕は学生です。", "[私|僕]は学生です。"),
      ("We meet at 10:30 today.\nWe meet at 22:30 today.", "We meet at [10|22]:30 today."),
      ("Mon grand-père est ici.\nMon beau-père est ici.", "Mon [grand-père|beau-père] est ici."),
      ("\"Nein, danke.\"", "\"Nein, danke.\""),
    )

    expect quiz_for("? p\n{answers}\n") == "? p\n{line}\n"
  })
}

test "the limits are 4 lines of 80 characters, and each option changes its own" with scenarios {
  with_tool(() => {
    four = "? p\n" + ["a", "b", "c", "d"].map(letter => "{letter.repeat(80)}\n").join("")
    five = four + "e\n"
    wide = "? p\n{"é".repeat(81)}\n"
    expect run_command("", input: four).stdout == four
    expect run_command("--max-lines 3", input: four).exit_code == 1
    expect run_command("--max-width 79", input: four).exit_code == 1
    expect run_command("", input: five).exit_code == 1
    expect run_command("--max-lines 5", input: five).stdout == five
    expect run_command("", input: wide).exit_code == 1
    expect run_command("--max-width 81", input: wide).stdout == wide
  })
}

test "a sentence that is marked wrong stays out of the quiz" with scenarios {
  with_tool(() => {
    list = "{cars}\n? Good day.\n! Good day.\n!Gâi tsēs\n"
    expect run_command("--max-lines 1 --max-width 38", input: list) == CommandResult {
      stdout: "? Mám auto.\nI have [a car|the car|the automobile].\n\n? Good day.\n!Gâi tsēs\n",
      stderr: summary("2 of 2 exercises"),
    }

    expect run_command(
      "",
      input: "? Mám auto.\n!   I have a car.\nI have the car.\nI have a car.\n",
    ) == refusal("line 4: this sentence is both listed as an answer and marked wrong")
  })
}

test "the closing line writes both of its numbers with a comma" with scenarios {
  with_tool(() => {
    list = "? a\nb\n".repeat(1000)
    expect run_command("", input: list).stderr == summary("1,000 of 1,000 exercises")
    expect run_command("--advise", input: list)
      == CommandResult { stderr: "fold-answers: 1,000 of 1,000 exercises fit\n" }
  })
}

test "the example in README.md gives the quiz that's shown there" with scenarios {
  with_tool(() => {
    write_file("example.txt", example)
    expect run_command("example.txt") == CommandResult {
      stdout: """
        ? Ich sehe den Hund.
        I [can |]see the [dog|hound].

        ? I am buying a car.
        Ich kaufe [mir |][ein Auto|einen Wagen].

        """,
      stderr: summary("2 of 2 exercises"),
    }
  })
}

test "an untidy list gives a tidy quiz" with scenarios {
  with_tool(() => {
    list = "\u{feff}?Ja.\r\n  Yes. \r\nYes.\r\n\u{feff}? Ja.\r\nYeah.\r\n\r\n"
      + "? A question mark\r\n\" ? \"\r\n"
    expect quiz_for(list) == "? Ja.\nYes.\n\n? Ja.\nYeah.\n\n? A question mark\n\" ? \"\n"
  })
}
