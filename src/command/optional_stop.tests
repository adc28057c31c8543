// What --optional-stop changes in quizzes, reports, refusals and advice.
import server/scenarios { CommandResult, run_command, write_file }
import ./helpers { advice_for, quiz_for, refusal, summary, summary_after_reports, tired, with_tool }

test "with --optional-stop, an answer is also accepted without its stop" with scenarios {
  with_tool(() => {
    write_file("list.txt", "? Ich sehe den Hund.\nI see the dog.\nI see the hound.\n")
    expect run_command("--optional-stop list.txt") == CommandResult {
      stdout: "? Ich sehe den Hund.\nI see the [dog|hound][.|]\n",
      stderr: summary("1 of 1 exercise"),
    }

    expect quiz_for(
      "? I like cats.\n猫が好きです。\n\n? Very well.\nTrès bien .\n",
      "--optional-stop",
    ) == "? I like cats.\n猫が好きです[。|]\n\n? Very well.\nTrès bien[ .|]\n"
    expect quiz_for("? Um 17 Uhr.\nat 5 p.m.\n", "--optional-stop")
      == "? Um 17 Uhr.\nat 5 p.m[.|]\n"
  })
}

test "--optional-stop leaves other endings alone, and adds no stop" with scenarios {
  with_tool(() => {
    list =
      "? Are you coming?\n¿Vienes?\n\n? Hello!\n¡Hola!\n\n? Well...\nBueno...\n\n? A full stop\n.\n"
    expect quiz_for(list, "--optional-stop") == list
    expect quiz_for(
      "? Dr. Lee ist hier.\nDr. Lee is here.\nDr. Lee is here\n\n? Danke.\nThank you\n",
      "--optional-stop",
    ) == "? Dr. Lee ist hier.\nDr. Lee is here[.|]\n\n? Danke.\nThank you\n"
  })
}

test "--optional-stop changes nothing if both forms are listed, in any order" with scenarios {
  with_tool(() => {
    list = "? p\nI see a dog.\nI see a cat\nHello.\nI see a cat.\nHello\nI see a dog\n"
    limits = each("", "--max-width 12", "--max-width 12 --max-lines 6", "--max-width 12 --advise")
    expect run_command("--optional-stop {limits}", input: list) == run_command(limits, input: list)
  })
}

test "with --optional-stop, a report has just the lines that were typed" with scenarios {
  with_tool(() => {
    list = "? Guten Morgen.\nGood morning.\nHello there.\n\n? Ja.\nYes.\n"
    expect run_command("--optional-stop --max-lines 1 --max-width 20", input: list)
      == CommandResult {
        exit_code: 1,
        stdout: "? Ja.\nYes[.|]\n",
        stderr: "fold-answers: not written: found no way to fit the answers in 1 line of 20 "
          + "characters\n? Guten Morgen.\nGood morning.\nHello there.\n\n"
          + summary_after_reports("1 of 2 exercises"),
      }
  })
}

test "with --optional-stop, a list that marks an answer's other form is refused" with scenarios {
  with_tool(() => {
    expect run_command("--optional-stop {each("", "--advise")}", input: "? Ja.\nYes.\n! Yes\n")
      == refusal("line 3: this sentence is both accepted without its full stop and marked wrong")
    expect run_command(
      "--optional-stop",
      input: "? Ich verstehe.\n! I see\nI understand.\nI see.\n",
    ) == refusal("line 4: this sentence is both accepted without its full stop and marked wrong")
  })
}

test "with --optional-stop, the limits that are advised leave room for it" with scenarios {
  with_tool(() => {
    run = run_command(
      "--optional-stop --advise --max-lines 1 --max-width 4",
      input: "? Ja.\nYes.\n",
    )
    expect run.stdout
      == "line 1: Ja.\nfits with --max-lines 2\nfits with --max-width 7\nfound nothing to add\n"
  })
}

test "with --optional-stop, a missing sentence is suggested once, with its stop" with scenarios {
  with_tool(() => {
    options = "--optional-stop --max-lines 1 --max-width 40"
    expect run_command("{options} --advise", input: tired) == CommandResult {
      exit_code: 1,
      stdout: """
        line 1: I am tired.
        fits with --max-lines 2
        fits with --max-width 50
        fits if you add:
        Yo estoy cansada.

        """,
      stderr: "fold-answers: 0 of 1 exercise fit\n",
    }

    expect run_command(options, input: "{tired}Yo estoy cansada.\n").stdout
      == "? I am tired.\n[Estoy|Yo estoy] [cansado|cansada][.|]\n"
  })
}

test "with --optional-stop, one answer without a stop doesn't cost a suggestion its own"
    with scenarios {
  with_tool(() => {
    expect advice_for(
      "? p\nI see the dog.\nI see the hound\nWe see the dog.\n",
      31,
      "--optional-stop",
    ) == """
      line 1: p
      fits with --max-lines 2
      fits with --max-width 77
      fits if you add:
      I see the hound.
      We see the hound.

      """
  })
}

test "with --optional-stop, advice makes up no ending" with scenarios {
  with_tool(() => {
    expect advice_for(
      "? p\nYo estoy tan cansado hoy!\nYo estoy cansado hoy.\n",
      45,
      "--optional-stop",
    ) == """
      line 1: p
      fits with --max-lines 2
      fits with --max-width 52
      fits if you add:
      Yo estoy cansado hoy!
      Yo estoy tan cansado hoy.

      """

    expect advice_for("? p\nTrès bien.\nTrès bon...\n", 22, "--optional-stop") == """
      line 1: p
      fits with --max-lines 2
      fits with --max-width 24
      found nothing to add

      """
  })
}

test "with --optional-stop, advice gives a stop to answers that lack one" with scenarios {
  with_tool(() => {
    list = "? I am tired.\nEstoy cansado\nEstoy cansada\nYo estoy cansado\n"
      + "Tengo mucho sueño ahora mismo.\n"
    run = run_command("--optional-stop --advise --max-lines 2 --max-width 40", input: list)
    expect run.exit_code == 1 and run.stdout == """
      line 1: I am tired.
      fits with --max-lines 3
      fits with --max-width 46
      fits if you add:
      Estoy cansada.
      Estoy cansado.
      Yo estoy cansada.
      Yo estoy cansado.

      """
  })
}
