// What --advise prints.
import server/scenarios { CommandResult, run_command }
import ./helpers { advice_for, cars, greetings, refusal, tired, with_tool }

test "there's no advice if everything fits, or if the list is refused" with scenarios {
  with_tool(() => {
    expect run_command("--advise", input: "{tired}\n{cars}")
      == CommandResult { stderr: "fold-answers: 2 of 2 exercises fit\n" }
    expect run_command("--advise", input: "? Ja.\nYes.\n\n? Nein.\n! Yes.\n")
      == refusal("line 4: the exercise has no answers, only sentences that are marked wrong")
  })
}

test "advice has a block for each exercise that would be reported" with scenarios {
  with_tool(() => {
    list = "{greetings}\n? Nein\nNo\n"
    expect run_command("--advise --max-lines 1 --max-width 9", input: list) == CommandResult {
      exit_code: 1,
      stdout: """
        line 1: Hallo
        fits with --max-lines 2
        fits with --max-width 10
        found nothing to add

        line 5: Ja
        fits with --max-width 11
        found nothing to add

        """,
      stderr: "fold-answers: 1 of 3 exercises fit\n",
    }
  })
}

test "advice names the combinations that were forgotten" with scenarios {
  with_tool(() => {
    expect advice_for(tired, max_width: 40) == """
      line 1: I am tired.
      fits with --max-lines 2
      fits with --max-width 47
      fits if you add:
      Yo estoy cansada.

      """

    list = """
      {tired}
      ? Je ne sais pas où il habite.
      I don't know where he lives.
      I don't know where he is living.
      I do not know where he lives.
      I do not know where he resides.

      ? Gute Besserung!
      I do hope that you will be feeling a great deal better very soon.
      """

    expect advice_for(list, max_width: 60) == """
      line 6: Je ne sais pas où il habite.
      fits with --max-lines 2
      fits with --max-width 116
      fits if you add:
      I do not know where he is living.
      I don't know where he resides.

      line 12: Gute Besserung!
      fits with --max-width 65
      found nothing to add

      """
  })
}

test "a mark turns a suggestion down, for its own exercise alone" with scenarios {
  with_tool(() => {
    list = "{cars}\n{cars.replace("! I have a automobile.\n", "")}"
    expect advice_for(list, max_width: 32) == """
      line 1: Mám auto.
      fits with --max-lines 2
      fits with --max-width 38
      found nothing to add

      line 7: Mám auto.
      fits with --max-lines 2
      fits with --max-width 38
      fits if you add:
      I have a automobile.

      """
  })
}

test "a mark that ends in a direction mark turns a suggestion down" with scenarios {
  with_tool(() => {
    expect advice_for("{tired}! Yo estoy cansada.\u{200f}\n", max_width: 40) == """
      line 1: I am tired.
      fits with --max-lines 2
      fits with --max-width 47
      found nothing to add

      """
  })
}
