# fold-answers

Turns a teacher's list of accepted translations into a compact quiz. It folds shared phrases and
optional words into bracketed choices, and keeps choices that depend on each other together, so
that each exercise accepts exactly the listed sentences. It replaces the writer in
legacy/quiz_format.py, and calls that module's reader to check everything that it writes.

## Using it
Build it with `stet build`, which needs Python 3.11 or later and a C compiler. The program is
tmp/main, and needs the folder main.foreign beside it.

In a list, each exercise is a prompt after a `?`, and then its sentences. This is example.txt:

    ? Ich sehe den Hund.
    I see the dog.
    I see the hound.
    I can see the dog.
    I can see the hound.

    ? I am buying a car.
    Ich kaufe ein Auto.
    Ich kaufe einen Wagen.
    Ich kaufe mir ein Auto.
    Ich kaufe mir einen Wagen.

**Don't forget a prompt's `?`.** Right below an answer, a prompt without it reads as one more answer,
and so do the sentences under it. Leave a blank line between exercises, and that mistake is refused.

**Take off the quotation marks that a spreadsheet puts around a line with a comma.** A list is refused
if a line starts with `"?`, or with `"!` and any space, even with invisible characters beside the `"`.
Any other quoted line is an answer, quotes and all.

`tmp/main example.txt` prints the quiz. With no file, it reads standard input.

    ? Ich sehe den Hund.
    I [can |]see the [dog|hound].

    ? I am buying a car.
    Ich kaufe [mir |][ein Auto|einen Wagen].

Brackets never cut a word, even if nothing else fits. These hold a word together:
- hyphens, the middle dot `·`, and apostrophes, which include `'`, `‘`, `’`, `´`, `` ` ``, `‛`, `′` and `᾽`
- `:`, `*`, `_` and `"` between two letters, as in `EU:n` and `Lehrer*innen`
- invisible characters inside it, even beside one of those signs

Brackets may stand at any other sign, such as the one in `and/or`, `10:30` or `2.5`. In a script without
spaces, such as Japanese or Thai, they may stand between any two characters.

An exercise may have 4 answer lines of 80 characters, unless `--max-lines` or `--max-width` says
otherwise. One that doesn't fit is left out of the quiz and printed on standard error, with the
reason and all of its answers and marks. Try `tmp/main --max-lines 1 --max-width 30 example.txt`.
A line's width is its Unicode code points, with brackets and escapes. Prompts have no limit. Brackets,
bars and backslashes in a list are ordinary text, and are escaped in the quiz.

| Exit code | Meaning |
|-|-|
| 0 | Every exercise was written, or with `--advise`, would be. |
| 1 | Some were reported, and the rest were written. With `--advise`, there's advice. |
| 2 | A wrong option, an unreadable or malformed list, or no main.foreign. Nothing was written. |
| 3 | The quiz, a report or the advice couldn't be written in full. |
| 101 | The program crashed, its Python process was killed, or the help couldn't be printed. |

The search is a heuristic. Its lines may not be the shortest, and "found no way to fit" doesn't
prove that there is none. A usual exercise takes well under a second, and giving up takes some
seconds. A million answers in one exercise took 25 seconds and 400 MB. With limits far above the
usual ones, the time can grow with the square of an exercise's answers: 16,000 unrelated ones took
16 seconds with `--max-lines 1000000`.

## Letting students leave off the full stop
With `--optional-stop`, each answer that ends in `.` or `。` counts as listed twice: as you typed it,
and then without the stop. So `I see the dog.` and `I see the hound.` give:

    I see the [dog|hound][.|]

- Spaces before the stop go with it, so `Très bien .` also gives `Très bien`.
- **The stop of a final abbreviation is optional like any other,** so `at 5 p.m.` also gives `at 5 p.m`.
- An answer stays as it is if it ends in anything else, or in two stops or more, as `Bueno...` and
  `Bueno. . .` do, or if it's only a stop.
- No stop is ever added. Prompts, and stops inside a sentence, are untouched.
- If you listed both forms, the quiz doesn't change. A report has just the lines that you typed.
- A list is refused if an answer without its stop is marked wrong, as with `I see.` and `! I see`.

`[.|]` takes three more characters than `.`, so an exercise that only just fitted may be reported.
A million answers took 37 seconds and 1.2 GB with this option.

## Making an exercise fit
With `--advise`, it prints no quiz and no reports, but advice for each exercise that would be
reported. Say that this is list.txt:

    ? I am tired.
    Estoy cansado.
    Estoy cansada.
    Yo estoy cansado.

`tmp/main --advise --max-lines 1 --max-width 40 list.txt` prints:

    line 1: I am tired.
    fits with --max-lines 2
    fits with --max-width 47
    fits if you add:
    Yo estoy cansada.

Any one of the three is enough. To add the sentences, paste them all, in that order, at the end of the
exercise. There are ten at most, and each recombines the exercise's own phrases.

The program knows no grammar, so read them first. To turn one down, put it among the exercise's
answers after a `!` and a plain space, as in `! I have a automobile.` The advice then has another
addition, or says `found nothing to add`. A line that only looks like such a mark is refused: `!` and
then a tab, a no-break space or an invisible character, or the wide `！` and a space. Any other line
that starts with `!` is an answer, as `!Gâi tsēs` is.

When a mark is compared with an answer or a suggestion, it makes no difference how accents are encoded.
Nor do direction marks, or the spaces that they leave at either end. All else counts, such as case, a
missing accent or a zero-width non-joiner.

With `--optional-stop` as well, the advice is for a run with that option. A missing sentence is
suggested once, with its stop, and a mark turns it down whether or not the mark has the stop. A
sentence's ending is the signs after its last word, without spaces. Where any answer has an optional
stop, each suggestion has an ending, and it's the whole ending of one of that exercise's answers. That
can take more sentences, or leave nothing to add.

**An advised limit may not be the least.** Occasionally an exercise fits at one limit and not at a higher
one, as one does at widths 76 and 78 but not 77. So raising a limit can get another exercise reported.

The search may miss an addition. We drew 400 exercises of up to a hundred answers that fitted, and were
reported once one to three answers were dropped. **It found nothing to add for 1 of the 400,** and
never suggested more sentences than were dropped. `PROGRAM=tmp/main test/dropped_answers.py 400`
repeats that in about ten minutes. With `200 --optional-stop` in place of `400`, it found nothing for 13
and suggested more for 3. Each of those had lost an answer that can't be suggested, because of its ending.

Advice runs the search many times. For a hundred answers it took 3 to 26 seconds, and about a minute
when each was hundreds of words long or repeated one character dozens of times. A thousand unrelated
answers took 41 seconds.

## What's proved and what's tested
All of this is for runs that aren't cut short by a crash or a signal. Two answers are the same only
if they match character for character. A sentence counts as marked wrong if it matches a mark apart from
direction marks and the encoding of accents. **Any other invisible character makes a different sentence,**
which the mark doesn't turn down.

**Checked on every run.** It's proved that these checks can't be skipped, and that the first is exact.
- An exercise is printed only if it's within the limits, and the old reader expands it to your prompt
  and your sentences: none added, and none lost. The proof takes the old reader's word. With
  `--optional-stop`, your sentences include the forms without a stop, here and below.
- A remedy is printed only if the exercise was tried with it, and passed that check.
- The exercise was also tried, and wasn't written, at one less than each advised limit, and without
  each suggested sentence in turn.
- An addition has one to ten sentences, in order, and none is already listed or marked wrong. With
  `--optional-stop`, leaving off a suggestion's stop doesn't give a marked sentence either.
- Where an answer has an optional stop, each suggestion has an ending, and an answer that you typed has
  the same one.

**Proved.**
- The check uses the limits that the options give, and the list that was read.
- Without `--optional-stop`, no sentence is added to your answers.
- With it, no answer is lost, and all that's added is an answer without one final stop and the spaces
  before it. An added form is never empty, and never ends in a space or another stop. If you typed
  both forms of every answer, nothing changes.
- The input is read once, with no limit on its size. It's refused only if it can't be read, isn't
  UTF-8 or is malformed.
- Once the list is split into trimmed lines, each answer and each mark goes to the nearest prompt above
  it and to no other. No prompt, answer or mark is lost, added or changed, and each kind keeps its order.
- A list is malformed exactly when its lines break the format, or an exercise has only marks, or has a
  sentence both listed and marked. Then nothing is printed on standard output, and the exit code is 2.
  So a quiz never accepts a sentence that's marked wrong for its exercise.
- Without `--advise`, every exercise that was read is either in the quiz or reported. A report has a
  reason, and then the exercise's prompt, its answers and its marks, as typed.
- With `--advise`, standard output has the advice and no quiz, so a suggestion can't reach one. An
  exercise gets advice exactly if it was tried and couldn't be written. The advice has its prompt, that
  prompt's line number, and the remedies that worked.
- Once the list is read, the exit code is 3 if writing the quiz, a report or the advice failed.
  Otherwise it's 1 if an exercise was reported or got advice, and 0 if none did.

**Only tested.**
- The search: that it finds a fit, and a compact one, and doesn't crash. Tests hide random bracketed
  lines, give it their sentences, and expect it to fit them in the same space.
- That advice finds a remedy where there is one, with few sentences and no new word, and has its
  blocks in the list's order.
- That a later run does what the trial did, and reads a pasted suggestion as that same answer. Tests
  follow each printed remedy on drawn exercises.
- That every answer whose stop should be optional is recognized.
- That a suggestion comes once, with its stop, and which signs make up a sentence's ending.
- That the comparison with a mark ignores direction marks and the encoding of accents, and nothing else.
  The proofs take that comparison as it is.
- That `! I see.` also turns down the suggestion `I see`, with `--optional-stop`.
- Which line a refusal names.
- The Python reader. It's compared with an independent reader on every text of up to four symbols,
  and on drawn lines, both sound and damaged. Both readers follow the format that we defined.
- That a whole quiz reads as its exercises do one by one, and has them in the list's order. Whole
  runs on drawn lists are judged by the independent reader.
- Splitting the list into lines and trimming them, which lines are quoted or only look like marks, and
  which characters count as invisible, as line breaks or as other question marks. One script tries each
  character of those kinds in Python's Unicode tables, and another sends every character that a line
  can hold into a quiz and into a report.
- That brackets keep words whole, and the order of lines and choices.
- Turning the command line into options, and their defaults. The counts in the closing line.

## The code
| In src/ | Job |
|-|-|
| main, report | The command, and the report on an exercise that doesn't fit |
| answer_list, listed | Grouping the lines of the teacher's list into exercises |
| list_lines, list_problem | What each line is, and why a list is refused |
| full_stop | What an answer counts as when its final stop is optional |
| marks, mark_check | When a mark names a sentence, and when it contradicts an answer |
| characters | Which characters are invisible |
| old_quiz, review | Calling the Python module, and comparing its expansions with the list |
| writer, cover | Choosing a few lines that accept every answer, for a quiz or with a few sentences added |
| advice, advice_review | Trying out remedies, and the proved check of suggestions |
| phrasebook | Which sentences the search may suggest |
| answers | An exercise's answers, as the search looks them up |
| growth, draft | Growing one line, a choice at a time, while every combination is listed or may be suggested |
| variation, crossing | Where two sentences differ, and new sentences made of both |
| word_breaks, endings, notation | What a word and an ending are, and how brackets are spelled |
| second_reader.tests, words.tests | The independent reader and a plain model of words, which only tests use |
