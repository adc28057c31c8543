# fold-answers

This program is for language teachers. You list every translation that's right for an exercise, but a
quiz allows only a few short lines of answers. fold-answers folds your list into those lines, by putting
the words that differ in brackets. Each exercise accepts exactly the sentences that you listed. If they
can't be made to fit, the program tells you, and discards none of them.

It replaces the writer in legacy/quiz_format.py. That module's reader, called the old reader here, checks
everything that the program writes.

## Making a quiz
Write a list in UTF-8. Each exercise is a prompt after a `?`, and then its answers, one on each line.
Leave a blank line between exercises. This is example.txt:

    ? Ich sehe den Hund.
    I see the dog.
    I see the hound.
    I can see the dog.
    I can see the hound.

    ? I am buying a car.
    Ich kaufe ein Auto.
    Ich kaufe einen Wagen.
    Ich kaufe mir ein Auto.
    Ich kaufe mir einen Wagen.

Build the program once, and then give it the list. Building needs Stet, Python 3.11 or later and a C
compiler.

    stet build
    tmp/main example.txt

It prints this quiz:

    ? Ich sehe den Hund.
    I [can |]see the [dog|hound].

    ? I am buying a car.
    Ich kaufe [mir |][ein Auto|einen Wagen].

It then says on standard error that it wrote 2 of 2 exercises. To save the quiz, add `> quiz.txt` to the
command. If you name no list, the program reads standard input. If you move the program, keep the folder
main.foreign beside it.

### How to read a bracketed line
Brackets hold choices, with a bar between them. A line accepts every sentence that you can make by
taking one choice from each pair of brackets. A choice may be empty, and its spaces count. So `[can |]`
means that `can ` may be left out, and `I [can |]see the [dog|hound].` accepts the four sentences above.
A student is right if any line of the exercise accepts the sentence.

Choices that depend on each other stay together. The second exercise has `[ein Auto|einen Wagen]`,
because `[ein|einen] [Auto|Wagen]` would also accept `ein Wagen`.

Brackets, bars and backslashes in your list are ordinary text. In the quiz's answers, each gets a
backslash in front of it, as in `\[sic\]`.

### When an exercise doesn't fit
An exercise may have 4 answer lines of 80 characters, unless `--max-lines` or `--max-width` says
otherwise. A line's width is its number of Unicode code points, with brackets and backslashes. Prompts
have no limit.

An exercise that doesn't fit is left out of the quiz and reported on standard error, with the reason and
all that you listed for it. This command reports the second exercise:

    tmp/main --max-lines 1 --max-width 30 example.txt

## Getting advice on an exercise that doesn't fit
With `--advise`, the program prints no quiz and no reports. It gives advice on each exercise that would be
reported. Save this as list.txt:

    ? I am tired.
    Estoy cansado.
    Estoy cansada.
    Yo estoy cansado.

Then `tmp/main --advise --max-lines 1 --max-width 40 list.txt` prints:

    line 1: I am tired.
    fits with --max-lines 2
    fits with --max-width 47
    fits if you add:
    Yo estoy cansada.

Any one of these three remedies is enough. To add the sentences, paste them all, in that order, at the end
of the exercise. There are ten at most, and each recombines the exercise's own phrases. **The program knows
no grammar, so read them first.**

### Marking a sentence wrong
To turn a suggestion down, put it among the exercise's answers after a `!` and a plain space, as in
`! I have a automobile.` Such a line is called a *mark*. It says that the sentence is wrong for that
exercise, so the advice then suggests something else, or says `found nothing to add`. Marks never appear in
a quiz, and a report has them below the answers. A list is refused if it both lists and marks a sentence.

## Letting students leave off the full stop
With `--optional-stop`, each answer that ends in `.` or `。` counts as listed twice: as you typed it, and
then without the stop. So `I see the dog.` and `I see the hound.` give:

    I see the [dog|hound][.|]

- Spaces before the stop go with it, so `Très bien .` also gives `Très bien`.
- **The stop of a final abbreviation is optional like any other,** so `at 5 p.m.` also gives `at 5 p.m`.
- An answer stays as it is if it ends in anything else, or in two stops or more, as `Bueno...` and
  `Bueno. . .` do, or if it's only a stop.
- No stop is ever added. Prompts, and stops inside a sentence, are untouched.
- If you listed both forms, the quiz doesn't change. A report has just the lines that you typed.
- A list is refused if an answer without its stop is marked wrong, as with `I see.` and `! I see`.
- `[.|]` takes three more characters than `.`, so an exercise that only just fitted may be reported.

With `--advise` as well, the advice is for a run with this option. A missing sentence is suggested once,
with its stop, and a mark turns it down whether or not the mark has the stop. A sentence's *ending* is the
signs after its last word, without spaces. Where any answer has an optional stop, each suggestion has an
ending, and it's the whole ending of one of that exercise's answers. That can take more sentences, or leave
nothing to add.

## Exit codes
| Code | Meaning |
|-|-|
| 0 | Every exercise was written, or with `--advise`, would be. |
| 1 | Some were reported, and the rest were written. With `--advise`, there's advice. |
| 2 | An option was wrong, the list was unreadable or malformed, or main.foreign was missing. Nothing was written. |
| 3 | The quiz, a report or the advice couldn't be written in full. |
| 101 | The program crashed, or the help couldn't be printed. |

If the program's Python process is killed, the run may crash with 101. It may also start another process
and finish as usual.

## What to watch for in a list
**Don't forget a prompt's `?`.** Right below an answer, a prompt without it reads as one more answer, and
so do the sentences under it. If you leave a blank line between exercises, that mistake is refused.

**Take off the quotation marks that a spreadsheet puts around a line with a comma.** A list is refused if a
line starts with `"?`, or with `"!` and any space, even with invisible characters beside the `"`. Any other
quoted line is an answer, quotes and all.

**Start a mark with a plain `!` and a plain space.** A line that only looks like a mark is refused. That's
one that has an invisible character or any other kind of space after its `!`, such as a tab, or that starts
with the wide `！` and any space. Any other line that starts with `!` is an answer, as `!Gâi tsēs` is.

**An invisible character can make a different sentence.** Two answers are the same only if they match
character for character. When a mark is compared with an answer or a suggestion, it makes no difference how
accents are encoded. Nor do the invisible direction marks of Hebrew and Arabic text, or the spaces that they
leave at either end. All else counts, such as case, a missing accent or a zero-width non-joiner, and the mark
then doesn't turn the sentence down.

## Where brackets may stand
Brackets never cut a word, even if nothing else fits. A word is held together by:
- hyphens, the middle dot `·`, and apostrophes, which include `'`, `‘`, `’`, `´`, `` ` ``, `‛`, `′` and `᾽`
- `:`, `*`, `_` and `"` between two letters, as in `EU:n` and `Lehrer*innen`
- invisible characters inside it, even beside one of those signs

Brackets may stand at any other sign, such as the one in `and/or`, `10:30` or `2.5`. In a script without
spaces, such as Japanese or Thai, they may stand between almost any two characters. NOTES.md has the
exception, and the other small rules.

## Limits of the search
The program doesn't try every way to fold an exercise. Its lines may not be the shortest, and "found no way
to fit" doesn't prove that there is none.

**An advised limit may not be the least.** Occasionally an exercise fits at one limit and not at a higher
one, as one does at widths 76 and 78 but not 77. So raising a limit can get another exercise reported.

Advice may miss sentences that would make an exercise fit. We drew 400 exercises of up to a hundred answers
that fitted, and were reported once one to three answers were dropped. **It found nothing to add for 1 of
the 400,** and never suggested more sentences than were dropped. `PROGRAM=tmp/main test/dropped_answers.py 400`
repeats that in about ten minutes. With `200 --optional-stop` in place of `400`, it found nothing for 13 and
suggested more for 3. Each of those had lost an answer that can't be suggested, because of its ending.

A usual exercise takes well under a second, and giving up takes some seconds. Advice takes longer, since it
runs the search many times. With limits far above the usual ones, the time can grow with the square of an
exercise's answers. We measured these runs, each on one exercise:

| Run | Time |
|-|-|
| A million answers | 25 seconds, in 400 MB |
| A million answers, with `--optional-stop` | 37 seconds, in 1.2 GB |
| 16,000 unrelated answers, with `--max-lines 1000000` | 16 seconds |
| Advice on a hundred answers | 3 to 26 seconds |
| The same, if each has hundreds of words or repeats one character dozens of times | about a minute |
| Advice on a thousand unrelated answers | 41 seconds |

## What's proved and what's tested
A proof covers every input, and a test covers only those that it tries. All of this is about runs that
aren't cut short by a crash or a signal. Sentences and marks are compared as "What to watch for in a list"
says.

### Checked on every run
The search itself isn't proved, so the program checks what it finds. It's proved that these checks can't
be skipped, and that the first is exact.
- An exercise is printed only if it's within the limits, and the old reader expands it to your prompt
  and your sentences: none added, and none lost. The proof takes the old reader's word. With
  `--optional-stop`, your sentences include the forms without a stop, here and below.
- A remedy is printed only if the exercise was tried with it, and passed that check.
- The exercise was also tried, and wasn't written, at one less than each advised limit, and without
  each suggested sentence in turn.
- An addition has one to ten sentences, in order, and none is already listed or marked wrong. With
  `--optional-stop`, leaving off a suggestion's stop doesn't give a marked sentence either.
- Where an answer has an optional stop, each suggestion has an ending, and an answer that you typed has
  the same one.

### Proved
- The check uses the limits that the options give, and the list that was read.
- Without `--optional-stop`, no sentence is added to your answers.
- With it, no answer is lost, and all that's added is an answer without one final stop and the spaces
  before it. An added form is never empty, and never ends in a space or another stop. If you typed
  both forms of every answer, nothing changes.
- The input is read once, with no limit on its size. It's refused only if it can't be read, isn't
  UTF-8 or is malformed.
- Once the list is split into trimmed lines, each answer and each mark goes to the nearest prompt above
  it and to no other. No prompt, answer or mark is lost, added or changed, and each kind keeps its order.
- A list is malformed exactly when its lines break the format, or an exercise has only marks, or has a
  sentence both listed and marked. Then nothing is printed on standard output, and the exit code is 2.
  So a quiz never accepts a sentence that's marked wrong for its exercise.
- Without `--advise`, every exercise that was read is either in the quiz or reported. A report has a
  reason, and then the exercise's prompt, its answers and its marks, as typed.
- With `--advise`, standard output has the advice and no quiz, so a suggestion can't reach one. An
  exercise gets advice exactly if it was tried and couldn't be written. The advice has its prompt, that
  prompt's line number, and the remedies that worked.
- Once the list is read, the exit code is 3 if writing the quiz, a report or the advice failed.
  Otherwise it's 1 if an exercise was reported or got advice, and 0 if none did.

### Only tested
- Tests check that the search finds a fit, and a compact one, and doesn't crash. They hide random
  bracketed lines, give it their sentences, and expect it to fit them in the same space.
- They check that brackets keep words whole, and that lines and choices come in the right order.
- They compare the old reader with an independent one, on every text of up to four symbols, and on drawn
  lines, both sound and damaged. Both readers follow the format that we defined.
- They check that a whole quiz reads as its exercises do one by one, and has them in the list's order.
  The independent reader judges whole runs on drawn lists.
- They check how the list is split into lines and trimmed, which lines are quoted or only look like
  marks, and which line a refusal names.
- They check which characters count as invisible, as line breaks or as other question marks. One script
  tries each character of those kinds in Python's Unicode tables. Another sends every character that a
  line can hold into a quiz and into a report.
- They check that the comparison with a mark ignores direction marks and the encoding of accents, and
  nothing else. The proofs take that comparison as it is.
- They check that advice finds a remedy where there is one, with few sentences and no new word, and has
  its blocks in the list's order.
- They follow each printed remedy on drawn exercises, to check that a later run does what the trial did,
  and reads a pasted suggestion as that same answer.
- With `--optional-stop`, they check that every answer whose stop should be optional is recognized, that
  a suggestion comes once and with its stop, and which signs make up an ending. They also check that
  `! I see.` turns down the suggestion `I see`.
- They check how the command line becomes options, the options' defaults, and the counts in the closing
  line.

## The code
`stet prove` proves the claims. `stet test --scripts` runs the tests in src/, and the scripts in test/, which
try the built program and share test/harness.py. NOTES.md has the rules that every change must keep.

| In src/ | Job |
|-|-|
| main, report | The command, and the report on an exercise that doesn't fit |
| answer_list, listed | Grouping the lines of the teacher's list into exercises |
| list_lines, list_problem | What each line is, and why a list is refused |
| full_stop | What an answer counts as when its final stop is optional |
| marks, mark_check | When a mark names a sentence, and when it contradicts an answer |
| characters | Which characters are invisible |
| old_quiz, review | Calling the Python module, and comparing its expansions with the list |
| writer, cover | Choosing a few lines that accept every answer, for a quiz or with a few sentences added |
| advice, advice_review | Trying out remedies, and the proved check of suggestions |
| phrasebook | Which sentences the search may suggest |
| answers | An exercise's answers, as the search looks them up |
| growth, draft | Growing one line, a choice at a time, while every combination is listed or may be suggested |
| variation, crossing | Where two sentences differ, and new sentences made of both |
| word_breaks, endings, notation | What a word and an ending are, and how brackets are spelled |
| second_reader.tests, words.tests | The independent reader and a plain model of words, which only tests use |
| samples.tests | The endings and the helper that several modules' tests share |
| command/ | The tests of the whole command, by topic |
