# fold-answers

Turns a teacher's list of accepted translations into a compact quiz. It folds shared phrases and
optional words into bracketed choices, and keeps choices that depend on each other together, so
that each exercise accepts exactly the listed sentences. It replaces the writer in
legacy/quiz_format.py, and calls that module's reader to check everything that it writes.

## Using it
Build it with `stet build`, which needs Python 3.11 or later and a C compiler. The program is
tmp/main, and needs the folder main.foreign beside it.

In a list, each exercise is a prompt after a `?`, and then its sentences. This is example.txt:

    ? Ich sehe den Hund.
    I see the dog.
    I see the hound.
    I can see the dog.
    I can see the hound.

    ? I am buying a car.
    Ich kaufe ein Auto.
    Ich kaufe einen Wagen.
    Ich kaufe mir ein Auto.
    Ich kaufe mir einen Wagen.

`tmp/main example.txt` prints the quiz. With no file, it reads standard input.

    ? Ich sehe den Hund.
    I [can |]see the [dog|hound].

    ? I am buying a car.
    Ich kaufe [mir |][ein Auto|einen Wagen].

An exercise may have 4 answer lines of 80 characters, unless `--max-lines` or `--max-width` says
otherwise. One that doesn't fit is left out of the quiz and printed on standard error, with the
reason and all of its answers. Try `tmp/main --max-lines 1 --max-width 30 example.txt`.

| Exit code | Meaning |
|-|-|
| 0 | Every exercise was written. |
| 1 | Some were reported, and the rest were written. |
| 2 | An option is wrong, or the list is unreadable or malformed. Nothing was written. |
| 3 | The quiz or a report couldn't be written in full. |

The search is a heuristic. Its lines may not be the shortest, and "found no way to fit" doesn't
prove that there is none. A usual exercise takes well under a second, and giving up takes some
seconds. A million answers in one exercise took 25 seconds and 400 MB.

## What's proved and what's tested
**Checked on every run, by a check that's proved exact and can't be skipped.** An exercise is printed
only if it's within the limits, and the old reader expands it to the same prompt and the same
sentences as the list: none added, and none lost.

**Proved.**
- Every exercise that was read is either approved for printing or reported with all of its answers.
  If any is reported, the exit code isn't 0.
- Once the list is split into trimmed lines, reading it finds as many exercises as there are prompts,
  and keeps every sentence, in order.

**Only tested.**
- The search: that it finds a fit, and a compact one. Tests hide random bracketed lines, give it
  their sentences, and expect it to fit them in the same space.
- The Python reader, whose word is taken for what a quiz accepts, and that it reads a whole quiz as
  it reads the exercises one by one.
- Splitting the list into lines, giving each sentence to the right prompt, and taking the limits
  from the options.

## The code
| In src/ | Job |
|-|-|
| main, answer_list | The command, and reading the teacher's list |
| old_quiz, review | Calling the Python module, and comparing its expansions with the list |
| writer, cover | Choosing a few lines that accept every answer |
| growth, draft | Growing one line, a choice at a time, while every combination is listed |
| variation, notation | Where two sentences differ, and how brackets are spelled |
