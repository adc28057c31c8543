#!/usr/bin/env -S python3 -B
"""Runs the built program with --optional-stop, on every kind of ending and on large lists."""

import dropped_answers
from characters import ALL, SPACES, is_line_break
from harness import quiz_format, run, typed


def accepted(exercises):
    code, quiz, errors = run("".join(map(typed, exercises)), "--optional-stop")
    assert code == 0, ascii(errors[:1000])
    return [set(exercise.answers) for exercise in quiz_format.read(quiz)]


# Of the characters up to the wide forms, only the two stops may be left off, and only spaces go
# with them.
characters = [c for c in ALL[:0xF800] if not is_line_break(c) and c != "\ufeff"]
signs = [c for c in characters if not c.isalnum() and not "\ue000" <= c <= "\uf8ff"]
endings = [c for c in signs if c not in SPACES]
for c, found in zip(endings, accepted([f"a{c}"] for c in endings), strict=True):
    assert found == ({f"a{c}", "a"} if c in ".。" else {f"a{c}"}), ascii(found)
for c, found in zip(signs, accepted([f"a{c}."] for c in signs), strict=True):
    others = [] if c in ".。" else ["a"] if c in SPACES else [f"a{c}"]
    assert found == {f"a{c}.", *others}, ascii(found)

# One line that stands for 32,768 sentences, of which half were typed.
line = " ".join(["[a|b|c|d]"] * 7)
code, quiz, errors = run(typed(quiz_format.expand(f"{line}.")), "--optional-stop")
assert (code, quiz) == (0, f"? p\n{line}[.|]\n")

# The last of 200,000 lines is the one that's named.
answers = [f"answer {number}." for number in range(100_000)]
marks = [f"! wrong {number}" for number in range(99_999)] + ["! answer 0"]
code, quiz, errors = run(typed(answers + marks), "--optional-stop")
assert (code, quiz) == (2, "") and "line 200001: " in errors, errors[:1000]

# Each remedy is followed on a few drawn exercises.
outcomes = dropped_answers.count_outcomes(4, is_stop_optional=True)
assert outcomes == {"found": 4}, outcomes
