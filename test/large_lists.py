#!/usr/bin/env -S python3 -B
"""Runs the built program on large lists, and reads each whole quiz with the old reader."""

import random

from harness import WORDS, quiz_format, run, typed

rng = random.Random(1)


def expect_written(exercises):
    result = run("\n".join(typed(each.answers, each.prompt) for each in exercises))
    assert result.code == 0, result.stderr[:1000]
    found = quiz_format.read(result.stdout)
    assert [(each.prompt, set(each.answers)) for each in found] == [
        (each.prompt, set(each.answers)) for each in exercises
    ]
    for block in result.stdout.split("\n\n"):
        lines = block.splitlines()[1:]
        assert len(lines) <= 4 and max(map(len, lines)) <= 80, block
    return result.stdout


def phrase():
    return "".join(f"{word} " for word in rng.choices(WORDS, k=rng.randint(0, 2)))


def hidden_exercise(prompt):
    """Returns the shuffled sentences of four lines that fit, and that draw on the same phrases."""
    pools = [[phrase() for _ in range(4)] for _ in range(rng.randint(2, 5))]
    answers = []
    for _ in range(4):
        line = None
        while line is None or len(line) > 80:
            groups = ("|".join(rng.sample(pool, rng.randint(1, 3))) for pool in pools)
            line = "".join(f"[{group}]" for group in groups) + "."
        answers += quiz_format.expand(line)
    rng.shuffle(answers)
    return quiz_format.Exercise(prompt, answers)


# A whole course, in which every exercise is known to fit.
course = [hidden_exercise(f"exercise {number}") for number in range(200)]
expect_written(course)
assert expect_written(course[:10]) == expect_written(course[:10]), "the quiz changed between runs"

# One line that stands for 65,536 sentences.
line = " ".join(["[a|b|c|d]"] * 8)
many = quiz_format.Exercise("many", quiz_format.expand(line))
assert expect_written([many]) == f"? many\n{line}\n"

# The search gives up on a huge list that can't fit, and every answer comes back.
unrelated = [" ".join(rng.choices(WORDS, k=8)) for _ in range(100_000)]
result = run(typed(unrelated))
assert (result.code, result.stdout) == (1, "")
assert typed(unrelated) in result.stderr

# Marks don't slow a list down, and the last of 200,000 lines is the one that's named.
marks = [f"! {answer}." for answer in unrelated[1:]] + [f"! {unrelated[0]}"]
result = run(typed(unrelated + marks))
assert result.code == 2 and "line 200001: " in result.stderr, result.stderr[:1000]

# Advice on a hundred answers finds the eight that were forgotten, and is the same each time.
line = "[I|We|You] [can|could] [see|hear|notice] [the|a] [dog|cat|fox] in the garden."
answers = rng.sample(quiz_format.expand(line), 108)
first, second = (run(typed(answers[8:]), "--advise", "--max-lines", "1") for _ in range(2))
assert first.stdout.endswith("fits if you add:\n" + "\n".join(sorted(answers[:8])) + "\n"), first
assert first.stdout == second.stdout, "the advice changed between runs"
