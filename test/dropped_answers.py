#!/usr/bin/env python3
"""Drops one to three answers from exercises that fit, and follows every remedy that's advised.

An argument sets how many exercises to try. README.md has the counts that this prints for 400.
With --optional-stop after it, every run has that option, and the answers end in several ways.
"""

import os
import random
import re
import subprocess
import sys
from collections import Counter
from concurrent.futures import ThreadPoolExecutor
from pathlib import Path

sys.dont_write_bytecode = True
sys.path.insert(0, str(Path(__file__).resolve().parent.parent / "legacy"))
import quiz_format

WORDS = "I we you see saw can the a dog cat big old red house go went to my very now été".split()
OPTIONS = sys.argv[2:]
BLOCK = re.compile(
    r"line 1: p\nfits with --max-lines (\d+)\nfits with --max-width (\d+)\n"
    r"(?:found nothing to add\n|fits if you add:\n((?:.+\n){1,10}))"
)


def run(lines, max_lines, max_width, *options):
    limits = ["--max-lines", str(max_lines), "--max-width", str(max_width)]
    listed = "".join(f"{line}\n" for line in ["? p", *lines])
    command = [os.environ["PROGRAM"], *limits, *OPTIONS, *options]
    result = subprocess.run(command, input=listed, encoding="utf-8", capture_output=True, timeout=300)
    assert result.returncode in (0, 1), result.stderr
    return result


def is_written(lines, max_lines, max_width):
    return run(lines, max_lines, max_width).returncode == 0


def drawn_lines(rng):
    """Returns one to four bracketed lines that draw on the same phrases."""

    def phrase():
        return "".join(f"{word} " for word in rng.choices(WORDS, k=rng.randint(0, 2)))

    def group(pool):
        choices = rng.sample(pool, min(len(pool), rng.randint(1, 3)))
        return choices[0] if len(choices) == 1 else f"[{'|'.join(choices)}]"

    pools = [sorted({phrase() for _ in range(5)}) for _ in range(rng.randint(2, 6))]
    return ["".join(map(group, pools)) + "." for _ in range(rng.randint(1, 4))]


def with_ending(line, rng):
    """Returns a line as the teacher would type its answers, and as the quiz would have it."""
    if not OPTIONS:
        return line, line
    stem = "So" + re.sub(r"(\w+) ", r" \1", line.removesuffix("."))
    typed, written = rng.choice([(".", "[.|]")] * 7 + [("[.|!]", "[.|!|]"), ("?", "?"), ("", "")])
    return stem + typed, stem + written


def drawn_case(rng):
    """Returns an exercise that is reported, the answers that it lost, and limits that it had met."""
    while True:
        lines, written = zip(*(with_ending(line, rng) for line in drawn_lines(rng)))
        limits = len(lines), max(map(len, written))
        answers = sorted({sentence for line in lines for sentence in quiz_format.expand(line)})
        if not 4 <= len(answers) <= 100:
            continue
        rng.shuffle(answers)
        count = rng.randint(1, 3)
        kept, dropped = answers[:-count], answers[-count:]
        if is_written(answers, *limits) and not is_written(kept, *limits):
            return kept, dropped, *limits


def ending(sentence):
    return re.search(r"\W*$", sentence)[0].replace(" ", "")


def followed_advice(lines, max_lines, max_width):
    """Checks each remedy by running again, and returns the sentences that were suggested."""
    result = run(lines, max_lines, max_width, "--advise")
    block = BLOCK.fullmatch(result.stdout)
    assert result.returncode == 1 and block, (lines, result.stdout)
    more_lines, more_width, added = int(block[1]), int(block[2]), (block[3] or "").splitlines()

    context = lines, max_lines, max_width, result.stdout
    assert more_lines > max_lines and is_written(lines, more_lines, max_width), context
    assert not is_written(lines, more_lines - 1, max_width), context
    assert more_width > max_width and is_written(lines, max_lines, more_width), context
    assert not is_written(lines, max_lines, more_width - 1), context

    answers = [line for line in lines if line[0] != "!"]
    words = {word for line in answers for word in re.findall(r"\w+", line)}
    assert added == sorted(set(added)), context
    assert not added or is_written(lines + added, max_lines, max_width), context
    for sentence in added:
        assert sentence not in lines and f"! {sentence}" not in lines, context
        assert set(re.findall(r"\w+", sentence)) <= words, context
        if OPTIONS and not sentence.endswith("."):
            assert not {f"{sentence}.", f"! {sentence}."} & {*lines, *added}, context
            assert not all(line.endswith(".") for line in lines), context
        if OPTIONS and any(line.endswith(".") for line in answers):
            assert ending(sentence) in set(map(ending, answers)) - {""}, context
        others = [other for other in added if other != sentence]
        assert not is_written(lines + others, max_lines, max_width), context
    return added


def outcome(seed):
    kept, dropped, *limits = drawn_case(random.Random(seed))
    added = followed_advice(kept, *limits)
    # Putting the dropped answers back would do, unless the rule on endings forbids suggesting them.
    endings = set(map(ending, kept)) - {""}
    has_optional_stop = OPTIONS and any(answer.endswith(".") for answer in kept)
    is_barred = has_optional_stop and not set(map(ending, dropped)) <= endings
    note = ", where a dropped answer's ending is ruled out" if is_barred else ""
    if not added:
        return f"found nothing{note}"
    if seed % 4 == 0:
        followed_advice([f"! {added[0]}", *kept], *limits)
    return f"suggested more than were dropped{note}" if len(added) > len(dropped) else "found"


count = int(sys.argv[1]) if sys.argv[1:] else 16
with ThreadPoolExecutor(os.cpu_count()) as pool:
    outcomes = Counter(pool.map(outcome, range(count)))
print(dict(outcomes))
assert sys.argv[1:] or outcomes["found"] == count
