#!/usr/bin/env -S python3 -B
"""Drops one to three answers from exercises that fit, and follows every remedy that's advised.

With no count, it tries a few and expects advice to find each. With a count, it only prints how often
advice did, and README.md has those figures.
"""

import argparse
import os
import random
import re
from collections import Counter
from concurrent.futures import ThreadPoolExecutor
from typing import NamedTuple

from harness import WORDS, quiz_format, run, typed

USUAL_COUNT = 16
BLOCK = re.compile(
    r"line 1: p\nfits with --max-lines (\d+)\nfits with --max-width (\d+)\n"
    r"(?:found nothing to add\n|fits if you add:\n((?:.+\n){1,10}))"
)


class Options(NamedTuple):
    max_lines: int
    max_width: int
    is_stop_optional: bool

    def arguments(self):
        limits = ["--max-lines", self.max_lines, "--max-width", self.max_width]
        return limits + (["--optional-stop"] if self.is_stop_optional else [])


def is_written(lines, options):
    result = run(typed(lines), *options.arguments())
    assert result.code in (0, 1), result.stderr
    return result.code == 0


def drawn_lines(rng):
    """Returns one to four bracketed lines that draw on the same phrases."""

    def phrase():
        return "".join(f"{word} " for word in rng.choices(WORDS, k=rng.randint(0, 2)))

    def group(pool):
        choices = rng.sample(pool, min(len(pool), rng.randint(1, 3)))
        return choices[0] if len(choices) == 1 else f"[{'|'.join(choices)}]"

    pools = [sorted({phrase() for _ in range(5)}) for _ in range(rng.randint(2, 6))]
    return ["".join(map(group, pools)) + "." for _ in range(rng.randint(1, 4))]


def with_ending(line, rng):
    """Returns a line as the teacher would type its answers, and as the quiz would have it."""
    stem = "So" + re.sub(r"(\w+) ", r" \1", line.removesuffix("."))
    listed, written = rng.choice([(".", "[.|]")] * 7 + [("[.|!]", "[.|!|]"), ("?", "?"), ("", "")])
    return stem + listed, stem + written


def drawn_case(rng, is_stop_optional):
    """Returns an exercise that is reported, the answers that it lost, and options that it had met."""
    while True:
        lines = written = drawn_lines(rng)
        if is_stop_optional:
            lines, written = zip(*(with_ending(line, rng) for line in lines))
        options = Options(len(lines), max(map(len, written)), is_stop_optional)
        answers = sorted({sentence for line in lines for sentence in quiz_format.expand(line)})
        if not 4 <= len(answers) <= 100:
            continue
        rng.shuffle(answers)
        count = rng.randint(1, 3)
        kept, dropped = answers[:-count], answers[-count:]
        if is_written(answers, options) and not is_written(kept, options):
            return kept, dropped, options


def ending(sentence):
    return re.search(r"\W*$", sentence)[0].replace(" ", "")


def followed_advice(lines, options):
    """Checks each remedy by running again, and returns the sentences that were suggested."""
    result = run(typed(lines), *options.arguments(), "--advise")
    block = BLOCK.fullmatch(result.stdout)
    assert result.code == 1 and block, (lines, result.stdout)
    more_lines, more_width, added = int(block[1]), int(block[2]), (block[3] or "").splitlines()

    context = lines, options, result.stdout
    for name, advised in ("max_lines", more_lines), ("max_width", more_width):
        assert advised > getattr(options, name), context
        assert is_written(lines, options._replace(**{name: advised})), context
        assert not is_written(lines, options._replace(**{name: advised - 1})), context

    answers = [line for line in lines if line[0] != "!"]
    words = {word for line in answers for word in re.findall(r"\w+", line)}
    assert added == sorted(set(added)), context
    assert not added or is_written(lines + added, options), context
    for sentence in added:
        assert sentence not in lines and f"! {sentence}" not in lines, context
        assert set(re.findall(r"\w+", sentence)) <= words, context
        if options.is_stop_optional and not sentence.endswith("."):
            assert not {f"{sentence}.", f"! {sentence}."} & {*lines, *added}, context
            assert not all(line.endswith(".") for line in lines), context
        if options.is_stop_optional and any(line.endswith(".") for line in answers):
            assert ending(sentence) in set(map(ending, answers)) - {""}, context
        others = [other for other in added if other != sentence]
        assert not is_written(lines + others, options), context
    return added


def outcome(seed, is_stop_optional):
    kept, dropped, options = drawn_case(random.Random(seed), is_stop_optional)
    added = followed_advice(kept, options)
    # Putting the dropped answers back would do, unless the rule on endings forbids suggesting them.
    endings = set(map(ending, kept)) - {""}
    has_optional_stop = is_stop_optional and any(answer.endswith(".") for answer in kept)
    is_barred = has_optional_stop and not set(map(ending, dropped)) <= endings
    note = ", where a dropped answer's ending is ruled out" if is_barred else ""
    if not added:
        return f"found nothing{note}"
    if seed % 4 == 0:
        followed_advice([f"! {added[0]}", *kept], options)
    return f"suggested more than were dropped{note}" if len(added) > len(dropped) else "found"


def count_outcomes(count, is_stop_optional):
    with ThreadPoolExecutor(os.cpu_count()) as pool:
        return Counter(pool.map(lambda seed: outcome(seed, is_stop_optional), range(count)))


def main():
    parser = argparse.ArgumentParser(description=__doc__, allow_abbrev=False)
    parser.add_argument("count", type=int, nargs="?", help="how many exercises to try")
    parser.add_argument(
        "--optional-stop",
        action="store_true",
        help="give every run this option, and end the answers in several ways",
    )
    given = parser.parse_args()
    count = USUAL_COUNT if given.count is None else given.count
    outcomes = count_outcomes(count, given.optional_stop)
    print(dict(outcomes))
    if given.count is None:
        assert outcomes == {"found": count}, outcomes


if __name__ == "__main__":
    main()
