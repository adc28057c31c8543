#!/usr/bin/env -S python3 -B
"""Gives the built program lists that a teacher would see one way, and a plain reader another."""

import os
from concurrent.futures import ThreadPoolExecutor

from characters import ALL, SPACES, is_direction_mark, is_invisible, is_line_break, is_question_mark
from harness import run

pool = ThreadPoolExecutor(os.cpu_count())
checks = []


def expect_refused(listed, line_number):
    checks.append(pool.submit(check_refused, listed, line_number))


def check_refused(listed, line_number):
    result = run(listed)
    assert (result.code, result.stdout) == (2, ""), ascii((listed, result.stdout))
    assert result.stderr.startswith(f"fold-answers: line {line_number}: "), result.stderr


# "No" mustn't become an answer to "Ja" when its prompt has another question mark.
for sign in filter(is_question_mark, ALL):
    if sign != "?":
        expect_refused(f"? Ja\nYes\n{sign} Nein\nNo\n", line_number=3)

# Nor behind an invisible character. Spaces and byte-order marks are trimmed, so they hide nothing.
for hidden in filter(is_invisible, ALL):
    if hidden not in SPACES + "\n\r\ufeff":
        expect_refused(f"? Ja\nYes\n{hidden}? Nein\nNo\n", line_number=3)
        expect_refused(f"? Ja\nYes\n{hidden}\nNein\nNo\n", line_number=3)
        expect_refused(f"? Ja\nYes\n{hidden}! No\n", line_number=3)

# Nor may it become an answer when its mark has another space, or the wide exclamation mark.
for gap in [*filter(is_invisible, ALL), *SPACES]:
    if gap not in " \n":
        expect_refused(f"? Ja\nYes\n!{gap}No\n", line_number=3)
for space in SPACES:
    expect_refused(f"? Ja\nYes\n！{space}No\n", line_number=3)

# Nor when a spreadsheet has put either one in quotation marks.
for hidden in ["", *filter(is_invisible, ALL)]:
    if hidden not in [*SPACES, "\n", "\r"]:
        for quote in f'{hidden}"', f'"{hidden}':
            expect_refused(f'? Ja\nYes\n{quote}? Nein, nie"\nNo\n', line_number=3)
            expect_refused(f'? Ja\nYes\n{quote}! No, never"\n', line_number=3)
for space in SPACES:
    expect_refused(f'? Ja\nYes\n"!{space}No, never"\n', line_number=3)

# Lines that an editor may show apart mustn't become one sentence, or one prompt.
for line_break in filter(is_line_break, ALL):
    if line_break != "\n":
        expect_refused(f"? Ja\nYes{line_break}? Nein\nNo\n", line_number=2)
        expect_refused(f"? Ja{line_break}Yes\nYeah\n", line_number=1)

# A mark sees past each direction mark, and past no other invisible character.
for hidden in filter(is_direction_mark, ALL):
    expect_refused(f"? Ja\nYes\n! Y{hidden}es\n", line_number=3)
others = [c for c in filter(is_invisible, ALL) if not is_direction_mark(c) and not is_line_break(c)]
listed = "? Ja\nYes\n" + "".join(f"! Y{hidden}es\n" for hidden in others if hidden != "\ufeff")
result = run(listed)
assert (result.code, result.stdout) == (0, "? Ja\nYes\n"), result.stderr

for check in checks:
    check.result()
