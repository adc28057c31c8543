#!/usr/bin/env -S python3 -B
"""Sends every Unicode character through the built program, into a quiz and into a report.

It also checks that brackets cut no word at a sign that holds one together, or at an invisible
character.
"""

from characters import ALL, SPACES, is_invisible, is_line_break, is_question_mark, joins_words
from harness import run, typed

# Line breaks and the byte-order mark can't be inside a line.
CHARACTERS = [c for c in ALL if not is_line_break(c) and c != "\ufeff"]


def escaped(text):
    return "".join(f"\\{c}" if c in "[|]\\" else c for c in text)


# A prompt goes into the quiz unchanged, and an answer only gains its escapes.
texts = [f"x{''.join(CHARACTERS[at : at + 1000])}x" for at in range(0, len(CHARACTERS), 1000)]
code, quiz, errors = run("".join(typed([text], prompt=text) for text in texts), "--max-width", 2000)
assert code == 0, ascii(errors[:1000])
assert quiz == "\n".join(typed([escaped(text)], prompt=text) for text in texts)

# A report loses the spaces around an answer, and nothing else. Only a question mark can't start one.
answers = [f"{'x' if is_question_mark(c) else c}x{c}x{c}" for c in CHARACTERS]
answers += [f"{c}x{c}" for c in SPACES if is_line_break(c)]
code, quiz, errors = run(typed(answers), "--max-width", 1)
assert (code, quiz) == (1, ""), ascii(errors[:1000])
assert f"\n{typed([answer.strip(SPACES) for answer in answers])}\n" in errors

# Brackets don't cut a word at any sign that holds one together, or at any invisible character.
inside = [c for c in CHARACTERS if joins_words(c)]
for c in CHARACTERS:
    if is_invisible(c) and c not in SPACES:
        inside += [c, f"{c}'", f"-{c}", f"{c}:{c}"]
pairs = [(f"a{middle}b", f"a{middle}c") for middle in inside]
listed = "".join(typed([f"I can see {word}." for word in pair]) for pair in pairs)
code, quiz, errors = run(listed, "--max-width", 80)
assert code == 0, ascii(errors[:1000])
assert quiz == "\n".join(typed([f"I can see [{a}|{b}]."]) for a, b in pairs), ascii(quiz)
