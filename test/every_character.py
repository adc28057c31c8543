#!/usr/bin/env python3
"""Sends every Unicode character through the built program, into a quiz and into a report."""

import os
import subprocess
import sys

sys.dont_write_bytecode = True
from characters import ALL, SPACES, is_invisible, is_line_break, is_question_mark, joins_words

# Line breaks and the byte-order mark can't be inside a line.
CHARACTERS = [c for c in ALL if not is_line_break(c) and c != "\ufeff"]


def run(listed, max_width):
    command = [os.environ["PROGRAM"], "--max-width", str(max_width)]
    result = subprocess.run(command, input=listed.encode(), capture_output=True, timeout=300)
    return result.returncode, result.stdout.decode(), result.stderr.decode()


def exercise(prompt, answers):
    return "".join(f"{line}\n" for line in [f"? {prompt}", *answers])


def escaped(text):
    return "".join(f"\\{c}" if c in "[|]\\" else c for c in text)


# A prompt goes into the quiz unchanged, and an answer only gains its escapes.
texts = [f"x{''.join(CHARACTERS[at : at + 1000])}x" for at in range(0, len(CHARACTERS), 1000)]
code, quiz, errors = run("".join(exercise(text, [text]) for text in texts), max_width=2000)
assert code == 0, ascii(errors[:1000])
assert quiz == "\n".join(exercise(text, [escaped(text)]) for text in texts)

# A report loses the spaces around an answer, and nothing else. Only a question mark can't start one.
answers = [f"{'x' if is_question_mark(c) else c}x{c}x{c}" for c in CHARACTERS]
answers += [f"{c}x{c}" for c in SPACES if is_line_break(c)]
code, quiz, errors = run(exercise("p", answers), max_width=1)
assert (code, quiz) == (1, ""), ascii(errors[:1000])
assert f"\n{exercise('p', [answer.strip(SPACES) for answer in answers])}\n" in errors

# Brackets don't cut a word at any sign that holds one together, or at any invisible character.
inside = [c for c in CHARACTERS if joins_words(c)]
for c in CHARACTERS:
    if is_invisible(c) and c not in SPACES:
        inside += [c, f"{c}'", f"-{c}", f"{c}:{c}"]
pairs = [(f"a{middle}b", f"a{middle}c") for middle in inside]
listed = "".join(exercise("p", [f"I can see {word}." for word in pair]) for pair in pairs)
code, quiz, errors = run(listed, max_width=80)
assert code == 0, ascii(errors[:1000])
assert quiz == "\n".join(exercise("p", [f"I can see [{a}|{b}]."]) for a, b in pairs), ascii(quiz)
