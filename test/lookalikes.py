#!/usr/bin/env python3
"""Gives the built program lists that a teacher would see one way, and a plain reader another.

The characters come from Python's Unicode tables, and not from the program's own lists.
"""

import os
import re
import subprocess
import unicodedata

CHARACTERS = [chr(code) for code in range(0x110000) if not 0xD800 <= code <= 0xDFFF]


def expect_refused(listed, line_number):
    command = [os.environ["PROGRAM"]]
    result = subprocess.run(command, input=listed.encode(), capture_output=True, timeout=300)
    assert (result.returncode, result.stdout) == (2, b""), ascii((listed, result.stdout.decode()))
    assert result.stderr.startswith(b"fold-answers: line %d: " % line_number), result.stderr


def is_question_mark(character):
    # The inverted and initial ones open a sentence, and the tag can't be seen.
    name = unicodedata.name(character, "").removesuffix(" ORNAMENT")
    return name.endswith("QUESTION MARK") and not re.search("INVERTED|INITIAL|TAG", name)


# In each of these lists, "No" mustn't become an answer to "Ja".
for mark in filter(is_question_mark, CHARACTERS):
    if mark != "?":
        expect_refused(f"? Ja\nYes\n{mark} Nein\nNo\n", line_number=3)
