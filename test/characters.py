"""Kinds of character, from Python's Unicode tables and not from the program's own lists."""

import re
import unicodedata

# UTF-8 has no surrogates.
ALL = [chr(code) for code in range(0x110000) if not 0xD800 <= code <= 0xDFFF]


def is_question_mark(character):
    # The inverted and initial ones open a sentence, and the tag can't be seen.
    name = unicodedata.name(character, "").removesuffix(" ORNAMENT")
    return name.endswith("QUESTION MARK") and not re.search("INVERTED|INITIAL|TAG", name)
