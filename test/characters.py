"""Kinds of character, from Python's Unicode tables and not from the program's own lists."""

import re
import unicodedata

# UTF-8 has no surrogates.
ALL = [chr(code) for code in range(0x110000) if not 0xD800 <= code <= 0xDFFF]

# Unicode's White_Space. Python's strip() would also take U+001C to U+001F.
SPACES = "\t\v\f \x85\xa0\u1680\u2028\u2029\u202f\u205f\u3000" + "".join(
    map(chr, range(0x2000, 0x200B))
)


def is_question_mark(character):
    # The inverted and initial ones open a sentence, and the tag can't be seen.
    name = unicodedata.name(character, "").removesuffix(" ORNAMENT")
    return name.endswith("QUESTION MARK") and not re.search("INVERTED|INITIAL|TAG", name)


def is_invisible(character):
    name = unicodedata.name(character, "")
    return unicodedata.category(character) in ("Cc", "Cf") or name.endswith(
        ("HANGUL FILLER", "PATTERN BLANK")
    )


def is_direction_mark(character):
    explicit = "LRE RLE LRO RLO PDF LRI RLI FSI PDI".split()
    names = "LEFT-TO-RIGHT MARK", "RIGHT-TO-LEFT MARK", "ARABIC LETTER MARK"
    return unicodedata.bidirectional(character) in explicit or unicodedata.name(character, "") in names


def is_line_break(character):
    return len(f"a{character}b".splitlines()) == 2


def joins_words(character):
    return character in "´`‛′᾽:*_\"" or re.fullmatch(
        r"(?!TAG ).*(HYPHEN|HYPHEN-MINUS|APOSTROPHE|MAQAF|GERESH|GERSHAYIM)"
        r"|(LEFT|RIGHT) SINGLE QUOTATION MARK|MIDDLE DOT|WORD JOINER",
        unicodedata.name(character, ""),
    )
