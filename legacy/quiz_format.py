r"""The quiz format's original reader and writer.

A quiz is a series of exercises. Each is a prompt, followed by its answer lines:

    ? Ich sehe den Hund.
    I [see|can see] the [big |]dog.

Brackets hold choices, separated by bars. A line accepts each sentence that is made by taking one
choice from every pair of brackets. A choice may be empty, spaces count wherever they are, and
brackets don't nest. A backslash makes the next character an ordinary one, as in \[sic\].
"""

from dataclasses import dataclass


@dataclass
class Exercise:
    prompt: str
    answers: list[str]


class FormatError(ValueError):
    """The text isn't a quiz."""


def write(exercises):
    """Returns a quiz that has a line for each answer, however many there are."""
    return "\n".join(_write_exercise(exercise) for exercise in exercises)


def read(quiz):
    """Returns a quiz's exercises, each with every sentence that it accepts, once."""
    exercises = []
    # splitlines() would also split at characters that a sentence may hold, such as U+2028.
    for number, line in enumerate(quiz.replace("\r\n", "\n").split("\n"), start=1):
        if line.startswith("?"):
            exercises.append(Exercise(line[1:].removeprefix(" "), []))
        elif line and not exercises:
            raise FormatError(f"line {number}: an answer comes before any prompt")
        elif line:
            try:
                exercises[-1].answers += expand(line)
            except FormatError as error:
                raise FormatError(f"line {number}: {error}") from None

    return [Exercise(exercise.prompt, _unique(exercise.answers)) for exercise in exercises]


def expand(line):
    """Returns every sentence that one answer line accepts, once."""
    sentences = [""]
    for choices in _split_groups(line):
        sentences = _unique(start + choice for start in sentences for choice in choices)
    return sentences


def _split_groups(line):
    """Returns a line as groups of choices. Text outside brackets is a group with one choice."""
    groups = [[""]]
    in_brackets = False
    characters = iter(line)
    for character in characters:
        if character == "\\":
            escaped = next(characters, None)
            if escaped is None:
                raise FormatError("the line ends with a backslash")
            groups[-1][-1] += escaped
        elif character == ("]" if in_brackets else "["):
            in_brackets = not in_brackets
            groups.append([""])
        elif character == "|" and in_brackets:
            groups[-1].append("")
        elif character in "[|]":
            raise FormatError(f"unexpected {character}")
        else:
            groups[-1][-1] += character

    if in_brackets:
        raise FormatError("a bracket isn't closed")
    return groups


def _write_exercise(exercise):
    lines = [f"? {exercise.prompt}", *map(_escape, exercise.answers)]
    return "".join(f"{line}\n" for line in lines)


def _escape(answer):
    escaped = "".join(f"\\{c}" if c in "[|]\\" else c for c in answer)
    return f"\\{escaped}" if escaped.startswith("?") else escaped


def _unique(sentences):
    return list(dict.fromkeys(sentences))
