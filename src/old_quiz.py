"""The Python side of old_quiz.stet."""

import quiz_format
from stet import Exercise


def read(quiz: str) -> list[Exercise]:
    return [Exercise(each.prompt, each.answers) for each in quiz_format.read(quiz)]


def write(exercises: list[Exercise]) -> str:
    return quiz_format.write(quiz_format.Exercise(each.prompt, each.answers) for each in exercises)
