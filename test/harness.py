"""What the scripts share: running the built program, typing a list, and the old reader.

The scripts start Python with -B, so that importing this leaves no cache in the project.
"""

import os
import subprocess
import sys
from pathlib import Path
from typing import NamedTuple

sys.path.insert(0, str(Path(__file__).resolve().parent.parent / "legacy"))
import quiz_format  # The scripts import it from here.

WORDS = "I we you see saw can the a dog cat big old red house go went to my very now été".split()


class Result(NamedTuple):
    code: int
    stdout: str
    stderr: str


def run(listed, *options):
    """Runs the built program, $PROGRAM, with this list on its standard input."""
    command = [os.environ["PROGRAM"], *map(str, options)]
    # Python's text mode would change the line breaks, so this sends and takes bytes.
    done = subprocess.run(command, input=listed.encode(), capture_output=True, timeout=300)
    return Result(done.returncode, done.stdout.decode(), done.stderr.decode())


def typed(lines, prompt="p"):
    """Returns an exercise with these lines below its prompt."""
    return "".join(f"{line}\n" for line in [f"? {prompt}", *lines])
