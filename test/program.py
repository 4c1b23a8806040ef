"""Runs the built program, $PROGRAM, and reads its report, for the scripts in this folder."""
import os
import re
import subprocess
from collections import namedtuple

Outcome = namedtuple("Outcome", "exit_code report messages")


def run(*arguments, stdin=""):
    """Runs the program, which has to print a report. Its line endings are left as they're printed."""
    command = [os.environ["PROGRAM"], *map(str, arguments)]
    ran = subprocess.run(command, input=stdin.encode(), capture_output=True)
    assert ran.returncode in (0, 1), ran.stderr
    return Outcome(ran.returncode, ran.stdout.decode(), ran.stderr.decode())


def cubes_in(report):
    """Returns the faces of each cube in the painting plan."""
    lines = re.findall(r"^Cube (\d+):(.*)", report, re.M)
    assert [int(number) for number, _ in lines] == list(range(1, len(lines) + 1))
    return [faces.split() for _, faces in lines]
