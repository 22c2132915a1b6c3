"""Runs the built program."""
import os
import subprocess
from pathlib import Path


def run(text, folder, *options):
    Path("plan.txt").write_text(text)
    command = [os.environ["PROGRAM"], "plan.txt", "--out", folder, *options]
    return subprocess.run(command, capture_output=True, text=True)


def make(text, *options):
    """Saves the plan's four files in made/, and returns what's printed."""
    result = run(text, "made", *options)
    assert result.returncode == 0, result.stderr
    return result.stdout


def refusal_of(text, *options):
    """Runs a plan that has to be refused, and returns the message."""
    result = run(text, "refused", *options)
    assert result.returncode == 1 and not Path("refused").exists(), result
    return result.stderr
