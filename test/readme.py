#!/usr/bin/env python3
"""Runs the examples in README.md as they're shown."""
import re
import textwrap
from pathlib import Path

from paper.program import make, run

top = Path(__file__).parent.parent
readme = (top / "README.md").read_text()

print("the first command prints the summary below it")
plan, folder, summary = re.search(r"    tmp/main (\S+) --out (\S+)\n\n.*\n\n((?:    .*\n)+)", readme).groups()
result = run((top / plan).read_text(), folder)
assert (result.returncode, result.stdout) == (0, textwrap.dedent(summary)), result

print("the first plan makes a quilt")
assert make(readme.split("```\n")[1]).startswith("Doll quilt\n")
