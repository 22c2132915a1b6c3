#!/usr/bin/env python3
"""Sews plans that have sizes on paper. paper/checks.py says what's checked."""
import random
import re
from fractions import Fraction
from pathlib import Path

from paper.checks import check, seen_kinds
from paper.plans import ALLOWANCES, read_drawing, write_inches
from paper.program import refusal_of
from paper.random_plans import joined_drawing, loose_drawing, random_plan, sized_plan

for seed in range(40):
    print("random plan with a finished side, which mustn't change the shuffle", seed)
    rng = random.Random(seed)
    squares, draw = rng.randint(1, 6), rng.choice([loose_drawing, joined_drawing])
    plan = random_plan(rng, rng.randint(1, 3), rng.randint(1, 3), squares, rng.choice([2, 5, 30]), draw)
    check(plan)
    picture = Path("made/quilt.svg").read_text()
    check(f"{plan}\nfinished {write_inches(Fraction(squares * rng.randint(1, 30), 8))}")
    assert Path("made/quilt.svg").read_text() == picture

for seed in range(90):
    print("random plan with scraps that can make the quilt", seed)
    rng = random.Random(seed)
    plan = sized_plan(rng, rng.randint(1, 3), joined_drawing(rng, rng.randint(2, 7)), rng.randint(1, 3))
    check(plan, "--seed", str(seed), "--rounds", rng.choice(["1", "20", "500"]))

print("accents and other patches in so many sizes that the search checks for blur last")
stairs = [[f"A{row}"] * row + [f"{'LD'[row % 2]}{row}"] * (13 - row) for row in range(1, 14)]
check(sized_plan(random.Random(1), 2, stairs, 3))

print("the log cabin, with Cream bud in 5 inch squares")
cabin = (Path(__file__).parent.parent / "examples/log-cabin.txt").read_text() + "finished 10 1/2\n"
assert "16, rosebud" in cabin
check(cabin.replace("16, rosebud", "16 of 5 x 5, rosebud", 1))

print("the log cabin with nothing longer than 9 1/2, which is the second longest log")
message = refusal_of(re.sub(r"(#\w{6}, \d+)", r"\1 of 9 1/2 x 2", cabin))
assert message.endswith("too small: at least 36 patches must go unfilled. There aren't enough that fit D6 (2 x 11)\n")

print("some 10,000 patches, from some 500 fabrics")
check(sized_plan(random.Random(1), 28, read_drawing(cabin), 40), "--rounds", "200")

assert seen_kinds == set(ALLOWANCES)
