#!/usr/bin/env python3
"""Sews plans that have sizes on paper. paper.py says what's checked."""
import random
from fractions import Fraction
from pathlib import Path

from paper import ALLOWANCES, check, joined_drawing, loose_drawing, random_plan, seen_kinds, write_inches

for seed in range(40):
    print("random plan with a finished side, which mustn't change the shuffle", seed)
    rng = random.Random(seed)
    squares, draw = rng.randint(1, 6), rng.choice([loose_drawing, joined_drawing])
    plan = random_plan(rng, rng.randint(1, 3), rng.randint(1, 3), squares, rng.choice([2, 5, 30]), draw)
    check(plan)
    picture = Path("made/quilt.svg").read_text()
    check(f"{plan}\nfinished {write_inches(Fraction(squares * rng.randint(1, 30), 8))}")
    assert Path("made/quilt.svg").read_text() == picture

assert seen_kinds == set(ALLOWANCES)
