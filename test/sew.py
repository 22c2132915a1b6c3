#!/usr/bin/env python3
"""Sews the examples on paper, and plans that have no sizes. paper/checks.py says what's checked."""
import random
from pathlib import Path

from paper.checks import check, seen_notes
from paper.colors import lightness
from paper.random_plans import joined_drawing, random_plan
from paper.sewing import TURNS

examples = sorted((Path(__file__).parent.parent / "examples").glob("*.txt"))
assert examples
for example in examples:
    quilt = check(example.read_text())
    assert quilt.matching_seams == quilt.weak_seams == [], example.name

# Two pins go against the pattern, so the search wouldn't have put those fabrics there.
fence = [[label] * 3 for label in ("L1", "L2", "D1")]
for turns in range(4):
    print("rail fence, drawn with", TURNS[turns])
    lines = ["size 5 x 4", "arrangement zigzags", "block", *map(" ".join, fence)]
    lines += ["fabric Snow, #ffffff, 30", "fabric Cream, #f6e8cf, 30", "fabric Coal, #000000, 30"]
    quilt = check("\n".join(lines + ["pin R2C1 L1 Coal", "pin R2C2 D1 Snow", "pin all L2 Cream"]))
    for row in range(4):
        for column in range(5):
            x, y = (3, 7) if (row + column) % 2 else (9, 17)
            assert quilt.patch_at[18 * column + x, 18 * row + y] == f"R{row + 1}C{column + 1} D1"
    fence = list(zip(*reversed(fence)))

# The first two pairs of grays are 9 and 10 apart. The rest lie on each side of a medium's limits.
print("grays at the limits")
grays = ["#8e8e8e", "#777777", "#919191", "#777777", "#5e5e5e", "#5c5c5c", "#ababab", "#a8a8a8"]
assert [lightness(gray) for gray in grays] == [59, 50, 60, 50, 40, 39, 70, 69]
lines = ["size 4 x 1", "arrangement zigzags", "block", "L1/D1"]
for number, gray in enumerate(grays):
    lines += [f"fabric Gray {number}, {gray}, 1", f"pin R1C{number // 2 + 1} {'LD'[number % 2]}1 Gray {number}"]
quilt = check("\n".join(lines))
assert ("R1C1 D1", "R1C1 L1") in quilt.weak_seams
assert ("R1C2 D1", "R1C2 L1") not in quilt.weak_seams + quilt.matching_seams

print("prints that are spelled two ways, or are another fabric's name")
lines = ["size 3 x 1", "arrangement straight", "block", "A", "fabric Daisy, #ffffff, 1", "fabric Bud, #000000, 0, Dot"]
quilt = check("\n".join(lines + ["fabric Sky, #d3e2ec, 1, DAISY", "fabric Dot, #777777, 1, daisy"]))
assert len(quilt.matching_seams) == 2 and quilt.weak_seams == []

for seed in range(60):
    print("random plan", seed)
    rng = random.Random(seed)
    check(random_plan(rng, rng.randint(1, 4), rng.randint(1, 4), rng.randint(1, 4), rng.choice([1, 2, 5, 30])))

for seed in range(40):
    print("random plan of joined patches", seed)
    rng = random.Random(seed)
    check(random_plan(rng, rng.randint(1, 3), rng.randint(1, 3), rng.randint(2, 6), rng.choice([2, 5, 30]), joined_drawing))

for seed in range(40):
    print("random plan with a label that's pinned in every block", seed)
    rng = random.Random(seed)
    lines = ["size 3 x 3", "arrangement diamonds", "block", "L1 L2/D1", "A1 D2"]
    lines += [f"fabric Scrap {number}, #{rng.getrandbits(24):06x}, {rng.randint(12, 40)}" for number in range(4)]
    check("\n".join(lines + [f"pin all {rng.choice('LD')}{rng.randint(1, 2)} Scrap 0"]), "--rounds", rng.choice(["1", "200"]))

for seed in range(40):
    print("random plan with a block of one shade", seed)
    rng = random.Random(seed)
    letter, low = rng.choice([("L", 160), ("D", 0)])
    lines = ["size 3 x 3", "arrangement basket", "block", "X1 X1", rng.choice(["X/X X", "A X"])]
    for number in range(4):
        color = "".join(f"{low + rng.randrange(96):02x}" for _ in range(3))
        lines.append(f"fabric Scrap {number}, #{color}, {rng.randint(9, 40)}, dot {rng.randrange(6)}")
    check("\n".join(lines).replace("X", letter), "--rounds", rng.choice(["1", "200"]))

assert seen_notes >= {"", "pinned", "medium", "medium as light", "medium as dark", "pinned, medium as dark"}

print("a quilt of some 10,000 patches, which is more than a king size takes")
check(random_plan(random.Random(1), 24, 24, 4, 500))
