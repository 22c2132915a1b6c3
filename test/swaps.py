#!/usr/bin/env python3
"""Makes swaps by hand in a paper quilt, and compares that with what the swap lines give."""
import itertools
import random
import re
from pathlib import Path

from paper.checks import check
from paper.plans import read_plan, role
from paper.program import refusal_of
from paper.random_plans import joined_drawing, random_plan, sized_plan
from paper.rules import find_blurs, find_broken_pins, find_misfits


def broken_rules(plan, fabric_in):
    """Returns the words that a refusal could have. There are none if the quilt may be sewn."""
    misplaced = {"it's pinned to": find_broken_pins(plan, fabric_in), "doesn't fit": find_misfits(plan, fabric_in)}
    if broken := {words for words, patches in misplaced.items() if patches}:
        return broken
    return {"would blur"} if find_blurs(plan, fabric_in) else set()


def check_swaps(plan, options, shuffled, swaps):
    """Returns why the swaps were refused, or None if they were made."""
    wanted = dict(shuffled)
    for one, other in swaps:
        wanted[one], wanted[other] = wanted[other], wanted[one]

    # The swaps go first, so that the first is on line 1.
    swapped = "".join(f"swap {one} with {other}\n" for one, other in swaps) + plan
    broken = broken_rules(read_plan(plan), wanted)
    if not broken:
        assert check(swapped, *options).fabric_in == wanted
        return None

    message = refusal_of(swapped, *options)
    line = int(re.search(r"line (\d+): this swap", message)[1])
    assert any(patch in message and wanted[patch] != shuffled[patch] for patch in swaps[line - 1])
    [reason] = [words for words in broken if words in message]
    return reason


def pairs_in(fabric_in):
    return [pair for pair in itertools.combinations(fabric_in, 2) if role(pair[0]) == role(pair[1])]


print("the log cabin, with the swap from README.md")
cabin = (Path(__file__).parent.parent / "examples/log-cabin.txt").read_text()
assert check_swaps(cabin, [], check(cabin).fabric_in, [("R1C1 L2", "R3C2 L1")]) is None

outcomes = set()
for seed in range(60):
    print("random swaps", seed)
    rng = random.Random(seed)
    if seed % 2:
        plan = sized_plan(rng, 2, joined_drawing(rng, rng.randint(2, 4)), 2)
    else:
        plan = random_plan(rng, 2, rng.randint(1, 3), rng.randint(1, 3), rng.choice([2, 5, 30]))
    options = ["--seed", str(seed), "--rounds", rng.choice(["1", "50"])]
    shuffled = check(plan, *options).fabric_in
    pairs = pairs_in(shuffled)
    for count in (1, 2, 5):
        outcomes.add(check_swaps(plan, options, shuffled, rng.choices(pairs, k=count)))

assert outcomes == {None, "it's pinned to", "doesn't fit"}

# Hardly any shuffle can be blurred by a swap, so random plans miss this.
print("every swap in a quilt that has Slate in a long light patch, and small Silver left over")
lines = ["size 2 x 1", "arrangement straight", "finished 4", "block", "L1 L1", "L2 D1"]
lines += ["fabric Coal, #161616, 1 of 3 x 3", "fabric Ash, #b8b8b8, 2"]
plan = "\n".join(lines + ["fabric Silver, #adadad, 3 of 3 x 3, dot", "fabric Slate, #717171, 4, dot"])
shuffled = check(plan).fabric_in
assert "would blur" in [check_swaps(plan, [], shuffled, [pair]) for pair in pairs_in(shuffled)]

print("some 10,000 patches, with as many swaps")
rng = random.Random(1)
plan, options = random_plan(rng, 24, 24, 4, 500).rpartition("\npin")[0], ["--rounds", "5"]
shuffled = check(plan, *options).fabric_in
lights = [patch for patch in shuffled if role(patch) == "L"]
assert check_swaps(plan, options, shuffled, [rng.sample(lights, 2) for _ in shuffled]) is None
