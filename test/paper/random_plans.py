"""Draws blocks and plans at random."""
import itertools
from collections import Counter
from fractions import Fraction

from .plans import BOTTOM, RIGHT, cuts_of, quarters, read_drawing, write_inches

ARRANGEMENTS = "diamonds zigzags furrows pinwheels sunshine basket straight".split()


def loose_drawing(rng, squares):
    """Below one strip, each piece is a patch by itself."""
    def square():
        return rng.choice("LDA") + rng.choice(["", rng.choice("/\\") + rng.choice("LDA")])

    drawing = [[square() for _ in range(squares)] for _ in range(squares)]
    drawing[0] = ["L1"] * squares
    return drawing


def joined_drawing(rng, squares):
    """Most pieces join the patch to their left or above them, so patches bend and branch."""
    drawing, label_at, numbers = [], {}, itertools.count(1)

    def label(*touching):
        number = next(numbers)
        fresh = "L1" if number == 1 else f"{rng.choice('LDA')}{number}"
        return rng.choice([each for each in touching if each] * 2 + [fresh])

    for row in range(squares):
        drawing.append([])
        for column in range(squares):
            slash = rng.choice(["", "/", "\\"])
            left, above = label_at.get((row, column - 1, RIGHT)), label_at.get((row - 1, column, BOTTOM))
            first = label(left, None if slash == "\\" else above)
            second = label(above if slash == "\\" else None) if slash else first
            label_at[row, column, RIGHT] = second
            label_at[row, column, BOTTOM] = second if slash == "/" else first
            drawing[-1].append(first + slash + second if slash else first)
    return drawing


def random_plan(rng, columns, rows, squares, fabric_count, draw=loose_drawing):
    """The pile has little or nothing to spare, and some of its prints match."""
    block = ["block", *map(" ".join, draw(rng, squares))]
    patches = len({label for _, _, label in quarters(read_drawing("\n".join(block) + "\n"))})
    counts = Counter(rng.randrange(fabric_count) for _ in range(columns * rows * patches + rng.choice([0, 5])))
    lines = [f"size {columns} x {rows}", f"arrangement {rng.choice(ARRANGEMENTS)}", *block]
    for number in range(fabric_count):
        print_name = rng.choice(["", "", "", f", dot {rng.randrange(fabric_count // 4 + 1)}"])
        lines.append(f"fabric Scrap <{number}>, #{rng.getrandbits(24):06x}, {counts[number]}{print_name}")
    lines.append(f"pin R{rng.randint(1, rows)}C{rng.randint(1, columns)} L1 Scrap <{rng.choice(list(counts))}>")
    return "\n".join(lines)


def sized_plan(rng, blocks, drawing, fabrics_per_label):
    """Each label has scraps of its own, which are just large enough or have some to spare."""
    side = Fraction(len(drawing) * rng.randint(4, 16), 8)
    fabrics = []
    for label, (size, _) in cuts_of(drawing, side).items():
        for number, count in Counter(rng.randrange(fabrics_per_label) for _ in range(blocks * blocks)).items():
            scrap = [write_inches(each + Fraction(rng.choice([0, 0, rng.randrange(30)]), 8)) for each in size]
            rng.shuffle(scrap)
            amount = f"{count + rng.choice([0, 0, 2])} of {' x '.join(scrap)}"
            fabrics.append(f"fabric For {label} {number}, #{rng.getrandbits(24):06x}, {amount}")
    rng.shuffle(fabrics)
    lines = [f"size {blocks} x {blocks}", f"arrangement {rng.choice(ARRANGEMENTS)}", f"finished {write_inches(side)}"]
    return "\n".join([*lines, "block", *map(" ".join, drawing), *fabrics])
