"""Reads a plan, and works out its block's points and cut sizes."""
import itertools
import re
from dataclasses import dataclass
from fractions import Fraction

# Both diagonals cut a grid square into four quarters. These are points inside them, in the
# picture's units, of which a square has six.
TOP, RIGHT, BOTTOM, LEFT = (3, 1), (5, 3), (3, 5), (1, 3)

ALLOWANCES = {"rectangle": Fraction(1, 2), "triangle": Fraction(7, 8), "template": Fraction(5, 4)}


def read_inches(text):
    return sum(map(Fraction, text.split()))


def write_inches(length):
    return " ".join(str(part) for part in divmod(length, 1) if part)


@dataclass
class Plan:
    drawing: list
    patches: set  # Each one's name, such as "R1C2 L1".
    fabrics: dict
    pins: set  # Pairs of a patch and a fabric's name.
    cuts: dict  # For each label. It's empty if there's no `finished`.
    has_swaps: bool

    @property
    def pinned(self):
        return {patch for patch, _ in self.pins}

    def fits(self, label, name):
        """Whether a patch with this label can be cut from the fabric, upright or turned."""
        scrap = self.fabrics[name]["scrap"]
        if scrap is None:
            return True
        (wide, high), _ = self.cuts[label]
        return any(wide <= across and high <= down for across, down in (scrap, scrap[::-1]))


def label_of(patch):
    return patch.split()[1]


def role(patch):
    return label_of(patch)[0]


def read_plan(text):
    drawing = read_drawing(text)
    columns, rows = map(int, re.search(r"^size (\d+) x (\d+)", text, re.MULTILINE).groups())
    places = [f"R{row + 1}C{column + 1}" for row in range(rows) for column in range(columns)]
    labels = {label for _, _, label in quarters(drawing)}
    patches = {f"{place} {label}" for place in places for label in labels}
    fabrics, pins, cuts, has_swaps = {}, set(), {}, False
    for line in text.splitlines():
        keyword, _, rest = line.partition(" ")
        if keyword == "fabric":
            name, color, count, *print_name = rest.split(", ")
            count, _, scrap = count.partition(" of ")
            scrap = [read_inches(side) for side in scrap.split(" x ")] if scrap else None
            fabrics[name] = dict(color=color, count=int(count), scrap=scrap, print=(print_name or [name])[0].lower(), given=print_name)
        elif keyword == "pin":
            target, label, name = rest.split(" ", 2)
            pins.update((f"{place} {label}", name) for place in (places if target == "all" else [target]))
        elif keyword == "finished":
            cuts = cuts_of(drawing, read_inches(rest))
        elif keyword == "swap":
            has_swaps = True
    return Plan(drawing, patches, fabrics, pins, cuts, has_swaps)


def read_drawing(text):
    """Returns the plan's block, with the lowest free number on each piece that has none."""
    rows = re.search(r"^block\n((?: *[LDA].*\n)+)", text, re.MULTILINE)[1]
    taken = set(re.findall(r"[LDA]\d+", rows))

    def numbered(letter):
        label = next(f"{letter[0]}{n}" for n in itertools.count(1) if f"{letter[0]}{n}" not in taken)
        taken.add(label)
        return label

    return [row.split() for row in re.sub(r"[LDA](?!\d)", numbered, rows).splitlines()]


def quarters(drawing):
    """Yields a point in each quarter of each square of the block, with its patch's label."""
    for row, squares in enumerate(drawing):
        for column, square in enumerate(squares):
            labels = re.split(r"[/\\]", square)
            on_left = (LEFT, TOP if "/" in square else BOTTOM)
            for x, y in (TOP, RIGHT, BOTTOM, LEFT):
                yield 6 * column + x, 6 * row + y, labels[0 if (x, y) in on_left else -1]


def cuts_of(drawing, finished):
    """Returns each label's cut size, with the shorter side first, and its kind."""
    points_in, cuts = {}, {}
    for x, y, label in quarters(drawing):
        points_in.setdefault(label, set()).add((x, y))
    for label, points in points_in.items():
        left, top = (min(each) // 6 * 6 for each in zip(*points))
        own = {(x - left, y - top) for x, y in points}
        across, down = (max(each) // 6 + 1 for each in zip(*own))
        whole = {(x, y) for x, y, _ in quarters([["L"] * across] * down)}
        halves = [{(x, y) for x, y in whole if x < y}, {(x, y) for x, y in whole if x + y < 6 * across}]
        is_half = across == down and (own in halves or whole - own in halves)
        kind = "rectangle" if own == whole else "triangle" if is_half else "template"
        cuts[label] = sorted(side * finished / len(drawing) + ALLOWANCES[kind] for side in (across, down)), kind
    return cuts
