"""Sews a quilt on paper from recipes.txt alone."""
import re
from collections import Counter
from dataclasses import dataclass

from .plans import quarters

TURNS = ["no turn", "quarter turn clockwise", "half turn", "quarter turn counterclockwise"]

# The steps from a quarter to those that it touches, and the length of the line between them, in
# two-hundredths of a square's side.
TOUCHING = {(2, 2): 141, (-2, 2): 141, (2, 0): 200, (0, 2): 200}


@dataclass
class Quilt:
    sections: dict  # The rows under each heading of recipes.txt.
    patch_at: dict  # For a point in each quarter of each square.
    fabric_in: dict  # For each patch.
    note_on: dict  # For each patch.
    seams: dict  # Each one's length, by its two patches.

    @property
    def matching_seams(self):
        return self.listed_under("SEAMS BETWEEN MATCHING PRINTS")

    @property
    def weak_seams(self):
        return self.listed_under("SEAMS WHERE LIGHT AND DARK ARE WEAK OR REVERSED")

    def listed_under(self, heading):
        """Returns the seams that recipes.txt lists there, which have to name the right fabrics."""
        rows = [] if self.sections[heading] == [["None."]] else self.sections[heading]
        assert all(row == [row[0], self.fabric_in[row[0]], "meets", row[3], self.fabric_in[row[3]]] for row in rows)
        return sorted(tuple(sorted((row[0], row[3]))) for row in rows)


def read_sections(text):
    sections = {}
    for section in text.split("\n\n"):
        heading, *lines = section.splitlines()
        assert heading not in sections, heading
        sections[heading] = [re.split("  +", line.strip()) for line in lines if line.startswith("  ")]
    return sections


def sew(recipes):
    sections = read_sections(recipes)
    drawing = sections["THE BLOCK"]
    side = 6 * len(drawing)
    patch_at, fabric_in, note_on = {}, {}, {}
    for heading, rows in sections.items():
        if match := re.fullmatch(r"BLOCK (R(\d+)C(\d+)): (.*)", heading):
            place, row, column, turn = match.groups()
            for label, name, *note in rows:
                fabric_in[f"{place} {label}"] = name
                note_on[f"{place} {label}"] = "".join(note)
            for x, y, label in quarters(drawing):
                for _ in range(TURNS.index(turn)):
                    x, y = side - y, x
                patch_at[(int(column) - 1) * side + x, (int(row) - 1) * side + y] = f"{place} {label}"
    return Quilt(sections, patch_at, fabric_in, note_on, find_seams(patch_at))


def find_seams(patch_at):
    """Returns the length of each seam, by its two patches."""
    seams = Counter()
    for (x, y), patch in patch_at.items():
        for (right, down), length in TOUCHING.items():
            other = patch_at.get((x + right, y + down), patch)
            is_corner = right != 0 and down != 0 and (x // 6, y // 6) != ((x + right) // 6, (y + down) // 6)
            if other != patch and not is_corner:
                seams[tuple(sorted((patch, other)))] += length
    return seams
