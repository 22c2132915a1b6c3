"""Runs the built program, and sews each quilt on paper from recipes.txt alone.

The sewn quilt has to keep to the plan's block, size, counts, scraps and pins, use just what was cut,
have just the matching and weak seams that are listed, bear out each note on a medium and the list of
prints, have the cutting sizes that are listed, leave no light like a dark while a spare would help,
and be the quilt in the pictures. If there are no swaps, it can't have the wrong shade in a patch
while the right one is spare, nor a matching seam in a block of one shade that a leftover could part.
"""
import functools
import itertools
import os
import random
import re
import subprocess
from collections import Counter
from fractions import Fraction
from pathlib import Path
from xml.etree import ElementTree

SVG = "{http://www.w3.org/2000/svg}"
TURNS = ["no turn", "quarter turn clockwise", "half turn", "quarter turn counterclockwise"]
ARRANGEMENTS = "diamonds zigzags furrows pinwheels sunshine basket straight".split()

# Both diagonals cut a grid square into four quarters. These are points inside them, in the
# picture's units, of which a square has six.
TOP, RIGHT, BOTTOM, LEFT = (3, 1), (5, 3), (3, 5), (1, 3)

# The steps from a quarter to those that it touches, and the length of the line between them, in
# two-hundredths of a square's side.
TOUCHING = {(2, 2): 141, (-2, 2): 141, (2, 0): 200, (0, 2): 200}

ALLOWANCES = {"rectangle": Fraction(1, 2), "triangle": Fraction(7, 8), "template": Fraction(5, 4)}

# Every note that a patch has had, and every way that one was cut, to show that each kind was checked.
seen_notes, seen_kinds = set(), set()


def read_inches(text):
    return sum(map(Fraction, text.split()))


def write_inches(length):
    return " ".join(str(part) for part in divmod(length, 1) if part)


def read_plan(text):
    fabrics, pins = {}, []
    for line in text.splitlines():
        keyword, _, rest = line.partition(" ")
        if keyword == "fabric":
            name, color, count, *print_name = rest.split(", ")
            count, _, scrap = count.partition(" of ")
            scrap = [read_inches(side) for side in scrap.split(" x ")] if scrap else None
            fabrics[name] = dict(color=color, count=int(count), scrap=scrap, print=(print_name or [name])[0].lower(), given=print_name)
        elif keyword == "pin":
            pins.append(rest.split(" ", 2))
    return fabrics, pins


def read_drawing(text):
    """Returns the plan's block, with the lowest free number on each piece that has none."""
    rows = re.search(r"^block\n((?: *[LDA].*\n)+)", text, re.MULTILINE)[1]
    taken = set(re.findall(r"[LDA]\d+", rows))

    def numbered(letter):
        label = next(f"{letter[0]}{n}" for n in itertools.count(1) if f"{letter[0]}{n}" not in taken)
        taken.add(label)
        return label

    return [row.split() for row in re.sub(r"[LDA](?!\d)", numbered, rows).splitlines()]


def read_sections(text):
    sections = {}
    for section in text.split("\n\n"):
        heading, *lines = section.splitlines()
        assert heading not in sections, heading
        sections[heading] = [re.split("  +", line.strip()) for line in lines if line.startswith("  ")]
    return sections


def quarters(drawing):
    """Yields a point in each quarter of each square of the block, with its patch's label."""
    for row, squares in enumerate(drawing):
        for column, square in enumerate(squares):
            labels = re.split(r"[/\\]", square)
            on_left = (LEFT, TOP if "/" in square else BOTTOM)
            for x, y in (TOP, RIGHT, BOTTOM, LEFT):
                yield 6 * column + x, 6 * row + y, labels[0 if (x, y) in on_left else -1]


def cuts_of(drawing, finished):
    """Returns each label's cut size, with the shorter side first, and its kind."""
    points_in, cuts = {}, {}
    for x, y, label in quarters(drawing):
        points_in.setdefault(label, set()).add((x, y))
    for label, points in points_in.items():
        left, top = (min(each) // 6 * 6 for each in zip(*points))
        own = {(x - left, y - top) for x, y in points}
        across, down = (max(each) // 6 + 1 for each in zip(*own))
        whole = {(x, y) for x, y, _ in quarters([["L"] * across] * down)}
        halves = [{(x, y) for x, y in whole if x < y}, {(x, y) for x, y in whole if x + y < 6 * across}]
        is_half = across == down and (own in halves or whole - own in halves)
        kind = "rectangle" if own == whole else "triangle" if is_half else "template"
        cuts[label] = sorted(side * finished / len(drawing) + ALLOWANCES[kind] for side in (across, down)), kind
    return cuts


def fits(cut, scrap):
    (wide, high), _ = cut
    return scrap is None or any(wide <= across and high <= down for across, down in (scrap, scrap[::-1]))


def sew(sections):
    """Returns the patch at each quarter's point, and each patch's fabric and note."""
    drawing = sections["THE BLOCK"]
    side = 6 * len(drawing)
    patch_at, fabric_in, note_on = {}, {}, {}
    for heading, rows in sections.items():
        if match := re.fullmatch(r"BLOCK (R(\d+)C(\d+)): (.*)", heading):
            place, row, column, turn = match.groups()
            for label, name, *note in rows:
                fabric_in[f"{place} {label}"] = name
                note_on[f"{place} {label}"] = "".join(note)
            for x, y, label in quarters(drawing):
                for _ in range(TURNS.index(turn)):
                    x, y = side - y, x
                patch_at[(int(column) - 1) * side + x, (int(row) - 1) * side + y] = f"{place} {label}"
    return patch_at, fabric_in, note_on


def find_seams(patch_at):
    """Returns the length of each seam, by its two patches."""
    seams = Counter()
    for (x, y), patch in patch_at.items():
        for (right, down), length in TOUCHING.items():
            other = patch_at.get((x + right, y + down), patch)
            is_corner = right != 0 and down != 0 and (x // 6, y // 6) != ((x + right) // 6, (y + down) // 6)
            if other != patch and not is_corner:
                seams[tuple(sorted((patch, other)))] += length
    return seams


def covered_points(path, points):
    loops = [[tuple(map(int, corner.split())) for corner in loop.split("L")] for loop in re.findall("M(.*?)Z", path)]
    edges = [edge for loop in loops for edge in zip(loop, loop[1:] + loop[:1])]
    xs, ys = zip(*(start for start, _ in edges))
    for x in range(min(xs) + 1, max(xs), 2):
        for y in range(min(ys) + 1, max(ys), 2):
            crossings = sum(
                (y1 > y) != (y2 > y) and x < x1 + (y - y1) * (x2 - x1) / (y2 - y1) for (x1, y1), (x2, y2) in edges
            )
            if (x, y) in points and crossings % 2:
                yield x, y


def read_picture(name):
    """Returns the picture's root, and the color behind each paint."""
    root = ElementTree.parse(f"made/{name}.svg").getroot()
    return root, {f"url(#{each.get('id')})": each[0].get("fill") for each in root.iter(SVG + "pattern")}


def painted(name, points):
    """Returns the color at each point, and what pointing there shows."""
    root, colors = read_picture(name)
    return {
        point: (colors.get(path.get("fill"), path.get("fill")), path.find(SVG + "title").text)
        for path in root.find(SVG + "g")
        for point in covered_points(path.get("d"), points)
    }


def luminance(color):
    channels = [int(color[at:at + 2], 16) / 255 for at in (1, 3, 5)]
    linear = [c / 12.92 if c <= 0.04045 else ((c + 0.055) / 1.055) ** 2.4 for c in channels]
    return 0.2126 * linear[0] + 0.7152 * linear[1] + 0.0722 * linear[2]


def gray_level(color):
    light = luminance(color)
    return round(255 * (12.92 * light if light <= 0.0031308 else 1.055 * light ** (1 / 2.4) - 0.055))


def lightness(color):
    """CIE L*, to the nearest whole number."""
    light = luminance(color)
    return round(116 * light ** (1 / 3) - 16 if light > (6 / 29) ** 3 else (29 / 3) ** 3 * light)


def shade(color):
    return "dark" if lightness(color) < 40 else "medium" if lightness(color) < 70 else "light"


def role(patch):
    return patch.split()[1][0]


def contrasts(seams, color_in):
    """Returns how much lighter the light position is, for each seam between light and dark."""
    # Sorted by role, the dark position is first.
    pairs = {seam: sorted(seam, key=role) for seam in seams if {role(seam[0]), role(seam[1])} == {"L", "D"}}
    return {seam: lightness(color_in[light]) - lightness(color_in[dark]) for seam, (dark, light) in pairs.items()}


def expected_notes(seams, color_in, pinned):
    balance = Counter()
    for seam, contrast in contrasts(seams, color_in).items():
        for patch in seam:
            balance[patch] += seams[seam] * (contrast if role(patch) == "L" else -contrast)

    notes = {}
    for patch, color in color_in.items():
        parts = ["pinned"] if patch in pinned else []
        if shade(color) == "medium":
            parts.append("medium as light" if balance[patch] > 0 else "medium as dark" if balance[patch] < 0 else "medium")
        notes[patch] = ", ".join(parts)
    return notes


def check_seam_list(rows, seams, fabric_in):
    listed = [] if rows == [["None."]] else rows
    assert sorted(tuple(sorted((row[0], row[3]))) for row in listed) == sorted(seams)
    assert all(row == [row[0], fabric_in[row[0]], "meets", row[3], fabric_in[row[3]]] for row in listed)


def check_shape(plan, sections, patch_at, fabric_in):
    assert sections["THE BLOCK"] == read_drawing(plan)
    columns, rows = map(int, re.search(r"^size (\d+) x (\d+)", plan, re.MULTILINE).groups())
    labels = {label for _, _, label in quarters(sections["THE BLOCK"])}
    places = [f"R{row + 1}C{column + 1}" for row in range(rows) for column in range(columns)]
    assert set(fabric_in) == set(patch_at.values()) == {f"{place} {label}" for place in places for label in labels}


def check_cutting_list(rows, fabric_in, fabrics):
    needed = {name: Counter() for name in fabrics}
    for patch, name in fabric_in.items():
        needed[name][patch.split()[1]] += 1

    assert [row[0] for row in rows] == list(fabrics)
    for name, color, shade_name, have, cut, left, *patches in rows:
        count, used = fabrics[name]["count"], sum(needed[name].values())
        assert used <= count, name
        assert (color, shade_name) == (fabrics[name]["color"], shade(color)), name
        assert (int(have), int(cut), int(left)) == (count, used, count - used), name
        listed = patches[0].split(", ") if patches else []
        assert sorted(listed) == sorted(f"{number} x {label}" for label, number in needed[name].items()), name


def check_prints(sections, fabrics):
    headings = list(sections)
    assert headings[headings.index("WHAT TO CUT") + 1] == "PRINTS"
    rows = [] if sections["PRINTS"] == [["None."]] else sections["PRINTS"]
    spellings = {}
    for fabric in fabrics.values():
        for spelling in fabric["given"]:
            spellings.setdefault(fabric["print"], spelling)
    assert rows == [
        [spelling, ", ".join(name for name in fabrics if fabrics[name]["print"] == key)]
        for key, spelling in spellings.items()
    ]

    sharing = {pair for _, names in rows for pair in itertools.combinations(names.split(", "), 2)}
    pairs = itertools.combinations(fabrics, 2)
    assert sharing == {(one, other) for one, other in pairs if fabrics[one]["print"] == fabrics[other]["print"]}


def check_cutting_sizes(sections, cuts, fabric_in, fabrics):
    headings = list(sections)
    assert headings[headings.index("PRINTS") + 1] == "CUTTING SIZES"
    used = Counter((name, patch.split()[1]) for patch, name in fabric_in.items())
    lines = {}
    for name in fabrics:
        for label in sorted(cuts, key=lambda label: ("LDA".index(label[0]), int(label[1:]))):
            size, kind = cuts[label]
            if used[name, label]:
                key = name, " x ".join(map(write_inches, size)), kind, label if kind == "template" else None
                lines.setdefault(key, []).append(label)
                seen_kinds.add(kind)
    assert sections["CUTTING SIZES"] == [
        [name, str(sum(used[name, label] for label in labels)), size, kind, ", ".join(labels)]
        for (name, size, kind, _), labels in lines.items()
    ]


def find_spares(fabric_in, pinned, fabrics, cuts):
    """Returns the fabrics that are spare for each label and fabric that an unpinned light or dark has."""
    used = Counter(fabric_in.values())
    left = {name for name in fabrics if used[name] < fabrics[name]["count"]}
    free = {(patch.split()[1], name) for patch, name in fabric_in.items() if patch not in pinned}
    accents = {(label, name) for label, name in free if label[0] == "A"}

    @functools.cache
    def takes(label, name):
        return cuts is None or fits(cuts[label], fabrics[name]["scrap"])

    @functools.cache
    def at_hand(own):
        return left | {name for accent, name in accents if takes(accent, own)}

    return {(label, own): [name for name in at_hand(own) if takes(label, name)] for label, own in free - accents}


def check_shades(fabric_in, pinned, fabrics, cuts):
    shade_of = {name: shade(fabric["color"]) for name, fabric in fabrics.items()}
    for (label, own), names in find_spares(fabric_in, pinned, fabrics, cuts).items():
        right, wrong = ("light", "dark") if label[0] == "L" else ("dark", "light")
        assert shade_of[own] != wrong or all(shade_of[name] != right for name in names), (label, own)


def check_parting(seams, fabric_in, pinned, fabrics, cuts):
    letters = {role(patch) for patch in fabric_in} - {"A"}
    if len(letters) != 1:
        return
    used, beside = Counter(fabric_in.values()), {patch: set() for patch in fabric_in}
    right = "light" if letters == {"L"} else "dark"
    left = [fabric for name, fabric in fabrics.items() if used[name] < fabric["count"] and shade(fabric["color"]) == right]
    for seam in seams:
        for patch, other in (seam, seam[::-1]):
            beside[patch].add(fabrics[fabric_in[other]]["print"])
    for patch, prints in beside.items():
        if role(patch) != "A" and patch not in pinned and fabrics[fabric_in[patch]]["print"] in prints:
            fitting = [fabric for fabric in left if cuts is None or fits(cuts[patch.split()[1]], fabric["scrap"])]
            assert all(fabric["print"] in prints for fabric in fitting), patch


def check_pattern(fabric_in, pinned, fabrics, cuts):
    shade_of = {name: lightness(fabric["color"]) for name, fabric in fabrics.items()}
    spares_for = find_spares(fabric_in, pinned, fabrics, cuts)
    lights, darks = ({(label, name) for label, name in spares_for if label[0] == letter} for letter in "LD")

    def spares(label, own):
        return [shade_of[name] for name in spares_for[label, own]]

    dark_shades, light_shades = ({shade_of[name] for _, name in side} for side in (darks, lights))
    for label, name in lights:
        if any(shade_of[name] < dark + 10 for dark in dark_shades):
            assert all(spare < shade_of[name] + 10 for spare in spares(label, name)), (label, name)
    for label, name in darks:
        if any(light < shade_of[name] + 10 for light in light_shades):
            assert all(spare > shade_of[name] - 10 for spare in spares(label, name)), (label, name)

    # A label is pinned to one fabric in every block if it has just one, and no patch that's free.
    names_in = {}
    for patch, name in fabric_in.items():
        names_in.setdefault(patch.split()[1], set()).add(name if patch in pinned else None)
    throughout = {(label[0], shade_of[name]) for label, (name, *more) in names_in.items() if name and not more}
    for letter, other in throughout:
        for label, name in {"D": lights, "L": darks, "A": []}[letter]:
            own = shade_of[name]
            if letter == "D" and own < other + 10:
                assert all(spare < max(own, other) + 10 for spare in spares(label, name)), (label, name)
            if letter == "L" and other < own + 10:
                assert all(spare > min(own, other) - 10 for spare in spares(label, name)), (label, name)


def check_cards(sections, fabric_in, note_on, fabrics):
    root, colors = read_picture("recipes")
    label_at = {(x, y): label for x, y, label in quarters(sections["THE BLOCK"])}
    shown = {}
    for card in root.findall(SVG + "g"):
        heading, *lines = [text.text for text in card.findall(SVG + "text")]
        assert f"BLOCK {heading}" in sections, heading
        for line, path in zip(lines, card.iter(SVG + "path")):
            label, name, note = re.fullmatch(r"(\w+): (.*?)(?: \((.*)\))?", line).groups("")
            shown[f"{heading.split(':')[0]} {label}"] = name, note
            assert colors[path.get("fill")] == fabrics[name]["color"], line
            covered = set(covered_points(path.get("d"), label_at))
            assert covered == {point for point, each in label_at.items() if each == label}, line
    assert shown == {patch: (name, note_on[patch]) for patch, name in fabric_in.items()}


def check(plan, *options):
    """Returns the seams that are listed as matching or weak."""
    Path("plan.txt").write_text(plan)
    printed = subprocess.check_output([os.environ["PROGRAM"], "plan.txt", "--out", "made", *options], text=True)
    fabrics, pins = read_plan(plan)
    sections = read_sections(Path("made/recipes.txt").read_text())
    patch_at, fabric_in, note_on = sew(sections)

    check_shape(plan, sections, patch_at, fabric_in)
    check_cutting_list(sections["WHAT TO CUT"][1:], fabric_in, fabrics)
    check_prints(sections, fabrics)

    finished = re.search(r"^finished (.*)", plan, re.MULTILINE)
    assert bool(finished) == ("CUTTING SIZES" in sections) == ("Finished size" in printed)
    cuts = None
    if finished:
        cuts = cuts_of(sections["THE BLOCK"], read_inches(finished[1]))
        check_cutting_sizes(sections, cuts, fabric_in, fabrics)
        assert all(fits(cuts[patch.split()[1]], fabrics[name]["scrap"]) for patch, name in fabric_in.items())

    pinned = set()
    for place, label, name in pins:
        named = [each for each in fabric_in if each.split()[1] == label and place in ("all", each.split()[0])]
        assert named and all(fabric_in[each] == name for each in named)
        pinned.update(named)
    check_pattern(fabric_in, pinned, fabrics, cuts)

    seams = find_seams(patch_at)
    if not re.search(r"^swap ", plan, re.MULTILINE):
        check_shades(fabric_in, pinned, fabrics, cuts)
        check_parting(seams, fabric_in, pinned, fabrics, cuts)

    color_in = {patch: fabrics[name]["color"] for patch, name in fabric_in.items()}
    print_in = {patch: fabrics[name]["print"] for patch, name in fabric_in.items()}
    matching = [(one, other) for one, other in seams if print_in[one] == print_in[other]]
    pattern = contrasts(seams, color_in)
    weak = [seam for seam, contrast in pattern.items() if contrast < 10]
    check_seam_list(sections["SEAMS BETWEEN MATCHING PRINTS"], matching, fabric_in)
    check_seam_list(sections["SEAMS WHERE LIGHT AND DARK ARE WEAK OR REVERSED"], weak, fabric_in)
    assert note_on == expected_notes(seams, color_in, pinned)
    assert f"\nSeams between matching prints: {len(matching)} of {len(seams)}\n" in printed
    assert f"\nWeak seams between light and dark: {len(weak)} of {len(pattern)}\n" in printed
    seen_notes.update(note_on.values())

    shown = {point: (color_in[patch], f"{patch}: {fabric_in[patch]}") for point, patch in patch_at.items()}
    grays = {color: "#" + f"{gray_level(color):02x}" * 3 for color in set(color_in.values())}
    assert painted("quilt", patch_at) == shown
    assert painted("gray", patch_at) == {point: (grays[color], hint) for point, (color, hint) in shown.items()}
    check_cards(sections, fabric_in, note_on, fabrics)
    return matching + weak


def loose_drawing(rng, squares):
    """Below one strip, each piece is a patch by itself."""
    def square():
        return rng.choice("LDA") + rng.choice(["", rng.choice("/\\") + rng.choice("LDA")])

    drawing = [[square() for _ in range(squares)] for _ in range(squares)]
    drawing[0] = ["L1"] * squares
    return drawing


def joined_drawing(rng, squares):
    """Most pieces join the patch to their left or above them, so patches bend and branch."""
    drawing, label_at, numbers = [], {}, itertools.count(1)

    def label(*touching):
        number = next(numbers)
        fresh = "L1" if number == 1 else f"{rng.choice('LDA')}{number}"
        return rng.choice([each for each in touching if each] * 2 + [fresh])

    for row in range(squares):
        drawing.append([])
        for column in range(squares):
            slash = rng.choice(["", "/", "\\"])
            left, above = label_at.get((row, column - 1, RIGHT)), label_at.get((row - 1, column, BOTTOM))
            first = label(left, None if slash == "\\" else above)
            second = label(above if slash == "\\" else None) if slash else first
            label_at[row, column, RIGHT] = second
            label_at[row, column, BOTTOM] = second if slash == "/" else first
            drawing[-1].append(first + slash + second if slash else first)
    return drawing


def random_plan(rng, columns, rows, squares, fabric_count, draw=loose_drawing):
    """The pile has little or nothing to spare, and some of its prints match."""
    block = ["block", *map(" ".join, draw(rng, squares))]
    patches = len({label for _, _, label in quarters(read_drawing("\n".join(block) + "\n"))})
    counts = Counter(rng.randrange(fabric_count) for _ in range(columns * rows * patches + rng.choice([0, 5])))
    lines = [f"size {columns} x {rows}", f"arrangement {rng.choice(ARRANGEMENTS)}", *block]
    for number in range(fabric_count):
        print_name = rng.choice(["", "", "", f", dot {rng.randrange(fabric_count // 4 + 1)}"])
        lines.append(f"fabric Scrap <{number}>, #{rng.getrandbits(24):06x}, {counts[number]}{print_name}")
    lines.append(f"pin R{rng.randint(1, rows)}C{rng.randint(1, columns)} L1 Scrap <{rng.choice(list(counts))}>")
    return "\n".join(lines)


def sized_plan(rng, blocks, drawing, fabrics_per_label):
    """Each label has scraps of its own, which are just large enough or have some to spare."""
    side = Fraction(len(drawing) * rng.randint(4, 16), 8)
    fabrics = []
    for label, (size, _) in cuts_of(drawing, side).items():
        for number, count in Counter(rng.randrange(fabrics_per_label) for _ in range(blocks * blocks)).items():
            scrap = [write_inches(each + Fraction(rng.choice([0, 0, rng.randrange(30)]), 8)) for each in size]
            rng.shuffle(scrap)
            amount = f"{count + rng.choice([0, 0, 2])} of {' x '.join(scrap)}"
            fabrics.append(f"fabric For {label} {number}, #{rng.getrandbits(24):06x}, {amount}")
    rng.shuffle(fabrics)
    lines = [f"size {blocks} x {blocks}", f"arrangement {rng.choice(ARRANGEMENTS)}", f"finished {write_inches(side)}"]
    return "\n".join([*lines, "block", *map(" ".join, drawing), *fabrics])
