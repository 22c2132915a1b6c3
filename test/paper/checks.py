"""Runs the built program, and sews each quilt on paper from recipes.txt alone.

The sewn quilt has to keep to the plan's block, size, counts, scraps and pins, use just what was cut,
have just the matching and weak seams that are listed, bear out each note on a medium and the list of
prints, have the cutting sizes that are listed, leave no light like a dark while a spare would help,
and be the quilt in the pictures. If there are no swaps, it can't have the wrong shade in a patch
while the right one is spare, nor a matching seam in a block of one shade that a leftover could part.
"""
import itertools
import re
from collections import Counter
from pathlib import Path

from .colors import gray_level, lightness, shade
from .pictures import SVG, covered_points, painted, read_picture
from .plans import label_of, quarters, read_plan, role, write_inches
from .program import make
from .rules import find_blurs, find_broken_pins, find_misfits, find_needless_matches, find_wrong_shades
from .sewing import find_seams, read_sections, sew

# Every note that a patch has had, and every way that one was cut, to show that each kind was checked.
seen_notes, seen_kinds = set(), set()


def contrasts(seams, color_in):
    """Returns how much lighter the light position is, for each seam between light and dark."""
    # Sorted by role, the dark position is first.
    pairs = {seam: sorted(seam, key=role) for seam in seams if {role(seam[0]), role(seam[1])} == {"L", "D"}}
    return {seam: lightness(color_in[light]) - lightness(color_in[dark]) for seam, (dark, light) in pairs.items()}


def expected_notes(seams, color_in, pinned):
    balance = Counter()
    for seam, contrast in contrasts(seams, color_in).items():
        for patch in seam:
            balance[patch] += seams[seam] * (contrast if role(patch) == "L" else -contrast)

    notes = {}
    for patch, color in color_in.items():
        parts = ["pinned"] if patch in pinned else []
        if shade(color) == "medium":
            parts.append("medium as light" if balance[patch] > 0 else "medium as dark" if balance[patch] < 0 else "medium")
        notes[patch] = ", ".join(parts)
    return notes


def check_seam_list(rows, seams, fabric_in):
    listed = [] if rows == [["None."]] else rows
    assert sorted(tuple(sorted((row[0], row[3]))) for row in listed) == sorted(seams)
    assert all(row == [row[0], fabric_in[row[0]], "meets", row[3], fabric_in[row[3]]] for row in listed)


def check_layout(plan, sections, patch_at, fabric_in):
    assert sections["THE BLOCK"] == plan.drawing
    assert set(fabric_in) == set(patch_at.values()) == plan.patches


def check_rules(plan, fabric_in, seams):
    faults = dict(
        broken_pins=find_broken_pins(plan, fabric_in),
        misfits=find_misfits(plan, fabric_in),
        blurs=find_blurs(plan, fabric_in),
    )
    if not plan.has_swaps:
        faults["wrong_shades"] = find_wrong_shades(plan, fabric_in)
        faults["needless_matches"] = find_needless_matches(plan, fabric_in, seams)
    assert not any(faults.values()), faults


def check_cutting_list(rows, fabric_in, fabrics):
    needed = {name: Counter() for name in fabrics}
    for patch, name in fabric_in.items():
        needed[name][label_of(patch)] += 1

    assert [row[0] for row in rows] == list(fabrics)
    for name, color, shade_name, have, cut, left, *patches in rows:
        count, used = fabrics[name]["count"], sum(needed[name].values())
        assert used <= count, name
        assert (color, shade_name) == (fabrics[name]["color"], shade(color)), name
        assert (int(have), int(cut), int(left)) == (count, used, count - used), name
        listed = patches[0].split(", ") if patches else []
        assert sorted(listed) == sorted(f"{number} x {label}" for label, number in needed[name].items()), name


def check_prints(sections, fabrics):
    headings = list(sections)
    assert headings[headings.index("WHAT TO CUT") + 1] == "PRINTS"
    rows = [] if sections["PRINTS"] == [["None."]] else sections["PRINTS"]
    spellings = {}
    for fabric in fabrics.values():
        for spelling in fabric["given"]:
            spellings.setdefault(fabric["print"], spelling)
    assert rows == [
        [spelling, ", ".join(name for name in fabrics if fabrics[name]["print"] == key)]
        for key, spelling in spellings.items()
    ]

    sharing = {pair for _, names in rows for pair in itertools.combinations(names.split(", "), 2)}
    pairs = itertools.combinations(fabrics, 2)
    assert sharing == {(one, other) for one, other in pairs if fabrics[one]["print"] == fabrics[other]["print"]}


def check_cutting_sizes(sections, cuts, fabric_in, fabrics):
    headings = list(sections)
    assert headings[headings.index("PRINTS") + 1] == "CUTTING SIZES"
    used = Counter((name, label_of(patch)) for patch, name in fabric_in.items())
    lines = {}
    for name in fabrics:
        for label in sorted(cuts, key=lambda label: ("LDA".index(label[0]), int(label[1:]))):
            size, kind = cuts[label]
            if used[name, label]:
                key = name, " x ".join(map(write_inches, size)), kind, label if kind == "template" else None
                lines.setdefault(key, []).append(label)
                seen_kinds.add(kind)
    assert sections["CUTTING SIZES"] == [
        [name, str(sum(used[name, label] for label in labels)), size, kind, ", ".join(labels)]
        for (name, size, kind, _), labels in lines.items()
    ]


def check_cards(sections, fabric_in, note_on, fabrics):
    root, colors = read_picture("recipes")
    label_at = {(x, y): label for x, y, label in quarters(sections["THE BLOCK"])}
    shown = {}
    for card in root.findall(SVG + "g"):
        heading, *lines = [text.text for text in card.findall(SVG + "text")]
        assert f"BLOCK {heading}" in sections, heading
        for line, path in zip(lines, card.iter(SVG + "path")):
            label, name, note = re.fullmatch(r"(\w+): (.*?)(?: \((.*)\))?", line).groups("")
            shown[f"{heading.split(':')[0]} {label}"] = name, note
            assert colors[path.get("fill")] == fabrics[name]["color"], line
            covered = set(covered_points(path.get("d"), label_at))
            assert covered == {point for point, each in label_at.items() if each == label}, line
    assert shown == {patch: (name, note_on[patch]) for patch, name in fabric_in.items()}


def check(text, *options):
    """Returns the seams that are listed as matching or weak."""
    printed = make(text, *options)
    plan = read_plan(text)
    fabrics = plan.fabrics
    sections = read_sections(Path("made/recipes.txt").read_text())
    patch_at, fabric_in, note_on = sew(sections)

    check_layout(plan, sections, patch_at, fabric_in)
    check_cutting_list(sections["WHAT TO CUT"][1:], fabric_in, fabrics)
    check_prints(sections, fabrics)

    assert bool(plan.cuts) == ("CUTTING SIZES" in sections) == ("Finished size" in printed)
    if plan.cuts:
        check_cutting_sizes(sections, plan.cuts, fabric_in, fabrics)

    seams = find_seams(patch_at)
    check_rules(plan, fabric_in, seams)

    color_in = {patch: fabrics[name]["color"] for patch, name in fabric_in.items()}
    print_in = {patch: fabrics[name]["print"] for patch, name in fabric_in.items()}
    matching = [(one, other) for one, other in seams if print_in[one] == print_in[other]]
    pattern = contrasts(seams, color_in)
    weak = [seam for seam, contrast in pattern.items() if contrast < 10]
    check_seam_list(sections["SEAMS BETWEEN MATCHING PRINTS"], matching, fabric_in)
    check_seam_list(sections["SEAMS WHERE LIGHT AND DARK ARE WEAK OR REVERSED"], weak, fabric_in)
    assert note_on == expected_notes(seams, color_in, plan.pinned)
    assert f"\nSeams between matching prints: {len(matching)} of {len(seams)}\n" in printed
    assert f"\nWeak seams between light and dark: {len(weak)} of {len(pattern)}\n" in printed
    seen_notes.update(note_on.values())

    shown = {point: (color_in[patch], f"{patch}: {fabric_in[patch]}") for point, patch in patch_at.items()}
    grays = {color: "#" + f"{gray_level(color):02x}" * 3 for color in set(color_in.values())}
    assert painted("quilt", patch_at) == shown
    assert painted("gray", patch_at) == {point: (grays[color], hint) for point, (color, hint) in shown.items()}
    check_cards(sections, fabric_in, note_on, fabrics)
    return matching + weak
