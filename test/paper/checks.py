"""Runs the built program, and sews each quilt on paper from recipes.txt alone.

The sewn quilt has to keep to the plan's block, size, counts, scraps and pins, use just what was cut,
have just the matching and weak seams that are listed, bear out each note on a medium and the list of
prints, have the cutting sizes that are listed, leave no light like a dark while a spare would help,
and be the quilt in the pictures. If there are no swaps, it can't have the wrong shade in a patch
while the right one is spare, nor a matching seam in a block of one shade that a leftover could part.
"""
import itertools
import re
from collections import Counter
from pathlib import Path

from .colors import gray_level, lightness, shade
from .pictures import SVG, covered_points, painted, read_picture
from .plans import label_of, quarters, read_plan, role, write_inches
from .program import make
from .rules import find_blurs, find_broken_pins, find_misfits, find_needless_matches, find_wrong_shades
from .sewing import sew

# Every note that a patch has had, and every way that one was cut, to show that each kind was checked.
seen_notes, seen_kinds = set(), set()


def check(text, *options):
    """Runs the plan, checks all that comes of it, and returns the sewn quilt."""
    printed = make(text, *options)
    plan, quilt = read_plan(text), sew(Path("made/recipes.txt").read_text())
    check_layout(plan, quilt)
    check_rules(plan, quilt)
    check_cutting_list(plan, quilt)
    check_prints(plan, quilt)
    assert bool(plan.cuts) == ("CUTTING SIZES" in quilt.sections) == ("Finished size" in printed)
    if plan.cuts:
        check_cutting_sizes(plan, quilt)
    check_seams(plan, quilt, printed)
    check_notes(plan, quilt)
    check_pictures(plan, quilt)
    check_cards(plan, quilt)
    return quilt


def check_layout(plan, quilt):
    assert quilt.sections["THE BLOCK"] == plan.drawing
    assert set(quilt.fabric_in) == set(quilt.patch_at.values()) == plan.patches


def check_rules(plan, quilt):
    fabric_in = quilt.fabric_in
    faults = dict(
        broken_pins=find_broken_pins(plan, fabric_in),
        misfits=find_misfits(plan, fabric_in),
        blurs=find_blurs(plan, fabric_in),
    )
    if not plan.has_swaps:
        faults["wrong_shades"] = find_wrong_shades(plan, fabric_in)
        faults["needless_matches"] = find_needless_matches(plan, fabric_in, quilt.seams)
    assert not any(faults.values()), faults


def check_cutting_list(plan, quilt):
    fabrics, rows = plan.fabrics, quilt.sections["WHAT TO CUT"][1:]
    needed = {name: Counter() for name in fabrics}
    for patch, name in quilt.fabric_in.items():
        needed[name][label_of(patch)] += 1

    assert [row[0] for row in rows] == list(fabrics)
    for name, color, shade_name, have, cut, left, *patches in rows:
        count, used = fabrics[name]["count"], sum(needed[name].values())
        assert used <= count, name
        assert (color, shade_name) == (fabrics[name]["color"], shade(color)), name
        assert (int(have), int(cut), int(left)) == (count, used, count - used), name
        listed = patches[0].split(", ") if patches else []
        assert sorted(listed) == sorted(f"{number} x {label}" for label, number in needed[name].items()), name


def check_prints(plan, quilt):
    fabrics, sections = plan.fabrics, quilt.sections
    headings = list(sections)
    assert headings[headings.index("WHAT TO CUT") + 1] == "PRINTS"
    rows = [] if sections["PRINTS"] == [["None."]] else sections["PRINTS"]
    spellings = {}
    for fabric in fabrics.values():
        for spelling in fabric["given"]:
            spellings.setdefault(fabric["print"], spelling)
    assert rows == [
        [spelling, ", ".join(name for name in fabrics if fabrics[name]["print"] == key)]
        for key, spelling in spellings.items()
    ]

    sharing = {pair for _, names in rows for pair in itertools.combinations(names.split(", "), 2)}
    pairs = itertools.combinations(fabrics, 2)
    assert sharing == {(one, other) for one, other in pairs if fabrics[one]["print"] == fabrics[other]["print"]}


def check_cutting_sizes(plan, quilt):
    fabrics, cuts, sections = plan.fabrics, plan.cuts, quilt.sections
    headings = list(sections)
    assert headings[headings.index("PRINTS") + 1] == "CUTTING SIZES"
    used = Counter((name, label_of(patch)) for patch, name in quilt.fabric_in.items())
    lines = {}
    for name in fabrics:
        for label in sorted(cuts, key=lambda label: ("LDA".index(label[0]), int(label[1:]))):
            size, kind = cuts[label]
            if used[name, label]:
                key = name, " x ".join(map(write_inches, size)), kind, label if kind == "template" else None
                lines.setdefault(key, []).append(label)
                seen_kinds.add(kind)
    assert sections["CUTTING SIZES"] == [
        [name, str(sum(used[name, label] for label in labels)), size, kind, ", ".join(labels)]
        for (name, size, kind, _), labels in lines.items()
    ]


def colors_in(plan, quilt):
    return {patch: plan.fabrics[name]["color"] for patch, name in quilt.fabric_in.items()}


def contrasts(seams, color_in):
    """Returns how much lighter the light position is, for each seam between light and dark."""
    # Sorted by role, the dark position is first.
    pairs = {seam: sorted(seam, key=role) for seam in seams if {role(seam[0]), role(seam[1])} == {"L", "D"}}
    return {seam: lightness(color_in[light]) - lightness(color_in[dark]) for seam, (dark, light) in pairs.items()}


def check_seams(plan, quilt, printed):
    print_in = {patch: plan.fabrics[name]["print"] for patch, name in quilt.fabric_in.items()}
    matching = [(one, other) for one, other in quilt.seams if print_in[one] == print_in[other]]
    pattern = contrasts(quilt.seams, colors_in(plan, quilt))
    weak = [seam for seam, contrast in pattern.items() if contrast < 10]
    assert quilt.matching_seams == sorted(matching)
    assert quilt.weak_seams == sorted(weak)
    assert f"\nSeams between matching prints: {len(matching)} of {len(quilt.seams)}\n" in printed
    assert f"\nWeak seams between light and dark: {len(weak)} of {len(pattern)}\n" in printed


def check_notes(plan, quilt):
    color_in, pinned, balance = colors_in(plan, quilt), plan.pinned, Counter()
    for seam, contrast in contrasts(quilt.seams, color_in).items():
        for patch in seam:
            balance[patch] += quilt.seams[seam] * (contrast if role(patch) == "L" else -contrast)

    notes = {}
    for patch, color in color_in.items():
        parts = ["pinned"] if patch in pinned else []
        if shade(color) == "medium":
            parts.append("medium as light" if balance[patch] > 0 else "medium as dark" if balance[patch] < 0 else "medium")
        notes[patch] = ", ".join(parts)
    assert quilt.note_on == notes
    seen_notes.update(notes.values())


def check_pictures(plan, quilt):
    color_in = colors_in(plan, quilt)
    shown = {point: (color_in[patch], f"{patch}: {quilt.fabric_in[patch]}") for point, patch in quilt.patch_at.items()}
    grays = {color: "#" + f"{gray_level(color):02x}" * 3 for color in set(color_in.values())}
    assert painted("quilt", quilt.patch_at) == shown
    assert painted("gray", quilt.patch_at) == {point: (grays[color], hint) for point, (color, hint) in shown.items()}


def check_cards(plan, quilt):
    fabrics, sections = plan.fabrics, quilt.sections
    root, colors = read_picture("recipes")
    label_at = {(x, y): label for x, y, label in quarters(sections["THE BLOCK"])}
    shown = {}
    for card in root.findall(SVG + "g"):
        heading, *lines = [text.text for text in card.findall(SVG + "text")]
        assert f"BLOCK {heading}" in sections, heading
        for line, path in zip(lines, card.iter(SVG + "path")):
            label, name, note = re.fullmatch(r"(\w+): (.*?)(?: \((.*)\))?", line).groups("")
            shown[f"{heading.split(':')[0]} {label}"] = name, note
            assert colors[path.get("fill")] == fabrics[name]["color"], line
            covered = set(covered_points(path.get("d"), label_at))
            assert covered == {point for point, each in label_at.items() if each == label}, line
    assert shown == {patch: (name, quilt.note_on[patch]) for patch, name in quilt.fabric_in.items()}
