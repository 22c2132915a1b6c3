"""Slow models of the rules on how fabrics are dealt."""
import functools
from collections import Counter

from .colors import lightness, shade
from .plans import fits
from .sewing import role


def find_spares(fabric_in, pinned, fabrics, cuts):
    """Returns the fabrics that are spare for each label and fabric that an unpinned light or dark has."""
    used = Counter(fabric_in.values())
    left = {name for name in fabrics if used[name] < fabrics[name]["count"]}
    free = {(patch.split()[1], name) for patch, name in fabric_in.items() if patch not in pinned}
    accents = {(label, name) for label, name in free if label[0] == "A"}

    @functools.cache
    def takes(label, name):
        return cuts is None or fits(cuts[label], fabrics[name]["scrap"])

    @functools.cache
    def at_hand(own):
        return left | {name for accent, name in accents if takes(accent, own)}

    return {(label, own): [name for name in at_hand(own) if takes(label, name)] for label, own in free - accents}


def check_pattern(fabric_in, pinned, fabrics, cuts):
    shade_of = {name: lightness(fabric["color"]) for name, fabric in fabrics.items()}
    spares_for = find_spares(fabric_in, pinned, fabrics, cuts)
    lights, darks = ({(label, name) for label, name in spares_for if label[0] == letter} for letter in "LD")

    def spares(label, own):
        return [shade_of[name] for name in spares_for[label, own]]

    dark_shades, light_shades = ({shade_of[name] for _, name in side} for side in (darks, lights))
    for label, name in lights:
        if any(shade_of[name] < dark + 10 for dark in dark_shades):
            assert all(spare < shade_of[name] + 10 for spare in spares(label, name)), (label, name)
    for label, name in darks:
        if any(light < shade_of[name] + 10 for light in light_shades):
            assert all(spare > shade_of[name] - 10 for spare in spares(label, name)), (label, name)

    # A label is pinned to one fabric in every block if it has just one, and no patch that's free.
    names_in = {}
    for patch, name in fabric_in.items():
        names_in.setdefault(patch.split()[1], set()).add(name if patch in pinned else None)
    throughout = {(label[0], shade_of[name]) for label, (name, *more) in names_in.items() if name and not more}
    for letter, other in throughout:
        for label, name in {"D": lights, "L": darks, "A": []}[letter]:
            own = shade_of[name]
            if letter == "D" and own < other + 10:
                assert all(spare < max(own, other) + 10 for spare in spares(label, name)), (label, name)
            if letter == "L" and other < own + 10:
                assert all(spare > min(own, other) - 10 for spare in spares(label, name)), (label, name)


def check_shades(fabric_in, pinned, fabrics, cuts):
    shade_of = {name: shade(fabric["color"]) for name, fabric in fabrics.items()}
    for (label, own), names in find_spares(fabric_in, pinned, fabrics, cuts).items():
        right, wrong = ("light", "dark") if label[0] == "L" else ("dark", "light")
        assert shade_of[own] != wrong or all(shade_of[name] != right for name in names), (label, own)


def check_parting(seams, fabric_in, pinned, fabrics, cuts):
    letters = {role(patch) for patch in fabric_in} - {"A"}
    if len(letters) != 1:
        return
    used, beside = Counter(fabric_in.values()), {patch: set() for patch in fabric_in}
    right = "light" if letters == {"L"} else "dark"
    left = [fabric for name, fabric in fabrics.items() if used[name] < fabric["count"] and shade(fabric["color"]) == right]
    for seam in seams:
        for patch, other in (seam, seam[::-1]):
            beside[patch].add(fabrics[fabric_in[other]]["print"])
    for patch, prints in beside.items():
        if role(patch) != "A" and patch not in pinned and fabrics[fabric_in[patch]]["print"] in prints:
            fitting = [fabric for fabric in left if cuts is None or fits(cuts[patch.split()[1]], fabric["scrap"])]
            assert all(fabric["print"] in prints for fabric in fitting), patch
