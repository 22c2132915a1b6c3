"""Slow models of the rules on how fabrics are dealt.

`fabric_in` has the name of each patch's fabric. Each `find_` function returns a list of what breaks
its rule, which is empty if the rule is kept.
"""
import functools
from collections import Counter

from .colors import lightness, shade
from .plans import label_of, role


def find_broken_pins(plan, fabric_in):
    return [patch for patch, name in plan.pins if fabric_in[patch] != name]


def find_misfits(plan, fabric_in):
    return [patch for patch, name in fabric_in.items() if not plan.fits(label_of(patch), name)]


def leftovers(plan, fabric_in):
    used = Counter(fabric_in.values())
    return {name for name, fabric in plan.fabrics.items() if used[name] < fabric["count"]}


def spares(plan, fabric_in):
    """Returns the fabrics that are spare for each label and fabric that an unpinned light or dark has."""
    left, pinned, fits = leftovers(plan, fabric_in), plan.pinned, functools.cache(plan.fits)
    free = {(label_of(patch), name) for patch, name in fabric_in.items() if patch not in pinned}
    accents = {(label, name) for label, name in free if label[0] == "A"}

    @functools.cache
    def at_hand(own):
        return left | {name for accent, name in accents if fits(accent, own)}

    return {(label, own): [name for name in at_hand(own) if fits(label, name)] for label, own in free - accents}


def pinned_throughout(plan, fabric_in, letter):
    """Returns the fabric of each label with this letter that's pinned to just one, in every block."""
    names_in, pinned = {}, plan.pinned
    for patch, name in fabric_in.items():
        names_in.setdefault(label_of(patch), set()).add(name if patch in pinned else None)
    return {name for label, (name, *more) in names_in.items() if label[0] == letter and name and not more}


def find_blurs(plan, fabric_in):
    lightness_of = {name: lightness(fabric["color"]) for name, fabric in plan.fabrics.items()}
    spares_for = spares(plan, fabric_in)
    lights, darks = ({lightness_of[name] for label, name in spares_for if label[0] == letter} for letter in "LD")
    pinned_lights, pinned_darks = ({lightness_of[name] for name in pinned_throughout(plan, fabric_in, letter)} for letter in "LD")

    def light_blurs(own, offered):
        is_alike = any(own < dark + 10 for dark in darks)
        return (is_alike and any(spare >= own + 10 for spare in offered)) or any(
            own < dark + 10 and spare >= max(own, dark) + 10 for dark in pinned_darks for spare in offered
        )

    def dark_blurs(own, offered):
        is_alike = any(light < own + 10 for light in lights)
        return (is_alike and any(spare <= own - 10 for spare in offered)) or any(
            light < own + 10 and spare <= min(own, light) - 10 for light in pinned_lights for spare in offered
        )

    blurs = {"L": light_blurs, "D": dark_blurs}
    return [
        (label, own)
        for (label, own), names in spares_for.items()
        if blurs[label[0]](lightness_of[own], [lightness_of[name] for name in names])
    ]


def find_wrong_shades(plan, fabric_in):
    shade_of = {name: shade(fabric["color"]) for name, fabric in plan.fabrics.items()}
    found = []
    for (label, own), names in spares(plan, fabric_in).items():
        right, wrong = ("light", "dark") if label[0] == "L" else ("dark", "light")
        if shade_of[own] == wrong and any(shade_of[name] == right for name in names):
            found.append((label, own))
    return found


def find_needless_matches(plan, fabric_in, seams):
    """In a block of one shade, finds the patches whose matching seams a leftover of that shade could part."""
    letters = {role(patch) for patch in fabric_in} - {"A"}
    if len(letters) != 1:
        return []
    right = "light" if letters == {"L"} else "dark"
    left = [name for name in leftovers(plan, fabric_in) if shade(plan.fabrics[name]["color"]) == right]
    print_of = {name: fabric["print"] for name, fabric in plan.fabrics.items()}
    beside, pinned = {patch: set() for patch in fabric_in}, plan.pinned
    for seam in seams:
        for patch, other in (seam, seam[::-1]):
            beside[patch].add(print_of[fabric_in[other]])
    return [
        patch
        for patch, prints in beside.items()
        if role(patch) != "A" and patch not in pinned and print_of[fabric_in[patch]] in prints
        and any(plan.fits(label_of(patch), name) and print_of[name] not in prints for name in left)
    ]
