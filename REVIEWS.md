# Reviews

## 2027-01-07, at 37303fc

Two bugs, both in how light and dark are dealt. I found none in the swaps.

### Bugs

**1. A pin against the pattern lets a dark fabric into the other light patches.**

```
size 6 x 6
arrangement diamonds
block
  L2 L1
  L3 D1

fabric White, #ffffff, 72
fabric Charcoal, #4a4a4a, 100
fabric Black, #000000, 36
fabric Red, #7b1f1f, 36
pin all L1 Red
```

- Right answer: White in all 72 light patches that aren't pinned. NOTES.md says that fabric pinned
  against the pattern "has no say in which of the rest count as light or dark", and that "a plainly
  dark fabric isn't moved into a light area to separate two prints". White does fill all 72 if L1 is
  written as A1, or if the pinned fabric is ivory.
- What it did: Charcoal, which the cutting list calls dark, fills 33 of the 72, and 33 White are left
  over. In gray.svg the light areas break up, and the summary says "Weak seams between light and
  dark: 0 of 120". Seeds 2 and 3, and 20,000 rounds, each give 32.
- With #666666 for Charcoal and #1f2f4a for Black, the gray fills 28 lights, though the owner settled
  that it stays out of them. It also happens the other way around, with a light pinned to a dark patch.

**2. If one light patch has to take a dark scrap, the others get it too, though white fits them.**

```
size 6 x 6
arrangement diamonds
finished 9
block
  L1 L1 L1
  L2 L3 L4
  D1 D1 D1

fabric White, #ffffff, 108 of 5 x 5
fabric Charcoal, #4a4a4a, 200 of 4 x 10
fabric Black, #000000, 36 of 4 x 10
```

- Right answer: Charcoal in the 36 L1 strips, which White doesn't fit, and White in all 108 light
  squares. README.md gives a light patch a dark scrap "if nothing else fits it", and NOTES.md keeps a
  plainly dark fabric from being moved there to separate prints.
- What it did: Charcoal also fills 34 of the squares, and 34 White that fit them are left over. The
  summary has no weak seam. Seeds 2 and 3 give 36 and 34.
- It's milder without sizes. In bug 1's plan without its last two lines, 36 lights have to be
  Charcoal, but 42 are, and 6 White are left over.
- This one is less clear-cut than the first. NOTES.md lets a gray from the pile's "middle quarter"
  join either side. I don't read that as covering a lightness of 31, between white and black.

### For the owner to decide

1. **Should a print that looks like a size be refused?** `fabric Cream, ivory, 16, 3 x 3` has a comma
   in place of `of`. It's read as a fabric of no size with the print `3 x 3`, and with `finished 5`
   and a block of one patch, you're told to cut 5 1/2 x 5 1/2 from it. Only PRINTS shows the slip.
   Likewise, `2 of 6 x 6, 8 of 2 x 11` loses its second size, and `1 of 6 x 10,5` has the print `5`.
2. **May a swap blur the pattern?** This is open in NOTES.md. The ticket makes weak seams your choice,
   but in the Coal and Slate plan of test/swaps.py, `swap R1C1 L1 with R1C1 L2` is refused. It only
   exchanges two lights that both fit. It is rare: 1 of about 20,000 swaps that fit, in 200 log cabins
   with sizes.
3. **May a swap move a pinned fabric?** This is open too. It's refused, with its line and the pin's
   fabric.
4. **Should a fabric that the cutting list calls dark ever part prints among the lights?** It can with
   no pins and no sizes, if it's just inside the middle quarter. Take 4 x 4 diamonds of
   `L L L`, `L D L`, `L L L`, with 128 of #8fe8d3, 200 of #0a045e, and 100 each of #6c0280 and #942a8d.
   Dark fabric fills 64 of the 128 lights.
5. **Should invisible characters count in a print?** `rosebud` with a pasted zero-width space or soft
   hyphen doesn't match `rosebud`, so their seam isn't listed. PRINTS has two lines that look the same.

### What I tried

- 3,000 random plans, with pins, sizes and swaps, sewn on paper by test/paper.py. Swaps were made or
  refused just as a model said, and no weak seam was left that one leftover would mend.
- 1,500 plans built from a dealing with no weak seam. The search left none in any.
- 1,000 plans with just light and dark fabrics, half with a pin against the pattern.
- Odd text: notes, invisible characters, accents, markup, line endings, encodings, fractions, huge
  numbers, wrong swap lines, a plan given twice, and one cut short at every byte. Nothing crashed.
- Saving: six runs at once into one folder, links, the plan as an output, and outputs as the plan.
  Nothing was lost or mixed without a warning. I didn't retry the gaps that the owner has settled,
  such as a kill while saving, or move the plan between its check and the save.
- Size: 12,000 fabrics, a block of 100 x 100, medallions, and blocks with dozens of cut sizes, each in
  under 20 s. A log cabin of 100,672 patches with a swap took under 3 minutes at 2000 rounds.

## 2027-01-07, a second review, at bfcf71a

Two more bugs, both in how fabrics are dealt. The code hasn't changed since the review above, so its
two bugs still stand.

### Bugs

**1. Pin the darks to a fabric of middling shade, and it fills the lights too. The diamonds vanish.**

This is the owner's plan from the ticket on blur, with two pins that go with its pattern.

```
size 6 x 6
arrangement diamonds
block
  L L/D
  A D

fabric White, #ffffff, 100
fabric Pink, #e0a8b8, 100
fabric Red, #b5302a, 36
pin all D1 Pink
pin all D2 Pink
```

- Right answer: White in all 72 light patches. Rule 4 says that the arrangement shows as far as the
  pile allows, and NOTES.md puts the pattern before the prints. White does fill all 72 with no pins,
  or with `pin all A1 Red` as well, and the diamonds then show.
- What it did: Pink fills all 72 darks and 28 of the lights, and 56 White are left over. gray.svg has
  no diamonds, and the summary says "Weak seams between light and dark: 0 of 36". Seeds 2 and 3, and
  20,000 rounds, give the same counts. With just the pin on D2, Pink fills 36 lights.
- It also happens the other way around, and a fabric that's never cut can set it off. Take 6 x 6
  diamonds of `L L/D`, `L/D D`, with 108 Navy (#1f2f4a), and 200 Tan (#b08f66) pinned to all of L1, L2
  and L3. Every dark is Navy. List 108 White too, and none is used, but Tan now fills 34 darks.
- Rule 8 isn't broken, since it leaves pins out, in the owner's own words. I count this by rule 4. It's
  the quilt that she complained of, and pinning one background fabric is an ordinary thing to do.

**2. If the block has no darks, or no lights, every seam can match while good fabric is left over.**

```
size 6 x 6
arrangement straight
block
  L

fabric White, #ffffff, 36
fabric Cream, #f6e8cf, 36
```

- Right answer: White and Cream by turns, with few matching seams or none. SPEC.md keeps matching
  prints apart, and NOTES.md only gives that up when the pattern needs it. Here both fabrics are light,
  and there's no dark to keep them from. List one scrap of black too, and it goes unused, but the quilt
  has 18 of each and no matching seam.
- What it did: all 36 patches are White, and all 36 Cream are left over. The summary says "Seams
  between matching prints: 60 of 60", as it does at seeds 2 and 3, and at 20,000 rounds.
- It's 60 of 60 too with four pastels in Cream's place (#f5e3a1, #f4d3cb, #d3e2ec and #d5e6cd), and for
  a block of `D` with 36 each of black, #1f2f4a and #6b1f35. A block of lights and accents can do it too.
- The seams are listed, so nothing is hidden. Writing `A` for `L` gets around it.

### For the owner to decide

1. **Should a rail fence with an accent at one end of a rail still zigzag?** `L1 L1 L1`, `L2 L2 L2`,
   `D1 D1 D1` makes staircases. Change its first row to `L1 L1 A1`, and it makes none, nor does it get
   the warning in diamonds. README.md counts that block as having a dark corner, which "suits them all",
   but rule 7 could be read to cover it.
2. **Should zigzags warn of a fence whose dark leans no way?** With the rails D L D, they make upright
   bands and no zigzags. With D L L D A, the dark rails along the edge don't all join. Neither gets a
   warning, as NOTES.md says.

### What I tried

- 2,000 plans of 15 common or one-shade blocks, with piles drawn from the examples' colors and no pins.
  Where a block had lights and darks, neither took a fabric of the other shade while a good one was spare.
- White, gray and navy in each of those blocks, at four seeds. The gray always joined just one side.
- 2,000 plans with scrap sizes and pins, each built from a dealing with no flaw. At 2000 rounds, none had
  a weak seam or a fabric on the wrong side. At 1 or 20 rounds, 33 did.
- Every fence of 2 to 8 rails with a dark one at an edge, drawn each way up. All that have one band of dark
  beside their other rails zigzag.
- Rule 16: 600 random plans give the same four files as the program did before swaps, at 2316f81.
- The pictures and cards in a browser, with long names, a patch with a hole and 50 patches to a block.
- Wrong options, a folder as the plan, a file as the folder, and a folder in a picture's place.
- Size: 4,900 pins among as many fabrics, 100,000 swaps, 1 x 5000 blocks, counts of 2^56, and 2,800
  scraps with a line and a size each. Each took under 5 s.
