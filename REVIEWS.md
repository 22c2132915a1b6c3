# Reviews

## 2027-01-07, at 37303fc

Two bugs, both in how light and dark are dealt. I found none in the swaps.

### Bugs

**1. A pin against the pattern lets a dark fabric into the other light patches.**

```
size 6 x 6
arrangement diamonds
block
  L2 L1
  L3 D1

fabric White, #ffffff, 72
fabric Charcoal, #4a4a4a, 100
fabric Black, #000000, 36
fabric Red, #7b1f1f, 36
pin all L1 Red
```

- Right answer: White in all 72 light patches that aren't pinned. NOTES.md says that fabric pinned
  against the pattern "has no say in which of the rest count as light or dark", and that "a plainly
  dark fabric isn't moved into a light area to separate two prints". White does fill all 72 if L1 is
  written as A1, or if the pinned fabric is ivory.
- What it did: Charcoal, which the cutting list calls dark, fills 33 of the 72, and 33 White are left
  over. In gray.svg the light areas break up, and the summary says "Weak seams between light and
  dark: 0 of 120". Seeds 2 and 3, and 20,000 rounds, each give 32.
- With #666666 for Charcoal and #1f2f4a for Black, the gray fills 28 lights, though the owner settled
  that it stays out of them. It also happens the other way around, with a light pinned to a dark patch.

**2. If one light patch has to take a dark scrap, the others get it too, though white fits them.**

```
size 6 x 6
arrangement diamonds
finished 9
block
  L1 L1 L1
  L2 L3 L4
  D1 D1 D1

fabric White, #ffffff, 108 of 5 x 5
fabric Charcoal, #4a4a4a, 200 of 4 x 10
fabric Black, #000000, 36 of 4 x 10
```

- Right answer: Charcoal in the 36 L1 strips, which White doesn't fit, and White in all 108 light
  squares. README.md gives a light patch a dark scrap "if nothing else fits it", and NOTES.md keeps a
  plainly dark fabric from being moved there to separate prints.
- What it did: Charcoal also fills 34 of the squares, and 34 White that fit them are left over. The
  summary has no weak seam. Seeds 2 and 3 give 36 and 34.
- It's milder without sizes. In bug 1's plan without its last two lines, 36 lights have to be
  Charcoal, but 42 are, and 6 White are left over.
- This one is less clear-cut than the first. NOTES.md lets a gray from the pile's "middle quarter"
  join either side. I don't read that as covering a lightness of 31, between white and black.

### For the owner to decide

1. **Should a print that looks like a size be refused?** `fabric Cream, ivory, 16, 3 x 3` has a comma
   in place of `of`. It's read as a fabric of no size with the print `3 x 3`, and with `finished 5`
   and a block of one patch, you're told to cut 5 1/2 x 5 1/2 from it. Only PRINTS shows the slip.
   Likewise, `2 of 6 x 6, 8 of 2 x 11` loses its second size, and `1 of 6 x 10,5` has the print `5`.
2. **May a swap blur the pattern?** This is open in NOTES.md. The ticket makes weak seams your choice,
   but in the Coal and Slate plan of test/swaps.py, `swap R1C1 L1 with R1C1 L2` is refused. It only
   exchanges two lights that both fit. It is rare: 1 of about 20,000 swaps that fit, in 200 log cabins
   with sizes.
3. **May a swap move a pinned fabric?** This is open too. It's refused, with its line and the pin's
   fabric.
4. **Should a fabric that the cutting list calls dark ever part prints among the lights?** It can with
   no pins and no sizes, if it's just inside the middle quarter. Take 4 x 4 diamonds of
   `L L L`, `L D L`, `L L L`, with 128 of #8fe8d3, 200 of #0a045e, and 100 each of #6c0280 and #942a8d.
   Dark fabric fills 64 of the 128 lights.
5. **Should invisible characters count in a print?** `rosebud` with a pasted zero-width space or soft
   hyphen doesn't match `rosebud`, so their seam isn't listed. PRINTS has two lines that look the same.

### What I tried

- 3,000 random plans, with pins, sizes and swaps, sewn on paper by test/paper.py. Swaps were made or
  refused just as a model said, and no weak seam was left that one leftover would mend.
- 1,500 plans built from a dealing with no weak seam. The search left none in any.
- 1,000 plans with just light and dark fabrics, half with a pin against the pattern.
- Odd text: notes, invisible characters, accents, markup, line endings, encodings, fractions, huge
  numbers, wrong swap lines, a plan given twice, and one cut short at every byte. Nothing crashed.
- Saving: six runs at once into one folder, links, the plan as an output, and outputs as the plan.
  Nothing was lost or mixed without a warning. I didn't retry the gaps that the owner has settled,
  such as a kill while saving, or move the plan between its check and the save.
- Size: 12,000 fabrics, a block of 100 x 100, medallions, and blocks with dozens of cut sizes, each in
  under 20 s. A log cabin of 100,672 patches with a swap took under 3 minutes at 2000 rounds.
