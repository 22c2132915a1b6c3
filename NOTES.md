# Notes

README.md defines the terms here, such as spare, blur, weak and fit.

## Rules that must always hold
1. I'm never told to cut more patches of a fabric than I said I have, or to cut a patch from a scrap
   that it doesn't fit.
2. My scraps are called too small only when no dealing could make the quilt. If any dealing exists,
   the quilt is made, at every seed and number of rounds, unless one of my swaps can't be made.
3. A patch that I pinned has the fabric that I pinned there, however its block is turned.
4. Every seam between matching prints is on the list, and no other seam is. Matching means the same
   fabric or the same print name, and two different fabrics match exactly when they share a line
   under PRINTS.
5. The arrangement that I picked shows in light and dark, as far as my pile allows, and a medium is
   light or dark by what it's sewn to. So a rail fence with its dark rail along an edge, set in
   zigzags, has its dark rails joined end to end, at any size and whichever way up I drew it. One
   with an accent at one end of a rail may not.
6. My quilt never has a blur, among the patches that aren't pinned or with a label that's pinned to
   one fabric in every block. This holds at every seed and number of rounds, and after my swaps.
7. The shuffle never gives an unpinned patch the wrong shade while the right one is spare for it, even
   to part prints. In a block of one shade, it leaves no unpinned light or dark patch with a matching
   seam while a leftover of that shade fits the patch and matches none of its neighbors. Both hold at
   every seed and number of rounds. They apply before my swaps, and refuse none.
8. If I sew what the recipes say, I get the quilt in the pictures. CUTTING SIZES lists every patch
   once, with its fabric and its right size.
9. The same plan and options give me the same quilt again, and a line changes only what it's about.
   A note on any line but the title changes nothing in the four files, `finished` by itself doesn't
   change the shuffle, and a swap never changes a patch that it doesn't name.
10. My plan is never overwritten.

## Other rules that a user would notice

### Reading a plan
- Keywords, labels and names ignore case, and any run of spaces of any kind is one space. A name or a
  color can't contain a comma.
- A note may hold any character, as a comment may. On a line by itself it's a comment, and doesn't end
  a block.
- A count written as `1,200` is refused. A print of three digits needs a space after its comma.
- A fraction or a decimal may be in any terms that come to whole eighths, such as `2/4` or `10.50`. A
  decimal needs a digit on each side of its point.

### The shuffle
- Lightness is CIE L*, rounded to a whole number before any two are compared.
- A plainly dark fabric isn't moved into a light area to separate two prints, and a seam between light
  and dark isn't left weak for that. A gray may join either side to part prints only if it's in the
  middle quarter of the way from the pile's typical dark to its typical light, and rule 7 allows it.
  Between white and #1f2f4a, #777777 may, and #666666 stays out of the lights.
- Fabric that's pinned to accents, or against the pattern, has no say in which of the rest count as
  light or dark, unless the block has no light patches or no dark ones. Nor has a patch that only the
  other side's scraps fit. Likewise, scraps only count toward the typical light or dark as far as
  their sizes let them be used there.
- In a block with no darks, the typical dark is the darkest fabric that could be used, or an L* of 39
  if that's darker. In one with no lights, the typical light is the lightest, or 70.
- When rule 6 keeps a medium to one side, it goes to the one where it makes the better quilt.
- For rule 6, a label counts as pinned in every block whether that took `all` or a pin for each block.
  So in a quilt of one block, every pin counts.
- Two patches that only meet at a corner have no seam, but the search still tries to part them.
- With fabric to spare, the search uses what looks best, and may leave a fabric out altogether.

### Arrangements
- With an odd number of rows or columns, the middle of the diamonds is half a block up or to the
  left of the quilt's.
- A fence whose lights exactly cancel its dark rail, such as D L L L A A A, zigzags by that rail. In
  every other arrangement it's a block with no dark side, and gets no warning.
- Pinwheels may spin either way, by how the block was drawn.

### Refusals
- A pile whose counts are too low, or a fabric that's pinned too often, is reported before scraps
  that are too small.
- A label competes for the scraps that run out if one of its patches goes unfilled in some dealing
  that fills as many as possible.
- Before the last swap, a fabric may pass through any patch. A pinned patch may be swapped with one of
  the same fabric.
- When swaps are refused, the message gives the line of the last swap that changed the patch at fault.
  For a blur, that may be the accent that holds the spare. Pins and fit are reported before a blur,
  and the earliest line first.

### The four files
- The warning that an arrangement may not show is the summary's third line, on the screen and in
  recipes.txt.
- A medium's recipe just says "medium" if it has no seam with the opposite kind of patch, or if those
  seams balance.
- PRINTS comes just after WHAT TO CUT. It has a line for each print that a fabric line gives, in order
  of first mention and spelled as it was there. A fabric's name doesn't count as a mention. The line
  names every fabric with that print, used or not, in the plan's order. With no prints it says `None.`
- CUTTING SIZES comes just after PRINTS. Its lines follow the plan's order of fabrics, and then their
  first labels, L before D before A. A line names only the labels that are cut from its fabric.
- If one of the four files is a link that leads out of the folder, nothing is saved.
- The files are saved one at a time, and the pictures don't show the seed. After a failed or
  interrupted save, run the command again.
