# Notes

## Rules that must always hold
1. I'm never told to cut more patches of a fabric than I said I have.
2. A patch that I pinned has the fabric that I pinned there, however its block is turned.
3. Every seam between matching prints is on the list, and no other seam is. Matching means the same
   fabric or the same print name.
4. The arrangement that I picked shows in light and dark, as far as my pile allows. A medium fabric
   is light or dark by what it's sewn to.
5. If I sew what the recipes say, I get the quilt in the pictures.
6. My plan is never overwritten, and the same plan and options give me the same quilt again.
7. A rail fence with its dark rail along an edge, set in zigzags, has its dark rails joined end to
   end, at any size and whichever way up I drew it. One with an accent at one end of a rail may not.
8. My lights and darks are never left alike while I have spare fabric that would tell them apart.
   Take any light patch and any dark one, anywhere, with neither pinned. If the light one is less
   than 10 lighter, then no fabric that's spare for it is 10 or more lighter than it, and none that's
   spare for the dark one is 10 or more darker than that. A fabric is spare for a patch if it fits the
   patch, and either some is left over, or it fills an accent that isn't pinned and that the patch's
   own fabric fits. This holds at every seed and number of rounds.
   It also holds for a label that's pinned to one fabric in every block. If that's a dark, and an
   unpinned light is less than 10 lighter than it, then no spare for the light is 10 or more lighter
   than both. Likewise for a pinned light and an unpinned dark. Other pins stay outside the rule.
9. Adding a note to any line but the title changes nothing in the four files.
10. Two different fabrics match exactly when they share a line under PRINTS.
11. I'm never told to cut a patch from a scrap that it doesn't fit.
12. My scraps are called too small only when no dealing could make the quilt. If any dealing exists,
    the quilt is made, at every seed and number of rounds, unless one of my swaps can't be made.
13. CUTTING SIZES lists every patch once, with its fabric and its right size.
14. Adding only `finished` to a plan leaves its shuffle unchanged.
15. A swap never changes a patch that it doesn't name.
16. A dark fabric never fills an unpinned light patch while a light fabric is spare for it, nor a light
    fabric an unpinned dark patch while a dark one is. Light and dark are as the cutting list calls
    them. This comes before parting prints, and holds at every seed and number of rounds. It applies
    before swaps, and refuses none.
17. In a block with no darks, an unpinned light patch never keeps a matching seam while a leftover light
    fabric fits it and matches none of the patches that it's sewn to. Likewise for dark patches and
    fabrics in a block with no lights. This too holds at every seed and number of rounds, applies before
    swaps, and refuses none.

## Other rules that a user would notice
- Fit outranks the pattern and the prints.
- When the pile can't both show the pattern and keep prints apart, the pattern wins. A plainly dark
  fabric isn't moved into a light area to separate two prints, and a seam between light and dark
  isn't left weak for that either. The matching seam is listed.
- When rule 8 keeps a medium to one side, it goes to the one where it makes the better quilt.
- For rule 8, a label counts as pinned in every block whether that took `all` or a pin for each block.
  So in a quilt of one block, every pin counts.
- To part prints, a gray may join either side only if it's in the middle quarter of the way from the
  pile's typical dark to its typical light. Between white and #1f2f4a, #777777 is, and #666666 stays
  out of the lights. Rule 16 comes first.
- A label is called short if one of its patches goes unfilled in some dealing that fills as many as
  possible. So labels that compete for too few scraps are all named.
- A pile whose counts are too low, or a fabric that's pinned too often, is reported before scraps
  that are too small.
- A fraction or a decimal may be in any terms that come to whole eighths, such as `2/4` or `10.50`. A
  decimal needs a digit on each side of its point.
- CUTTING SIZES comes just after PRINTS. Its lines follow the plan's order of fabrics, and then their
  first labels, L before D before A. A line names only the labels that are cut from its fabric.
- Two patches that only meet at a corner have no seam. The search still tries to part them.
- A seam between a light and a dark position is weak if the light side is less than 10 lighter, on
  CIE L*'s scale from 0 to 100. Each fabric's L* is first rounded to a whole number.
- The cutting list calls a fabric medium if its L* is from 40 to 69, dark below that, and light above.
- A medium serves as light or dark by the fabrics across its seams with the opposite kind of
  position, and longer seams count for more. If it has no such seam, or they balance, its recipe
  just says "medium".
- Fabric that's pinned to accents, or against the pattern, has no say in which of the rest count as
  light or dark, unless the block has no light patches or no dark ones. Nor has a patch that only the
  other side's scraps fit. Likewise, scraps only count toward the typical light or dark as far as
  their sizes let them be used there.
- In a block with no darks, the typical dark is the darkest fabric that could be used, or an L* of 39
  if that's darker. In one with no lights, the typical light is the lightest, or 70.
- With fabric to spare, the search uses what looks best, and may leave a fabric out altogether.
- With an odd number of rows or columns, the middle of the diamonds is half a block up or to the
  left of the quilt's.
- The warning that diamonds, furrows or sunshine may not show is the summary's third line, on the
  screen and in recipes.txt. A block whose dark leans no way doesn't get it.
- A fence whose lights exactly cancel its dark rail, such as D L L L A A A, zigzags by that rail. In
  every other arrangement it's a block with no dark side, and gets no warning.
- Pinwheels may spin either way, by how the block was drawn.
- A pin names a patch in the block as it's drawn, and turns with the block. Two pins that disagree
  are a mistake, even if one says `all`.
- Swaps are refused if the quilt after the last of them would break rule 2, 8 or 11. On the way there
  a fabric may pass through any patch, and a pinned patch may be swapped with one of the same fabric.
- A refusal gives the line of the last swap that changed the patch at fault. For rule 8, that may be
  the accent that holds the spare. Pins and fit are reported before rule 8, and the earliest line first.
- Keywords, labels, names and prints ignore case, and any run of spaces of any kind is one space.
  A name or a color can't contain a comma.
- A note may hold any character, as a comment may. On a line by itself it's a comment, and doesn't end
  a block.
- PRINTS comes just after WHAT TO CUT. It has a line for each print that a fabric line gives, in order
  of first mention and spelled as it was there. A fabric's name doesn't count as a mention. The line
  names every fabric with that print, used or not, in the plan's order. With no prints it says `None.`
- A count written as `1,200` is refused. A print of three digits needs a space after its comma.
- If one of the four files is a link that leads out of the folder, nothing is saved.
- The files are saved one at a time, and the pictures don't show the seed. After a failed or
  interrupted save, run the command again.
