# Notes

## Open questions about the spec
- **Which wins for a rail fence that has no dark side?** With seven or more rails, the lights can
  exactly cancel the dark rail, as in the rails D L L L A A A. The ticket asks both that such a block
  keep its answers and that its dark rails join (rule 7). Rule 7 was taken to win, so zigzags turn it
  by its dark rail. In every other arrangement it's a block with no dark side, and gets no warning.

## Rules that must always hold
1. I'm never told to cut more patches of a fabric than I said I have.
2. A patch that I pinned has the fabric that I pinned there, however its block is turned.
3. Every seam between matching prints is on the list, and no other seam is. Matching means the same
   fabric or the same print name.
4. The arrangement that I picked shows in light and dark, as far as my pile allows. A medium fabric
   is light or dark by what it's sewn to.
5. If I sew what the recipes say, I get the quilt in the pictures.
6. My plan is never overwritten, and the same plan and options give me the same quilt again.
7. A rail fence with its dark rail along an edge, set in zigzags, has its dark rails joined end to
   end, at any size and whichever way up I drew it.

## Other rules that a user would notice
- When the pile can't both show the pattern and keep prints apart, the pattern wins. A plainly dark
  fabric isn't moved into a light area to separate two prints, and a seam between light and dark
  isn't left weak for that either. The matching seam is listed.
- A patch takes 1 from its fabric's count, whatever its size.
- Two patches that only meet at a corner have no seam. The search still tries to part them.
- A seam between a light and a dark position is weak if the light side is less than 10 lighter, on
  CIE L*'s scale from 0 to 100. Each fabric's L* is first rounded to a whole number.
- The cutting list calls a fabric medium if its L* is from 40 to 69. That's only a label.
- A medium serves as light or dark by the fabrics across its seams with the opposite kind of
  position, and longer seams count for more. If it has no such seam, or they balance, its recipe
  just says "medium".
- Light and dark are judged against what the light and dark patches can have, so a red that's all
  pinned to accents doesn't make the pile's pink count as light.
- With fabric to spare, the search uses what looks best, and may leave a fabric out altogether.
- With an odd number of rows or columns, the middle of the diamonds is half a block up or to the
  left of the quilt's.
- The warning that diamonds, furrows or sunshine may not show is the summary's third line, on the
  screen and in recipes.txt. A block whose dark leans no way doesn't get it.
- A pin names a patch in the block as it's drawn, and turns with the block. Two pins that disagree
  are a mistake, even if one says `all`.
- Keywords, labels, names and prints ignore case, and any run of spaces of any kind is one space.
  A name or a color can't contain a comma.
- A count written as `1,200` is refused. A print of three digits needs a space after its comma.
- If one of the four files is a link that leads out of the folder, nothing is saved.
- The files are saved one at a time. After a failed or interrupted save, run the command again.
