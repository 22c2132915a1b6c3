// Reads the swap lines. swapping.stet makes the swaps.
part of plan

// Reads "R1C1 L2 with R3C2 L1".
fn read_swap(line: Line, grid: Grid, block: Block) -> Swap {
  words = line.text.words().list()
  if words.size != 5 or not words[2].equals_no_case_ascii("with") {
    fail line.mistake(
      "write a swap as: swap BLOCK PATCH with BLOCK PATCH, as in: swap R1C1 L2 with R3C2 L1"
    )
  }

  one = read_patch(line, words[0], words[1], grid, block)
  other = read_patch(line, words[3], words[4], grid, block)
  if one == other { fail line.mistake("a patch can't be swapped with itself") }

  first = block.shapes[numbering.shape_of(one, block)]
  second = block.shapes[numbering.shape_of(other, block)]
  if first.role != second.role {
    fail line.mistake(
      "{first.label} can't be swapped with {second.label}. Both patches need the same letter"
    )
  }

  Swap { line: line.number, one, other }
}

// Returns the number of the quilt's patch that has this block and label.
fn read_patch(line: Line, target: Str, label: Str, grid: Grid, block: Block) -> Size {
  place = find_place(target, grid) else fail line.mistake(not_a_block(target, grid))
  numbering.patch_at(place, read_label(line, label, block), grid, block)
}
