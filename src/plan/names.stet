// Reads the two halves of a patch's name, such as R2C3 D1, for a pin or a swap.
part of plan

// Returns the shape that has this label.
fn read_label(line: Line, label: Str, block: Block) -> Size {
  block.find(label) else {
    labels = block.shapes.map(each => each.label).join(", ")
    fail line.mistake("the block has no patch '{label}'. It has: {labels}")
  }
}

fn find_place(text: Str, grid: Grid) -> Place? {
  place = try parse_place(text.upper_ascii())
  if grid.has(place) { place } else { none }
}

fn not_a_block(text: Str, grid: Grid) -> Text {
  last = Place { row: grid.rows - 1, column: grid.columns - 1 }
  "'{text}' isn't a block. Write a row and a column, from R1C1 to {last.name()}"
}

fn parse_place(text: Str) -> Place? {
  (row, column) = (try text.strip_prefix("R")).cut('C')
  Place { row: (try parse_positive(row)) - 1, column: (try parse_positive(try column)) - 1 }
}
