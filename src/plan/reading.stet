// Reads a plan from its text.
part of plan

pub fn parse(text: Str) -> Plan uses nothing {
  statements = read_statements(text)
  title = at_most_one(statements, :title)?.line.text else ""
  grid = read_grid(exactly_one(statements, :size).line)
  arrangement = read_arrangement(exactly_one(statements, :arrangement).line)
  block = read_block(exactly_one(statements, :block))
  finished = read_finished(statements, block)
  cuts = cuts_for(block, finished)
  fabrics = read_fabrics(lines_of(statements, :fabric), has_sizes: finished is not none)
  patches = count_patches(grid, block, fabrics)
  (written_pins, pins) = read_pins(lines_of(statements, :pin), patches, grid, block, cuts, fabrics)
  swaps = lines_of(statements, :swap).map(line => read_swap(line, grid, block))
  Plan {
    title: if title.is_empty() { "Scrap quilt" } else { title },
    grid,
    arrangement,
    block,
    finished,
    cuts,
    fabrics,
    written_pins,
    pins,
    swaps,
  }
}

fn read_grid(line: Line) -> Grid {
  parse_grid(line.text.lower_ascii().replace("×", "x"))
    else fail line.mistake("write the size in blocks, across and then down, as in: size 6 x 8")
}

fn parse_grid(text: Str) -> Grid? {
  (across, down) = text.cut('x')
  Grid { columns: try parse_positive(across.trim()), rows: try parse_positive((try down).trim()) }
}

fn parse_positive(digits: Str) -> Size? {
  number = try Size.of(try digits.to_u64())
  if number == 0 { none } else { number }
}

fn read_arrangement(line: Line) -> Arrangement {
  Arrangement.from_name(line.text.lower_ascii()) else {
    choices = Arrangement.all.map(each => each.name).join(", ")
    fail line.mistake("'{line.text}' isn't an arrangement. Choose one of: {choices}")
  }
}

fn read_block(statement: Statement) -> Block {
  if not statement.line.text.is_empty() {
    fail statement.line.mistake("draw the block on the lines below 'block', and not beside it")
  }

  block.parse(statement.rows.map(row => row.text[..])) catch e {
    line = if e.row() is some(row) { statement.rows[row] } else { statement.line }
    fail line.mistake(e.message())
  }
}

fn read_finished(statements: [Statement], block: Block) -> Eighths? {
  line = (try at_most_one(statements, :finished)).line
  side = inches.parse(line.text)
    else fail line.mistake("'{line.text}' isn't a block's side. {inches.advice}")
  if side % block.cells_across != 0 {
    fail line.mistake(
      "a side of {inches.text(side)} can't be split into {block.cells_across} squares that are each a whole number of eighths of an inch"
    )
  }

  side
}

fn cuts_for(block: Block, finished: Eighths?) -> List<Cut> {
  claim are_cuts_for(result, block, finished)

  square = (finished else return []) / block.cells_across
  block.shapes.map(shape => cutting.cut_for(shape, square))
}

fn read_fabrics(lines: [Line], has_sizes: Bool) -> List<Fabric> {
  claim if succeeds { only_match_by_given_prints(result) }
  claim if succeeds and not has_sizes {
    every fabric in result { fabric.scrap is none }
  }

  var fabrics = List<Fabric>(), names = Set<Text>()
  for line in lines {
    invariant every earlier in fabrics {
      if earlier.given_print is none { names.has(earlier.print) }
    }

    next = fabric.parse(line.text) catch e { fail line.mistake(e.message()) }
    if next.scrap is not none and not has_sizes {
      fail line.mistake("a scrap's size needs a line for the block's, as in: finished 10 1/2")
    }

    if not names.add(unicode.name_key(next.name)) {
      fail line.mistake("there's already a fabric called '{next.name}'")
    }

    fabrics.push(next)
  }

  fabrics
}

// Refuses a quilt that the pile can't cover, before any memory is spent on its patches.
fn count_patches(grid: Grid, block: Block, fabrics: [Fabric]) -> Size {
  claim if succeeds {
    result == patches_needed(grid, block) <= patches_given(fabrics)
  }

  // A pile that's large enough is accepted, if the quilt's patches can be counted.
  claim if 0 < patches_needed(grid, block) <= min(patches_given(fabrics), 1 << 56) { succeeds }

  needed = checked_patch_count(grid, block)
    else fail Mistake { line: none, message: "the quilt has too many patches to count" }
  available = fabrics.sum(each => i128(each.count))
  if available < needed {
    message = "the quilt takes {needed.with_noun("patch", "patches")}, but the fabrics only give {available}. Add {needed - available} more, or make the quilt smaller"
    fail Mistake { line: none, message }
  }

  needed
}

fn checked_patch_count(grid: Grid, block: Block) -> Size? {
  blocks = try grid.columns.checked_mul(grid.rows)
  Size.of(try blocks.checked_mul(block.shapes.size))
}
