// The quilter's plan: her pile of fabrics, her block, and how the blocks are arranged.
import unicode
import ./arrangement { Arrangement, Grid, Place }
import ./block { Block }
import ./cutting { Cut }
import ./fabric { Fabric }
import ./fit { Fit }
import ./inches { Eighths }
import ./mistake { Mistake }
import ./numbering
import ./statement { Line, Statement, at_most_one, exactly_one, lines_of, read_statements }

pub type Plan {
  pub readonly title: Text,
  pub readonly grid: Grid,
  pub readonly arrangement: Arrangement,
  pub readonly block: Block,
  pub readonly finished: Eighths?,  // A sewn block's side.
  pub readonly cuts: List<Cut>,     // For each of the block's shapes, if there's a `finished`.
  pub readonly fabrics: List<Fabric>,
  pub readonly written_pins: List<Pin>,

  // For each patch of the quilt, the number of the fabric that's pinned there.
  pub readonly pins: List<Size?>,
  pub readonly swaps: List<Swap>,  // In the order written.
}
  claim @pins.size == patches_needed(@grid, @block)
  claim every pin in @pins {
    if pin is some(number) { number < @fabrics.size }
  }

  claim pins_agree(@pins, @written_pins, @grid, @block)

  // The pile is large enough for the quilt.
  claim patches_needed(@grid, @block) <= patches_given(@fabrics)

  claim only_match_by_given_prints(@fabrics)

  claim are_cuts_for(@cuts, @block, @finished)
  claim if @finished is none {
    every fabric in @fabrics { fabric.scrap is none }
  }

// Whether the fabric has no size, or its scraps are at least the patch's cut size one way round.
pub spec fn Plan.can_cut(self, patch: Int, number: Int) -> Bool {
  scrap = @fabrics[number].scrap else return true
  cut = @cuts.get(patch % @block.shapes.size) else return false
  piece = cut.size
  (piece.short <= scrap.short and piece.long <= scrap.long)
    or (piece.short <= scrap.long and piece.long <= scrap.short)
}

pub spec fn Plan.agrees_with(self, fit: Fit) -> Bool {
  fit.is_for(@pins.size, @fabrics.size) and every patch in 0..@pins.size {
    every number in 0..@fabrics.size { fit.allows(patch, number) == @can_cut(patch, number) }
  }
}

pub fn Plan.fit(self) -> Fit {
  claim @agrees_with(result)
  claim if every fabric in @fabrics { fabric.scrap is none } { result.is_total() }

  takes = List.filled_by(@block.shapes.size, shape => @fabrics.map(fabric => @fits(shape, fabric)))
  Fit(takes, List.filled_by(@pins.size, patch => @shape_of(patch)), @fabrics.size)
}

// Whether a patch of this shape can be cut from the fabric.
fn Plan.fits(self, shape: Size, fabric: Fabric) -> Bool {
  fabric.fits((@cuts.get(shape) else return true).size)
}

pub fn Plan.shape_of(self, patch: Size) -> Size { numbering.shape_of(patch, @block) }

// In order, and once each.
pub fn Plan.shapes_of(self, patches: [Size]) -> List<Size> {
  Set.of(patches.map(patch => @shape_of(patch))).keys().sorted()
}

spec fn patches_needed(grid: Grid, block: Block) -> Int {
  grid.rows * grid.columns * block.shapes.size
}

spec fn patches_given(fabrics: [Fabric]) -> Int { fabrics.sum(fabric => fabric.count) }

// No two fabrics have the same name, so if two match, at least one of them gave its print.
spec fn only_match_by_given_prints(fabrics: [Fabric]) -> Bool {
  every at, one in fabrics {
    every other in fabrics[..at] {
      if one.print == other.print { one.given_print is not none or other.given_print is not none }
    }
  }
}

// One pin line. `place` is none for "all". `shape` is a position in `block.shapes`, and `fabric`
// is one in `fabrics`.
pub data Pin { place: Place?, shape: Size, fabric: Size }

// Whether the pin is for the block at this place.
pub spec fn Pin.covers(self, place: Place, grid: Grid) -> Bool {
  grid.has(place) and (@place is none or @place == place)
}

spec fn patch_number(place: Place, shape: Size, grid: Grid, block: Block) -> Int {
  grid.number_of(place) * block.shapes.size + shape
}

// Whether the pin is for the patch of the quilt that has this number.
spec fn Pin.names(self, number: Int, grid: Grid, block: Block) -> Bool {
  any place: Place {
    @covers(place, grid) and patch_number(place, @shape, grid, block) == number
  }
}

// Whether the patch has the pin's fabric, in each block that the pin is for.
spec fn Pin.is_in(self, pins: [Size?], grid: Grid, block: Block) -> Bool {
  every place: Place {
    if @covers(place, grid) {
      pins.get(patch_number(place, @shape, grid, block)) is some(pinned) and pinned == @fabric
    }
  }
}

// Every pin that was written is in `pins`, and nothing else is.
spec fn pins_agree(pins: [Size?], written: [Pin], grid: Grid, block: Block) -> Bool {
  every pin in written {
    pin.shape < block.shapes.size and pin.is_in(pins, grid, block)
  }
    and every number, pinned in pins {
      if pinned is some(fabric) {
        any pin in written { pin.fabric == fabric and pin.names(number, grid, block) }
      }
    }
}

// One swap line. `one` and `other` are the numbers of two of the quilt's patches.
pub data Swap { line: Int, one: Size, other: Size }

pub fn parse(text: Str) -> Plan uses nothing {
  statements = read_statements(text)
  title = at_most_one(statements, :title)?.line.text else ""
  grid = read_grid(exactly_one(statements, :size).line)
  arrangement = read_arrangement(exactly_one(statements, :arrangement).line)
  block = read_block(exactly_one(statements, :block))
  finished = read_finished(statements, block)
  cuts = cuts_for(block, finished)
  fabrics = read_fabrics(lines_of(statements, :fabric), has_sizes: finished is not none)
  var written_pins = List<Pin>(), pins = List<Size?>()
  pins.grow_to(count_patches(grid, block, fabrics), none)
  for line in lines_of(statements, :pin) {
    pin = read_pin(line, grid, block, fabrics)
    if cuts.get(pin.shape) is some(cut) and not fabrics[pin.fabric].fits(cut.size) {
      fail line.mistake(
        "{block.shapes[pin.shape].label} is cut {cut.size.text()}, which doesn't fit a scrap of '{fabrics[pin.fabric].name}'"
      )
    }

    add_pin(edit pins, pin, grid, block) catch clash {
      fail line.mistake(
        "{clash.place.name()} {block.shapes[pin.shape].label} is already pinned to '{fabrics[clash.fabric].name}'"
      )
    }

    written_pins.push(pin)
  }

  swaps = lines_of(statements, :swap).map(line => read_swap(line, grid, block))
  Plan {
    title: if title.is_empty() { "Scrap quilt" } else { title },
    grid,
    arrangement,
    block,
    finished,
    cuts,
    fabrics,
    written_pins,
    pins,
    swaps,
  }
}

fn read_grid(line: Line) -> Grid {
  parse_grid(line.text.lower_ascii().replace("×", "x"))
    else fail line.mistake("write the size in blocks, across and then down, as in: size 6 x 8")
}

fn parse_grid(text: Str) -> Grid? {
  (across, down) = text.cut('x')
  Grid { columns: try parse_positive(across.trim()), rows: try parse_positive((try down).trim()) }
}

fn parse_positive(digits: Str) -> Size? {
  number = try Size.of(try digits.to_u64())
  if number == 0 { none } else { number }
}

fn read_arrangement(line: Line) -> Arrangement {
  Arrangement.from_name(line.text.lower_ascii()) else {
    choices = Arrangement.all.map(each => each.name).join(", ")
    fail line.mistake("'{line.text}' isn't an arrangement. Choose one of: {choices}")
  }
}

fn read_block(statement: Statement) -> Block {
  if not statement.line.text.is_empty() {
    fail statement.line.mistake("draw the block on the lines below 'block', and not beside it")
  }

  block.parse(statement.rows.map(row => row.text[..])) catch e {
    line = if e.row() is some(row) { statement.rows[row] } else { statement.line }
    fail line.mistake(e.message())
  }
}

fn read_finished(statements: [Statement], block: Block) -> Eighths? {
  line = (try at_most_one(statements, :finished)).line
  side = inches.parse(line.text)
    else fail line.mistake("'{line.text}' isn't a block's side. {inches.advice}")
  if side % block.cells_across != 0 {
    fail line.mistake(
      "a side of {inches.text(side)} can't be split into {block.cells_across} squares that are each a whole number of eighths of an inch"
    )
  }

  side
}

spec fn are_cuts_for(cuts: [Cut], block: Block, finished: Eighths?) -> Bool {
  side = finished else return cuts.is_empty()
  block.cells_across > 0
    and cuts.size == block.shapes.size
    and every shape, cut in cuts { cut.is_for(block.shapes[shape], side / block.cells_across) }
}

fn cuts_for(block: Block, finished: Eighths?) -> List<Cut> {
  claim are_cuts_for(result, block, finished)

  square = (finished else return []) / block.cells_across
  block.shapes.map(shape => cutting.cut_for(shape, square))
}

fn read_fabrics(lines: [Line], has_sizes: Bool) -> List<Fabric> {
  claim if succeeds { only_match_by_given_prints(result) }
  claim if succeeds and not has_sizes {
    every fabric in result { fabric.scrap is none }
  }

  var fabrics = List<Fabric>(), names = Set<Text>()
  for line in lines {
    invariant every earlier in fabrics {
      if earlier.given_print is none { names.has(earlier.print) }
    }

    next = fabric.parse(line.text) catch e { fail line.mistake(e.message()) }
    if next.scrap is not none and not has_sizes {
      fail line.mistake("a scrap's size needs a line for the block's, as in: finished 10 1/2")
    }

    if not names.add(unicode.name_key(next.name)) {
      fail line.mistake("there's already a fabric called '{next.name}'")
    }

    fabrics.push(next)
  }

  fabrics
}

// Refuses a quilt that the pile can't cover, before any memory is spent on its patches.
fn count_patches(grid: Grid, block: Block, fabrics: [Fabric]) -> Size {
  claim if succeeds {
    result == patches_needed(grid, block) <= patches_given(fabrics)
  }

  // A pile that's large enough is accepted, if the quilt's patches can be counted.
  claim if 0 < patches_needed(grid, block) <= min(patches_given(fabrics), 1 << 56) { succeeds }

  needed = checked_patch_count(grid, block)
    else fail Mistake { line: none, message: "the quilt has too many patches to count" }
  available = fabrics.sum(each => i128(each.count))
  if available < needed {
    message = "the quilt takes {needed.with_noun("patch", "patches")}, but the fabrics only give {available}. Add {needed - available} more, or make the quilt smaller"
    fail Mistake { line: none, message }
  }

  needed
}

fn checked_patch_count(grid: Grid, block: Block) -> Size? {
  blocks = try grid.columns.checked_mul(grid.rows)
  Size.of(try blocks.checked_mul(block.shapes.size))
}

// Reads "R2C3 D1 Red dot", or "all D1 Red dot" for that patch of every block.
fn read_pin(line: Line, grid: Grid, block: Block, fabrics: [Fabric]) -> Pin {
  claim if succeeds {
    result.shape < block.shapes.size
      and result.fabric < fabrics.size
      and if result.place is some(place) { grid.has(place) }
  }

  words = line.text.words().list()
  [target, label, _, ..] = words
    else fail line.mistake("write a pin as: pin BLOCK PATCH FABRIC, as in: pin R2C3 D1 Red dot")
  place: Place? = if target.equals_no_case_ascii("all") {
    none
  } else {
    find_place(target, grid) else fail line.mistake("{not_a_block(target, grid)}, or 'all'")
  }

  shape = read_label(line, label, block)
  name = words[2..].join(" ")
  key = unicode.name_key(name)
  pinned = fabrics.find_where(each => unicode.name_key(each.name) == key)
    else fail line.mistake("there's no fabric called '{name}'")

  Pin { place, shape, fabric: pinned }
}

// In the block at this place, the patch is already pinned to this other fabric.
data Clash { place: Place, fabric: Size }

fn add_pin(edit pins: List<Size?>, pin: Pin, grid: Grid, block: Block) {
  proved require if pin.place is some(place) { grid.has(place) }

  claim pins.size == old pins.size
  claim if succeeds { pin.is_in(pins, grid, block) }

  // It only fills patches that it names, and that had no pin.
  claim every number, pinned in pins {
    pinned == (old pins)[number]
      or ((old pins)[number] is none and pinned == pin.fabric and pin.names(number, grid, block))
  }

  places = if pin.place is some(place) { [place] } else { grid.places() }
  for at, place in places {
    invariant every done in places[..at] {
      pins.get(patch_number(done, pin.shape, grid, block)) is some(pinned) and pinned == pin.fabric
    }

    edit pinned = pins[numbering.patch_at(place, pin.shape, grid, block)]
    if pinned is some(earlier) and earlier != pin.fabric { fail Clash { place, fabric: earlier } }
    pinned = pin.fabric
  }
}

// Reads "R1C1 L2 with R3C2 L1".
fn read_swap(line: Line, grid: Grid, block: Block) -> Swap {
  words = line.text.words().list()
  if words.size != 5 or not words[2].equals_no_case_ascii("with") {
    fail line.mistake(
      "write a swap as: swap BLOCK PATCH with BLOCK PATCH, as in: swap R1C1 L2 with R3C2 L1"
    )
  }

  one = read_patch(line, words[0], words[1], grid, block)
  other = read_patch(line, words[3], words[4], grid, block)
  if one == other { fail line.mistake("a patch can't be swapped with itself") }

  first = block.shapes[numbering.shape_of(one, block)]
  second = block.shapes[numbering.shape_of(other, block)]
  if first.role != second.role {
    fail line.mistake(
      "{first.label} can't be swapped with {second.label}. Both patches need the same letter"
    )
  }

  Swap { line: line.number, one, other }
}

// Returns the number of the quilt's patch that has this block and label.
fn read_patch(line: Line, target: Str, label: Str, grid: Grid, block: Block) -> Size {
  place = find_place(target, grid) else fail line.mistake(not_a_block(target, grid))
  numbering.patch_at(place, read_label(line, label, block), grid, block)
}

// Returns the shape that has this label.
fn read_label(line: Line, label: Str, block: Block) -> Size {
  block.find(label) else {
    labels = block.shapes.map(each => each.label).join(", ")
    fail line.mistake("the block has no patch '{label}'. It has: {labels}")
  }
}

fn find_place(text: Str, grid: Grid) -> Place? {
  place = try parse_place(text.upper_ascii())
  if grid.has(place) { place } else { none }
}

fn not_a_block(text: Str, grid: Grid) -> Text {
  last = Place { row: grid.rows - 1, column: grid.columns - 1 }
  "'{text}' isn't a block. Write a row and a column, from R1C1 to {last.name()}"
}

fn parse_place(text: Str) -> Place? {
  (row, column) = (try text.strip_prefix("R")).cut('C')
  Place { row: (try parse_positive(row)) - 1, column: (try parse_positive(try column)) - 1 }
}
