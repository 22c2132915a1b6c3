// The block that the quilt repeats, read from a drawing on a square grid.
import ./geometry { Edge, Point, cell }

// The part that a patch plays in the large pattern. An accent may be of any shade.
pub table Role | letter: Str | sign: Int {
  light        | "L"         | 1
  dark         | "D"         | -1
  accent       | "A"         | 0
}

// Whether one is light and the other dark.
pub fn Role.is_opposite(self, other: Role) -> Bool { @sign * other.sign < 0 }

// One of the block's patches, as it's drawn. The quilt has a patch of this shape in each block.
pub data Shape {
  label: Text,
  role: Role,
  pieces: List<Piece>,
  outline: List<List<Point>>,
  middle: Point,  // Always inside the shape, even if it's bent or has a hole.
}

// A grid square, or half of one. Its corners run clockwise.
pub data Piece { corners: List<Point> }

pub data Block { cells_across: Size, shapes: List<Shape> }

pub type BlockError =
  | empty
  | not_square(row: Size, squares: Size, rows: Size)
  | bad_square(row: Size, text: Text)
  | in_two_places(label: Text)

pub fn BlockError.message(self) -> Text {
  match self {
    :empty => "the block has no rows. Draw them on the lines below 'block'"
    :not_square(_, squares, rows) => "a block has to be square so that it can be turned, but it has {rows.with_noun("row", "rows")} and this one has {squares.with_noun("square", "squares")}"
    :bad_square(_, text) => "'{text}' isn't a square of a block. Write L, D or A, with a number if you like, or two of them around / or \\"
    :in_two_places(label) => "the squares of {label} don't all join up, so they can't be one patch"
  }
}

// The row of the drawing that's at fault, counting from 0, if it's just one.
pub fn BlockError.row(self) -> Size? {
  match self {
    :not_square(row, _, _) | :bad_square(row, _) => row
    :empty | :in_two_places(_) => none
  }
}

// What the drawing says about a piece. Pieces with the same role and number are one shape.
data Mark { role: Role, number: u64?, piece: Piece }

pub fn parse(rows: [Str]) -> Block {
  if rows.is_empty() { fail BlockError.empty }

  var marks = List<Mark>()
  for row, line in rows {
    squares = line.words().list()
    for column, text in squares {
      origin = Point { x: column * cell, y: row * cell }
      marks.append(parse_square(text, origin) else fail BlockError.bad_square(row, text))
    }

    if squares.size != rows.size { fail BlockError.not_square(row, squares.size, rows.size) }
  }

  Block { cells_across: rows.size, shapes: join_into_shapes(marks) }
}

// In "L/D" and "L\D", the first letter is the triangle on the left.
fn parse_square(text: Str, origin: Point) -> List<Mark>? {
  top_left = origin
  top_right = origin.plus(Point { x: cell, y: 0 })
  bottom_right = origin.plus(Point { x: cell, y: cell })
  bottom_left = origin.plus(Point { x: 0, y: cell })

  if text.cut('/') is (left, some(right)) {
    return [
      try parse_mark(left, [top_left, top_right, bottom_left]),
      try parse_mark(right, [top_right, bottom_right, bottom_left]),
    ]
  }

  if text.cut('\\') is (left, some(right)) {
    return [
      try parse_mark(left, [top_left, bottom_right, bottom_left]),
      try parse_mark(right, [top_left, top_right, bottom_right]),
    ]
  }

  [try parse_mark(text, [top_left, top_right, bottom_right, bottom_left])]
}

fn parse_mark(text: Str, corners: [Point]) -> Mark? {
  label = text.upper_ascii()
  role = try Role.all.first_where(each => label.starts_with(each.letter))
  digits = label.trim_prefix(role.letter)
  number: u64? = if digits.is_empty() { none } else { try digits.to_u64() }
  Mark { role, number, piece: Piece { corners } }
}

// A piece without a number is a shape by itself, and gets the lowest number that's free. The
// shapes come back in the order L1, L2, …, D1, D2, …, A1, A2, ….
fn join_into_shapes(marks: [Mark]) -> List<Shape> {
  var shapes = List<Shape>()
  for role in Role.all {
    var by_number = Map<u64, List<Piece>>(), free: u64 = 1
    own = marks.filter(mark => mark.role == role)
    for mark in own {
      if mark.number is some(number) { by_number.get_or_insert(number, []).push(mark.piece) }
    }

    for mark in own.filter(mark => mark.number is none) {
      while by_number.has(free) { free += 1 }
      by_number[free] = [mark.piece]
    }

    for number in by_number.keys().sorted() {
      pieces = by_number.get(number) else panic("the number is one of the map's keys")
      shapes.push(make_shape("{role.letter}{number}", role, pieces))
    }
  }

  shapes
}

fn make_shape(label: Str, role: Role, pieces: [Piece]) -> Shape {
  if not are_joined(pieces) { fail BlockError.in_two_places(label) }

  middles = pieces.map(piece => piece.middle())
  center = geometry.average(middles)
  middle = middles.min_by(point => point.squared_distance(center)) else panic("a shape has a piece")
  outline = geometry.outline(pieces.flat_map(piece => piece.edges()))
  Shape { label, role, pieces, outline, middle }
}

// Whether every piece can be reached from the first by crossing edges. Corners don't count.
fn are_joined(pieces: [Piece]) -> Bool {
  var owners = Map<Edge, Int>()
  for index, piece in pieces {
    for edge in piece.edges() { owners[edge] = index }
  }

  var reached = Set.of([0]), waiting: List<Int> = [0]
  while waiting.pop() is some(index) {
    for edge in pieces[index].edges() {
      if owners.get(edge.reversed()) is some(next) and reached.add(next) { waiting.push(next) }
    }
  }

  reached.size == pieces.size
}

fn Piece.edges(self) -> List<Edge> { geometry.edges_around(@corners) }

pub fn Piece.middle(self) -> Point { geometry.average(@corners) }

// In square units.
pub fn Piece.area(self) -> Int {
  if @corners.size == 4 { cell * cell } else { cell * cell / 2 }
}

pub fn Shape.area(self) -> Int { @pieces.sum(piece => piece.area()) }

// In units.
pub fn Block.side(self) -> Int { @cells_across * cell }

pub fn Block.find(self, label: Str) -> Size? {
  @shapes.find_where(shape => shape.label.equals_no_case_ascii(label))
}

// The drawing again, square by square, with every shape's full label.
pub fn Block.labeled_rows(self) -> List<List<Text>> {
  var rows = List.filled(@cells_across, List.filled(@cells_across, Text()))
  for shape in @shapes {
    for piece in shape.pieces {
      middle = piece.middle()
      edit square = rows[middle.y / cell][middle.x / cell]
      if middle.x % cell < cell / 2 {
        slash = if middle.y % cell < cell / 2 { "/" } else { "\\" }
        square.insert(0, "{shape.label}{slash}")
      } else {
        square.add(shape.label)
      }
    }
  }

  rows
}
