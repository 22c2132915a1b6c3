// How each block is turned so that the blocks add up to one large pattern.
import ./block { Block, Role }
import ./geometry { Point, cell }

pub type Arrangement = diamonds | zigzags | furrows | pinwheels | sunshine | basket | straight

// Quarter turns clockwise.
pub type Turns = Int where 0 <= it <= 3

// In clockwise order. x and y point from the middle of a block to the corner.
pub table Corner | x: Int | y: Int {
  top_left       | -1     | -1
  top_right      | 1      | -1
  bottom_right   | 1      | 1
  bottom_left    | -1     | 1
}

// In clockwise order, with the corners at each end.
pub table Side | start: Corner | end: Corner {
  top          | :top_left     | :top_right
  right        | :top_right    | :bottom_right
  bottom       | :bottom_right | :bottom_left
  left         | :bottom_left  | :top_left
}

// The number of blocks across and down the quilt.
pub data Grid { columns: Size, rows: Size }

// Where a block is in the quilt, counting from 0.
pub data Place { row: Size, column: Size }

pub fn Place.name(self) -> Text { "R{@row + 1}C{@column + 1}" }

pub fn Grid.has(self, place: Place) -> Bool { place.row < @rows and place.column < @columns }

// How many blocks come before this one, in reading order.
pub spec fn Grid.number_of(self, place: Place) -> Int { place.row * @columns + place.column }

// In reading order.
pub fn Grid.places(self) -> List<Place> {
  claim result.size == @rows * @columns
  claim every number, place in result { @has(place) and @number_of(place) == number }
  claim every place: Place {
    if @has(place) { result.get(@number_of(place)) == place }
  }

  var places = List<Place>()
  for row in 0..@rows {
    for column in 0..@columns { places.push(Place { row, column }) }
  }

  places
}

// Where the dark lies in a block as it's drawn. Zigzags go by the side, if there is one, and all
// else goes by the corner.
pub data Shading { corner: Corner, side: Side? = none }

pub fn Shading.new(block: Block) -> Shading {
  Shading { corner: dark_corner(block), side: dark_side(block) else dark_rail(block) }
}

// The side that the block's dark patches lean toward, if they lean no more toward one of its
// corners than the other.
fn dark_side(block: Block) -> Side? {
  Side.all.first_where(side => {
    (start_lean, _) = lightness_toward(block, side.start)
    (end_lean, _) = lightness_toward(block, side.end)
    start_lean < 0 and start_lean == end_lean
  })
}

// For a rail fence with one dark rail, the side that it lies along. A fence can have that and no
// dark side, if accents push its lights far enough toward the dark rail to cancel it.
fn dark_rail(block: Block) -> Side? {
  Side.all.first_where(side => {
    var rails = Map<Int, Role>()  // By how many squares they are from the side.
    for shape in block.shapes {
      for piece in shape.pieces {
        depth = piece.middle().turned(4 - Int(side), block.side()).y / cell
        if rails.get_or_insert(depth, shape.role) != shape.role { return false }
      }
    }

    thickness = rails.count((_, role) => role == :dark)
    0 < thickness < rails.size
      and rails.all((depth, role) => (role == :dark) == (depth < thickness))
  })
}

// The corner that the block's dark patches lean toward. If they lean no way but lie along one
// diagonal, as in a four-patch, it's a corner off that diagonal. The dark band then runs where the
// line between light and dark would run in any other block.
fn dark_corner(block: Block) -> Corner {
  Corner.all.min_by(corner => lightness_toward(block, corner)) else panic("there are four corners")
}

// Compares first by how far the light patches lean toward the corner, and then by how far the dark
// ones are stretched along its diagonal.
fn lightness_toward(block: Block, corner: Corner) -> (i128, i128) {
  var lean: i128 = 0, stretch: i128 = 0
  for shape in block.shapes {
    for piece in shape.pieces {
      x = (piece.middle().x - block.side() / 2) * corner.x
      y = (piece.middle().y - block.side() / 2) * corner.y
      weight = shape.role.sign * piece.area()
      lean += weight * (x + y)
      stretch -= weight * x * y
    }
  }

  (lean, stretch)
}

// Whether the pattern is drawn by dark corners, and the block has a dark side in place of one.
pub fn Arrangement.may_not_show(self, block: Block) -> Bool {
  self is :diamonds | :furrows | :sunshine and dark_side(block) is not none
}

// How to turn the block at `place`.
pub fn Arrangement.turns(self, dark: Shading, place: Place, grid: Grid) -> Turns {
  claim if self == :straight { result == 0 }
  claim if self == :basket { result == (place.row + place.column) % 2 }

  // In zigzags, a dark side ends up at the bottom and at the left by turns.
  claim if self == :zigzags and dark.side is some(side) {
    ends = (side.start.after(result), side.end.after(result))
    if (place.row + place.column) % 2 == 0 {
      ends == ((1, 1), (-1, 1))
    } else {
      ends == ((-1, 1), (-1, -1))
    }
  }

  // Otherwise the dark corner ends up where README.md draws it, whichever way up it was drawn.
  claim if @goes_by_corner(dark) and first_four(self) is some(corners) {
    pictured = corners[place.row % 2 * 2 + place.column % 2]
    dark.corner.after(result) == (pictured.x, pictured.y)
  }

  // In diamonds it points at the middle of the quilt from the first ring, away from the second, and
  // so on.
  claim if self == :diamonds {
    (x, y) = from_middle(place, grid)
    ring = (x.abs() + y.abs()) / 2
    outward = if ring % 2 == 0 { 1 } else { -1 }
    dark.corner.after(result) == (outward * x.sign(), outward * y.sign())
  }

  Place { row, column } = place
  if self == :zigzags and dark.side is some(side) {
    wanted = if (row + column) % 2 == 0 { Side.bottom } else { Side.left }
    return (Int(wanted) - Int(side)).floor_mod(4)
  }

  is_even_row = row % 2 == 0
  is_even_column = column % 2 == 0
  wanted = match self {
    :straight => return 0
    :basket => return (row + column) % 2
    :diamonds => diamond_corner(place, grid)
    :zigzags => corner_at(is_bottom: is_even_row, is_right: is_even_row == is_even_column)
    :furrows => if is_even_row == is_even_column { Corner.bottom_right } else { Corner.top_left }
    :pinwheels => corner_at(is_bottom: not is_even_column, is_right: is_even_row)
    :sunshine => corner_at(is_bottom: is_even_row, is_right: is_even_column)
  }

  (Int(wanted) - Int(dark.corner)).floor_mod(4)
}

// Where the corner points once its block is turned. It's turned as the patches' points are.
spec fn Corner.after(self, turns: Turns) -> (Int, Int) {
  geometry.turned_position(Point { x: @x, y: @y }, turns, 0)
}

spec fn Arrangement.goes_by_corner(self, dark: Shading) -> Bool {
  self is :diamonds | :furrows | :pinwheels | :sunshine or (self == :zigzags and dark.side is none)
}

// The top left four blocks of an arrangement that repeats every two blocks, in reading order.
table first_four(arrangement: Arrangement) -> [Corner; 4]? {
  :zigzags   => [:bottom_right, :bottom_left, :top_left, :top_right]
  :furrows   => [:bottom_right, :top_left, :top_left, :bottom_right]
  :pinwheels => [:top_right, :bottom_right, :top_left, :bottom_left]
  :sunshine  => [:bottom_right, :bottom_left, :top_right, :top_left]
  else       => none
}

// From the middle of the quilt to the middle of the block, in half blocks.
spec fn from_middle(place: Place, grid: Grid) -> (Int, Int) {
  (2 * (place.column - grid.columns / 2) + 1, 2 * (place.row - grid.rows / 2) + 1)
}

// Across every join between two blocks, dark meets dark and light meets light, so the pattern runs
// on unbroken. Only in pinwheels does dark always meet light.
pub proof fn pattern_carries_on(
  arrangement: Arrangement,
  dark: Shading,
  grid: Grid,
  one: Place,
  next: Place,
) {
  require arrangement.goes_by_corner(dark)

  spec here = dark.corner.after(arrangement.turns(dark, one, grid))
  spec there = dark.corner.after(arrangement.turns(dark, next, grid))
  claim if next.row == one.row and next.column == one.column + 1 {
    (here.0 == -there.0) == (arrangement != :pinwheels)
  }

  claim if next.column == one.column and next.row == one.row + 1 {
    (here.1 == -there.1) == (arrangement != :pinwheels)
  }
}

// The blocks form rings around the middle of the quilt, whose dark corners face in and out by
// turns.
fn diamond_corner(place: Place, grid: Grid) -> Corner {
  is_above = place.row < grid.rows / 2
  is_left = place.column < grid.columns / 2
  rows_out = if is_above { grid.rows / 2 - 1 - place.row } else { place.row - grid.rows / 2 }
  columns_out = if is_left {
    grid.columns / 2 - 1 - place.column
  } else {
    place.column - grid.columns / 2
  }

  faces_in = (rows_out + columns_out) % 2 == 0
  corner_at(is_bottom: is_above == faces_in, is_right: is_left == faces_in)
}

table corner_at(is_bottom: Bool, is_right: Bool) -> Corner {
  false | false => :top_left
  false | true  => :top_right
  true  | true  => :bottom_right
  true  | false => :bottom_left
}
