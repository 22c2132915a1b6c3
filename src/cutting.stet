// How large each of the block's shapes has to be cut, with seams of 1/4 inch.
import ./block { Shape }
import ./geometry { Point, cell }
import ./inches { Eighths, Rectangle }

// `allowance` is added to both the width and the length, in eighths of an inch.
pub table Kind | allowance: Int {
  rectangle    | 4
  triangle     | 7
  template     | 10
}

pub data Cut { kind: Kind, size: Rectangle }

// Whether the size is the smallest upright rectangle around the shape, with 1/2, 7/8 or 1 1/4 inch
// added both ways for its kind.
pub spec fn Cut.is_for(self, shape: Shape, square: Int) -> Bool {
  added = match @kind {
    :rectangle => 4
    :triangle => 7
    :template => 10
  }

  any bounds: Bounds {
    across = (bounds.right - bounds.left) / cell * square + added
    down = (bounds.bottom - bounds.top) / cell * square + added
    bounds.is_just_around(shape.pieces.flat_map(piece => piece.corners))
      and @size.short == min(across, down)
      and @size.long == max(across, down)
  }
}

spec fn Bounds.is_just_around(self, points: [Point]) -> Bool {
  points.all(point => @left <= point.x <= @right and @top <= point.y <= @bottom)
    and points.any(point => point.x == @left)
    and points.any(point => point.x == @right)
    and points.any(point => point.y == @top)
    and points.any(point => point.y == @bottom)
}

// `square` is the finished side of one of the block's squares.
pub fn cut_for(shape: Shape, square: Eighths) -> Cut {
  claim result.is_for(shape, square)

  corners = shape.pieces.flat_map(piece => piece.corners)
  bounds = bounds_of(corners)
  kind = kind_of(corners, shape.area(), bounds)
  size = Rectangle(
    bounds.width() / cell * square + kind.allowance,
    bounds.height() / cell * square + kind.allowance,
  )

  Cut { kind, size }
}

data Bounds { left: Int, top: Int, right: Int, bottom: Int }

fn Bounds.width(self) -> Int { @right - @left }

fn Bounds.height(self) -> Int { @bottom - @top }

// The smallest upright rectangle around the points.
fn bounds_of(points: [Point]) -> Bounds {
  claim result.is_just_around(points)

  (left, right) = span_of(points.map(point => point.x))
  (top, bottom) = span_of(points.map(point => point.y))
  Bounds { left, top, right, bottom }
}

fn span_of(numbers: [Int]) -> (Int, Int) {
  (numbers.min() else panic("a shape has corners"), numbers.max() else panic("a shape has corners"))
}

fn kind_of(corners: [Point], area: Int, bounds: Bounds) -> Kind {
  side = bounds.width()
  if area == side * bounds.height() { return :rectangle }
  if side != bounds.height() or 2 * area != side * side { return :template }

  // Other shapes cover half of a square too, but they cross both of its diagonals.
  falling = corners.map(point => (point.x - bounds.left) - (point.y - bounds.top))
  rising = corners.map(point => (point.x - bounds.left) - (bounds.bottom - point.y))
  if has_both_signs(falling) and has_both_signs(rising) { :template } else { :triangle }
}

fn has_both_signs(numbers: [Int]) -> Bool {
  numbers.any(number => number < 0) and numbers.any(number => number > 0)
}
