// Points and outlines. x runs to the right, and y runs down.

// How many units wide a square of the block's grid is. With 6, the middle of a square and the
// middle of a half-square triangle both have whole coordinates.
pub const cell = 6

pub data Point { x: Int, y: Int }

// One side or diagonal of a grid square. A shape's edges run clockwise, so two shapes that touch
// along an edge have it in opposite directions.
pub data Edge { from: Point, to: Point }

pub fn Point.plus(self, other: Point) -> Point { Point { x: @x + other.x, y: @y + other.y } }

pub fn Point.squared_distance(self, other: Point) -> Int {
  (@x - other.x).pow(2) + (@y - other.y).pow(2)
}

pub fn Edge.reversed(self) -> Edge { Edge { from: @to, to: @from } }

pub fn edges_around(corners: [Point]) -> List<Edge> {
  List.filled_by(corners.size, at => Edge {
    from: corners[at],
    to: corners[(at + 1) % corners.size],
  })
}

// Whether the edge runs from one corner of the outline to the next.
pub spec fn has_edge(outline: [List<Point>], edge: Edge) -> Bool {
  any corners in outline {
    any at, corner in corners {
      edge.from == corner and edge.to == corners[if at + 1 < corners.size { at + 1 } else { 0 }]
    }
  }
}

pub fn edges_of(outline: [List<Point>]) -> List<Edge> {
  claim every edge: Edge { result.has(edge) == has_edge(outline, edge) }

  outline.flat_map(corners => edges_around(corners))
}

pub fn average(points: [Point]) -> Point {
  require not points.is_empty()

  Point {
    x: points.sum(point => point.x) / points.size,
    y: points.sum(point => point.y) / points.size,
  }
}

// Joins the edges of touching shapes into the closed loops around them all. There's one loop for
// the outside, and one for each hole.
pub fn outline(edges: [Edge]) -> List<List<Point>> {
  all_edges = Set.of(edges)
  var onward = Map<Point, List<Point>>()
  border = edges.filter(edge => not all_edges.has(edge.reversed()))
  for edge in border { onward.get_or_insert(edge.from, []).push(edge.to) }

  var loops = List<List<Point>>()
  for edge in border {
    var corners = List<Point>(), at = edge.from
    while onward.get_or_insert(at, []).pop() is some(next) {
      corners.push(at)
      at = next
    }

    if not corners.is_empty() { loops.push(corners) }
  }

  loops
}

// In hundredths of a grid square's side.
pub fn Edge.length(self) -> Int {
  if @from.x == @to.x or @from.y == @to.y { 100 } else { 141 }
}

// Where the point ends up when a square with this side is given some quarter turns clockwise.
pub fn Point.turned(self, turns: Int, side: Int) -> Point {
  claim if 0 <= turns <= 4 { (result.x, result.y) == turned_position(self, turns, side) }

  var point = self
  for done in 0..turns {
    invariant if turns <= 4 { (point.x, point.y) == turned_position(self, done, side) }

    point = Point { x: side - point.y, y: point.x }
  }

  point
}

// A quarter turn takes the top left corner to the top right. Four leave the point where it was.
pub spec fn turned_position(point: Point, turns: Int, side: Int) -> (Int, Int) {
  match turns {
    1 => (side - point.y, point.x)
    2 => (side - point.x, side - point.y)
    3 => (point.y, side - point.x)
    else => (point.x, point.y)
  }
}
