import ./arrangement { Arrangement }
import ./samples { Sample }

const plenty = "fabric Muslin, linen, 1000"

test "seams run inside blocks and between them, but not through corners" {
  layout = lay_out(
    Sample { drawing: :half_square, arrangement: :zigzags, columns: 2, rows: 1 }.plan(plenty)
  )
  names = layout.patches.map(patch => patch.name())
  expect layout.seams.map(seam => "{names[seam.first]}, {names[seam.second]}: {seam.length}")
    == ["R1C1 L1, R1C1 D1: 141", "R1C1 D1, R1C2 D1: 100", "R1C2 L1, R1C2 D1: 141"]
}

// Finds the patch under a point by turning the point back into the block's drawing.
fn patch_under(plan: Plan, layout: Layout, x: Int, y: Int) -> Int? {
  side = plan.block.side()
  if x > plan.grid.columns * side or y > plan.grid.rows * side { return none }
  block_number = y / side * plan.grid.columns + x / side
  var at = (x % side, y % side)
  for _ in 0..layout.blocks[block_number].turns { at = (at.1, side - at.0) }
  found = plan.block.shapes.find_where(
    shape => shape.pieces.any(piece => holds(piece.corners, at.0, at.1))
  )
  block_number * plan.block.shapes.size + (found else panic("the block has a gap"))
}

fn holds(corners: [Point], x: Int, y: Int) -> Bool {
  for index, from in corners {
    to = corners[(index + 1) % corners.size]
    if (to.x - from.x) * (y - from.y) < (to.y - from.y) * (x - from.x) { return false }
  }

  true
}

// The model uses no outlines. It looks at both sides of every line that could be a seam.
fn expect_probed_seams(plan: Plan) {
  layout = lay_out(plan)

  // Two points, and twice the length of the line between them. Four cross half a diagonal.
  probes = [
    (3, 1, 5, 3, 141),
    (5, 3, 3, 5, 141),
    (3, 5, 1, 3, 141),
    (1, 3, 3, 1, 141),
    (5, 3, 7, 3, 200),
    (3, 5, 3, 7, 200),
  ]
  var expected = Map<(Int, Int), Int>()
  for y in 0..plan.grid.rows * plan.block.side() by cell {
    for x in 0..plan.grid.columns * plan.block.side() by cell {
      for (x1, y1, x2, y2, doubled) in probes {
        one = patch_under(plan, layout, x + x1, y + y1) else continue
        other = patch_under(plan, layout, x + x2, y + y2) else continue
        if one != other {
          expected.get_or_insert((min(one, other), max(one, other)), 0) += doubled
        }
      }
    }
  }

  expect layout.seams.map(seam => (Int(seam.first), Int(seam.second), 2 * seam.length))
    == expected.map((pair, doubled) => (pair.0, pair.1, doubled)).sorted()
  for number, patch in layout.patches {
    expect patch_under(plan, layout, patch.middle.x, patch.middle.y) == number
  }
}

test "the seams are those found by probing each grid square" (sample: Sample) {
  expect_probed_seams(sample.plan(plenty))
}

// The proof about seams starts from the outlines, so these try every way to trace a small patch.
test "a patch of squares has the right seams, however it bends or closes on itself" {
  expect_seams_if_joined(List.filled_by(3, _ => List.filled_by(3, _ => Text(each("L1", "D")))))
}

test "a patch of squares and triangles has the right seams" {
  kinds: List<Text> = ["L1", "D", "L1/D", "D/L1", `L1\D`, `D\L1`]
  expect_seams_if_joined([[each(kinds), each(kinds)], [each(kinds), each(kinds)]])
}

fn expect_seams_if_joined(squares: [List<Text>]) {
  plan = plan_for(squares, :pinwheels, 2, 2) catch e {
    expect e.message == "the squares of L1 don't all join up, so they can't be one patch"
    return
  }

  expect_probed_seams(plan)
}

fn plan_for(squares: [List<Text>], arrangement: Arrangement, columns: Int, rows: Int) -> Plan {
  drawing = squares.map(row => row.join(" ")).join("\n")
  plan.parse("size {columns} x {rows}\narrangement {arrangement.name}\nblock\n{drawing}\n{plenty}")
}

type Blocks = Int where 1 <= it <= 6
type Thickness = Int where 1 <= it <= 3
type Rail = light | accent
type Rails = List<Rail> where 1 <= it.size <= 8

// `others` are the rest of the rails, from the dark one outward, each a square thick.
data Fence { thickness: Thickness, others: Rails }

// With its dark rail at the top, the right, the bottom or the left.
fn Fence.drawn(self, turns: Turns) -> List<List<Text>> {
  var labels = List.filled(@thickness, Text("D1"))
  for number, rail in @others {
    labels.push(if rail == :light { "L{number}" } else { "A{number}" })
  }

  last = labels.size - 1
  List.filled_by(labels.size, row => List.filled_by(labels.size, column => {
    labels[[row, last - column, last - row, column][turns]]
  }))
}

// This looks only at the dark rails in the quilt, and not at how the blocks were turned.
fn expect_staircases(fence: Fence, columns: Blocks, rows: Blocks) {
  plan = plan_for(fence.drawn(each(0..4)), :zigzags, columns, rows)
  layout = lay_out(plan)
  joins = layout.seams.filter(
    seam => layout.patches[seam.first].role == :dark and layout.patches[seam.second].role == :dark
  )

  // Rails only meet at an end, and each step goes up to the right.
  for join in joins {
    expect join.length == 100 * fence.thickness
    one = geometry.average(layout.patches[join.first].outline[0])
    other = geometry.average(layout.patches[join.second].outline[0])
    expect (other.x - one.x) * (other.y - one.y) < 0
  }

  // A staircase doesn't fork, and only stops at the edge of the quilt.
  side = plan.block.side()
  for number, patch in layout.patches {
    if patch.role != :dark { continue }
    joined = joins.count(join => join.first == number or join.second == number)
    is_at_edge = patch.outline[0].any(
      point => point.x == 0 or point.y == 0 or point.x == columns * side or point.y == rows * side
    )
    expect joined == 2 or (joined < 2 and is_at_edge)
  }
}

test "in zigzags, a rail fence's dark rails join end to end" (
  fence: Fence,
  columns: Blocks,
  rows: Blocks,
) {
  expect_staircases(fence, columns, rows)
}

// Drawn fences are seldom this wide. From seven rails on, the lights can cancel the dark rail's
// lean, or outweigh it.
test "the dark rails join, however the lights and accents beside them fall" {
  others = List.filled_by(each(6, 7), _ => each(Rail.all))
  expect_staircases(Fence { thickness: 1, others }, 2, 2)
}

// Which way the dark lies in one block of the quilt. The diagonals cut each grid square into four
// quarters of one area, and this weighs each at its middle.
fn darkward(plan: Plan, layout: Layout, placed: PlacedBlock) -> (Int, Int) {
  side = plan.block.side()
  var right = 0, down = 0
  for top in 0..side by cell {
    for left in 0..side by cell {
      for (x, y) in [
        (left + 3, top + 1),
        (left + 5, top + 3),
        (left + 3, top + 5),
        (left + 1, top + 3),
      ] {
        patch = patch_under(plan, layout, placed.origin.x + x, placed.origin.y + y)
          else panic("the point is in the quilt")
        weight = match layout.patches[patch].role {
          :dark => 1
          :light => -1
          :accent => 0
        }

        right += weight * (2 * x - side)
        down += weight * (2 * y - side)
      }
    }
  }

  (right.sign(), down.sign())
}

fn expect_zigzag_turns(squares: [List<Text>]) {
  plan = plan_for(squares, :zigzags, 2, 2)
  layout = lay_out(plan)
  found = layout.blocks.map(placed => darkward(plan, layout, placed))
  match found[0] {
    (0, 0) => expect layout.blocks.map(
      placed => (placed.turns - layout.blocks[0].turns).floor_mod(4)
    ) == [0, 1, 2, 3]
    (0, _) | (_, 0) => expect found == [(0, 1), (-1, 0), (-1, 0), (0, 1)]
    else => expect found == [(1, 1), (-1, 1), (-1, -1), (1, -1)]
  }
}

test "in zigzags, a dark side goes to the bottom or the left, and a dark corner as ever" {
  kinds: List<Text> = ["L", "D", "A", "L/D", `D\L`]
  expect_zigzag_turns([[each(kinds), each(kinds)], [each(kinds), each(kinds)]])
}

data Square { left: Role, right: Role, is_rising: Bool }

fn Square.text(self) -> Text {
  "{@left.letter}{if @is_rising { "/" } else { `\` }}{@right.letter}"
}

fn Square.mirrored(self) -> Square {
  Square { left: @right, right: @left, is_rising: not @is_rising }
}

// Few blocks have a dark side by chance, but most do whose halves are mirror images.
test "in zigzags, larger blocks are turned by the same rule" (left_half: [[Square; 2]; 4]) {
  expect_zigzag_turns(
    left_half.map(
      ([outer, inner]) => [outer, inner, inner.mirrored(), outer.mirrored()].map(
        square => square.text()
      )
    )
  )
}
