import ./geometry { cell }
import ./samples { Shape }

const plenty = "fabric Muslin, linen, 1000"

test "seams run inside blocks and between them, but not through corners" {
  layout = lay_out(
    Shape { drawing: :half_square, arrangement: :zigzags, columns: 2, rows: 1 }.plan(plenty)
  )
  names = layout.patches.map(patch => patch.name())
  expect layout.seams.map(seam => "{names[seam.first]}, {names[seam.second]}: {seam.length}")
    == ["R1C1 L1, R1C1 D1: 141", "R1C1 D1, R1C2 D1: 100", "R1C2 L1, R1C2 D1: 141"]
}

// Finds the patch under a point by turning the point back into the block's drawing.
fn patch_under(plan: Plan, layout: Layout, x: Int, y: Int) -> Int? {
  side = plan.block.side()
  if x > plan.grid.columns * side or y > plan.grid.rows * side { return none }
  block_number = y / side * plan.grid.columns + x / side
  var at = (x % side, y % side)
  for _ in 0..layout.blocks[block_number].turns { at = (at.1, side - at.0) }
  found = plan.block.patches.find_where(
    patch => patch.pieces.any(piece => holds(piece.corners, at.0, at.1))
  )
  block_number * plan.block.patches.size + (found else panic("the block has a gap"))
}

fn holds(corners: [Point], x: Int, y: Int) -> Bool {
  for index, from in corners {
    to = corners[(index + 1) % corners.size]
    if (to.x - from.x) * (y - from.y) < (to.y - from.y) * (x - from.x) { return false }
  }

  true
}

// The model uses no outlines. It looks at both sides of every line that could be a seam.
test "the seams are those found by probing each grid square" (shape: Shape) {
  plan = shape.plan(plenty)
  layout = lay_out(plan)
  probes = [(3, 1, 5, 3), (5, 3, 3, 5), (3, 5, 1, 3), (1, 3, 3, 1), (5, 3, 7, 3), (3, 5, 3, 7)]
  var expected = Set<(Int, Int)>()
  for y in 0..shape.rows * plan.block.side() by cell {
    for x in 0..shape.columns * plan.block.side() by cell {
      for (x1, y1, x2, y2) in probes {
        one = patch_under(plan, layout, x + x1, y + y1) else continue
        other = patch_under(plan, layout, x + x2, y + y2) else continue
        if one != other { _ = expected.add((min(one, other), max(one, other))) }
      }
    }
  }

  expect layout.seams.map(seam => (Int(seam.first), Int(seam.second))) == expected.keys().sorted()
  for number, patch in layout.patches {
    expect patch_under(plan, layout, patch.middle.x, patch.middle.y) == number
  }
}
