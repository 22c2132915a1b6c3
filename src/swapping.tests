import ./quilt
import ./search { Settings }

// The fabrics in the quilt, in order, or else what the quilter is told.
fn outcome(text: Str) -> Text {
  made = quilt.design(plan.parse(text), Settings { rounds: 20 }) catch e { return e.text() }
  made.fabric_at.map(number => made.plan.fabrics[number].name).join(" ")
}

// It's shuffled as Linen Ivory Linen Ivory. Any lines that are added begin at line 8.
const pinned_row = """
  size 4 x 1
  arrangement straight
  block
    L
  fabric Linen, linen, 2
  fabric Ivory, ivory, 2
  pin R1C1 L1 Linen

  """

fn in_row(swaps: [(Int, Int)]) -> Text {
  lines = swaps.map(((one, other)) => "swap R1C{one} L1 with R1C{other} L1")
  outcome(pinned_row + lines.join("\n"))
}

test "swaps are made in the order written" {
  expect in_row([]) == "Linen Ivory Linen Ivory"
  expect in_row([(2, 3), (3, 4)]) == "Linen Linen Ivory Ivory"
  expect in_row([(3, 4), (2, 3)]) == "Linen Ivory Ivory Linen"
}

test "a pinned patch can be in a swap, if it ends up with its own fabric" {
  expect in_row([(1, 3)]) == "Linen Ivory Linen Ivory"
  expect in_row([(1, 2), (3, 1)]) == "Linen Linen Ivory Ivory"
}

test "a pin that's broken is blamed on the last swap that changed the patch" {
  broken = "this swap leaves 'Ivory' in R1C1 L1, but it's pinned to 'Linen'"
  expect in_row([each((1, 2), (2, 1))]) == "line 8: {broken}"
  expect in_row([(1, 2), (1, 4), (3, 4)]) == "line 8: {broken}"
  expect in_row([(1, 2), (1, 2), (1, 4)]) == "line 10: {broken}"
}

// Each block has Strip in its long patch L1, and Square in L2 and L3. Lines are added from line 9.
const strips_and_squares = """
  size 2 x 1
  arrangement straight
  finished 4
  block
    L1 L1
    L2 L3
  fabric Strip, linen, 2 of 4 1/2 x 2 1/2
  fabric Square, ivory, 4 of 2 1/2 x 4 3/8

  """

test "a scrap may pass through a patch that it doesn't fit, but can't stay there" {
  there = "{strips_and_squares}swap R1C2 L1 with R1C1 L2\n"
  expect outcome("{there}swap R1C1 L2 with R1C2 L1") == "Strip Square Square Strip Square Square"
  expect outcome(there + each("", "swap R1C1 L1 with R1C1 L3"))
    == "line 9: this swap leaves 'Square' in R1C2 L1, but it's cut 2 1/2 x 4 1/2, which doesn't fit those scraps"
}
