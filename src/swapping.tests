import ./quilt
import ./search { Settings }

// The fabrics in the quilt, in order, or else what the quilter is told.
fn outcome(text: Str) -> Text {
  made = quilt.design(plan.parse(text), Settings { rounds: 20 }) catch e { return e.text() }
  made.fabric_at.map(number => made.plan.fabrics[number].name).join(" ")
}

// It's shuffled as Linen Ivory Linen Ivory. Any lines that are added begin at line 8.
const pinned_row = """
  size 4 x 1
  arrangement straight
  block
    L
  fabric Linen, linen, 2
  fabric Ivory, ivory, 2
  pin R1C1 L1 Linen

  """

fn in_row(swaps: [(Int, Int)]) -> Text {
  lines = swaps.map(((one, other)) => "swap R1C{one} L1 with R1C{other} L1")
  outcome(pinned_row + lines.join("\n"))
}

test "swaps are made in the order written" {
  expect in_row([]) == "Linen Ivory Linen Ivory"
  expect in_row([(2, 3), (3, 4)]) == "Linen Linen Ivory Ivory"
  expect in_row([(3, 4), (2, 3)]) == "Linen Ivory Ivory Linen"
}

test "a pinned patch can be in a swap, if it ends up with its own fabric" {
  expect in_row([(1, 3)]) == "Linen Ivory Linen Ivory"
  expect in_row([(1, 2), (3, 1)]) == "Linen Linen Ivory Ivory"
}

test "a pin that's broken is blamed on the last swap that changed the patch" {
  broken = "this swap leaves 'Ivory' in R1C1 L1, but it's pinned to 'Linen'"
  expect in_row([each((1, 2), (2, 1))]) == "line 8: {broken}"
  expect in_row([(1, 2), (1, 4), (3, 4)]) == "line 8: {broken}"
  expect in_row([(1, 2), (1, 2), (1, 4)]) == "line 10: {broken}"
}

// Each block has Strip in its long patch L1, and Square in L2 and L3. Lines are added from line 9.
const strips_and_squares = """
  size 2 x 1
  arrangement straight
  finished 4
  block
    L1 L1
    L2 L3
  fabric Strip, linen, 2 of 4 1/2 x 2 1/2
  fabric Square, ivory, 4 of 2 1/2 x 4 3/8

  """

test "a scrap may pass through a patch that it doesn't fit, but can't stay there" {
  there = "{strips_and_squares}swap R1C2 L1 with R1C1 L2\n"
  expect outcome("{there}swap R1C1 L2 with R1C2 L1") == "Strip Square Square Strip Square Square"
  expect outcome(there + each("", "swap R1C1 L1 with R1C1 L3"))
    == "line 9: this swap leaves 'Square' in R1C2 L1, but it's cut 2 1/2 x 4 1/2, which doesn't fit those scraps"
}

// What she's told if the shuffle comes out as `fabric_at`. The search seldom leaves a quilt that a
// swap can blur, so these tests deal their own.
fn complaint(text: Str, fabric_at: [Size]) -> Text {
  parsed = plan.parse(text)
  laid_out = layout.lay_out(parsed)
  shades = Pattern(parsed, laid_out)
  counts = parsed.fabrics.map(fabric => fabric.count)
  var dealt = Assignment.by_size(counts, parsed.pins, parsed.fit(), shades.roles, (_, fabric) => {
    if fabric_at.has(fabric) { 0 } else { 1 }
  })

  dealt.rearrange(fabric_at)
  expect trading.remedy(dealt, shades) is none
  make_swaps(edit dealt, parsed, laid_out, shades) catch e { return e.text() }
  "no complaint"
}

test "a swap can't move a medium to where a leftover would tell it from the other side" {
  (own, other, color, others) = each(("L", "D", "white", "darks"), ("D", "L", "black", "lights"))
  swap = "swap R1C1 {own}1 with R1C1 {own}2\n"
  text = """
    size 1 x 1
    arrangement straight
    finished 4
    block
      {own}1 {own}1
      {own}2 {other}1
    fabric Gray, gray, 2
    fabric Large, {color}, 1
    fabric Small, {color}, 1 of 2 1/2 x 2 1/2
    {swap}
    """
  fabric_at: List<Size> = if own == "L" { [0, 1, 0] } else { [0, 0, 1] }
  expect complaint(text, fabric_at)
    == "line 10: this swap would blur the pattern: 'Gray' in R1C1 {own}2 is too like the {others}, while 'Small' is left over and could take its place"
  expect complaint(text + swap, fabric_at) == "no complaint"
}

// The gray strip in L1 doesn't fit the large accent A1, so it can't be traded for the white there.
test "a swap of accents can't make a fabric spare that the pattern needs" {
  text = """
    size 1 x 1
    arrangement straight
    finished 3
    block
      L1 L1 L1
      A1 A1 A2
      A1 A1 D1
    fabric Strip, gray, 2 of 1 1/2 x 3 1/2
    fabric White, white, 1
    fabric Square, gray, 1 of 2 1/2 x 2 1/2
    swap R1C1 A1 with R1C1 A2
    """
  expect complaint(text, [0, 0, 1, 2])
    == "line 11: this swap would blur the pattern: 'Strip' in R1C1 L1 is too like the darks, while 'White' is in R1C1 A2 and could take its place"
}

test "a swap can't move a medium to where a leftover would tell it from a pinned label" {
  text = """
    size 1 x 1
    arrangement straight
    finished 4
    block
      L1 L1
      L2 D1
    fabric Stone, #777, 1
    fabric Pewter, #919191, 1
    fabric Ash, #9e9e9e, 1 of 2 1/2 x 2 1/2
    fabric Small, white, 1 of 2 1/2 x 2 1/2
    fabric Large, white, 1
    swap R1C1 L1 with R1C1 L2
    pin all D1 Pewter
    """

  // Ash is clearly lighter than Stone, but not than Pewter, so it isn't the one that's named.
  expect complaint(text, [0, 4, 1])
    == "line 12: this swap would blur the pattern: 'Stone' in R1C1 L2 is too like the darks, while 'Small' is left over and could take its place"
}

test "a swap may leave a dark fabric in a light patch that a light leftover fits" {
  text = """
    size 1 x 1
    arrangement straight
    finished 4
    block
      L1 L1
      L2 D1
    fabric Charcoal, #4a4a4a, 1
    fabric Large, white, 1
    fabric Small, white, 1 of 2 1/2 x 2 1/2
    fabric Black, black, 1
    swap R1C1 L1 with R1C1 L2
    """
  expect complaint(text, [0, 1, 3]) == "no complaint"
}
