import ./arrangement { Arrangement }
import ./plan
import ./samples { Sample }
import ./search { Settings }

test "a whole recipe" {
  plan = Sample { drawing: :half_square, arrangement: :zigzags, columns: 2, rows: 1 }.plan("""
    fabric Snow, white, 1
    fabric Stone, #777, 2, tweed
    fabric Coal, black, 1, Tweed
    fabric Used up, red, 0
    pin R1C1 L1 Snow
    """)
  expect write(quilt.design(plan, Settings {})) == """
    Scrap quilt
    2 x 1 blocks, arranged as zigzags (seed 1, rounds 2000)
    4 patches, from 3 of 4 fabrics
    Seams between matching prints: 2 of 3
    Weak seams between light and dark: 0 of 2

    THE BLOCK
      L1/D1
    Sew every block as it's drawn here, and then turn it as its recipe says.
    R2C3 is the block in row 2 from the top and column 3 from the left.

    WHAT TO CUT
      Fabric   Color    Shade   Have  Cut  Left  Patches
      Snow     #ffffff  light   1     1    0     1 x L1
      Stone    #777777  medium  2     2    0     1 x L1, 1 x D1
      Coal     #000000  dark    1     1    0     1 x D1
      Used up  #ff0000  medium  0     0    0

    PRINTS
      tweed  Stone, Coal

    SEAMS BETWEEN MATCHING PRINTS
      R1C1 D1  Stone  meets  R1C2 D1  Coal
      R1C2 L1  Stone  meets  R1C2 D1  Coal

    SEAMS WHERE LIGHT AND DARK ARE WEAK OR REVERSED
      None.

    BLOCK R1C1: no turn
      L1  Snow   pinned
      D1  Stone  medium as dark

    BLOCK R1C2: quarter turn clockwise
      L1  Stone  medium as light
      D1  Coal

    """
}

test "the summary warns just when a block with a dark side is set to show dark corners" {
  (drawing, has_dark_side) = each(
    ("D D;L L", true),
    ("L D;L D", true),
    (`L L;L/D D\L`, true),
    ("A L;A L", true),
    ("L A;D A", true),
    ("L/D", false),
    ("L L L;L L L;D D L", false),
    ("L D;D L", false),
    ("D D D;L L L;D D D", false),
    ("A", false),
    (["D", "L", "L", "L", "A", "A", "A"].map(rail => "{rail}1 ".repeat(7)).join(";"), false),
  )
  name = each(Arrangement.all).name
  plan = plan.parse(
    "size 1 x 1\narrangement {name}\nblock\n{drawing.replace(";", "\n")}\nfabric Snow, white, 9"
  )
  text = summary(quilt.design(plan, Settings { rounds: 1 }))
  lines = text.lines()
  if has_dark_side and ["diamonds", "furrows", "sunshine"].has(name) {
    expect lines.size == 6 and lines[2] == "This block has no dark corner, so {name} may not show."
  } else {
    expect lines.size == 5
  }
}

fn prints_in(pile: Str) -> Text {
  print_list(Sample { drawing: :one_patch, arrangement: :straight, columns: 1, rows: 1 }.plan(pile))
}

test "lists each print as it was first given, with every fabric that has it" {
  expect prints_in("""
    fabric SMALL DOT, gray, 0
    fabric Cream bud, linen, 1, rosebud
    fabric Muslin, linen, 1
    fabric Shell dot, pink, 1, Small   dot
    fabric Wine bud, maroon, 0, Rosebud # from Mom
    fabric Rosebud, red, 1, Mom's
    fabric Tan, tan, 1, Mom’s
    """)
    == """
      PRINTS
        rosebud    Cream bud, Wine bud
        Small dot  SMALL DOT, Shell dot
        Mom's      Rosebud
        Mom’s      Tan

      """
}

test "says so if no fabric gives a print" {
  expect prints_in("fabric Muslin, linen, 1\nfabric Rosebud, red, 1") == "PRINTS\n  None.\n"
}

test "lists cutting sizes after the prints, by fabric and then by first label" {
  plan = plan.parse("""
    size 2 x 1
    arrangement straight
    finished 8
    block
      L1    L2/D1 D1\\L4 L3
      A1    A1    A2    L5
      L6/D2 D2\\A3 A2    D3
      A4    A4    A4    A4
    fabric Used up, red, 0
    fabric Navy, navy, 9
    fabric Muslin, linen, 99
    pin all D1 Navy
    pin all D2 Navy
    pin all A1 Navy
    pin all A2 Navy
    pin R1C2 L3 Navy
    """)
  text = write(quilt.design(plan, Settings { rounds: 1 }))
  expect text.contains("""
    PRINTS
      None.

    CUTTING SIZES
      Navy    1  2 1/2 x 2 1/2  rectangle  L3
      Navy    2  3 1/4 x 5 1/4  template   D1
      Navy    2  3 1/4 x 5 1/4  template   D2
      Navy    4  2 1/2 x 4 1/2  rectangle  A1, A2
      Muslin  7  2 1/2 x 2 1/2  rectangle  L1, L3, L5, D3
      Muslin  8  2 7/8 x 2 7/8  triangle   L2, L4, L6, A3
      Muslin  2  2 1/2 x 8 1/2  rectangle  A4
    Sizes are in inches, and include seams of 1/4 inch.
    """)
}
