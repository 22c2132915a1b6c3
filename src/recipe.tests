import ./samples { Shape }
import ./search { Settings }

test "a whole recipe" {
  plan = Shape { drawing: :half_square, arrangement: :zigzags, columns: 2, rows: 1 }.plan("""
    fabric Snow, white, 1
    fabric Stone, #777, 2, tweed
    fabric Coal, black, 1, Tweed
    fabric Used up, red, 0
    pin R1C1 L1 Snow
    """)
  expect write(quilt.design(plan, Settings {})) == """
    Scrap quilt
    2 x 1 blocks, arranged as zigzags (seed 1, rounds 2000)
    4 patches, from 3 of 4 fabrics
    Seams between matching prints: 2 of 3
    Weak seams between light and dark: 0 of 2

    THE BLOCK
      L1/D1
    Sew every block as it's drawn here, and then turn it as its recipe says.
    R2C3 is the block in row 2 from the top and column 3 from the left.

    WHAT TO CUT
      Fabric   Color    Shade   Have  Cut  Left  Patches
      Snow     #ffffff  light   1     1    0     1 x L1
      Stone    #777777  medium  2     2    0     1 x L1, 1 x D1
      Coal     #000000  dark    1     1    0     1 x D1
      Used up  #ff0000  medium  0     0    0

    SEAMS BETWEEN MATCHING PRINTS
      R1C1 D1  Stone  meets  R1C2 D1  Coal
      R1C2 L1  Stone  meets  R1C2 D1  Coal

    SEAMS WHERE LIGHT AND DARK ARE WEAK OR REVERSED
      None.

    BLOCK R1C1: no turn
      L1  Snow   pinned
      D1  Stone  medium as dark

    BLOCK R1C2: quarter turn clockwise
      L1  Stone  medium as light
      D1  Coal

    """
}
