const small = """
  # Two blocks.
  title Doll quilt
  size 2 x 1
  arrangement zigzags
  block
    L/D

  fabric Muslin, linen, 2
  fabric Navy dot, navy, 2, dot
  """

// What the quilter is told when `from` is changed to `to` in the small plan.
fn complaint(from: Str, to: Str) -> Text {
  _ = parse(small.replace(from, to)) catch e { return e.text() }
  "no complaint"
}

test "reads a plan" {
  plan = parse(small)
  expect plan.title == "Doll quilt"
  expect plan.grid == Grid { columns: 2, rows: 1 }
  expect plan.arrangement == :zigzags
  expect plan.block.shapes.size == 2
  expect plan.fabrics.map(each => each.name) == ["Muslin", "Navy dot"]
}

test "doesn't mind how the plan was typed" {
  (from, to) = each(
    ("\n", "\r\n"),
    ("# Two", "\u{feff}# Two"),
    ("size 2 x 1", "SIZE\t2×1"),
    ("zigzags", "Zigzags"),
    ("  L/D\n\n", "l/d\n"),
    ("Navy dot", "Navy   dot"),
  )
  expect parse(small.replace(from, to)) == parse(small)
}

test "points to the line with the mistake" {
  expect complaint("title", "name").starts_with("line 2: a line can't begin with 'name'")
  expect complaint("Doll", each("\u{1b}", "\u{ffff}", "\u{85}", "\u{2028}"))
    .starts_with("line 2: there's a character")
  expect complaint("2 x 1", each("2", "0 x 1", "2 x -1", "2 x 1 x 1"))
    .starts_with("line 3: write the size")
  expect complaint("zigzags", "stars").starts_with("line 4: 'stars' isn't an arrangement")
  expect complaint("block\n", "block L\n").starts_with("line 5: draw the block")
  expect complaint("  L/D\n", "").starts_with("line 5: the block has no rows")
  expect complaint("L/D", "L D\nL Q").starts_with("line 7: 'Q' isn't a square")
  expect complaint("linen", "lemon").starts_with("line 8: 'lemon' isn't a color")
  expect complaint("Navy dot", "MUSLIN") == "line 9: there's already a fabric called 'MUSLIN'"
  expect complaint("title Doll quilt", "size 1x1") == "line 3: 'size' was already given on line 2"
  expect complaint("size 2 x 1", "") == "the plan needs a line that begins with 'size'"
}

test "refuses a quilt that the pile can't cover" {
  expect complaint("linen, 2", "linen, 1")
    == "the quilt takes 4 patches, but the fabrics only give 3. Add 1 more, or make the quilt smaller"
  expect complaint("2 x 1", "1000000 x 1000000").starts_with("the quilt takes 2")
  expect complaint("2 x 1", "9999999999 x 9999999999") == "the quilt has too many patches to count"
}

test "a damaged plan is read or refused, and never crashes" (position: u16, typed: Char?) {
  var characters = small.char_list()
  at = Int(position) % characters.size
  if typed is some(character) { characters[at] = character } else { characters.truncate(at) }
  _ = parse(characters.map(character => "{character}").join("")) catch e {
    expect not e.message.is_empty()
  }
}

fn with_pins(lines: Str) -> Plan { parse("{small}\n{lines}") }

test "pins one patch, or the same patch of every block" {
  expect parse(small).pins == [none, none, none, none]
  expect with_pins("pin R1C2 L1 Navy dot").pins == [none, none, 1, none]
  expect with_pins("pin all d1 muslin\npin r1c1 D1 Muslin").pins == [none, 0, none, 0]
  expect parse(small.replace("2 x 1", "1 x 2") + "\npin R2C1 D1 Muslin").pins
    == [none, none, none, 0]
}

test "refuses a pin that can't be followed" {
  (lines, message) = each(
    ("pin R1C1 L1", "line 10: write a pin as"),
    (
      "pin R2C1 L1 Muslin",
      "line 10: 'R2C1' isn't a block. Write a row and a column, from R1C1 to R1C2",
    ),
    ("pin R1C3 L1 Muslin", "line 10: 'R1C3' isn't a block"),
    ("pin R0C1 L1 Muslin", "line 10: 'R0C1' isn't a block"),
    ("pin R1C1 L2 Muslin", "line 10: the block has no patch 'L2'. It has: L1, D1"),
    ("pin R1C1 L1 Silk", "line 10: there's no fabric called 'Silk'"),
    ("pin all L1 Muslin\npin R1C2 L1 Navy dot", "line 11: R1C2 L1 is already pinned to 'Muslin'"),
  )
  expect complaint("2, dot", "2, dot\n{lines}").starts_with(message)
}

test "names and prints ignore case in any alphabet, and how an accent was typed" {
  plan = small.replace("Muslin", "Écru")
  other = each("ÉCRU", "écru", "E\u{301}cru")
  expect parse("{plan}\npin R1C1 L1 {other}").pins == [0, none, none, none]
  expect parse("{plan}\nfabric {other}, red, 1") fails Mistake { line: 10, .. }

  fabrics = parse("{plan}\nfabric Rose, red, 1, {other}").fabrics
  expect fabrics[2].print == fabrics[0].print
}

test "a no-break space doesn't make a print or a name another one" {
  plan = "{small}\nfabric Red dot, red, 1, small dot\nfabric Tan, tan, 1, small\u{a0}dot"
  expect parse(plan).fabrics[2].print == parse(plan).fabrics[3].print
  expect parse(plan.replace(" ", each("\u{a0}", "\u{202f}", "\u{3000}"))) == parse(plan)
}

test "a # only begins a note if it's a word by itself" {
  print = each("Moda #12", "Lot# 4", "no. ## 4", "é#é")
  plan = parse("{small}\nfabric {print} #a, #f3ecdc, 1 # one, # two")
  expect plan.fabrics[2].name == "{print} #a"
}

test "a note doesn't excuse a mistake before it" {
  expect complaint("linen, 2", "linen,\u{2028}2 # x").starts_with("line 8: there's a character")
  expect complaint("linen, 2", "linen, 1,200 # x").starts_with("line 8: write the count with no")
  expect complaint("Doll quilt", "Doll # \u{1b}").starts_with("line 2: there's a character")
}

test "a block's finished side is optional, and can be given anywhere" {
  expect parse(small).finished is none
  expect parse(each("Finished 10 1/2\n{small}", "{small}\nfinished 10.5 # crib")).finished == 84
  expect parse(small.replace("L/D\n", "L/D\nfinished 7/8\n")).finished == 7
}

test "refuses a finished side that's wrong, or given twice" {
  expect complaint("title Doll quilt", each("finished", "finished 21/2", "finished 6 x 6"))
    .starts_with("line 2: '")
  expect complaint("title Doll quilt", "finished 6\nfinished 6")
    == "line 3: 'finished' was already given on line 2"
  expect complaint("  L/D\n", "L1 L1 L1\nD1 D1 D1\nD1 D1 D1\nfinished 10\n")
    == "line 9: a side of 10 can't be split into 3 squares that are each a whole number of eighths of an inch"
}

test "reads swaps in the order written, wherever they stand" {
  expect parse(small).swaps == []

  plan = small.replace("2 x 1", "2 x 3").replace("linen, 2", "linen, 10")
  expect parse("swap R3C1 D1 with R1C2 D1\n{plan}\nswap R1C1 L1 with R2C2 L1").swaps
    == [Swap { line: 1, one: 9, other: 3 }, Swap { line: 11, one: 0, other: 6 }]
}

test "doesn't mind how a swap was typed" {
  line = each("SWAP r1c1 d1 With r1C2 D1", "  swap\tR1C1  D1\u{a0}with R1C2 D1 # with R1C1 L1")
  expect parse(small.replace("L/D\n", "L/D\n{line}")).swaps == [Swap { line: 7, one: 1, other: 3 }]
}

test "refuses a swap that's in the wrong form" {
  line = each(
    "swap",
    "swap R1C1 L1 R1C2 L1",
    "swap R1C1 L1 and R1C2 L1",
    "swap R1C1 L1 with L1",
    "swap R1C1 L1 with R1C2 L1 please",
    "swap R1C1 L1 # with R1C2 L1",
  )
  expect complaint("2, dot", "2, dot\n{line}").starts_with("line 10: write a swap as")
}

test "refuses a swap unless it names two patches with the same letter" {
  blocks = "isn't a block. Write a row and a column, from R1C1 to R1C2"
  (patch, message) = each(
    ("all L1", "'all' {blocks}"),
    ("R2C1 L1", "'R2C1' {blocks}"),
    ("R1C3 L1", "'R1C3' {blocks}"),
    ("R1C2 L2", "the block has no patch 'L2'. It has: L1, D1"),
    ("r01c1 l1", "a patch can't be swapped with itself"),
  )
  line = each("swap R1C1 L1 with {patch}", "swap {patch} with R1C1 L1")
  expect complaint("2, dot", "2, dot\n{line}") == "line 10: {message}"

  letter = each("D", "A")
  expect complaint("L/D\n", "L/{letter}\nswap R1C1 L1 with R1C2 {letter}1")
    == "line 7: L1 can't be swapped with {letter}1. Both patches need the same letter"
}
