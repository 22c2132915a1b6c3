fn drawn(drawing: Str) -> Block { parse(drawing.split(';').list()) }

fn labels(block: Block) -> Text { block.shapes.map(shape => shape.label).join(" ") }

fn Block.shape(self, label: Str) -> Shape { @shapes[@find(label) else panic("no such label")] }

test "each plain letter is a patch, numbered in reading order" {
  block = drawn("L D;D a")
  expect labels(block) == "L1 D1 D2 A1"
  expect block.shape("d2").middle == Point { x: 3, y: 9 }
}

test "the first letter of a split square is the triangle on the left" {
  expect drawn("L/D").shape("L1").middle == Point { x: 2, y: 2 }
  expect drawn(`L\D`).shape("L1").middle == Point { x: 2, y: 4 }
}

test "squares and triangles with one number are one patch" {
  goose = drawn(`L/D1 D1\L;D L1`)
  expect labels(goose) == "L1 L2 L3 D1 D2"
  expect goose.shape("D1").area() == cell * cell
  expect goose.shape("D1").outline.map(corners => corners.size) == [4]
  expect goose.shape("L1").middle == Point { x: 9, y: 9 }
}

test "a frame has a hole, and its middle is on the cloth" {
  block = drawn("L1 L1 L1;L1 D L1;L1 L1 L1")
  expect block.shape("L1").outline.map(corners => corners.size) == [12, 4]
  expect block.shape("L1").middle != block.shape("D1").middle
}

test "says what's wrong with a drawing" {
  expect parse([]) fails :empty
  expect drawn("L D;L") fails :not_square(1, 1, 2)
  expect drawn("L D") fails :not_square(0, 2, 1)
  expect drawn(each("X", "L/", "/D", "L/D/L", `L/D\L`, "LL", "L-1", "é")) fails :bad_square(0, _)
  expect drawn("L1 D;D L1") fails :in_two_places("L1")
}

test "the labeled drawing reads back as the same block" {
  block = drawn(`D/L L\A;D1 D1\L`)
  expect block.labeled_rows() == [["D2/L1", `L2\A1`], ["D1", `D1\L3`]]
  expect drawn(block.labeled_rows().map(row => row.join(" ")).join(";")) == block
}
