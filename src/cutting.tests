import ./block

// How L1 is cut, if the drawing's squares are 2 inches.
fn cut_of(drawing: Str) -> Text {
  cut = cut_for(block.parse(drawing.split(';').list()).shapes[0], 16)
  "{cut.size.text()} {cut.kind.name}"
}

test "a patch that fills its rectangle gets half an inch" {
  expect cut_of(each("L", "L1/L1", "D D;D L")) == "2 1/2 x 2 1/2 rectangle"
  expect cut_of(each("L1 L1;D D", "D L1;D L1")) == "2 1/2 x 4 1/2 rectangle"
}

test "half of a square gets 7/8, whichever corner it's in" {
  expect cut_of(each("L/D", "D/L", `L\D`, `D\L`)) == "2 7/8 x 2 7/8 triangle"
  expect cut_of(each("L1 L1/D;L1/D D", "D D/L1;D/L1 L1", `L1\D D;L1 L1\D`, `D\L1 L1;D D\L1`))
    == "4 7/8 x 4 7/8 triangle"
  expect cut_of("D D D;D D D/L1;D D/L1 L1") == "4 7/8 x 4 7/8 triangle"
}

test "any other shape gets 1 1/4" {
  (goose, slant, trapezoid) = (`D/L1 L1\D;D D`, "D/L1 L1/D;D D", "L1 L1/D;D D")
  expect cut_of(each(goose, slant, trapezoid)) == "3 1/4 x 5 1/4 template"
  expect cut_of("L1 L1;L1 D") == "5 1/4 x 5 1/4 template"
  expect cut_of("L1 L1 L1;L1 D L1;L1 L1 L1") == "7 1/4 x 7 1/4 template"
}

test "covering half of a square, or keeping to one side of it, doesn't make a triangle" {
  expect cut_of(`D/L1 L1\D;D\L1 L1/D`) == "5 1/4 x 5 1/4 template"
  expect cut_of("L1 L1 L1/D;L1 D D;L1/D D D") == "7 1/4 x 7 1/4 template"
}
