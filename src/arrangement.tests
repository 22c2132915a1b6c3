fn drawn(drawing: Str) -> Block { block.parse(drawing.split(';').list()) }

// Draws a quilt of half-square triangles, with the dark half filled in.
fn sketch(arrangement: Arrangement, dark: Corner, columns: Size, rows: Size) -> Text {
  grid = Grid { columns, rows }
  triangles = ["◤", "◥", "◢", "◣"]
  blocks = grid.places().map(
    place => triangles[(Int(dark) + arrangement.turns(Shading { corner: dark }, place, grid)) % 4]
  )
  blocks.chunks(columns).map(row => row.join("")).join("\n")
}

test "diamonds are rings around the middle, whichever way the block was drawn" {
  expect sketch(:diamonds, each(Corner.all), 6, 4) == """
    ◤◢◤◥◣◥
    ◢◤◢◣◥◣
    ◥◣◥◤◢◤
    ◣◥◣◢◤◢
    """
}

test "the other arrangements" {
  dark = each(Corner.all)
  expect sketch(:zigzags, dark, 4, 3) == "◢◣◢◣\n◤◥◤◥\n◢◣◢◣"
  expect sketch(:furrows, dark, 4, 2) == "◢◤◢◤\n◤◢◤◢"
  expect sketch(:pinwheels, dark, 4, 2) == "◥◢◥◢\n◤◣◤◣"
  expect sketch(:sunshine, dark, 4, 2) == "◢◣◢◣\n◥◤◥◤"
}

test "straight and basket start from the block as it was drawn" {
  expect sketch(:straight, :bottom_left, 2, 2) == "◣◣\n◣◣"
  expect sketch(:basket, :bottom_left, 2, 2) == "◣◤\n◤◣"
}

test "finds a block's dark corner" {
  expect dark_corner(drawn("D/L")) == :top_left
  expect dark_corner(drawn(`L\D`)) == :top_right
  expect dark_corner(drawn("L1 L1 L1;L2 A D1;D2 D2 D1")) == :bottom_right
  expect dark_corner(drawn("L L;D L")) == :bottom_left
}

test "a balanced block's corner is off its dark diagonal" {
  expect dark_corner(drawn("D L;L D")) == :top_right
  expect dark_corner(drawn("L D;D L")) == :top_left
}

test "finds a block's dark side" {
  expect dark_side(drawn("D D;L L")) == :top
  expect dark_side(drawn("L L D;L L L;L L D")) == :right
  expect dark_side(drawn(`L L;L/D D\L`)) == :bottom
  expect dark_side(drawn("A L;A L")) == :left
}

test "a dark side is weighed by area, and accents count for neither" {
  expect dark_side(drawn("L A;D A")) == :bottom
  expect dark_side(drawn("A A A;A A A;D1 D1 D2")) == :bottom
  expect dark_side(drawn("A A;D A/D")) is none
}

test "a block that leans to a corner, or no way, has no dark side" {
  expect dark_side(drawn(each("L/D", "L L L;L L L;D D L", "D L;L D", "D D D;L L L;D D D", "A")))
    is none
}

test "finds the dark rail only in a fence that has one, along an edge" {
  expect dark_rail(drawn("L D D;L D D;L D D")) == :right
  expect dark_rail(drawn("D/D D;A L/L")) is none
  expect dark_rail(drawn(each("D", "L", "L L L;D D D;L L L", "D D D;L L L;D D D"))) is none
}

test "only zigzags go by a dark side" {
  dark = Shading(drawn("L1 L1 L1;L2 L2 L2;D1 D1 D1"))
  (arrangement, turns) = each(
    (Arrangement.zigzags, [0, 1, 1, 0]),
    (:diamonds, [0, 1, 3, 2]),
    (:furrows, [0, 2, 2, 0]),
    (:pinwheels, [3, 0, 2, 1]),
    (:sunshine, [0, 1, 3, 2]),
    (:basket, [0, 1, 1, 0]),
    (:straight, [0, 0, 0, 0]),
  )
  grid = Grid { columns: 2, rows: 2 }
  expect grid.places().map(place => Int(arrangement.turns(dark, place, grid))) == turns
}
