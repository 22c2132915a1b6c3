fn drawn(drawing: Str) -> Block { block.parse(drawing.split(';').list()) }

// Draws a quilt of half-square triangles, with the dark half filled in.
fn sketch(arrangement: Arrangement, dark: Corner, columns: Size, rows: Size) -> Text {
  grid = Grid { columns, rows }
  triangles = ["◤", "◥", "◢", "◣"]
  blocks =
    grid.places().map(place => triangles[(Int(dark) + arrangement.turns(dark, place, grid)) % 4])
  blocks.chunks(columns).map(row => row.join("")).join("\n")
}

test "diamonds are rings around the middle, whichever way the block was drawn" {
  expect sketch(:diamonds, each(Corner.all), 6, 4) == """
    ◤◢◤◥◣◥
    ◢◤◢◣◥◣
    ◥◣◥◤◢◤
    ◣◥◣◢◤◢
    """
}

test "the other arrangements" {
  dark = each(Corner.all)
  expect sketch(:zigzags, dark, 4, 3) == "◢◣◢◣\n◤◥◤◥\n◢◣◢◣"
  expect sketch(:furrows, dark, 4, 2) == "◢◤◢◤\n◤◢◤◢"
  expect sketch(:pinwheels, dark, 4, 2) == "◥◢◥◢\n◤◣◤◣"
  expect sketch(:sunshine, dark, 4, 2) == "◢◣◢◣\n◥◤◥◤"
}

test "straight and basket start from the block as it was drawn" {
  expect sketch(:straight, :bottom_left, 2, 2) == "◣◣\n◣◣"
  expect sketch(:basket, :bottom_left, 2, 2) == "◣◤\n◤◣"
}

test "finds a block's dark corner" {
  expect dark_corner(drawn("D/L")) == :top_left
  expect dark_corner(drawn(`L\D`)) == :top_right
  expect dark_corner(drawn("L1 L1 L1;L2 A D1;D2 D2 D1")) == :bottom_right
  expect dark_corner(drawn("L L;D L")) == :bottom_left
}

test "a balanced block's corner is off its dark diagonal" {
  expect dark_corner(drawn("D L;L D")) == :top_right
  expect dark_corner(drawn("L D;D L")) == :top_left
}
