import ./samples { Shape }

const pair = Shape { drawing: :half_square, arrangement: :straight, columns: 2, rows: 1 }

test "a pin is followed even against the pattern" {
  quilt = design(pair.plan("fabric Snow, white, 3\nfabric Coal, black, 1\npin R1C2 L1 Coal"))
  expect quilt.fabric_at == [0, 0, 1, 0]
}

test "says which fabric is pinned too often" {
  expect design(
    pair.plan("fabric Snow, white, 3\nfabric Coal, black, 1\npin all D1 Coal")
  ) fails Mistake { line: none, message: "'Coal' is pinned to 2 patches, but its count is 1" }
}
