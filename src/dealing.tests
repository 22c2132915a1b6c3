import ./samples

fn dealt(counts: [Size], pins: [Size?], patches: [Str]) -> List<Size> {
  deal(counts, pins, samples.fit_for(patches), List.filled(pins.size, Role.accent), (_, _) => 0)
}

test "a patch leaves a fabric to the one that has no other" {
  expect dealt([1, 1, 1], [none, none, none], ["+++", "++-", "+--"]) == [2, 1, 0]
}

test "pins are served first" {
  expect dealt([1, 1, 1], [none, 0, none], ["+++", "++-", "++-"]) == [2, 0, 1]
}

test "says which fabrics are scarce" {
  expect dealt([1, 0, 9], [none, none, none], ["+++", "++-", "+--"]) fails Scarce {
    is_scarce: [true, true, false],
  }
}

test "counts of any size can be dealt" {
  expect dealt([1 << 56, 1 << 56], [none, none], ["-+", "+-"]) == [1, 0]
}

test "the dealing is the cheapest that fits" {
  roles = [Role.light, :light, :dark]
  fabric_at = deal(
    [1, 1, 1],
    [none, none, none],
    samples.fit_for(["+++", "+-+", "+++"]),
    roles,
    (role, fabric) => {
      u32(if role == :light { fabric } else { 2 - fabric })
    },
  )

  expect fabric_at == [1, 0, 2]
}
