test "pins are served before the other patches" {
  assignment = Assignment([1, 0, 3], [none, none, 0])
  expect assignment.fabric_at == [2, 2, 0]
  expect assignment.left == [0, 0, 1]
}

test "a fabric can't be pinned more often than its count" {
  expect Assignment([5, 1], [1, none, 1]) fails Overpinned { fabric: 1 }
}

test "swaps and replaces patches that aren't pinned" {
  var assignment = Assignment([2, 1, 1], [0, none, none])
  expect assignment.swap(1, 2) and assignment.fabric_at == [0, 1, 0]
  expect assignment.replace(1, 2) and assignment.fabric_at == [0, 2, 0]
  expect assignment.left == [0, 1, 0]

  expect not assignment.swap(0, 1) and not assignment.swap(1, 0)
  expect not assignment.replace(0, 1) and not assignment.replace(2, 2)
  expect assignment.fabric_at == [0, 2, 0]
}
