import ./samples
import ./shortage { Shortage }

fn unsized(counts: [Size], pins: [Size?]) -> Assignment {
  fit = Fit([List.filled(counts.size, true)], List.filled(pins.size, Size(0)), counts.size)
  Assignment(counts, pins, fit)
}

fn sized(counts: [Size], pins: [Size?], patches: [Str]) -> Assignment {
  roles = List.filled(pins.size, Role.accent)
  Assignment.by_size(counts, pins, samples.fit_for(patches), roles, (_, _) => 0)
}

test "pins are served before the other patches" {
  assignment = unsized([1, 0, 3], [none, none, 0])
  expect assignment.fabric_at == [2, 2, 0]
  expect assignment.left == [0, 0, 1]
}

test "a fabric can't be pinned more often than its count" {
  expect unsized([5, 1], [1, none, 1]) fails Overpinned { fabric: 1 }
}

test "swaps and replaces patches that aren't pinned" {
  var assignment = unsized([2, 1, 1], [0, none, none])
  expect assignment.swap(1, 2) and assignment.fabric_at == [0, 1, 0]
  expect assignment.replace(1, 2) and assignment.fabric_at == [0, 2, 0]
  expect assignment.left == [0, 1, 0]

  expect not assignment.swap(0, 1) and not assignment.swap(1, 0)
  expect not assignment.replace(0, 1) and not assignment.replace(2, 2)
  expect assignment.fabric_at == [0, 2, 0]
}

test "no move gives a patch a fabric that it doesn't fit" {
  var assignment = sized([1, 1, 1], [none, none], ["+--", "++-"])
  expect assignment.fabric_at == [0, 1] and assignment.left == [0, 0, 1]
  expect not assignment.swap(0, 1) and not assignment.swap(1, 0) and not assignment.replace(1, 2)
  expect assignment.fabric_at == [0, 1]
}

test "a shortage has all the patches that compete, and counts the pins against them" {
  patches = ["+--", "++-", "+++", "+++", "++-"]
  expect sized([1, 1, 9], [none, none, 1, none, none], patches) fails Shortage {
    patches: [0, 1, 4],
    unfilled: 2,
  }
}

test "too many pins are reported before a shortage" {
  expect sized([1, 9], [0, 0, none], ["++", "++", "+-"]) fails Overpinned { fabric: 0 }
}
