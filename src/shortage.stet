// Why no dealing fits every patch: some patches can only be cut from a few fabrics, and there are
// more of those patches than scraps.
import ./fit { Fit }

// At least `unfilled` of these patches have to go without. None of them is pinned.
pub data Shortage { patches: List<Size>, unfilled: Int }

// Whether giving each patch this fabric would keep to the counts, the pins and the sizes.
pub spec fn is_dealing(fabric_at: [Size], counts: [Size], pins: [Size?], fit: Fit) -> Bool {
  fit.is_for(pins.size, counts.size)
    and fabric_at.size == pins.size
    and every patch, fabric in fabric_at {
      fabric < counts.size
        and (pins[patch] is none or pins[patch] == fabric)
        and fit.allows(patch, fabric)
    }
    and every fabric, count in counts { fabric_at.count(each => each == fabric) <= count }
}

// Counts the patches and the scraps again, so nothing rests on how the fabrics were found.
pub fn confirm(is_scarce: [Bool], counts: [Size], pins: [Size?], fit: Fit) -> Shortage {
  require is_scarce.size == counts.size

  claim every fabric_at: List<Size> { not is_dealing(fabric_at, counts, pins, fit) }

  is_confined = fit.takes.map(takes => takes_only(takes, is_scarce))
  var patches = List<Size>(), needed = 0
  for patch, pin in pins {
    // Any dealing gives scarce fabric to each patch that has been counted.
    invariant every fabric_at: List<Size> {
      if is_dealing(fabric_at, counts, pins, fit) {
        needed <= scarce_in(fabric_at[..patch], is_scarce, counts.size)
      }
    }

    if pin is some(fabric) {
      if is_scarce[fabric] { needed += 1 }
    } else if is_confined[fit.class_at[patch]] {
      needed += 1
      patches.push(patch)
    }
  }

  var scraps = 0
  for fabric, count in counts {
    // No dealing uses more of those fabrics than there are scraps.
    invariant every fabric_at: List<Size> {
      if is_dealing(fabric_at, counts, pins, fit) {
        scarce_in(fabric_at, is_scarce, fabric) <= scraps
      }
    }

    if is_scarce[fabric] { scraps += count }
  }

  if needed <= scraps {
    panic("scarce fabrics are too few for the patches that need them")
  }

  Shortage { patches, unfilled: needed - scraps }
}

// How many of the patches have a scarce fabric whose number is below `end`.
spec fn scarce_in(fabric_at: [Size], is_scarce: [Bool], end: Int) -> Int {
  fabric_at.count(fabric => fabric < end and is_scarce.get(fabric) == true)
}

proof fn scarce_by_fabric(fabric_at: [Size], is_scarce: [Bool], fabric: Int) {
  about scarce_in(fabric_at, is_scarce, fabric), is_scarce[fabric]

  require 0 <= fabric < is_scarce.size

  claim scarce_in(fabric_at, is_scarce, fabric + 1)
    == scarce_in(fabric_at, is_scarce, fabric)
      + if is_scarce[fabric] { fabric_at.count(each => each == fabric) } else { 0 }
}

fn takes_only(takes: [Bool], is_scarce: [Bool]) -> Bool {
  claim if result {
    every fabric, is_taken in takes { not is_taken or is_scarce.get(fabric) == true }
  }

  for fabric, is_taken in takes {
    if is_taken and not is_scarce[fabric] { return false }
  }

  true
}
