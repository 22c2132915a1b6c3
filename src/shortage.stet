// Why no dealing fits every patch: some patches can only be cut from a few fabrics, and there are
// more of those patches than scraps.
import ./fit { Fit }

// At least `unfilled` of these patches have to go without. None of them is pinned.
pub data Shortage { patches: List<Size>, unfilled: Int }

// Counts the patches and the scraps again, so nothing rests on how the fabrics were found.
pub fn confirm(is_scarce: [Bool], counts: [Size], pins: [Size?], fit: Fit) -> Shortage {
  is_confined = fit.takes.map(takes => takes_only(takes, is_scarce))
  var patches = List<Size>(), needed = 0
  for patch, pin in pins {
    if pin is some(fabric) {
      if is_scarce[fabric] { needed += 1 }
    } else if is_confined[fit.class_at[patch]] {
      needed += 1
      patches.push(patch)
    }
  }

  var scraps = 0
  for fabric, count in counts {
    if is_scarce[fabric] { scraps += count }
  }

  if needed <= scraps {
    panic("scarce fabrics are too few for the patches that need them")
  }

  Shortage { patches, unfilled: needed - scraps }
}

fn takes_only(takes: [Bool], is_scarce: [Bool]) -> Bool {
  for fabric, is_taken in takes {
    if is_taken and not is_scarce[fabric] { return false }
  }

  true
}
