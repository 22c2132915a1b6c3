// Which fabric is in each patch. Only this module can change that, so whatever a search does, it
// can't overdraw a fabric, move a pinned patch or use a scrap that doesn't fit.
import ./block { Role }
import ./dealing
import ./fit { Fit }
import ./shortage

pub type Assignment {
  pub readonly counts: List<Size>,     // For each fabric.
  pub readonly left: List<Size>,       // For each fabric.
  pub readonly pins: List<Size?>,      // For each patch.
  pub readonly fabric_at: List<Size>,  // For each patch.
  pub readonly fit: Fit,
}
  claim @left.size == @counts.size and @fabric_at.size == @pins.size
  claim every fabric in @fabric_at { fabric < @counts.size }

  // What's in the quilt and what's left add up to what the quilter has, and neither is negative.
  claim every fabric in 0..@counts.size {
    @fabric_at.count(each => each == fabric) + @left[fabric] == @counts[fabric]
  }

  claim every patch, pin in @pins {
    if pin is some(fabric) { @fabric_at[patch] == fabric }
  }

  claim @fit.is_for(@pins.size, @counts.size)
  claim every patch, fabric in @fabric_at { @fit.allows(patch, fabric) }

// Whether the two have the same pile, pins and sizes, however they're dealt.
pub spec fn Assignment.has_terms_of(self, other: Assignment) -> Bool {
  @counts == other.counts and @pins == other.pins and identical(@fit, other.fit)
}

// More patches are pinned to this fabric than it gives.
pub data Overpinned { fabric: Size }

// Follows the pins, and fills the other patches from the top of the pile, with no eye for looks.
// That only suits a pile in which everything fits.
pub fn Assignment.new(counts: [Size], pins: [Size?], fit: Fit) -> Assignment {
  proved require fit.is_for(pins.size, counts.size) and fit.is_total()
  proved require pins.size <= counts.sum()
  proved require every pin in pins {
    if pin is some(fabric) { fabric < counts.size }
  }

  // The pile never runs out.
  claim never panics
  claim if succeeds {
    result.counts == counts and result.pins == pins and identical(result.fit, fit)
  }

  claim fails == any fabric, count in counts { pins.count(pin => pin == fabric) > count }

  var left = set_aside_pins(counts, pins), fabric_at = List<Size>(), top: Size = 0
  for patch, pin in pins {
    // What's left all lies from `top` on, and is enough for the patches that still need it.
    invariant top <= left.size and every fabric in 0..top { left[fabric] == 0 }
    invariant pins[patch..].count(each => each is none) <= left.sum()
    invariant every fabric in 0..counts.size {
      fabric_at.count(each => each == fabric)
          + pins[patch..].count(each => each == fabric)
          + left[fabric]
        == counts[fabric]
    }

    if pin is some(fabric) {
      fabric_at.push(fabric)
    } else {
      while left[top] == 0 { top += 1 }
      left[top] -= 1
      fabric_at.push(top)
    }
  }

  Assignment { counts, left, pins, fabric_at, fit }
}

// Follows the pins, and fills the other patches with scraps that fit, at the least total cost.
pub fn Assignment.by_size(
  counts: [Size],
  pins: [Size?],
  fit: Fit,
  roles: [Role],
  cost: fn(Role, Size) -> u32,
) -> Assignment {
  proved require fit.is_for(pins.size, counts.size)

  claim if succeeds {
    result.counts == counts and result.pins == pins and identical(result.fit, fit)
  }

  claim if any fabric, count in counts { pins.count(pin => pin == fabric) > count } { fails }
  claim every fabric_at: List<Size> {
    if shortage.is_dealing(fabric_at, counts, pins, fit) { succeeds }
  }

  _ = set_aside_pins(counts, pins)
  fabric_at = dealing.deal(counts, pins, fit, roles, cost) catch e {
    fail shortage.confirm(e.is_scarce, counts, pins, fit)
  }

  Assignment.checked(counts, pins, fit, fabric_at)
}

// The flow behind a dealing isn't proved, so its answer is checked.
fn Assignment.checked(counts: [Size], pins: [Size?], fit: Fit, fabric_at: [Size]) -> Assignment {
  proved require fit.is_for(pins.size, counts.size)
  require fabric_at.size == pins.size

  var left = copy counts
  for patch, fabric in fabric_at {
    invariant every number, count in counts {
      fabric_at[..patch].count(each => each == number) + left[number] == count
    }

    if left[fabric] == 0 or not fit.allows(patch, fabric) or (pins[patch] else fabric) != fabric {
      panic("a dealing keeps to the counts, the sizes and the pins")
    }

    left[fabric] -= 1
  }

  Assignment { counts, left, pins, fabric_at, fit }
}

// Returns what's left of each fabric for the patches that aren't pinned.
fn set_aside_pins(counts: [Size], pins: [Size?]) -> List<Size> {
  claim fails == any fabric, count in counts { pins.count(pin => pin == fabric) > count }
  claim if succeeds {
    result.size == counts.size
      and every pin in pins {
        if pin is some(fabric) { fabric < counts.size }
      }
      and every fabric, count in counts {
        pins.count(pin => pin == fabric) + result[fabric] == count
      }
  }

  claim if succeeds {
    result.sum() + pins.size == counts.sum() + pins.count(pin => pin is none)
  }

  var left = copy counts
  for patch, pin in pins {
    invariant left.sum() + patch == counts.sum() + pins[..patch].count(each => each is none)
    invariant every fabric, count in counts {
      pins[..patch].count(each => each == fabric) + left[fabric] == count
    }

    fabric = pin else continue
    if left[fabric] == 0 { fail Overpinned { fabric } }
    left[fabric] -= 1
  }

  left
}

// Whether each of the two patches could be cut from the other's fabric.
pub fn Assignment.would_fit_swapped(self, one: Size, other: Size) -> Bool {
  @fit.allows(one, @fabric_at[other]) and @fit.allows(other, @fabric_at[one])
}

// Whether some of the fabric is left, and the patch could be cut from it.
pub fn Assignment.has_leftover_for(self, patch: Size, fabric: Size) -> Bool {
  @left[fabric] > 0 and @fit.allows(patch, fabric)
}

// Trades two patches' fabrics, unless either is pinned or wouldn't fit.
pub fn Assignment.swap(edit self, one: Size, other: Size) -> Bool {
  if @pins[one] is not none or @pins[other] is not none { return false }
  if not @would_fit_swapped(one, other) { return false }
  @fabric_at.swap(one, other)
  true
}

// Puts a patch's fabric back on the pile and takes a leftover one, unless the patch is pinned, none
// of that fabric is left or it doesn't fit.
pub fn Assignment.replace(edit self, patch: Size, fabric: Size) -> Bool {
  if @pins[patch] is not none or not @has_leftover_for(patch, fabric) { return false }
  @left[fabric] -= 1
  @left[@fabric_at[patch]] += 1
  @fabric_at[patch] = fabric
  true
}

// Whether the fabric fits the patch, and no other is pinned there.
pub fn Assignment.accepts(self, patch: Size, fabric: Size) -> Bool {
  (@pins[patch] is none or @pins[patch] == fabric) and @fit.allows(patch, fabric)
}

// Deals the same scraps another way.
pub fn Assignment.rearrange(edit self, take fabric_at: List<Size>) {
  proved require is_permutation(fabric_at, @fabric_at)
  proved require every patch, fabric in fabric_at { @accepts(patch, fabric) }

  @fabric_at = fabric_at
}
