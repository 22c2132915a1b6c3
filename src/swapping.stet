// Makes the swaps that the plan asks for, once the shuffle is done. Only the quilt after the last
// one is sewn, so only that has to keep the rules.
import ./assignment { Assignment }
import ./layout { Layout }
import ./mistake { Mistake }
import ./pattern { Pattern }
import ./plan { Plan, Swap }
import ./trading { Remedy }

// For each patch that a swap changed, the line of the last one to do so.
type ChangedOn = Map<Size, Int>

// The patch that held this one's fabric before the swaps, which are made in order.
spec fn source_of(patch: Size, swaps: [Swap]) -> Size {
  last = swaps.last() else return patch
  before = if patch == last.one {
    last.other
  } else if patch == last.other {
    last.one
  } else {
    patch
  }

  source_of(before, swaps[..swaps.size - 1])
}

spec fn is_swapped(after: [Size], before: [Size], swaps: [Swap]) -> Bool {
  after.size == before.size
    and every patch, fabric in after { before.get(source_of(patch, swaps)) == fabric }
}

pub fn make_swaps(edit assignment: Assignment, plan: Plan, layout: Layout, pattern: Pattern) {
  claim assignment.has_terms_of(old assignment)
  claim if succeeds {
    is_swapped(assignment.fabric_at, old assignment.fabric_at, plan.swaps)
  }

  claim if plan.swaps.is_empty() { succeeds and identical(assignment, old assignment) }

  // A swap never changes a patch that it doesn't name.
  claim every patch, fabric in old assignment.fabric_at {
    if every swap in plan.swaps { swap.one != patch and swap.other != patch } {
      assignment.fabric_at[patch] == fabric
    }
  }

  claim if succeeds and pattern.is_for(assignment) and pattern.has_no_blur(old assignment) {
    pattern.has_no_blur(assignment)
  }

  if plan.swaps.is_empty() { return }

  var fabric_at = copy assignment.fabric_at, changed_on = ChangedOn()
  for at, swap in plan.swaps {
    // So far, it's the shuffle after the first swaps.
    invariant is_swapped(fabric_at, assignment.fabric_at, plan.swaps[..at])
    invariant every patch, fabric in fabric_at {
      if fabric != assignment.fabric_at[patch] {
        changed_on.has(patch)
          and any done in plan.swaps[..at] { done.one == patch or done.other == patch }
      }
    }

    if fabric_at[swap.one] == fabric_at[swap.other] { continue }
    fabric_at.swap(swap.one, swap.other)
    changed_on[swap.one] = swap.line
    changed_on[swap.other] = swap.line
  }

  changed_on.retain((patch, _) => fabric_at[patch] != assignment.fabric_at[patch])
  misplaced = changed_on.filter((patch, _) => not assignment.accepts(patch, fabric_at[patch]))
  if misplaced.entry_list().min_by(entry => entry.value) is some(first) {
    fail Mistake {
      line: first.value,
      message: why_misplaced(plan, layout, first.key, fabric_at[first.key]),
    }
  }

  assignment.rearrange(fabric_at)
  if trading.remedy(assignment, pattern) is some(remedy) {
    // The shuffle had no blur, so a swap changed the patch, or the accent that holds the spare.
    suspects = [remedy.patch, remedy.accent else remedy.patch]
    fail Mistake {
      line: suspects.filter_map(patch => changed_on.get(patch)).max(),
      message: why_blurred(plan, layout, assignment, remedy),
    }
  }
}

fn why_misplaced(plan: Plan, layout: Layout, patch: Size, fabric: Size) -> Text {
  reason = if plan.pins[patch] is some(pinned) {
    "it's pinned to '{plan.fabrics[pinned].name}'"
  } else {
    "it's cut {plan.cuts[plan.shape_of(patch)].size.text()}, which doesn't fit those scraps"
  }

  "this swap leaves '{plan.fabrics[fabric].name}' in {layout.patches[patch].name()}, but {reason}"
}

fn why_blurred(plan: Plan, layout: Layout, assignment: Assignment, remedy: Remedy) -> Text {
  patch = layout.patches[remedy.patch]
  own = plan.fabrics[assignment.fabric_at[remedy.patch]]
  others = if patch.role == :light { "darks" } else { "lights" }
  source = remedy.accent.map(accent => "in {layout.patches[accent].name()}") else "left over"
  "this swap would blur the pattern: '{own.name}' in {patch.name()} is too like the {others}, while '{plan.fabrics[remedy.fabric].name}' is {source} and could take its place"
}
