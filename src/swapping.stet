// Makes the swaps that the plan asks for, once the shuffle is done. Only the quilt after the last
// one is sewn, so only that has to keep the rules.
import ./assignment { Assignment }
import ./layout { Layout }
import ./plan { Mistake, Plan }

// For each patch that a swap changed, the line of the last one to do so.
type ChangedOn = Map<Size, Int>

pub fn make_swaps(edit assignment: Assignment, plan: Plan, layout: Layout) {
  if plan.swaps.is_empty() { return }

  var fabric_at = copy assignment.fabric_at, changed_on = ChangedOn()
  for swap in plan.swaps {
    if fabric_at[swap.one] == fabric_at[swap.other] { continue }
    fabric_at.swap(swap.one, swap.other)
    changed_on[swap.one] = swap.line
    changed_on[swap.other] = swap.line
  }

  changed_on.retain((patch, _) => fabric_at[patch] != assignment.fabric_at[patch])
  misplaced = changed_on.filter((patch, _) => not assignment.accepts(patch, fabric_at[patch]))
  if misplaced.entry_list().min_by(entry => entry.value) is some(first) {
    fail Mistake {
      line: first.value,
      message: why_misplaced(plan, layout, first.key, fabric_at[first.key]),
    }
  }

  assignment.rearrange(fabric_at)
}

fn why_misplaced(plan: Plan, layout: Layout, patch: Size, fabric: Size) -> Text {
  reason = if plan.pins[patch] is some(pinned) {
    "it's pinned to '{plan.fabrics[pinned].name}'"
  } else {
    "it's cut {plan.cuts[patch % plan.cuts.size].size.text()}, which doesn't fit those scraps"
  }

  "this swap leaves '{plan.fabrics[fabric].name}' in {layout.patches[patch].name()}, but {reason}"
}
