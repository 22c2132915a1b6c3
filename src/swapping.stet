// Makes the swaps that the plan asks for, once the shuffle is done. Only the quilt after the last
// one is sewn, so only that has to keep the rules.
import ./assignment { Assignment }
import ./layout { Layout }
import ./pattern { Pattern, Remedy }
import ./plan { Mistake, Plan }

// For each patch that a swap changed, the line of the last one to do so.
type ChangedOn = Map<Size, Int>

pub fn make_swaps(edit assignment: Assignment, plan: Plan, layout: Layout, pattern: Pattern) {
  if plan.swaps.is_empty() { return }

  var fabric_at = copy assignment.fabric_at, changed_on = ChangedOn()
  for swap in plan.swaps {
    if fabric_at[swap.one] == fabric_at[swap.other] { continue }
    fabric_at.swap(swap.one, swap.other)
    changed_on[swap.one] = swap.line
    changed_on[swap.other] = swap.line
  }

  changed_on.retain((patch, _) => fabric_at[patch] != assignment.fabric_at[patch])
  misplaced = changed_on.filter((patch, _) => not assignment.accepts(patch, fabric_at[patch]))
  if misplaced.entry_list().min_by(entry => entry.value) is some(first) {
    fail Mistake {
      line: first.value,
      message: why_misplaced(plan, layout, first.key, fabric_at[first.key]),
    }
  }

  assignment.rearrange(fabric_at)
  if pattern.remedy(assignment) is some(remedy) {
    // The shuffle had no blur, so a swap changed the patch, or the accent that holds the spare.
    suspects = [remedy.patch, remedy.accent else remedy.patch]
    fail Mistake {
      line: suspects.filter_map(patch => changed_on.get(patch)).max(),
      message: why_blurred(plan, layout, assignment, remedy),
    }
  }
}

fn why_misplaced(plan: Plan, layout: Layout, patch: Size, fabric: Size) -> Text {
  reason = if plan.pins[patch] is some(pinned) {
    "it's pinned to '{plan.fabrics[pinned].name}'"
  } else {
    "it's cut {plan.cuts[patch % plan.cuts.size].size.text()}, which doesn't fit those scraps"
  }

  "this swap leaves '{plan.fabrics[fabric].name}' in {layout.patches[patch].name()}, but {reason}"
}

fn why_blurred(plan: Plan, layout: Layout, assignment: Assignment, remedy: Remedy) -> Text {
  patch = layout.patches[remedy.patch]
  own = plan.fabrics[assignment.fabric_at[remedy.patch]]
  others = if patch.role == :light { "darks" } else { "lights" }
  source = remedy.accent.map(accent => "in {layout.patches[accent].name()}") else "left over"
  "this swap would blur the pattern: '{own.name}' in {patch.name()} is too like the {others}, while '{plan.fabrics[remedy.fabric].name}' is {source} and could take its place"
}
