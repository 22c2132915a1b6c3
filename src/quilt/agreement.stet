// The search states its rules in its own terms, and `Quilt` states them in the quilter's. These
// proofs lead from the first to the second.
part of quilt

// Whether the search sees the plan as it is.
spec fn is_for_plan(pattern: Pattern, assignment: Assignment, plan: Plan, layout: Layout) -> Bool {
  pattern.is_for(assignment)
    and pattern.roles == layout.patches.map(patch => patch.role)
    and pattern.lightnesses == plan.fabrics.map(fabric => fabric.lightness())
    and assignment.counts == plan.fabrics.map(fabric => fabric.count)
    and assignment.pins == plan.pins
    and plan.agrees_with(assignment.fit)
}

// If the search sees no blur, the quilt keeps both of its promises on blur.
proof fn blurs_agree(plan: Plan, layout: Layout, pattern: Pattern, assignment: Assignment) {
  require is_for_plan(pattern, assignment, plan, layout) and pattern.has_no_blur(assignment)
  require has_every_anchor(pattern.anchors, plan, layout)

  claim shows_pattern(plan, layout, assignment.fabric_at)
  claim stands_out_from_pins(plan, layout, assignment.fabric_at)
}

// If the search sees no wrong shade, the quilt has none.
proof fn shades_agree(plan: Plan, layout: Layout, pattern: Pattern, assignment: Assignment) {
  require is_for_plan(pattern, assignment, plan, layout)

  claim if pattern.has_right_shades(assignment) {
    has_right_shades(plan, layout, assignment.fabric_at)
  }
}

// If the search has no more prints to part, the quilt keeps its promise on a block of one shade.
proof fn partings_agree(
  plan: Plan,
  layout: Layout,
  pattern: Pattern,
  parting: Parting,
  assignment: Assignment,
) {
  require is_for_plan(pattern, assignment, plan, layout) and parting.is_for(plan, layout)

  claim if parting.is_done(assignment) { parts_prints(plan, layout, assignment.fabric_at) }

  prove every patch in 0..assignment.fabric_at.size {
    every number, fabric in plan.fabrics {
      parting.would_match(assignment.fabric_at, patch, number)
        == is_sewn_to(plan, layout, assignment.fabric_at, patch, fabric.print)
    }
  }
}
