// Deals the pile for the search to start from, or tells the quilter why it can't be dealt.
import ./assignment { Assignment, Overpinned }
import ./mistake { Mistake }
import ./pattern { Pattern }
import ./plan { Plan }
import ./shortage { Shortage }

pub fn deal(plan: Plan, pattern: Pattern) -> Assignment {
  claim if succeeds {
    result.counts == plan.fabrics.map(fabric => fabric.count)
      and result.pins == plan.pins
      and plan.agrees_with(result.fit)
  }

  claim if plan.is_overpinned() { fails }
  claim if every fabric in plan.fabrics { fabric.scrap is none } { fails == plan.is_overpinned() }
  claim every fabric_at: List<Size> {
    if plan.could_be_made_with(fabric_at) { succeeds }
  }

  counts = plan.fabrics.map(fabric => fabric.count)
  fit = plan.fit()
  (if fit.is_total() {
    Assignment(counts, plan.pins, fit)
  } else {
    Assignment.by_size(counts, plan.pins, fit, pattern.roles, (role, fabric) => {
      pattern.cost(role, fabric)
    })
  }) catch e {
    fail match e {
      Overpinned(pinned) => overpinned(plan, pinned.fabric)
      Shortage(shortage) => too_small(plan, shortage)
    }
  }
}

fn overpinned(plan: Plan, number: Size) -> Mistake {
  fabric = plan.fabrics[number]
  pinned = plan.pins.count(pin => pin == number).with_noun("patch", "patches")
  Mistake {
    line: none,
    message: "'{fabric.name}' is pinned to {pinned}, but its count is {fabric.count}",
  }
}

fn too_small(plan: Plan, shortage: Shortage) -> Mistake {
  shapes = plan.shapes_of(shortage.patches)
  labels = shapes.map(shape => "{plan.block.shapes[shape].label} ({plan.cuts[shape].size.text()})")
  unfilled = shortage.unfilled.with_noun("patch", "patches")
  Mistake {
    line: none,
    message: "the scraps are too small: at least {unfilled} must go unfilled. There aren't enough that fit {labels.join(", ")}",
  }
}
