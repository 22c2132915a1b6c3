// Finds the labels that are pinned to one fabric in every block. The other side has to stand out
// from those, though not from other pins.
import ./block { Role }
import ./fabric { Lightness }
import ./layout { Layout }
import ./plan { Plan }

// The role of such a label, and its fabric's lightness.
pub data Anchor { role: Role, lightness: Lightness }

// Whether the patch's label is pinned to one fabric in every block.
pub spec fn is_pinned_throughout(plan: Plan, layout: Layout, patch: Int) -> Bool {
  plan.pins[patch] is not none and every other, pin in plan.pins {
    if layout.patches[other].label == layout.patches[patch].label { pin == plan.pins[patch] }
  }
}

pub spec fn has_every_anchor(anchors: [Anchor], plan: Plan, layout: Layout) -> Bool {
  every patch, pin in plan.pins {
    if pin is some(number) and is_pinned_throughout(plan, layout, patch) {
      anchors.has(Anchor {
        role: layout.patches[patch].role,
        lightness: plan.fabrics[number].lightness(),
      })
    }
  }
}

// It makes no difference whether a label was pinned by `all`, or a block at a time.
pub fn anchors_of(plan: Plan, layout: Layout) -> List<Anchor> {
  claim if layout.patches.size == plan.pins.size { has_every_anchor(result, plan, layout) }

  var shared_pins = Map<Text, Size?>()
  for patch, pin in plan.pins {
    invariant every anchored, its_pin in plan.pins {
      if layout.patches.size == plan.pins.size and is_pinned_throughout(plan, layout, anchored) {
        (shared_pins.get(layout.patches[anchored].label) else its_pin) == its_pin
      }
    }

    edit shared = shared_pins.get_or_insert(layout.patches[patch].label, pin)
    if shared != pin { shared = none }
  }

  var anchors = List<Anchor>()
  for at, patch in layout.patches {
    invariant every done in layout.patches[..at] {
      shared_pins.has(done.label)
        and if shared_pins[done.label] is some(number) {
          anchors.has(Anchor { role: done.role, lightness: plan.fabrics[number].lightness() })
        }
    }

    if shared_pins[patch.label] is some(number) {
      anchors.push_unique(Anchor { role: patch.role, lightness: plan.fabrics[number].lightness() })
    }
  }

  anchors
}
