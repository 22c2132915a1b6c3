// A finished design: what's guaranteed about it, and how it's made. The pictures and the recipes
// are all made from one of these.
part quilt/agreement

import ./anchor { has_every_anchor, is_pinned_throughout }
import ./arrangement { Place }
import ./assignment { Assignment }
import ./block { Role }
import ./critic { Critic }
import ./fabric { Fabric }
import ./first_dealing
import ./layout { Layout }
import ./parting { Parting }
import ./pattern { Pattern }
import ./plan { Pin, Plan }
import ./search { Settings }
import ./swapping

pub type Quilt {
  pub readonly plan: Plan,
  pub readonly settings: Settings,
  pub readonly layout: Layout,
  pub readonly fabric_at: List<Size>,  // For each patch, a position in `plan.fabrics`.
}
  claim @layout.follows(@plan)

  // Every patch has a fabric from the pile.
  claim @fabric_at.size == @plan.pins.size == @layout.patches.size
  claim every number in @fabric_at { number < @plan.fabrics.size }

  // No fabric is used more often than its count allows.
  claim every number, fabric in @plan.fabrics {
    @fabric_at.count(each => each == number) <= fabric.count
  }

  // Pinned patches stay put.
  claim every patch, pin in @plan.pins {
    if pin is some(number) { @fabric_at[patch] == number }
  }

  // No patch is cut from a scrap that it doesn't fit.
  claim every patch, number in @fabric_at { @plan.can_cut(patch, number) }

  // Lights and darks are never left alike while a spare fabric would tell them apart.
  claim shows_pattern(@plan, @layout, @fabric_at)

  // No patch is left like an opposite label that's pinned in every block, while a spare would help.
  claim stands_out_from_pins(@plan, @layout, @fabric_at)

  // The shuffle never deals the wrong shade while the right one is spare, though a swap may.
  claim if @plan.swaps.is_empty() { has_right_shades(@plan, @layout, @fabric_at) }

  // In a block of one shade, the shuffle keeps no matching seam that a leftover could part.
  claim if @plan.swaps.is_empty() { parts_prints(@plan, @layout, @fabric_at) }

pub fn Quilt.fabric(self, patch: Size) -> read Fabric { @plan.fabrics[@fabric_at[patch]] }

// With no ports, it has no clock and no chance but the seed, so a design can be made again.
pub fn design(plan: Plan, settings: Settings) -> Quilt uses nothing {
  claim if succeeds { identical(result.plan, plan) }
  claim if plan.is_overpinned() { fails }
  claim if plan.swaps.is_empty() and every fabric in plan.fabrics { fabric.scrap is none } {
    fails == plan.is_overpinned()
  }

  // If any dealing could make the quilt, it's made, unless a swap is refused.
  claim every fabric_at: List<Size> {
    if plan.could_be_made_with(fabric_at) and plan.swaps.is_empty() { succeeds }
  }

  layout = layout.lay_out(plan)
  pattern = Pattern(plan, layout)
  var assignment = first_dealing.deal(plan, pattern)
  parting = Parting(plan, layout)
  search.improve(edit assignment, Critic(layout, plan), pattern, parting, settings)
  swapping.make_swaps(edit assignment, plan, layout, pattern)

  // These show that the search's rules are `Quilt`'s. Without them, that takes a long search.
  proof blurs_agree(plan, layout, pattern, assignment)
  proof shades_agree(plan, layout, pattern, assignment)
  proof partings_agree(plan, layout, pattern, parting, assignment)
  Quilt { plan, settings, layout, fabric_at: assignment.fabric_at }
}

// A pin lands on the patch that it names, in each block that it names, however that's turned.
pub proof fn pins_land(quilt: Quilt, pin: Pin, place: Place) {
  require quilt.plan.written_pins.has(pin) and pin.covers(place, quilt.plan.grid)

  claim any number, patch in quilt.layout.patches {
    patch.place == place
      and patch.label == quilt.plan.block.shapes[pin.shape].label
      and quilt.fabric_at[number] == pin.fabric
  }

  // The plan and the layout number the blocks alike.
  spec placed = quilt.layout.blocks[quilt.plan.grid.number_of(place)]
  prove placed.place == place
}

// The rest defines the terms in `Quilt`'s claims, from the plan alone and apart from the search.

// Take any light patch and any dark one, neither of them pinned. If the light one is less than 10
// lighter, then no fabric that's spare for it is 10 lighter than it, and none that's spare for the
// dark one is 10 darker than that.
spec fn shows_pattern(plan: Plan, layout: Layout, fabric_at: [Size]) -> Bool {
  every light, light_fabric in fabric_at {
    every dark, dark_fabric in fabric_at {
      every number, spare in plan.fabrics {
        if is_free(plan, layout, light, :light)
            and is_free(plan, layout, dark, :dark)
            and plan.fabrics[light_fabric].lightness()
              < plan.fabrics[dark_fabric].lightness() + 10 {
          (not is_spare(plan, layout, fabric_at, number, light)
              or spare.lightness() < plan.fabrics[light_fabric].lightness() + 10)
            and (not is_spare(plan, layout, fabric_at, number, dark)
              or spare.lightness() > plan.fabrics[dark_fabric].lightness() - 10)
        }
      }
    }
  }
}

// Take a dark label that's pinned to one fabric in every block. If a light patch that isn't pinned
// is less than 10 lighter, then no fabric that's spare for it is 10 lighter than both. Likewise for
// a light label and a dark patch.
spec fn stands_out_from_pins(plan: Plan, layout: Layout, fabric_at: [Size]) -> Bool {
  every pinned, pinned_fabric in fabric_at {
    every patch, own_fabric in fabric_at {
      every number, spare in plan.fabrics {
        if is_pinned_throughout(plan, layout, pinned)
            and is_spare(plan, layout, fabric_at, number, patch) {
          other = plan.fabrics[pinned_fabric].lightness()
          own = plan.fabrics[own_fabric].lightness()
          match layout.patches[pinned].role {
            :dark => not is_free(plan, layout, patch, :light)
              or own >= other + 10
              or spare.lightness() < max(own, other) + 10
            :light => not is_free(plan, layout, patch, :dark)
              or own <= other - 10
              or spare.lightness() > min(own, other) - 10
            :accent => true
          }
        }
      }
    }
  }
}

// No dark fabric is in a light patch that isn't pinned, while a light fabric is spare for it.
// Likewise for a light fabric in a dark patch. The limits are those of `Fabric.shade`.
spec fn has_right_shades(plan: Plan, layout: Layout, fabric_at: [Size]) -> Bool {
  every patch, own_fabric in fabric_at {
    every number, spare in plan.fabrics {
      if is_spare(plan, layout, fabric_at, number, patch) {
        own = plan.fabrics[own_fabric].lightness()
        not (is_free(plan, layout, patch, :light) and own < 40 and spare.lightness() >= 70)
          and not (is_free(plan, layout, patch, :dark) and own >= 70 and spare.lightness() < 40)
      }
    }
  }
}

// If there are no darks, and a light patch that isn't pinned matches a neighbor, then so would any
// light fabric that fits it and is left over. Likewise for a dark patch, if there are no lights.
spec fn parts_prints(plan: Plan, layout: Layout, fabric_at: [Size]) -> Bool {
  every patch, own in fabric_at {
    every number, fabric in plan.fabrics {
      is_light = is_free(plan, layout, patch, :light) and fabric.lightness() >= 70
      is_dark = is_free(plan, layout, patch, :dark) and fabric.lightness() < 40
      if ((is_light and layout.has_no(:dark)) or (is_dark and layout.has_no(:light)))
          and fabric_at.count(each => each == number) < fabric.count
          and plan.can_cut(patch, number)
          and is_sewn_to(plan, layout, fabric_at, patch, plan.fabrics[own].print) {
        is_sewn_to(plan, layout, fabric_at, patch, fabric.print)
      }
    }
  }
}

// Whether the patch has a seam with one that has this print.
spec fn is_sewn_to(plan: Plan, layout: Layout, fabric_at: [Size], patch: Int, print: Str) -> Bool {
  any seam in layout.seams {
    (seam.first == patch and plan.fabrics[fabric_at[seam.second]].print == print)
      or (seam.second == patch and plan.fabrics[fabric_at[seam.first]].print == print)
  }
}

// Whether the patch has this role and isn't pinned.
spec fn is_free(plan: Plan, layout: Layout, patch: Int, role: Role) -> Bool {
  layout.patches[patch].role == role and plan.pins[patch] is none
}

// Whether the fabric fits the patch, and either some is left over, or it fills an accent that isn't
// pinned and that the patch's own fabric fits.
spec fn is_spare(plan: Plan, layout: Layout, fabric_at: [Size], number: Int, patch: Int) -> Bool {
  plan.can_cut(patch, number)
    and (fabric_at.count(each => each == number) < plan.fabrics[number].count
      or any accent, each in fabric_at {
        each == number
          and is_free(plan, layout, accent, :accent)
          and plan.can_cut(accent, fabric_at[patch])
      })
}
