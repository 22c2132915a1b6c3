// A finished design. The pictures and the recipes are all made from one of these.
import ./arrangement { Place }
import ./assignment { Assignment }
import ./block { Role }
import ./critic { Critic }
import ./fabric { Fabric }
import ./fit { Fit }
import ./layout { Layout }
import ./pattern { Pattern }
import ./plan { Mistake, Pin, Plan }
import ./search { Settings }

pub type Quilt {
  pub readonly plan: Plan,
  pub readonly settings: Settings,
  pub readonly layout: Layout,
  pub readonly fabric_at: List<Size>,  // For each patch, a position in `plan.fabrics`.
}
  claim @layout.follows(@plan)

  // Every patch has a fabric from the pile.
  claim @fabric_at.size == @plan.pins.size == @layout.patches.size
  claim every number in @fabric_at { number < @plan.fabrics.size }

  // No fabric is used more often than its count allows.
  claim every number, fabric in @plan.fabrics {
    @fabric_at.count(each => each == number) <= fabric.count
  }

  // Pinned patches stay put.
  claim every patch, pin in @plan.pins {
    if pin is some(number) { @fabric_at[patch] == number }
  }

  // Lights and darks are never left alike while a spare fabric would tell them apart.
  claim shows_pattern(@plan, @layout, @fabric_at)

// Take any light patch and any dark one, neither of them pinned. If the light one is less than 10
// lighter, then no spare fabric is 10 lighter than it, and none is 10 darker than the dark one.
spec fn shows_pattern(plan: Plan, layout: Layout, fabric_at: [Size]) -> Bool {
  every light, light_fabric in fabric_at {
    every dark, dark_fabric in fabric_at {
      every number, spare in plan.fabrics {
        if is_free(plan, layout, light, :light)
            and is_free(plan, layout, dark, :dark)
            and plan.fabrics[light_fabric].lightness() < plan.fabrics[dark_fabric].lightness() + 10
            and is_spare(plan, layout, fabric_at, number) {
          spare.lightness() < plan.fabrics[light_fabric].lightness() + 10
            and spare.lightness() > plan.fabrics[dark_fabric].lightness() - 10
        }
      }
    }
  }
}

// Whether the patch has this role and isn't pinned.
spec fn is_free(plan: Plan, layout: Layout, patch: Int, role: Role) -> Bool {
  layout.patches[patch].role == role and plan.pins[patch] is none
}

// Whether some of the fabric is left over, or it fills an accent that isn't pinned.
spec fn is_spare(plan: Plan, layout: Layout, fabric_at: [Size], number: Int) -> Bool {
  fabric_at.count(each => each == number) < plan.fabrics[number].count
    or any patch, each in fabric_at { each == number and is_free(plan, layout, patch, :accent) }
}

// A pin lands on the patch that it names, in each block that it names, however that's turned.
pub proof fn pins_land(quilt: Quilt, pin: Pin, place: Place) {
  require quilt.plan.written_pins.has(pin) and pin.covers(place, quilt.plan.grid)

  claim any number, patch in quilt.layout.patches {
    patch.place == place
      and patch.label == quilt.plan.block.patches[pin.patch].label
      and quilt.fabric_at[number] == pin.fabric
  }

  // The plan and the layout number the blocks alike.
  spec placed = quilt.layout.blocks[quilt.plan.grid.number_of(place)]
  prove placed.place == place
}

// With no ports, it has no clock and no chance but the seed, so a design can be made again.
pub fn design(plan: Plan, settings: Settings) -> Quilt uses nothing {
  claim if succeeds { identical(result.plan, plan) }
  claim fails
    == any number, fabric in plan.fabrics { plan.pins.count(pin => pin == number) > fabric.count }

  var assignment = first_dealing(plan)
  layout = layout.lay_out(plan)
  search.improve(edit assignment, Critic(layout, plan), pattern_of(plan, layout), settings)
  Quilt { plan, settings, layout, fabric_at: assignment.fabric_at }
}

fn first_dealing(plan: Plan) -> Assignment {
  fit = Fit([List.filled(plan.fabrics.size, true)], plan.pins.size, plan.fabrics.size)
  Assignment(plan.fabrics.map(fabric => fabric.count), plan.pins, fit) catch e {
    fail overpinned(plan, e.fabric)
  }
}

fn pattern_of(plan: Plan, layout: Layout) -> Pattern {
  Pattern {
    roles: layout.patches.map(patch => patch.role),
    lightnesses: plan.fabrics.map(fabric => fabric.lightness()),
  }
}

fn overpinned(plan: Plan, number: Size) -> Mistake {
  fabric = plan.fabrics[number]
  pinned = plan.pins.count(pin => pin == number).with_noun("patch", "patches")
  Mistake {
    line: none,
    message: "'{fabric.name}' is pinned to {pinned}, but its count is {fabric.count}",
  }
}

pub fn Quilt.fabric(self, patch: Size) -> read Fabric { @plan.fabrics[@fabric_at[patch]] }
