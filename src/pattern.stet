// Defines the two kinds of fault in the large pattern. A blur is a light patch that isn't clearly
// lighter than some dark one. Of the pinned patches, only anchors have a part in that. A wrong
// shade is a dark fabric in a light patch, or the reverse. Neither counts as a fault unless a spare
// fabric would help.
import ./anchor { Anchor, anchors_of }
import ./assignment { Assignment }
import ./block { Role }
import ./fabric { Lightness, clear_step, shade_at }
import ./layout { Layout }
import ./plan { Plan }

pub data Pattern {
  roles: List<Role>,             // For each patch.
  lightnesses: List<Lightness>,  // For each fabric.
  anchors: List<Anchor>,
}

pub fn Pattern.new(plan: Plan, layout: Layout) -> Pattern {
  Pattern {
    roles: layout.patches.map(patch => patch.role),
    lightnesses: plan.fabrics.map(fabric => fabric.lightness()),
    anchors: anchors_of(plan, layout),
  }
}

// Whether `one` is clearly the lighter, if the role is light, or the darker, if it's dark.
fn is_beyond(role: Role, one: Lightness, other: Lightness) -> Bool {
  match role {
    :light => one >= other + clear_step
    :dark => one <= other - clear_step
    :accent => false
  }
}

// Whether a patch of this role is too like the anchor, and the spare is clearly better than both.
fn blurs_with(anchor: Anchor, role: Role, own: Lightness, spare: Lightness) -> Bool {
  role != anchor.role
    and anchor.role != :accent
    and not is_beyond(role, own, anchor.lightness)
    and is_beyond(role, spare, own)
    and is_beyond(role, spare, anchor.lightness)
}

// Whether a patch of this role has the opposite shade, and the spare has its own.
fn is_wrong_shade(role: Role, own: Lightness, spare: Lightness) -> Bool {
  (role, shade_at(own), shade_at(spare)) is (:light, :dark, :light) | (:dark, :light, :dark)
}

// How far the fabric is from white, for a light patch, or from black, for a dark one. It's squared
// so that the cheapest dealing has two fair patches sooner than a good one and a bad one.
pub fn Pattern.cost(self, role: Role, fabric: Size) -> u32 {
  distance = match role {
    :light => 100 - @lightnesses[fabric]
    :dark => @lightnesses[fabric]
    :accent => 0
  }

  u32(distance * distance)
}

// Whether the pattern is for this assignment's patches and fabrics.
pub spec fn Pattern.is_for(self, assignment: Assignment) -> Bool {
  @roles.size == assignment.pins.size and @lightnesses.size == assignment.counts.size
}

pub spec fn Pattern.has_no_blur(self, assignment: Assignment) -> Bool {
  @has_sides_apart(assignment) and @stands_out_from_anchors(assignment)
}

// If a light patch and a dark one are alike, no fabric that's spare for either is clearly better.
spec fn Pattern.has_sides_apart(self, assignment: Assignment) -> Bool {
  every light, light_fabric in assignment.fabric_at {
    every dark, dark_fabric in assignment.fabric_at {
      every fabric, spare in @lightnesses {
        if @is_free(assignment, light, :light)
            and @is_free(assignment, dark, :dark)
            and @lightnesses[light_fabric] < @lightnesses[dark_fabric] + clear_step {
          (not @is_spare(assignment, fabric, light)
              or spare < @lightnesses[light_fabric] + clear_step)
            and (not @is_spare(assignment, fabric, dark)
              or spare > @lightnesses[dark_fabric] - clear_step)
        }
      }
    }
  }
}

spec fn Pattern.stands_out_from_anchors(self, assignment: Assignment) -> Bool {
  every anchor in @anchors {
    every patch, own in assignment.fabric_at {
      every fabric, spare in @lightnesses {
        if assignment.pins[patch] is none and @is_spare(assignment, fabric, patch) {
          not blurs_with(anchor, @roles[patch], @lightnesses[own], spare)
        }
      }
    }
  }
}

pub spec fn Pattern.has_right_shades(self, assignment: Assignment) -> Bool {
  every patch, own in assignment.fabric_at {
    every fabric, spare in @lightnesses {
      if assignment.pins[patch] is none and @is_spare(assignment, fabric, patch) {
        not is_wrong_shade(@roles[patch], @lightnesses[own], spare)
      }
    }
  }
}

pub spec fn Pattern.is_faultless(self, assignment: Assignment) -> Bool {
  @has_no_blur(assignment) and @has_right_shades(assignment)
}

pub spec fn Pattern.is_free(self, assignment: Assignment, patch: Int, role: Role) -> Bool {
  @roles[patch] == role and assignment.pins[patch] is none
}

spec fn Pattern.is_spare(self, assignment: Assignment, fabric: Size, patch: Size) -> Bool {
  assignment.fit.allows(patch, fabric)
    and (assignment.left[fabric] > 0 or any accent, each in assignment.fabric_at {
      each == fabric
        and @is_free(assignment, accent, :accent)
        and assignment.fit.allows(accent, assignment.fabric_at[patch])
    })
}

// The darkest and the lightest of some fabrics.
pub data Range { darkest: Lightness, lightest: Lightness }

// The faults to look for. The shuffle may have neither kind, but a swap may leave a wrong shade.
pub type Scope = blurs | all_faults

// What each light and dark is judged by. Of the patches that aren't pinned, `light` is the darkest
// light, and `dark` is the lightest dark.
pub data Standard { scope: Scope, light: Lightness?, dark: Lightness?, anchors: [Anchor] }

pub fn Pattern.standard(self, assignment: Assignment, scope: Scope) -> Standard {
  Standard {
    scope,
    light: @dealt_to(assignment, :light).min(),
    dark: @dealt_to(assignment, :dark).max(),
    anchors: @anchors,
  }
}

// Whether a patch of this role has to give up its own fabric for the spare. If so, it also would
// with a worse fabric or a better spare, so only the worst and the best need asking about.
pub fn Standard.calls_for(self, role: Role, own: Lightness, spare: Lightness) -> Bool {
  nearest = if role == :light { @dark } else { @light }
  is_alike = nearest is some(other) and not is_beyond(role, own, other)
  (is_alike and is_beyond(role, spare, own))
    or @anchors.any(anchor => blurs_with(anchor, role, own, spare))
    or (@scope == :all_faults and is_wrong_shade(role, own, spare))
}

// A patch with this role and lightness has to give up its fabric for a spare that's clearly better.
pub data Fault { role: Role, lightness: Lightness }

// Any of these spares has to be able to take the place of any of these lights and darks.
pub fn Standard.fault_of(self, lights: Range?, darks: Range?, spares: Range) -> Fault? {
  if lights?.darkest is some(light) and @calls_for(:light, light, spares.lightest) {
    Fault { role: :light, lightness: light }
  } else if darks?.lightest is some(dark) and @calls_for(:dark, dark, spares.darkest) {
    Fault { role: :dark, lightness: dark }
  } else {
    none
  }
}

// The lightness of each patch that has this role and isn't pinned.
pub fn Pattern.dealt_to(self, assignment: Assignment, role: Role) -> List<Lightness> {
  claim if @is_for(assignment) {
    every patch, fabric in assignment.fabric_at {
      if @is_free(assignment, patch, role) { result.has(@lightnesses[fabric]) }
    }
  }

  var lightnesses = List<Lightness>()
  for patch, fabric in assignment.fabric_at {
    if assignment.pins[patch] is none and @roles[patch] == role {
      lightnesses.push(@lightnesses[fabric])
    }
  }

  lightnesses
}
