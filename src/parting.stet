// A block with no darks, or no lights, has no pattern that could need a matching seam. So a
// leftover of the block's own shade parts any that it can.
import ./assignment { Assignment }
import ./block { Role }
import ./critic { Critic }
import ./layout { Layout, Seam }
import ./plan { Plan }

// `patches` and `fabrics` are empty if the block has both lights and darks.
pub data Parting {
  patches: List<Size>,          // The lights or darks that aren't pinned.
  fabrics: List<Size>,          // Those of the same shade.
  neighbors: List<List<Size>>,  // For each patch, those that it's sewn to.
  prints: List<Text>,           // For each fabric.
}

// Whether it has all that the rule covers in this plan.
pub spec fn Parting.is_for(self, plan: Plan, layout: Layout) -> Bool {
  @prints == plan.fabrics.map(fabric => fabric.print)
    and are_across(@neighbors, layout.seams)
    and every patch, placed in layout.patches {
      every number, fabric in plan.fabrics {
        is_light = placed.role == :light and fabric.lightness() >= 70 and layout.has_no(:dark)
        is_dark = placed.role == :dark and fabric.lightness() < 40 and layout.has_no(:light)
        if plan.pins[patch] is none and (is_light or is_dark) {
          @patches.has(patch) and @fabrics.has(number)
        }
      }
    }
}

pub fn Parting.new(plan: Plan, layout: Layout) -> Parting {
  claim if layout.patches.size == plan.pins.size { result.is_for(plan, layout) }

  var patches = List<Size>(), fabrics = List<Size>()
  if only_side(layout) is some(role) {
    for patch, pin in plan.pins {
      invariant every done in 0..patch {
        if plan.pins[done] is none and layout.patches.get(done)?.role == role { patches.has(done) }
      }

      if pin is none and layout.patches[patch].role == role { patches.push(patch) }
    }

    for number, fabric in plan.fabrics {
      invariant every done, earlier in plan.fabrics[..number] {
        if (role == :light and earlier.lightness() >= 70)
            or (role == :dark and earlier.lightness() < 40) {
          fabrics.has(done)
        }
      }

      if (role, fabric.shade()) is (:light, :light) | (:dark, :dark) { fabrics.push(number) }
    }
  }

  prints = plan.fabrics.map(fabric => fabric.print)
  Parting { patches, fabrics, neighbors: neighbors_in(layout), prints }
}

fn only_side(layout: Layout) -> Role? {
  if layout.patches.all(patch => patch.role != :dark) {
    :light
  } else if layout.patches.all(patch => patch.role != :light) {
    :dark
  } else {
    none
  }
}

// Whether each patch's list has just the patches across these seams.
spec fn are_across(neighbors: [List<Size>], seams: [Seam]) -> Bool {
  every seam in seams {
    seam.first < seam.second < neighbors.size
      and neighbors[seam.first].has(seam.second)
      and neighbors[seam.second].has(seam.first)
  }
    and every patch, others in neighbors {
      every other in others {
        any seam in seams {
          (seam.first == patch and seam.second == other)
            or (seam.first == other and seam.second == patch)
        }
      }
    }
}

fn neighbors_in(layout: Layout) -> List<List<Size>> {
  claim are_across(result, layout.seams)

  var neighbors = List.filled(layout.patches.size, List<Size>())
  for at, seam in layout.seams {
    invariant are_across(neighbors, layout.seams[..at])

    neighbors[seam.first].push(seam.second)
    neighbors[seam.second].push(seam.first)
  }

  neighbors
}

// Whether no leftover could part a matching seam.
pub spec fn Parting.is_done(self, assignment: Assignment) -> Bool {
  every patch in @patches { @is_done_at(assignment, patch) }
}

spec fn Parting.is_done_at(self, assignment: Assignment, patch: Size) -> Bool {
  own = assignment.fabric_at.get(patch) else return true
  every fabric, left in assignment.left {
    if @fabrics.has(fabric)
        and left > 0
        and assignment.fit.allows(patch, fabric)
        and @would_match(assignment.fabric_at, patch, own) {
      @would_match(assignment.fabric_at, patch, fabric)
    }
  }
}

pub spec fn Parting.would_match(self, fabric_at: [Size], patch: Size, fabric: Size) -> Bool {
  @neighbors.get(patch) is some(others) and any other in others {
    fabric_at.get(other) is some(beside) and @prints.get(beside) == @prints.get(fabric)
  }
}

// Whether this fabric would match one of the patch's neighbors.
fn Parting.matches(self, fabric_at: [Size], patch: Size, fabric: Size) -> Bool {
  claim result == @would_match(fabric_at, patch, fabric)

  @neighbors[patch].any(other => @prints[fabric_at[other]] == @prints[fabric])
}

// Goes through the patches once, in order, and returns whether it changed any. Each change leaves
// fewer matching seams.
pub fn Parting.sweep(self, edit assignment: Assignment, critic: Critic) -> Bool {
  claim assignment.has_terms_of(old assignment)
  claim result or (identical(assignment, old assignment) and @is_done(assignment))

  var has_changed = false
  for at, patch in @patches {
    invariant has_changed or every done in @patches[..at] { @is_done_at(assignment, done) }

    if not @matches(assignment.fabric_at, patch, assignment.fabric_at[patch]) { continue }
    choices = @fabrics.filter(fabric => {
      assignment.has_leftover_for(patch, fabric)
        and not @matches(assignment.fabric_at, patch, fabric)
    })

    best = choices.min_by(fabric => critic.replacing(assignment.fabric_at, patch, fabric))
    _ = assignment.replace(patch, best else continue)
    has_changed = true
  }

  has_changed
}
