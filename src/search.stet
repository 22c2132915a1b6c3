// Improves an assignment by simulated annealing. It tries swaps at random, and keeps those that
// look better. Early on it keeps some worse ones too, so that it doesn't settle too soon.
import random { Rng }
import ./assignment { Assignment }
import ./critic { Critic }

pub type Rounds = Int where it >= 1, "has to be at least 1"

// A round tries one move for each patch that isn't pinned.
pub data Settings { seed: Int = 1, rounds: Rounds = 2000 }

// In the critic's points. A move that's worse by the temperature is kept about a third of the time.
const first_temperature = 2000.0
const last_temperature = 5.0
const cooling_share = 0.95    // The rounds after this share keep no move that's worse.
const leftover_chance = 0.25  // How often a move tries a leftover fabric and not another patch.

pub fn improve(edit assignment: Assignment, critic: Critic, settings: Settings) {
  claim assignment.counts == old assignment.counts and assignment.pins == old assignment.pins

  var free = List<Size>(), rng = random.new(settings.seed)
  for patch, pin in assignment.pins {
    if pin is none { free.push(patch) }
  }

  for round in 0..settings.rounds {
    heat = temperature(F64(round + 1) / F64(settings.rounds))
    for patch in free {
      if rng.chance(leftover_chance) {
        fabric = rng.below(assignment.left.size)
        if assignment.left[fabric] == 0 { continue }
        change = critic.replacing(assignment.fabric_at, patch, fabric)
        if is_kept(change, heat, edit rng) { _ = assignment.replace(patch, fabric) }
      } else {
        other = free[rng.below(free.size)]
        change = critic.swapping(assignment.fabric_at, patch, other)
        if is_kept(change, heat, edit rng) { _ = assignment.swap(patch, other) }
      }
    }
  }

  use_better_leftovers(edit assignment, critic, free)
}

// Random moves can miss the one leftover that suits a patch, so this tries them all. It ends
// because each change lowers the quilt's cost.
fn use_better_leftovers(edit assignment: Assignment, critic: Critic, free: [Size]) {
  claim assignment.counts == old assignment.counts and assignment.pins == old assignment.pins

  var has_changed = true
  while has_changed {
    has_changed = false
    for patch in free {
      for fabric in 0..assignment.left.size {
        if assignment.left[fabric] > 0
            and critic.replacing(assignment.fabric_at, patch, fabric) < 0 {
          if assignment.replace(patch, fabric) { has_changed = true }
        }
      }
    }
  }
}

// `progress` runs from 0 to 1.
fn temperature(progress: F64) -> F64 {
  if progress > cooling_share { return 0.0 }
  first_temperature * (last_temperature / first_temperature).pow(progress / cooling_share)
}

fn is_kept(change: Int, heat: F64, edit rng: Rng) -> Bool {
  change <= 0 or (heat > 0.0 and rng.float() < (-F64(change) / heat).exp())
}
