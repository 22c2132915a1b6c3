// Improves the first dealing. It makes two candidates from it, and keeps the one that looks better.
//
// The shuffled one comes from simulated annealing, which tries moves at random and keeps those that
// look better. Early on it keeps some worse ones too, so that it doesn't settle too soon.
//
// The unshuffled one is the first dealing with just the changes that the rules call for. It's meant
// for a block of one shade, where parting prints in order can make two fabrics alternate, while
// random moves leave some areas out of step with others. But it's made for every block, and in any
// block it may beat a short search.
import random { Rng }
import ./assignment { Assignment }
import ./critic { Critic }
import ./parting { Parting }
import ./pattern { Pattern }
import ./tally { Tally, Trade }
import ./trading

pub type Rounds = Int where it >= 1, "has to be at least 1"

// A round tries one move for each patch that isn't pinned.
pub data Settings { seed: Int = 1, rounds: Rounds = 2000 }

// In the critic's points. A move that's worse by the temperature is kept about a third of the time.
const first_temperature = 2000.0
const last_temperature = 5.0
const cooling_share = 0.95    // The rounds after this share keep no move that's worse.
const leftover_chance = 0.25  // How often a move tries a leftover fabric and not another patch.
const trial_divisor = 16      // The search for each medium's side is this many times shorter.

pub fn improve(
  edit assignment: Assignment,
  critic: Critic,
  pattern: Pattern,
  parting: Parting,
  settings: Settings,
) {
  claim if pattern.is_for(assignment) { pattern.is_faultless(assignment) }
  claim parting.is_done(assignment)
  claim assignment.has_terms_of(old assignment)

  search = Search {
    critic,
    pattern,
    parting,
    free: free_patches(assignment),
    choices: choices_by_class(assignment),
  }

  var shuffled = copy assignment, unshuffled = copy assignment
  search.shuffle(edit shuffled, settings)
  search.enforce_rules(edit unshuffled)
  if critic.total(unshuffled.fabric_at) < critic.total(shuffled.fabric_at) {
    search.polish(edit unshuffled)
    assignment = unshuffled
  } else {
    assignment = shuffled
  }
}

// `free` has the patches that aren't pinned. `choices` is for each class of `Fit`.
data Search {
  critic: read Critic,
  pattern: read Pattern,
  parting: read Parting,
  free: List<Size>,
  choices: List<Choices>,
}

// The fabrics that a class takes, and its patches that aren't pinned. Moves are drawn from these,
// or with many sizes most would be wasted on scraps that don't fit.
data Choices { fabrics: List<Size>, peers: List<Size> }

fn free_patches(assignment: Assignment) -> List<Size> {
  var free = List<Size>()
  for patch, pin in assignment.pins {
    if pin is none { free.push(patch) }
  }

  free
}

fn choices_by_class(assignment: Assignment) -> List<Choices> {
  fabrics = List.filled_by(assignment.counts.size, fabric => Size(fabric))
  List.filled_by(assignment.fit.takes.size, class => Choices {
    fabrics: fabrics.filter(fabric => assignment.fit.takes[class][fabric]),
    peers: assignment.fit.patches_in[class].filter(patch => assignment.pins[patch] is none),
  })
}

fn Search.shuffle(self, edit assignment: Assignment, settings: Settings) {
  claim if @pattern.is_for(assignment) { @pattern.is_faultless(assignment) }
  claim @parting.is_done(assignment)
  claim assignment.has_terms_of(old assignment)

  var rng = random.new(settings.seed)
  @choose_sides(edit assignment, settings.rounds.ceil_div(trial_divisor), edit rng)

  // Where there were no sides to choose, the sketch may still have a fault.
  trading.clear_faults(edit assignment, @pattern)
  @anneal(edit assignment, settings.rounds, edit rng)
  @polish(edit assignment)
}

// Once the lights have a medium, the darks can't take it, and single moves would hardly ever get it
// across. So this makes a sketch that may have faults, to see where each fabric is wanted. Then
// it shares out the same number of rounds among ways of clearing the blur, and keeps the best.
fn Search.choose_sides(self, edit assignment: Assignment, rounds: Int, edit rng: Rng) {
  claim assignment.has_terms_of(old assignment)

  @anneal(edit assignment, rounds, edit rng, may_leave_faults: true)
  floors = trading.floors_to_try(assignment, @pattern)
  trials = min(floors.size, rounds)
  sketch = copy assignment
  var lowest_cost = Int.max_value()
  for number in 0..trials {
    var trial = copy sketch
    trading.split(edit trial, @pattern, floors[(2 * number + 1) * floors.size / (2 * trials)])
    trading.clear_faults(edit trial, @pattern)
    @anneal(edit trial, rounds / trials, edit rng)
    cost = @critic.total(trial.fabric_at)
    if cost < lowest_cost {
      lowest_cost = cost
      assignment = trial
    }
  }
}

fn Search.anneal(
  self,
  edit assignment: Assignment,
  rounds: Int,
  edit rng: Rng,
  may_leave_faults: Bool = false,
) {
  claim assignment.has_terms_of(old assignment)

  // Both the tally and the critic can refuse a move, so the quicker of them is asked first. The
  // critic's turn may draw a random number, so another order would give another shuffle.
  var tally = Tally(@pattern, assignment)
  asks_first = not may_leave_faults and tally.is_quick()
  asks_last = not may_leave_faults and not tally.is_quick()
  for round in 0..rounds {
    heat = temperature(F64(round + 1) / F64(rounds))
    for patch in @free {
      move = @draw_move(assignment, patch, edit rng) else continue
      trade = move.as_trade(assignment, @pattern)
      if asks_first and not tally.allows(trade) { continue }
      if not is_kept(move.change_in_cost(assignment, @critic), heat, edit rng) { continue }
      if asks_last and not tally.allows(trade) { continue }
      if move.make(edit assignment) { tally.record(trade) }
    }
  }
}

// There's no move if the fabric that's drawn is used up.
fn Search.draw_move(self, assignment: Assignment, patch: Size, edit rng: Rng) -> Move? {
  choices = @choices[assignment.fit.class_at[patch]]
  if rng.chance(leftover_chance) {
    fabric = choices.fabrics[rng.below(choices.fabrics.size)]
    return if assignment.left[fabric] == 0 { none } else { :replace(patch, fabric) }
  }

  other = @free[rng.below(@free.size)]
  if assignment.would_fit_swapped(patch, other) { return :swap(patch, other) }
  :swap(patch, choices.peers[rng.below(choices.peers.size)])
}

fn Search.polish(self, edit assignment: Assignment) {
  @use_better_leftovers(edit assignment)
  @enforce_rules(edit assignment)
}

// Clears the pattern's faults. In a block of one shade, and only there, it also parts the matching
// seams that a leftover can. It ends because parting adds no wrong shade, and in such a block
// there's no blur to clear.
fn Search.enforce_rules(self, edit assignment: Assignment) {
  claim if @pattern.is_for(assignment) { @pattern.is_faultless(assignment) }
  claim @parting.is_done(assignment)
  claim assignment.has_terms_of(old assignment)

  loop {
    trading.clear_faults(edit assignment, @pattern)
    if not @parting.sweep(edit assignment, @critic) { return }
  }
}

// Random moves can miss the one leftover that suits a patch, so this tries them all. It mends a
// weak seam even if the fabric that's freed leaves a fault, and then clears that. It ends because
// nothing here makes a seam weak, and any change that doesn't mend one lowers the quilt's cost.
fn Search.use_better_leftovers(self, edit assignment: Assignment) {
  claim assignment.has_terms_of(old assignment)

  loop {
    trading.clear_faults(edit assignment, @pattern)
    var tally = Tally(@pattern, assignment), has_changed = false
    for patch in @free {
      for fabric in 0..assignment.left.size {
        if not assignment.has_leftover_for(patch, fabric)
            or @critic.replacing(assignment.fabric_at, patch, fabric) >= 0 {
          continue
        }

        trade = Trade.replacing(@pattern, assignment, patch, fabric)
        is_wanted =
          tally.allows(trade) or @critic.mends_weak_seam(assignment.fabric_at, patch, fabric)
        if is_wanted and assignment.replace(patch, fabric) {
          tally.record(trade)
          has_changed = true
        }
      }
    }

    if not has_changed { return }
  }
}

// A patch takes a leftover fabric, or trades with another patch.
type Move = replace(patch: Size, fabric: Size) | swap(one: Size, other: Size)

fn Move.as_trade(self, assignment: Assignment, pattern: Pattern) -> Trade {
  match self {
    :replace(patch, fabric) => Trade.replacing(pattern, assignment, patch, fabric)
    :swap(one, other) => Trade.swapping(pattern, assignment, one, other)
  }
}

fn Move.change_in_cost(self, assignment: Assignment, critic: Critic) -> Int {
  match self {
    :replace(patch, fabric) => critic.replacing(assignment.fabric_at, patch, fabric)
    :swap(one, other) => critic.swapping(assignment.fabric_at, one, other)
  }
}

// Returns false if the assignment refuses the move.
fn Move.make(self, edit assignment: Assignment) -> Bool {
  claim assignment.has_terms_of(old assignment)

  match self {
    :replace(patch, fabric) => assignment.replace(patch, fabric)
    :swap(one, other) => assignment.swap(one, other)
  }
}

// `progress` runs from 0 to 1.
fn temperature(progress: F64) -> F64 {
  if progress > cooling_share { return 0.0 }
  first_temperature * (last_temperature / first_temperature).pow(progress / cooling_share)
}

fn is_kept(change: Int, heat: F64, edit rng: Rng) -> Bool {
  change <= 0 or (heat > 0.0 and rng.float() < (-F64(change) / heat).exp())
}
