import random
import ./first_dealing
import ./models
import ./quilt
import ./samples { Sample, Scraps, Sizes }
import ./search { Settings }

test "the search is refused just the moves that would leave a blur or a wrong shade" (
  sample: Sample,
  scraps: Scraps,
  sizes: Sizes,
  seed: u8,
) {
  plan = sample.scrap_plan(scraps, each(none, sizes))
  made = quilt.design(plan, Settings { rounds: 1 })
  pattern = Pattern(plan, made.layout)
  var assignment = first_dealing.deal(plan, pattern)
  trading.clear_faults(edit assignment, pattern)
  var tally = Tally(pattern, assignment), rng = random.new(seed)
  for _ in 0..40 {
    var moved = copy assignment
    patch = rng.below(plan.pins.size)
    trade = if rng.chance(0.5) {
      other = rng.below(plan.pins.size)
      if not moved.swap(patch, other) { continue }
      Trade.swapping(pattern, assignment, patch, other)
    } else {
      fabric = rng.below(plan.fabrics.size)
      if not moved.replace(patch, fabric) { continue }
      Trade.replacing(pattern, assignment, patch, fabric)
    }

    is_allowed = tally.allows(trade)
    expect is_allowed
      == not (models.blurs(made, moved.fabric_at) or models.has_wrong_shade(made, moved.fabric_at))
    if is_allowed {
      tally.record(trade)
      assignment = moved
    }
  }
}
