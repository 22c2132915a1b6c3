import random
import ./samples { Shape }

const pile = """
  fabric Snow, white, 100
  fabric Cream, #f6e8cf, 100, bud
  fabric Stone, #777, 100
  fabric Wine, #6b1f35, 100, bud
  fabric Coal, black, 100
  """
const snow = 0
const cream = 1
const stone = 2
const wine = 3
const coal = 4

fn critic_for(shape: Shape) -> Critic {
  plan = shape.plan(pile)
  Critic(layout.lay_out(plan), plan.fabrics)
}

// Adds up the whole quilt from nothing.
fn Critic.total(self, fabric_at: [Size]) -> Int {
  var total = 0
  for patch, position in @positions {
    total += @position_cost(position, @looks[fabric_at[patch]])
    for link in position.links.filter(link => link.other < patch) {
      total += link.cost(@looks[fabric_at[patch]], @looks[fabric_at[link.other]])
    }
  }

  total
}

test "a move's score is the change in the whole quilt's" (shape: Shape, seed: u8) {
  critic = critic_for(shape)
  var rng = random.new(seed), fabric_at = List<Size>()
  for _ in critic.positions { fabric_at.push(rng.below(5)) }
  for _ in 0..10 {
    one = rng.below(fabric_at.size)
    other = rng.below(fabric_at.size)
    var expected = critic.total(fabric_at) + critic.swapping(fabric_at, one, other)
    fabric_at.swap(one, other)
    expect critic.total(fabric_at) == expected

    fabric = rng.below(5)
    expected += critic.replacing(fabric_at, one, fabric)
    fabric_at[one] = fabric
    expect critic.total(fabric_at) == expected
  }
}

const one_block = Shape { drawing: :half_square, arrangement: :straight, columns: 1, rows: 1 }

test "more contrast is better, and two colors of one print are worse" {
  critic = critic_for(one_block)
  expect critic.total([snow, coal]) < critic.total([stone, coal]) < critic.total([coal, snow])
  expect critic.total([cream, coal]) + matching_seam_cost <= critic.total([cream, wine])
}

test "matching prints are better farther apart, even if they don't touch" {
  critic = critic_for(Shape { ..one_block, drawing: :one_patch, columns: 3, rows: 3 })
  var fabric_at: List<Size> = List.filled(9, stone)
  fabric_at[0] = snow
  beside = critic.replacing(fabric_at, 2, snow)
  across = critic.replacing(fabric_at, 8, snow)
  expect across < beside
}

test "a medium costs more beside another medium than among true lights" {
  critic = critic_for(Shape { ..one_block, drawing: :one_patch, columns: 2 })
  seam = critic.positions[0].links.first_where(link => link.shared_sign == 1) else panic("no seam")
  medium = Look { tone: 0, print: 0 }
  expect seam.cost(medium, Look { tone: typical_tone, print: 1 }) == 0
  expect 0 < seam.cost(medium, Look { tone: 0, print: 1 }) < matching_seam_cost
}
