import random
import ./plan
import ./samples { Sample }

const pile = """
  fabric Snow, white, 100
  fabric Cream, #f6e8cf, 100, bud
  fabric Stone, #777, 100
  fabric Wine, #6b1f35, 100, bud
  fabric Coal, black, 100
  """
const snow = 0
const cream = 1
const stone = 2
const wine = 3
const coal = 4

fn critic_for(sample: Sample) -> Critic {
  plan = sample.plan(pile)
  Critic(layout.lay_out(plan), plan)
}

test "a move's score is the change in the whole quilt's" (sample: Sample, seed: u8) {
  critic = critic_for(sample)
  var rng = random.new(seed), fabric_at = List<Size>()
  for _ in critic.positions { fabric_at.push(rng.below(5)) }
  for _ in 0..10 {
    one = rng.below(fabric_at.size)
    other = rng.below(fabric_at.size)
    var expected = critic.total(fabric_at) + critic.swapping(fabric_at, one, other)
    fabric_at.swap(one, other)
    expect critic.total(fabric_at) == expected

    fabric = rng.below(5)
    expected += critic.replacing(fabric_at, one, fabric)
    fabric_at[one] = fabric
    expect critic.total(fabric_at) == expected
  }
}

const one_block = Sample { drawing: :half_square, arrangement: :straight, columns: 1, rows: 1 }

test "more contrast is better, and two colors of one print are worse" {
  critic = critic_for(one_block)
  expect critic.total([snow, coal]) < critic.total([stone, coal]) < critic.total([coal, snow])
  expect critic.total([cream, coal]) + matching_seam_cost <= critic.total([cream, wine])
}

test "matching prints are better farther apart, even if they don't touch" {
  critic = critic_for(Sample { ..one_block, drawing: :one_patch, columns: 3, rows: 3 })
  var fabric_at: List<Size> = List.filled(9, stone)
  fabric_at[0] = snow
  beside = critic.replacing(fabric_at, 2, snow)
  across = critic.replacing(fabric_at, 8, snow)
  expect across < beside
}

// In a pile that runs from black to white.
fn look_at(tone: Int, print: Int) -> Look { Look { lightness: 50 + tone, tone, print } }

test "a medium costs more beside another medium than among true lights" {
  critic = critic_for(Sample { ..one_block, drawing: :one_patch, columns: 2 })
  seam = critic.positions[0].links.first_where(link => link.shared_sign == 1) else panic("no seam")
  medium = look_at(0, print: 0)
  expect seam.cost(medium, look_at(typical_tone, print: 1), critic.flaw_cost) == 0
  expect 0 < seam.cost(medium, look_at(0, print: 1), critic.flaw_cost) < matching_seam_cost
}

// Each half is all one print, so a swap between them parts as many prints as a swap can.
test "no swap gains by putting even a barely dark fabric in a light area" {
  plan =
    plan.parse("size 1 x 1\narrangement straight\nblock\n{"L L L L A A A A\n".repeat(8)}{pile}")
  looks: List<Look> = [look_at(typical_tone, print: 0), look_at(-medium_tone - 1, print: 1)]
  critic = Critic { ..Critic(layout.lay_out(plan), plan), looks }
  fabric_at = List.filled(32, Size(0)) + List.filled(32, Size(1))
  for light in 0..32 {
    for accent in 32..64 { expect critic.swapping(fabric_at, light, accent) > 0 }
  }
}

test "an accent may be of any shade" {
  plan = plan.parse("size 1 x 1\narrangement straight\nblock\nA/D\n{pile}")
  critic = Critic(layout.lay_out(plan), plan)
  expect critic.replacing([coal, stone], 1, each(snow, cream, wine)) == 0
}

fn tones(fabrics: Str) -> List<Int> {
  plan = Sample { ..one_block, columns: 2, rows: 2 }.plan(fabrics)
  looks_of(plan, layout.lay_out(plan)).map(look => look.tone)
}

test "a typical light or dark is one that the pile has enough of" {
  grays = "fabric Mist, #ccc, 4\nfabric Stone, #777, 4"
  expect tones(grays) == [typical_tone, -typical_tone]
  expect tones("{grays}\nfabric Snow, white, 0\nfabric Coal, black, 0")[..2] == tones(grays)
}

test "a pile of one shade isn't split into lights and darks" {
  expect tones("fabric Stone, #777, 4\nfabric Flint, #797979, 4")
    .all(tone => tone.abs() <= medium_tone)
}

test "scraps count as typical only as far as they can be used there" {
  grays = "finished 2\nfabric Mist, #ccc, 4\nfabric Stone, #777, 4"
  expect tones("{grays}\nfabric Snow, white, 9 of 2 x 2\nfabric Coal, black, 9 of 2 x 2")[..2]
    == [typical_tone, -typical_tone]
}

test "a red that's needed for the accents, as nothing else fits them, isn't a typical dark" {
  plan = plan.parse("""
    size 2 x 2
    arrangement straight
    finished 4
    block
      A1 A1
      L  D
    fabric White, white, 9 of 3 x 3
    fabric Pink, #e0a8b8, 9 of 3 x 3
    fabric Hearth, #b5302a, 4
    """)
  expect looks_of(plan, layout.lay_out(plan))[1].tone == -typical_tone
}

test "with no dark patches, scraps that fit nothing don't set the pile's dark end" {
  grays = "finished 2\nfabric Mist, #ccc, 1\nfabric Soot, #444, 1\nfabric Coal, black, 9 of 2 x 2"
  plan = Sample { ..one_block, drawing: :one_patch }.plan(grays)
  expect looks_of(plan, layout.lay_out(plan))[1].tone == -typical_tone
}
