// These tests design whole quilts. They're grouped by rule, and the slow models are in
// models.tests.
import ./block { Shape }
import ./mistake { Mistake }
import ./models
import ./samples { Drawing, Sample, Scraps, Sizes }

const quick = Settings { rounds: 200 }

const pair = Sample { drawing: :half_square, arrangement: :straight, columns: 2, rows: 1 }

fn Quilt.name_at(self, name: Str) -> Text {
  @fabric(
    @layout.patches.find_where(patch => patch.name() == name) else panic("no such patch")
  ).name
}

// The names of the fabrics in the unpinned patches that have this role.
fn Quilt.dealt_to(self, role: Role) -> Set<Text> {
  var names = Set<Text>()
  for number, patch in @layout.patches {
    if patch.role == role and @plan.pins[number] is none { names.add(@fabric(number).name) }
  }

  names
}

// ---- The pile and the pins ----

test "a pile that's just large enough is used up, and one patch less is refused" (sample: Sample) {
  needed = layout.lay_out(sample.plan("fabric Snow, white, 1000")).patches.size
  short = "fabric Used up, red, 0\nfabric Snow, white, {needed - 1}"
  expect sample.plan(short) fails Mistake { line: none, .. }

  quilt = design(sample.plan("{short}\nfabric Coal, black, 1"), Settings { rounds: 1 })
  expect quilt.fabric_at.sorted() == List.filled(needed - 1, Size(1)) + [2]
}

test "a pin is followed even against the pattern" {
  quilt = design(pair.plan("fabric Snow, white, 3\nfabric Coal, black, 1\npin R1C2 L1 Coal"), quick)
  expect quilt.fabric_at == [0, 0, 1, 0]
}

test "a quilt that's all pinned is left as it is" {
  plan = pair.plan("fabric Snow, white, 2\nfabric Coal, black, 2\npin all L1 Coal\npin all D1 Snow")
  expect design(plan, quick).fabric_at == [1, 0, 1, 0]
}

type Cloth = snow | stone | coal

// `row`, `column` and `shape` wrap around to fit the quilt.
data TypedPin { is_all: Bool, row: u8, column: u8, shape: u8, cloth: Cloth }

type TypedPins = List<TypedPin> where it.size <= 5

// The model knows a patch only by its name, as the quilter does.
test "pins land on the patches that they name, unless two disagree" (
  sample: Sample,
  pins: TypedPins,
) {
  var lines = Cloth.all.map(cloth => "fabric {cloth.name}, gray, 100")
  labels = sample.plan(lines.join("\n")).block.shapes.map(shape => shape.label)
  var wanted = Map<Text, Cloth>(), has_clash = false
  for pin in pins {
    label = labels[Int(pin.shape) % labels.size]
    named = "R{Int(pin.row) % sample.rows + 1}C{Int(pin.column) % sample.columns + 1}"
    lines.push("pin {if pin.is_all { "all" } else { named }} {label} {pin.cloth.name}")
    for row in 1..=sample.rows {
      for column in 1..=sample.columns {
        place = "R{row}C{column}"
        if not pin.is_all and place != named { continue }
        if wanted.get_or_insert("{place} {label}", pin.cloth) != pin.cloth { has_clash = true }
      }
    }
  }

  plan = sample.plan(lines.join("\n")) catch e {
    expect has_clash and e.message.contains("is already pinned")
    return
  }

  expect not has_clash
  expect plan.pins.count(pin => pin is not none) == wanted.size
  quilt = design(plan, Settings { rounds: 2 })
  for name, cloth in wanted { expect quilt.name_at(name) == cloth.name }
}

test "says which fabric is pinned too often" {
  expect design(
    pair.plan("fabric Snow, white, 3\nfabric Coal, black, 1\npin all D1 Coal"),
    quick,
  ) fails Mistake { line: none, message: "'Coal' is pinned to 2 patches, but its count is 1" }
}

// ---- Light and dark: no blur ----

test "one medium fabric is the dark beside white, and the light beside black" {
  plan = Sample { ..pair, columns: 3 }.plan("""
    fabric Snow, white, 2
    fabric Stone, #777, 2
    fabric Coal, black, 2
    pin R1C2 L1 Snow
    pin R1C2 D1 Coal
    pin R1C1 {each("L1 Snow", "D1 Coal")}
    """)
  quilt = design(plan, Settings { ..quick, seed: each(1..6) })
  blocks =
    ["R1C1", "R1C3"].map(place => "{quilt.name_at("{place} L1")}/{quilt.name_at("{place} D1")}")
  expect blocks.sorted() == ["Snow/Stone", "Stone/Coal"]
}

test "the pattern isn't given up to part prints, even in a pile of pastels" (sample: Sample) {
  dark = each("navy", "#e0c8d0")
  quilt = design(sample.plan("fabric Pale, white, 100\nfabric Deep, {dark}, 100"), Settings {
    rounds: 60,
  })

  // With no darks there's no pattern to give up, and both pastels are light.
  if dark != "navy" and models.free(quilt, :dark).is_empty() { return }
  for number, patch in quilt.layout.patches {
    if patch.role == :light { expect quilt.fabric(number).name == "Pale" }
    if patch.role == :dark { expect quilt.fabric(number).name == "Deep" }
  }
}

test "pink stays out of the light patches while it's among the darks and white is spare" {
  plan = plan.parse("""
    size 6 x 6
    arrangement diamonds
    block
      L L/D
      A D
    fabric White, #ffffff, 100
    fabric Pink, #e0a8b8, 100
    fabric Red, #b5302a, 36
    """)
  quilt = design(plan, Settings { seed: each(1..=3), rounds: each(1, 10, 200) })
  expect quilt.dealt_to(:light).keys() == ["White"]
}

test "lights and darks are only left alike if no spare fabric would tell them apart" (
  sample: Sample,
  scraps: Scraps,
  sizes: Sizes,
  seed: u8,
) {
  plan = sample.scrap_plan(scraps, each(none, sizes))
  quilt = design(plan, Settings { seed, rounds: each(1, 30) })
  expect not models.blurs(quilt, quilt.fabric_at)
}

// ---- Light and dark: the right shade ----

test "a dark fabric stays out of the light areas while there's a light one to spare" {
  sample = Sample { drawing: each(:geese, :log_cabin), arrangement: :diamonds, columns: 2, rows: 2 }
  pile = ["white", "black", "#333", "#444", "#555"].map(color => "fabric {color}, {color}, 99")
  quilt = design(sample.plan(pile.join("\n")), quick)
  for number, patch in quilt.layout.patches {
    if patch.role == :light { expect quilt.fabric(number).name == "white" }
  }
}

test "no patch is left on the wrong side for want of trying a leftover" {
  sample = Sample { drawing: :geese, arrangement: :basket, columns: 2, rows: 1 }
  plan = sample.plan("fabric Pale, white, 100\nfabric Deep, navy, 100")
  quilt = design(plan, Settings { rounds: each(1, 60) })
  expect quilt.fabric_at == [0, 0, 0, 0, 1, 1, 0, 0, 0, 0, 1, 1]
}

test "the wrong shade is only dealt if none of the right one is spare" (
  sample: Sample,
  scraps: Scraps,
  sizes: Sizes,
  seed: u8,
) {
  plan = sample.scrap_plan(Scraps { ..scraps, narrowing: 0 }, each(none, sizes))
  quilt = design(plan, Settings { seed, rounds: each(1, 30) })
  expect not models.has_wrong_shade(quilt, quilt.fabric_at)
}

// ---- Light and dark: accents, and patches that are forced against the pattern ----

test "a red that's all pinned to accents doesn't spoil a pattern in pink and white" {
  plan = plan.parse("""
    size 6 x 6
    arrangement diamonds
    block
      L L/D
      A D
    fabric Hearth, #b5302a, 36
    fabric White, white, 100
    fabric Pink, #e0a8b8, 100
    pin all A1 Hearth
    """)
  quilt = design(plan, quick)
  expect quilt.dealt_to(:light).keys() == ["White"]
  expect quilt.dealt_to(:dark).keys() == ["Pink"]
}

// The lines for a fabric that's all used up by pins, in each block's patches with these labels.
fn pinned_away(sample: Sample, color: Str, labels: [Text]) -> Text {
  count = labels.size * sample.columns * sample.rows
  "fabric Odd, {color}, {count}\n{labels.map(label => "pin all {label} Odd\n").join("")}"
}

fn shapes_of(sample: Sample) -> List<Shape> { sample.plan("fabric Snow, white, 100").block.shapes }

// Each bit of `chosen` says whether to pin one of the block's shapes.
test "a black or white that's pinned out of reach leaves the pattern to the rest" (
  sample: Sample,
  chosen: u8,
  is_black: Bool,
) {
  // In a block of one shade, such a fabric does have a say: it stands for the side that's missing.
  if sample.drawing is :all_light | :all_dark { return }
  (color, suited) = if is_black { ("black", Role.dark) } else { ("white", Role.light) }
  var labels = List<Text>()
  for at, shape in shapes_of(sample) {
    if shape.role != suited and (Int(chosen) >> at) % 2 == 1 { labels.push(shape.label) }
  }

  pile = "fabric Pale, #999, 100\nfabric Deep, #666, 100\n{pinned_away(sample, color, labels)}"
  quilt = design(sample.plan(pile), Settings { rounds: 5 })
  expect not quilt.dealt_to(:light).has("Deep") and not quilt.dealt_to(:dark).has("Pale")
}

test "the color of a fabric that's all pinned to accents changes no other patch" (
  drawn: Sample,
  grays: [u8; 5],
) {
  sample = Sample { ..drawn, drawing: each(:log_cabin, :frame) }
  pile = samples.gray_pile(grays, 99)
  dealt = ["black", "white"].map(color => {
    plan = sample.plan("{pile}{pinned_away(sample, color, ["A1"])}")
    design(plan, Settings { rounds: 5 }).fabric_at
  })

  expect dealt[0] == dealt[1]
}

// The gray is a medium, so the rule on shade doesn't keep it out.
test "a gray that's near the darks stays out of the lights, though one light has to be dark" {
  pinned = """
    block
      L2 L1
      L3 D1
    fabric White, #ffffff, 72
    fabric Gray, #666666, 100
    fabric Navy, #1f2f4a, 36
    fabric Red, #7b1f1f, 36
    pin all L1 Red
    """
  too_long = """
    finished 9
    block
      L1 L1 L1
      L2 D1 L3
      D1 D1 D1
    fabric White, #ffffff, 72 of 5 x 5
    fabric Gray, #666666, 200
    fabric Navy, #1f2f4a, 36
    """
  plan = plan.parse("size 6 x 6\narrangement diamonds\n{each(pinned, too_long)}")
  quilt = design(plan, Settings { seed: each(1..=3), rounds: each(1, 10, 200) })
  for number, patch in quilt.layout.patches {
    if patch.label is "L2" | "L3" { expect quilt.fabric(number).name == "White" }
  }
}

// Each bit of `chosen` says whether to pin one of the quilt's patches, and there's just enough Best
// for the rest of their side. The grays are 100, 43, 19 and 27 from the other side's end of the
// scale.
test "whichever patches are pinned against the pattern, the rest of their side is dealt as ever" (
  sample: Sample,
  chosen: u64,
  seed: u8,
) {
  (role, [best, middling, opposite, odd]) = each(
    (Role.light, ["white", "#666666", "#2e2e2e", "#404040"]),
    (Role.dark, ["black", "#898989", "#c9c9c9", "#b3b3b3"]),
  )
  var pins = "", free = 0
  for number, patch in layout.lay_out(sample.plan("fabric Snow, white, 100")).patches {
    if patch.role != role { continue }
    if (chosen >> number) % 2 == 1 { pins.add("pin {patch.name()} Odd\n") } else { free += 1 }
  }

  plan = sample.plan("""
    fabric Best, {best}, {free}
    fabric Middling, {middling}, 99
    fabric Opposite, {opposite}, 99
    fabric Odd, {odd}, {pins.count("\n")}
    {pins}
    """)
  rounds = each(1, 30, 300)
  quilt = design(plan, Settings { seed, rounds })

  // With or without pins, a short search may not happen to fetch a scrap out of an accent.
  holders = models.free(quilt, role) + if rounds < 300 { models.free(quilt, :accent) } else { [] }
  expect holders.count(patch => quilt.fabric(patch).name == "Best") == free
}

// ---- A block of one shade ----

test "with no dark patches, any fabric that's far lighter than the accent is a light" {
  plan = plan.parse("""
    size 2 x 2
    arrangement straight
    block
      L L
      L A
    fabric Coal, black, 4
    fabric Snow, white, 99
    fabric Sand, tan, 99
    pin all A1 Coal
    """)
  expect design(plan, quick).dealt_to(:light) == Set.of(["Snow", "Sand"])
}

test "two fabrics of one shade end up as a checkerboard" {
  sample = Sample { drawing: :one_patch, arrangement: :straight, columns: 3, rows: 3 }
  quilt = design(sample.plan("fabric Linen, linen, 4\nfabric Ivory, ivory, 5"), quick)
  expect quilt.fabric_at == [1, 0, 1, 0, 1, 0, 1, 0, 1]
}

test "two fabrics of a block's one shade alternate, at any seed and number of rounds" (seed: u8) {
  (letter, one, other) = each(("L", "white", "#f6e8cf"), ("D", "black", "#6b1f35"))
  pile = "fabric One, {one}, 99\nfabric Other, {other}, 99"
  plan = plan.parse("size {each("4 x 4", "9 x 7")}\narrangement straight\nblock\n{letter}\n{pile}")
  quilt = design(plan, Settings { seed, rounds: each(1, 20) })
  expect quilt.layout.seams.all(seam => quilt.fabric_at[seam.first] != quilt.fabric_at[seam.second])
}

// Two of the grays are given one print.
test "a block of one shade keeps no matching seam that a leftover of that shade could part" (
  drawn: Sample,
  scraps: Scraps,
  sizes: Sizes,
  seed: u8,
) {
  (drawing, role) = each(
    (Drawing.one_patch, Role.light),
    (Drawing.all_light, Role.light),
    (Drawing.all_dark, Role.dark),
  )
  text =
    Sample { ..drawn, drawing }.scrap_text(Scraps { ..scraps, narrowing: 0 }, each(none, sizes))
  plan = plan.parse(text.replace("\nfabric Gray 2,", ", Gray 0\nfabric Gray 2,"))
  quilt = design(plan, Settings { seed, rounds: each(1, 30) })
  for patch in models.free(quilt, role) {
    seams = quilt.layout.seams.filter(seam => seam.first == patch or seam.second == patch)
    beside = seams.map(seam => quilt.fabric(seam.first + seam.second - patch).print)
    if not beside.has(quilt.fabric(patch).print) { continue }
    for number, fabric in plan.fabrics {
      is_left = quilt.fabric_at.count(each => each == number) < fabric.count
      if is_left and fabric.shade().name == role.name and samples.fits(plan, patch, number) {
        expect beside.has(fabric.print)
      }
    }
  }
}

// ---- The search ----

// Keeping only the better swaps gets stuck for five of these seeds, with two halves out of step. On
// a larger quilt the real search sometimes does too.
test "the search escapes a dead end to find a larger checkerboard" {
  plan = plan.parse(
    "size 4 x 4\narrangement straight\nblock\nL\nfabric Linen, linen, 8\nfabric Ivory, ivory, 8"
  )
  quilt = design(plan, Settings { seed: each(1..=24) })
  expect quilt.layout.seams.all(seam => quilt.fabric_at[seam.first] != quilt.fabric_at[seam.second])
}

test "however short the search, no leftover would look better without blurring the pattern" (
  sample: Sample,
  seed: u8,
) {
  pile = ["white", "linen", "gold", "gray", "teal", "navy", "black"]
  plan = sample.plan(pile.map(color => "fabric {color}, {color}, 12").join("\n"))
  quilt = design(plan, Settings { seed, rounds: 1 })
  critic = Critic(quilt.layout, plan)
  for number, fabric in plan.fabrics {
    if quilt.fabric_at.count(each => each == number) == fabric.count { continue }
    for patch in 0..quilt.fabric_at.size {
      var changed = copy quilt.fabric_at
      changed[patch] = number
      expect critic.replacing(quilt.fabric_at, patch, number) >= 0 or models.blurs(quilt, changed)
    }
  }
}

// ---- Sizes ----

// A label is short if a best dealing can leave it out, as one does when it's served last.
test "the quilt is made if any dealing fits, and otherwise she's told just what's short" (
  sample: Sample,
  sizes: Sizes,
  counts: [u8; 5],
  pinned: u8,
  seed: u8,
) {
  patches = layout.lay_out(sample.plan("fabric Snow, white, 100")).patches
  var lines = "{sample.finished()}fabric Crumbs, red, 100 of 1 x 1\nfabric Pinned, tan, 1\n"
  for number, sides in sizes.sides {
    count = Int(counts[number]) % (patches.size + 1)
    lines.add(
      "fabric Gray {number}, #{"{2 * number}".repeat(3)}, {count}{samples.scrap_size(sides)}\n"
    )
  }

  if pinned < 128 {
    lines.add("pin {patches[Int(pinned) % patches.size].name()} Pinned")
  }

  plan = sample.plan(lines)
  unfilled = samples.unfilled(plan).size
  quilt = design(plan, Settings { seed, rounds: each(1, 5) }) catch e {
    expect e.message.starts_with("the scraps are too small: at least {unfilled} patch")
    for at, drawn in plan.block.shapes {
      last = List
        .filled_by(sample.rows * sample.columns, block => block * plan.cuts.size + at)
        .first_where(patch => plan.pins[patch] is none)
      is_short = last is some(patch) and samples.unfilled(plan, patch).has(patch)
      expect e.message.contains(" {drawn.label} (") == is_short
    }

    expect unfilled > 0
    return
  }

  expect unfilled == 0
  for patch, number in quilt.fabric_at { expect samples.fits(plan, patch, number) }
}

test "a finished side leaves the shuffle as it was, and so do scraps that fit every patch" (
  sample: Sample,
  grays: [u8; 4],
  seed: u8,
) {
  pile = samples.gray_pile(grays, 15)
  sized = sample.finished() + pile.replace("15\n", each("15\n", "15 of 4 1/4 x 4 1/4\n"))
  settings = Settings { seed, rounds: 5 }
  expect design(sample.plan(sized), settings).fabric_at
    == design(sample.plan(pile), settings).fabric_at
}

// ---- Swaps ----

// Each pair picks a patch, and then another with its letter.
type Picks = List<(u8, u8)> where it.size <= 6

// The model makes the swaps by hand, in the quilt that the plan gives without them.
test "swaps change just what they name, and are only refused if the result breaks a rule" (
  sample: Sample,
  scraps: Scraps,
  sizes: Sizes,
  picks: Picks,
  seed: u8,
) {
  var text = sample.scrap_text(scraps, each(none, sizes))
  settings = Settings { seed, rounds: each(1, 10) }
  shuffled = design(plan.parse(text), settings)
  patches = shuffled.layout.patches
  var wanted = copy shuffled.fabric_at
  for pick in picks {
    one = Int(pick.0) % patches.size
    peers = List
      .filled_by(patches.size, patch => patch)
      .filter(patch => patch != one and patches[patch].role == patches[one].role)
    if peers.is_empty() { continue }
    other = peers[Int(pick.1) % peers.size]
    wanted.swap(one, other)
    text.add("swap {patches[one].name()} with {patches[other].name()}\n")
    swapped = design(plan.parse(text), settings) catch e {
      expect models.forbids(shuffled, wanted)
      expect e.line is some(line) and text.lines()[line - 1].starts_with("swap")

      // Without sizes, only a pin can stand in a swap's way.
      expect shuffled.plan.finished is not none or e.message.contains("it's pinned to")
      continue
    }

    expect swapped.fabric_at == wanted and not models.forbids(shuffled, wanted)
  }
}
