import ./plan
import ./samples { Sample, Scraps, Sizes }
import ./search { Settings }

// Two blocks side by side, with L1 and D1 of the first and then of the second pinned as given.
fn pinned(names: [Str]) -> Quilt {
  sample = Sample { drawing: :half_square, arrangement: :zigzags, columns: 2, rows: 1 }
  pile = """
    fabric Snow, white, 4
    fabric Stone, #777, 4
    fabric Pebble, #888, 4, stone
    fabric Coal, black, 4
    pin R1C1 L1 {names[0]}
    pin R1C1 D1 {names[1]}
    pin R1C2 L1 {names[2]}
    pin R1C2 D1 {names[3]}
    """
  quilt.design(sample.plan(pile), Settings { rounds: 1 })
}

fn pairs(seams: [Seam]) -> List<(Size, Size)> { seams.map(seam => (seam.first, seam.second)) }

test "lists seams between one fabric, or between two colors of one print" {
  expect pairs(matching_seams(pinned(["Snow", "Coal", "Snow", "Stone"]))) == []
  expect pairs(matching_seams(pinned(["Snow", "Coal", "Snow", "Coal"]))) == [(1, 3)]
  expect pairs(matching_seams(pinned(["Pebble", "Stone", "Snow", "Pebble"]))) == [(0, 1), (1, 3)]
}

test "a seam is weak if its light side is darker, or barely lighter" {
  expect pairs(weak_seams(pinned(["Snow", "Stone", "Stone", "Coal"]))) == []
  expect pairs(weak_seams(pinned(["Pebble", "Stone", "Coal", "Snow"]))) == [(0, 1), (2, 3)]
}

test "a medium serves by what it's sewn to, and not by its position" {
  expect services(pinned(["Snow", "Stone", "Stone", "Coal"])) == [:light, :dark, :light, :dark]
  expect services(pinned(["Stone", "Snow", "Stone", "Stone"]))
    == [:dark, :light, :neither, :neither]
}

const diamonds: [u8] = embed "../examples/diamonds.txt"

test "a real pile ends up with no matching seam and no weak one" {
  design =
    quilt.design(plan.parse(diamonds.utf8_lossy()), Settings { seed: each(1..=3), rounds: 300 })
  expect matching_seams(design) == []
  expect weak_seams(design) == []
}

test "a medium isn't sewn to itself across the pattern while there's a light to spare" {
  plan = plan.parse("""
    size 4 x 4
    arrangement zigzags
    block
      L6 L6 L6 L6 L6 L6 D5
      L5 L4 L4 L4 L4 D3 D5
      L5 L3 L2 L2 D1 D3 D5
      L5 L3 L1 A1 D1 D3 D5
      L5 L3 D2 D2 D2 D3 D5
      L5 D4 D4 D4 D4 D4 D5
      D6 D6 D6 D6 D6 D6 D6
    fabric Mist, #d7d7d7, 134
    fabric Stone, #9e9e9e, 150
    fabric Coal, #1b1b1b, 28
    """)
  expect weak_seams(quilt.design(plan, Settings { rounds: 200 })).size == 0
}

// The lightest leftover in the light patch, or the darkest in the dark one, would harm no other
// part of the pattern. So only parting prints could be a reason to keep the seam weak.
test "however short the search, no leftover would mend a weak seam" (
  sample: Sample,
  grays: [u8; 4],
  rounds: u8,
) {
  plan = sample.plan(samples.gray_pile(grays, 25))
  expect_no_seam_to_mend(quilt.design(plan, Settings { rounds: Int(rounds) % 20 + 1 }))
}

test "no leftover would mend a weak seam in a poor pile, or beside a pin" (
  sample: Sample,
  scraps: Scraps,
  sizes: Sizes,
) {
  plan = sample.scrap_plan(scraps, each(none, sizes))
  expect_no_seam_to_mend(quilt.design(plan, Settings { rounds: each(1, 10) }))
}

test "a weak seam is mended even if the fabric that's freed then has to go somewhere else" {
  plan = Sample { drawing: :half_square, arrangement: :furrows, columns: 2, rows: 2 }.plan("""
    fabric Soot, #565656, 4
    fabric Flint, #717171, 1
    fabric Slate, #565656, 1
    fabric Stone, #6f6f6f, 1
    fabric Iron, #595959, 2
    pin R1C1 L1 Slate
    pin R1C1 D1 Iron
    """)
  expect_no_seam_to_mend(quilt.design(plan, Settings { seed: each(1..=20), rounds: 1 }))
}

fn expect_no_seam_to_mend(design: Quilt) {
  for seam in weak_seams(design) {
    is_light_first = design.layout.patches[seam.first].role == :light
    (light, dark) = if is_light_first {
      (seam.first, seam.second)
    } else {
      (seam.second, seam.first)
    }

    for number, spare in design.plan.fabrics {
      if design.fabric_at.count(each => each == number) == spare.count { continue }
      if design.plan.pins[light] is none and samples.fits(design.plan, light, number) {
        expect spare.lightness() - design.fabric(dark).lightness() < 10
      }

      if design.plan.pins[dark] is none and samples.fits(design.plan, dark, number) {
        expect design.fabric(light).lightness() - spare.lightness() < 10
      }
    }
  }
}

// In one block only the lights are sewn to each other, and in the other only the darks are.
test "a gray joins whichever side has prints to part, wherever it is in the plan" {
  (rows, side) = each(("L L\nL D", "L"), ("D D\nD L", "D"))
  (white, gray, navy) = ("White, #ffffff", "Gray, #777777", "Navy, #1f2f4a")
  pile = each([white, gray, navy], [gray, navy, white], [navy, white, gray])
  lines = pile.map(fabric => "fabric {fabric}, 100").join("\n")
  plan = plan.parse("size 4 x 4\narrangement straight\nblock\n{rows}\n{lines}")
  design = quilt.design(plan, Settings { seed: each(1..=2), rounds: 200 })
  for number, patch in design.layout.patches {
    if design.fabric(number).name == "Gray" { expect patch.role.letter == side }
  }

  expect matching_seams(design) == []
}

// Each side takes two fabrics to part. Any one side could have all three grays, but then the other
// would have none.
test "several grays are shared between the lights and the darks" {
  grays = ["#898989", "#777777", "#6a6a6a"].map(color => "fabric {color}, {color}, 100").join("\n")
  plan = plan.parse("""
    size 1 x 6
    arrangement straight
    block
      L1 L1 L1 L1
      L2 L2 L2 L2
      D1 D1 D1 D1
      D2 D2 D2 D2
    {grays}
    fabric Snow, white, 100
    fabric Coal, black, 100
    """)
  expect matching_seams(quilt.design(plan, Settings { seed: each(1..=8), rounds: 500 })) == []
}

// Stone can only be a light if Slate takes Flint's place among the darks, though it's just 8
// darker.
test "a gray makes way for one that's only a little darker, if that parts more prints" {
  plan = plan.parse("""
    size 6 x 2
    arrangement zigzags
    block
      L   L/D
      L/D D
    fabric Mist, #cdcdcd, 34
    fabric Coal, #060606, 24
    fabric Stone, #868686, 30
    fabric Flint, #828282, 21
    fabric Slate, #6e6e6e, 37
    """)
  design = quilt.design(plan, Settings { seed: each(1..=6), rounds: 500 })
  for number, patch in design.layout.patches {
    names: List<Text> = if patch.role == :light { ["Mist", "Stone"] } else { ["Coal", "Slate"] }
    expect names.has(design.fabric(number).name)
  }
}

// Each log has a fabric of its own shade that's just long enough, or one square longer. So a log
// can only get its own fabric back if a chain of shorter ones move first.
test "if the scraps can show the pattern they do, however short the search" (longer: [Bool; 12]) {
  var lines = "fabric Hearth, red, 9 of 1 1/2 x 1 1/2\n"
  for at, squares in [1, 2, 3, 4, 5, 6, 2, 3, 4, 5, 6, 7] {
    color = if at < 6 { "#{"{8 + at % 2}".repeat(3)}" } else { "#{"{4 + at % 2}".repeat(3)}" }
    lines.add("fabric Log {at}, {color}, 9 of 1 1/2 x {squares + Int(longer[at])} 1/2\n")
  }

  plan = plan.parse("""
    size 3 x 3
    arrangement diamonds
    finished 7
    block
      L6 L6 L6 L6 L6 L6 D5
      L5 L4 L4 L4 L4 D3 D5
      L5 L3 L2 L2 D1 D3 D5
      L5 L3 L1 A1 D1 D3 D5
      L5 L3 D2 D2 D2 D3 D5
      L5 D4 D4 D4 D4 D4 D5
      D6 D6 D6 D6 D6 D6 D6
    {lines}
    pin all A1 Hearth
    """)
  expect weak_seams(quilt.design(plan, Settings { rounds: each(1, 20) })) == []
}

// Only one patch in 12 could trade with another, and only one fabric in 12 fits it.
test "a block with many sizes has its prints parted as soon as one with few" {
  var lines = List<Text>(), rows = List<Text>()
  for at in 1..=12 {
    rows.push("A{at} ".repeat(at) + "D1 ".repeat(13 - at))
    for print in ["dot", "check", "vine"] {
      lines.push("fabric {print} {at}, gray, 3 of 1 1/2 x {at} 1/2, {print}")
    }
  }

  plan = plan.parse("""
    size 3 x 3
    arrangement straight
    finished 13
    block
    {rows.join("\n")}
    {"D1 ".repeat(13)}
    {lines.join("\n")}
    fabric Ground, navy, 9
    pin all D1 Ground
    """)
  design = quilt.design(plan, Settings { seed: each(1..=4), rounds: 60 })
  expect matching_seams(design).count(seam => design.fabric(seam.first).name != "Ground") == 0
}
