// These tests run the real main on a simulated machine. They're grouped by rule, after the helpers
// and plans that several groups share.
import server/scenarios {
  CommandResult, check_concurrent, read_file, run_command, set_disk_fault, write_file,
}

const doll = """
  title Doll <quilt> & "pillow"
  size 2 x 1
  arrangement zigzags
  block
    L/D
  fabric Muslin, linen, 2
  fabric Navy & dot, navy, 2
  pin all D1 Navy & dot
  """

const two_half_squares = "size 2 x 1\narrangement straight\nblock\n  L/D\n\n"

fn with_tool(scene: fn()) {
  scenarios.run(main, autostart: false, files: [("doll.txt", doll)], scene)
}

// Only the tests of paths and of the disk write out a command for themselves.
fn run_plan(text: Str, options: Str = "") -> CommandResult {
  write_file("plan.txt", text)
  run_command("plan.txt --out out {options}".trim())
}

// Runs a plan that has to be refused, and returns the message.
fn refusal_of(text: Str) -> Text {
  result = run_plan(text)
  expect result.exit_code == 1 and result.stdout == "" and read_file("out/quilt.svg") is none
  result.stderr
}

// The numbers in a summary that don't depend on how the fabrics are dealt.
data Totals { patches: Int, seams: Int, pattern_seams: Int }

// Runs the plan, and compares all that's printed. `matching` and `weak` count seams, and `unused`
// counts fabrics. The size, the arrangement and the number of fabrics come from the plan's words.
fn expect_summary(
  text: Str,
  totals: Totals,
  matching: Int = 0,
  weak: Int = 0,
  unused: Int = 0,
  title: Str = "Scrap quilt",
  has_warning: Bool = false,
  finished: Str? = none,
) {
  size = given_after(text, "size")[0]
  arrangement = given_after(text, "arrangement")[0]
  fabrics = given_after(text, "fabric").size
  var lines: List<Text> = [title, "{size} blocks, arranged as {arrangement} (seed 1, rounds 2000)"]
  if has_warning {
    lines.push("This block has no dark corner, so {arrangement} may not show.")
  }

  if finished is some(inches) { lines.push("Finished size: {inches} inches") }
  lines += [
    "{totals.patches} patches, from {fabrics - unused} of {fabrics} fabrics",
    "Seams between matching prints: {matching} of {totals.seams}",
    "Weak seams between light and dark: {weak} of {totals.pattern_seams}",
    "The recipes and those seams are listed in out/recipes.txt\n",
  ]
  expect run_plan(text) == CommandResult { stdout: lines.join("\n") }
}

// What follows the keyword, up to any #, on each of the plan's lines that begins with it.
fn given_after(text: Str, keyword: Str) -> List<Text> {
  text.lines().filter_map(line => "{(try line.strip_prefix("{keyword} ")).cut('#').0.trim()}")
}

fn saved(name: Str) -> Text { read_file("out/{name}") else panic("{name} wasn't saved") }

// The fabrics that the recipes give to the patches whose labels begin like this.
fn fabrics_in(label: Str) -> Set<Text> {
  recipes = saved("recipes.txt").cut_text("\nBLOCK R1C1").1 else panic("no recipes")
  rows = recipes.lines().filter(line => line.starts_with("  {label}"))
  Set.of(rows.map(row => "{row.words().get(1) else panic("no fabric")}"))
}

// ---- The command and its four files ----

test "a wrong command exits with 2" with scenarios {
  with_tool(() => {
    expect run_command("x -o out")
      == CommandResult { exit_code: 2, stderr: "quilt: \"x\": no such file or folder\n" }
    expect run_command("doll.txt").exit_code == 2
    expect run_command("--help").stdout.contains("usage")
  })
}

test "a mistake in the plan exits with 1, and saves nothing" with scenarios {
  with_tool(() => {
    expect refusal_of(doll.replace("all D1 Navy & dot", "all D1 Silk"))
      == "quilt: plan.txt: line 8: there's no fabric called 'Silk'\n"
  })
}

test "prints a summary, and lists the matching seams with the recipes" with scenarios {
  with_tool(() => {
    expect run_plan(doll).stdout == """
      Doll <quilt> & "pillow"
      2 x 1 blocks, arranged as zigzags (seed 1, rounds 2000)
      4 patches, from 2 of 2 fabrics
      Seams between matching prints: 1 of 3
      Weak seams between light and dark: 0 of 2
      The recipes and those seams are listed in out/recipes.txt

      """
    expect saved("recipes.txt").contains("R1C1 D1  Navy & dot  meets  R1C2 D1  Navy & dot\n")
  })
}

test "saves the quilt in color and in gray" with scenarios {
  with_tool(() => {
    expect run_plan(doll).exit_code == 0
    expect saved("quilt.svg").contains("<title>Doll &lt;quilt&gt; &amp; ")
    expect saved("quilt.svg").contains("<title>R1C2 D1: Navy &amp; dot</title>")
    expect saved("gray.svg").contains(`<path d="M6 0L6 6L0 6Z" fill="#212121">`)
  })
}

test "a card shows its block before it's turned" with scenarios {
  with_tool(() => {
    expect run_plan(doll).exit_code == 0
    card = saved("recipes.svg").cut_text("R1C2: quarter turn clockwise").1 else panic("no card")
    expect card.contains(`<path d="M6 0L6 6L0 6Z" fill="url(#fabric1)"/>`)
    expect card.contains(">D1: Navy &amp; dot (pinned)<")
  })
}

const diamonds: [u8] = embed "../examples/diamonds.txt"

test "the seed decides the shuffle" with scenarios {
  with_tool(() => {
    text = diamonds.utf8_lossy()
    pictures = [7, 7, 8].map(seed => {
      expect run_plan(text, "--rounds 5 --seed {seed}").exit_code == 0
      saved("quilt.svg")
    })

    expect pictures[0] == pictures[1] and pictures[0] != pictures[2]
    expect run_plan(text, "--rounds 0").exit_code == 2
  })
}

// ---- Saving ----

test "the plan is never overwritten" with scenarios {
  names = ["quilt.svg", "gray.svg", "recipes.txt", "recipes.svg"]
  name = each(names)
  with_tool(() => {
    write_file("out/{name}", doll)
    expect run_command("out/{name} -o out").exit_code == 2
    expect saved(name) == doll
    expect names.all(other => other == name or read_file("out/{other}") is none)
  })
}

const little_sun = """
  title Little sun
  size 2 x 2
  arrangement sunshine
  block
    L/D

  fabric Snow, white, 4
  fabric Indigo, navy, 4
  pin all L1 Snow
  pin all D1 Indigo
  """

test "a plan that would have been overwritten can be run into another folder" with scenarios {
  with_tool(() => {
    write_file("out/recipes.txt", little_sun)
    refused = run_command("out/recipes.txt --out out")
    expect refused.exit_code == 2 and refused.stdout == ""
    expect refused.stderr.contains("would overwrite the plan")
    expect run_command("out/recipes.txt -o other --seed 7 --rounds 5") == CommandResult {
      stdout: """
        Little sun
        2 x 2 blocks, arranged as sunshine (seed 7, rounds 5)
        8 patches, from 2 of 2 fabrics
        Seams between matching prints: 4 of 8
        Weak seams between light and dark: 0 of 4
        The recipes and those seams are listed in other/recipes.txt

        """,
    }
  })
}

test "a file in the folder's place exits with 3, and is left as it was" with scenarios {
  with_tool(() => {
    write_file("plan.txt", little_sun)
    write_file("taken", "a file, not a folder\n")
    expect run_command("plan.txt --out taken")
      == CommandResult { exit_code: 3, stderr: "quilt: \"taken\": it isn't a folder\n" }
    expect read_file("taken") == "a file, not a folder\n"
  })
}

test "a full disk exits with 3" with scenarios {
  with_tool(() => {
    set_disk_fault(:full)
    expect run_command("doll.txt -o out").exit_code == 3
  })
}

test "warns of mixed files only if saving had begun" with scenarios {
  with_tool(() => {
    write_file("out/gray.svg/in the way", "")
    late = run_command("doll.txt -o out")
    expect late.exit_code == 3 and late.stderr.contains("may now be from different runs")
    expect run_command("doll.txt -o doll.txt")
      == CommandResult { exit_code: 3, stderr: "quilt: \"doll.txt\": it isn't a folder\n" }
  })
}

test "two runs into one folder don't mix their files" with scenarios {
  with_tool(() => {
    write_file("other.txt", doll.replace("linen", "gold"))
    check_concurrent("doll.txt -o out", "other.txt -o out")
  })
}

// ---- Notes ----

test "a note on a fabric doesn't hide its matching seam" with scenarios {
  pile = "fabric Cream bud, #f6e8cf, 1, rosebud\nfabric Wine bud, #6b1f35, 1, rosebud # from Mom"
  with_tool(() => {
    text = "size 2 x 1\narrangement straight\nblock\nA\n\n{pile}"
    totals = Totals { patches: 2, seams: 1, pattern_seams: 0 }
    expect_summary(text, totals, matching: 1)
  })
}

test "any line but the title can have a note, and not every # begins one" with scenarios {
  with_tool(() => {
    text = """
      title Quilt # 3
      size 2 x 1 # a mat
      arrangement straight #
      block # one square
      A # any shade

      fabric Moda #12, #f6e8cf, 1 # from Mom, 1,200 cm
      fabric Wine, #6b1f35, 1, Moda #13 # not the same
      pin R1C1 A1 Moda #12 # her favorite
      """
    totals = Totals { patches: 2, seams: 1, pattern_seams: 0 }
    expect_summary(text, totals, matching: 0, title: "Quilt # 3")

    cut_short =
      run_plan("size 1 x 1\narrangement straight\nblock\nA\n\nfabric Moda # 12, #f6e8cf, 1")
    expect cut_short.exit_code == 1 and cut_short.stdout == ""
    expect cut_short.stderr.contains("line 6: write a fabric as")
  })
}

// It has every kind of line, and each # that doesn't begin a note. The title is first.
const every_line = """
  TITLE Quilt # 3
  size 2 x 1
  arrangement zigzags
  finished 4 1/2

  block
    L1 L1
    # A comment doesn't end the block.
    L/D D

  fabric Moda #12, #f3ecdc, 3
  fabric Lot# 4,#777,3,Moda #12\u{2028}
  fabric Wine, #6b1f35, 3, no.#
  fabric Sky, #d3e2ec, 1 of 5 x 5 1/2
  pin R1C1 D1 Lot# 4
  swap R1C1 L2 with R1C2 L2
  """

type Gap = space | tab | no_break | wide

fn Gap.text(self) -> Str {
  match self {
    :space => " "
    :tab => "\t"
    :no_break => "\u{a0}"
    :wide => " \u{3000}"
  }
}

fn files_for(text: Str) -> List<Output> {
  outputs(quilt.design(plan.parse(text), search.Settings { rounds: 2 }))
}

test "a note on any line but the title changes nothing in the four files" (
  before: Gap,
  after: Gap,
  words: Text,
) {
  var lines = every_line.lines().map(line => "{line}")
  note = each("", "{after.text()}{words.replace("\n", "")}", " from Mom, 1,200 # title \u{1b}")
  lines[each(1..lines.size)].add("{before.text()}#{note}")
  expect files_for(lines.join("\n")) == files_for(every_line)
}

// ---- The pile and the pins ----

test "a pile that's too small for the quilt is refused" with scenarios {
  with_tool(() => {
    expect refusal_of("{two_half_squares}fabric Snow, #ffffff, 2\nfabric Coal, #000000, 1\n")
      .contains("the quilt takes 4 patches, but the fabrics only give 3")
  })
}

test "a fabric can't be pinned more often than its count" with scenarios {
  pile = "fabric Snow, #ffffff, 3\nfabric Coal, #000000, 1\n"
  with_tool(() => {
    expect refusal_of("{two_half_squares}{pile}pin all D1 Coal\n")
      .contains("'Coal' is pinned to 2 patches, but its count is 1")
  })
}

test "two pins can't disagree" with scenarios {
  pile = "fabric Snow, #ffffff, 4\nfabric Coal, #000000, 4\n"
  with_tool(() => {
    expect refusal_of("{two_half_squares}{pile}pin all L1 Snow\npin R1C2 L1 Coal\n")
      .contains("line 9: R1C2 L1 is already pinned to 'Snow'")
  })
}

test "a pin's patch has to fit its fabric" with scenarios {
  with_tool(() => {
    message = refusal_of("""
      size 1 x 1
      arrangement straight
      finished 4
      block
      L1 L1/D1
      L1/D1 D1

      fabric White, #ffffff, 2 of 4 7/8 x 4 7/8
      fabric Navy, #1f2f4a, 2 of 4 3/4 x 9
      pin R1C1 L1 White
      pin R1C1 D1 Navy
      """)
    expect message
      == "quilt: plan.txt: line 11: D1 is cut 4 7/8 x 4 7/8, which doesn't fit a scrap of 'Navy'\n"
  })
}

// ---- Arrangements ----

const rail_fence = "L1 L1 L1;L2 L2 L2;D1 D1 D1"

const every_rail_pinned = "pin all L1 Snow\npin all L2 Cream\npin all D1 Coal"

// A plan that has plenty of light and dark fabric.
fn fence_plan(size: Str, arrangement: Str, drawing: Str, pins: Str = every_rail_pinned) -> Text {
  """
    size {size}
    arrangement {arrangement}
    block
    {drawing.replace(";", "\n")}

    fabric Snow, #ffffff, 16
    fabric Cream, #f6e8cf, 16
    fabric Coal, #000000, 16
    {pins}
    """
}

test "half-square triangles in zigzags are turned by their dark corner" with scenarios {
  with_tool(() => {
    text = """
      size 4 x 3
      arrangement zigzags
      block
      L/D

      fabric Snow, #ffffff, 16
      fabric Coal, #000000, 16
      pin all L1 Snow
      pin all D1 Coal
      """
    totals = Totals { patches: 24, seams: 29, pattern_seams: 12 }
    expect_summary(text, totals, matching: 17)
  })
}

test "a rail fence set in zigzags has zigzags" with scenarios {
  with_tool(() => {
    totals = Totals { patches: 48, seams: 104, pattern_seams: 52 }
    expect_summary(fence_plan("4 x 4", "zigzags", rail_fence), totals, matching: 24)
    expect saved("recipes.txt").contains("BLOCK R2C1: quarter turn clockwise\n")
  })
}

test "a rail fence that's drawn on its side has zigzags too" with scenarios {
  with_tool(() => {
    text = fence_plan("3 x 2", "zigzags", "L1 L2 D1;L1 L2 D1;L1 L2 D1")
    totals = Totals { patches: 18, seams: 33, pattern_seams: 17 }
    expect_summary(text, totals, matching: 7)
  })
}

test "two blocks of two rails join at the ends of their dark rails" with scenarios {
  (size, drawing, second) = each(("2 x 1", "D1 D1;L1 L1", "R1C2"), ("1 x 2", "D1 L1;D1 L1", "R2C1"))
  with_tool(() => {
    pins = "pin R1C1 L1 Snow\npin {second} L1 Cream\npin all D1 Coal"
    totals = Totals { patches: 4, seams: 4, pattern_seams: 3 }
    expect_summary(fence_plan(size, "zigzags", drawing, pins), totals, matching: 1)
  })
}

test "warns that a rail fence may not show diamonds" with scenarios {
  with_tool(() => {
    text = fence_plan("4 x 4", "diamonds", rail_fence)
    totals = Totals { patches: 48, seams: 88, pattern_seams: 44 }
    expect_summary(text, totals, matching: 24, has_warning: true)
    expect saved("recipes.txt").lines()[2]
      == "This block has no dark corner, so diamonds may not show."
  })
}

test "warns that a rail fence may not show furrows" with scenarios {
  with_tool(() => {
    text = fence_plan("3 x 2", "furrows", rail_fence)
    totals = Totals { patches: 18, seams: 27, pattern_seams: 14 }
    expect_summary(text, totals, matching: 7, has_warning: true)
  })
}

test "a rail fence in pinwheels gets no warning" with scenarios {
  with_tool(() => {
    text = fence_plan("2 x 2", "pinwheels", rail_fence)
    totals = Totals { patches: 12, seams: 20, pattern_seams: 12 }
    expect_summary(text, totals, matching: 4, has_warning: false)
  })
}

// ---- Light and dark ----

test "lights are kept apart from darks, though more prints then match" with scenarios {
  red_pins = "fabric Red, #b5302a, 32\npin all D1 Red\npin all A1 Red"
  (pile, matching) = each(
    ("fabric White, #ffffff, 50\nfabric Pink, #e0a8b8, 50\n{red_pins}", 36),
    (
      "fabric White, #ffffff, 32\nfabric Gray, #777777, 50\nfabric Navy, #1f2f4a, 50\npin all L2 White\npin all A1 White",
      36,
    ),
    (
      "fabric White, #ffffff, 32\nfabric Pink, #e0a8b8, 60\nfabric Red, #b5302a, 16\npin all D1 Red",
      56,
    ),
    (
      "fabric White, #ffffff, 50\nfabric Pink, #e0a8b8, 14, blush\nfabric Rose, #dca0b0, 14, blush\n{red_pins}\npin R1C1 L1 Pink",
      35,
    ),
  )
  with_tool(() => {
    text = "size 4 x 4\narrangement diamonds\nblock\nL1 L2/D1\nA1 D2\n\n{pile}"
    totals = Totals { patches: 80, seams: 128, pattern_seams: 16 }
    expect_summary(text, totals, matching: matching)
  })
}

test "with nothing spare, a medium is the light in one block and the dark in another"
    with scenarios {
  pile = "fabric White, #ffffff, 1\nfabric Gray, #777777, 2\nfabric Coal, #000000, 1"
  with_tool(() => {
    text = "size 2 x 1\narrangement straight\nblock\nL/D\n\n{pile}"
    totals = Totals { patches: 4, seams: 3, pattern_seams: 3 }
    expect_summary(text, totals, weak: 0)
    expect ["light", "dark"].all(side => saved("recipes.txt").contains("medium as {side}"))
  })
}

const white_around_pink = """
  fabric White, #ffffff, 120
  fabric Pink, #e0a8b8, 150
  fabric Red, #b5302a, 108
  pin all D1 Pink
  pin all D2 Pink
  pin all D3 Pink
  """

const navy_around_tan = """
  fabric Navy, #1f2f4a, 108
  fabric Tan, #b08f66, 200
  fabric White, #ffffff, 108
  pin all L1 Tan
  pin all L2 Tan
  pin all L3 Tan
  """

test "pinning one side to a middling fabric doesn't wipe out the diamonds" with scenarios {
  (pile, letter, name) = each((white_around_pink, "L", "White"), (navy_around_tan, "D", "Navy"))
  with_tool(() => {
    text = "size 6 x 6\narrangement diamonds\nblock\nL L/D\nL/D D\n\n{pile}"
    totals = Totals { patches: 216, seams: 336, pattern_seams: 72 }
    expect_summary(text, totals, matching: 264, unused: 1)
    expect fabrics_in(letter).keys() == [name]
  })
}

test "a fabric isn't spare for a patch that it doesn't fit" with scenarios {
  pile = "fabric White, #ffffff, 20 of 2 1/2 x 2 1/2\nfabric Pink, #e0a8b8, 20"
  with_tool(() => {
    text = "size 2 x 2\narrangement straight\nfinished 4\nblock\nL1 L1\nL2 D1\n\n{pile}"
    totals = Totals { patches: 12, seams: 20, pattern_seams: 12 }
    expect_summary(text, totals, matching: 8, weak: 6, finished: "8 x 8")
  })
}

test "one pin against the pattern doesn't let a dark fabric into the other lights" with scenarios {
  with_tool(() => {
    text = """
      size 6 x 6
      arrangement diamonds
      block
        L2 L1
        L3 D1

      fabric White, #ffffff, 72
      fabric Charcoal, #4a4a4a, 100
      fabric Black, #000000, 36
      fabric Red, #7b1f1f, 36
      pin all L1 Red
      """
    totals = Totals { patches: 144, seams: 264, pattern_seams: 120 }
    expect_summary(text, totals, matching: 72, unused: 1)
    expect ["L2", "L3"].all(label => fabrics_in(label).keys() == ["White"])
  })
}

test "one strip that white doesn't fit doesn't let a dark fabric into the squares" with scenarios {
  with_tool(() => {
    text = """
      size 6 x 6
      arrangement diamonds
      finished 9
      block
        L1 L1 L1
        L2 L3 L4
        D1 D1 D1

      fabric White, #ffffff, 108 of 5 x 5
      fabric Charcoal, #4a4a4a, 200 of 4 x 10
      fabric Black, #000000, 36 of 4 x 10
      """
    totals = Totals { patches: 180, seams: 420, pattern_seams: 176 }
    expect_summary(text, totals, matching: 132, has_warning: true, finished: "54 x 54")
    expect ["L2", "L3", "L4"].all(label => fabrics_in(label).keys() == ["White"])
  })
}

// ---- A block of one shade ----

test "a block of one shade alternates two fabrics of that shade" with scenarios {
  (letter, one, other) =
    each(("L", "White, #ffffff", "Cream, #f6e8cf"), ("D", "Black, #000000", "Wine, #6b1f35"))
  with_tool(() => {
    pile = "fabric {one}, 16\nfabric {other}, 16\n"
    text = "size 4 x 4\narrangement straight\nblock\n  {letter}\n\n{pile}"
    totals = Totals { patches: 16, seams: 24, pattern_seams: 0 }
    expect_summary(text, totals, matching: 0)
  })
}

// ---- Sizes ----

const three_rails = "block\nL1 L1 L1\nA1 A1 A1\nD1 D1 D1"

test "the summary gives the finished size, across and then down" with scenarios {
  with_tool(() => {
    text = """
      size 3 x 2
      arrangement diamonds
      finished 10 1/2  # for the crib
      {three_rails}

      fabric White, #ffffff, 6
      fabric Gray, #777777, 6
      fabric Navy, #1f2f4a, 6
      pin all L1 White
      pin all A1 Gray
      pin all D1 Navy
      """
    totals = Totals { patches: 18, seams: 31, pattern_seams: 7 }
    expect_summary(text, totals, matching: 7, has_warning: true, finished: "31 1/2 x 21")
    expect saved("recipes.txt").lines()[3] == "Finished size: 31 1/2 x 21 inches"
  })
}

test "a finished side has to give the block's squares whole eighths" with scenarios {
  with_tool(() => {
    plan =
      "size 1 x 1\narrangement straight\nfinished 10\n{three_rails}\n\nfabric White, #ffffff, 3"
    expect refusal_of(plan).contains("line 3: a side of 10")
  })
}

test "a scrap's size needs a finished side" with scenarios {
  pile = "fabric White, #ffffff, 1\nfabric Navy, #1f2f4a, 1 of 5 x 5"
  with_tool(() => {
    expect refusal_of("size 1 x 1\narrangement straight\nblock\nL/D\n\n{pile}")
      .contains("line 7: a scrap's size needs")
  })
}

const two_squares = "size 2 x 1\narrangement straight\nfinished 5\nblock\n  L\n\n"

test "a size after a comma is a mistake, and isn't taken for a print" with scenarios {
  start = each(two_squares, two_squares.replace("finished 5", "# finished 5"))
  (amount, size) = each(("16", "3 x 3"), ("2 of 6 x 6", "8 of 2 x 11"))
  with_tool(() => {
    expect refusal_of("{start}fabric Cream, #f6e8cf, {amount}, {size}\n")
      == "quilt: plan.txt: line 7: '{size}' is a size, so it can't be a print. A size goes after 'of', one to a line, as in: 16 of 5 x 5\n"
  })
}

test "a print may still have a size in it" with scenarios {
  pile = "fabric Cream, #f6e8cf, 1 of 6 x 6, 2 x 2 check\nfabric Muslin, #f3ecdc, 1, 2 x 2 check\n"
  with_tool(() => {
    totals = Totals { patches: 2, seams: 1, pattern_seams: 0 }
    expect_summary(two_squares + pile, totals, matching: 1, finished: "10 x 5")
  })
}

const sashed = "size 2 x 2\narrangement straight\nfinished 6\nblock\nL1 L1 D1\nL1 L1 D1\nA1 A1 D1\n"

test "fit outranks the pattern" with scenarios {
  with_tool(() => {
    text = """
      {sashed}
      fabric White, #ffffff, 4 of 6 1/2 x 4 1/2
      fabric Navy, #1f2f4a, 4 of 4.5 x 4.5
      fabric Red, #b5302a, 4 of 2 1/2 x 4 1/2
      """
    totals = Totals { patches: 12, seams: 20, pattern_seams: 6 }
    expect_summary(text, totals, matching: 2, weak: 6, finished: "12 x 12")
  })
}

test "scraps that are too small exit with 1, and save nothing" with scenarios {
  with_tool(() => {
    message = refusal_of("""
      {sashed}
      fabric White, #ffffff, 8 of 5 x 5
      fabric Navy, #1f2f4a, 4 of 2 1/2 x 6 1/2
      fabric Red, #b5302a, 4 of 2 1/2 x 6 3/8
      pin R1C1 A1 Navy
      """)
    expect message
      == "quilt: plan.txt: the scraps are too small: at least 1 patch must go unfilled. There aren't enough that fit D1 (2 1/2 x 6 1/2)\n"
  })
}

test "scraps of just the cut size are enough" with scenarios {
  with_tool(() => {
    text = """
      size 3 x 1
      arrangement straight
      block
      L1/D1 D1\\L2
      A1 A1

      fabric Cream, #f6e8cf, 6 of 2.875 x 2 7/8, rosebud
      fabric Navy, #1f2f4a, 3 of 5.25 x 3.25
      fabric Wine, #6b1f35, 3 of 4 1/2 x 2 1/2, rosebud
      finished 4
      """
    totals = Totals { patches: 12, seams: 13, pattern_seams: 6 }
    expect_summary(text, totals, matching: 4, finished: "12 x 4")
  })
}

// ---- Swaps ----

// A row of plain blocks in two light fabrics. Any lines that are added begin at line 8.
fn row_of(muslin: Int, cream: Int) -> Text {
  "size {muslin + cream} x 1\narrangement straight\nblock\n  L\n\nfabric Muslin, #f3ecdc, {muslin}\nfabric Cream bud, #f6e8cf, {cream}\n"
}

test "the summary counts the matching seams after the swaps" with scenarios {
  (muslin, cream, swaps, matching, seams) = each(
    (2, 1, "swap R1C1 L1 with R1C2 L1", 1, 2),
    (2, 1, "swap R1C3 L1 with R1C1 L1", 0, 2),
    (3, 2, "swap R1C2 L1 with R1C3 L1\nswap R1C1 L1 with R1C2 L1", 2, 4),
  )
  with_tool(() => {
    totals = Totals { patches: muslin + cream, seams, pattern_seams: 0 }
    expect_summary(row_of(muslin, cream) + swaps, totals, matching: matching)
  })
}

test "a swap names a patch by its label, however its block is turned" with scenarios {
  with_tool(() => {
    text = """
      size 2 x 1
      arrangement basket
      block
        L L
        L L

      fabric Muslin, #f3ecdc, 4
      fabric Cream bud, #f6e8cf, 4
      swap R1C1 L1 with R1C2 L1
      """
    totals = Totals { patches: 8, seams: 10, pattern_seams: 0 }
    expect_summary(text, totals, matching: 4)
  })
}

const swapped_grays = """
  size 2 x 1
  arrangement straight
  block
    L/D

  fabric White, #ffffff, 1
  fabric Gray, #8a8a8a, 1
  fabric Slate, #787878, 1
  fabric Black, #000000, 1
  swap R1C1 L1 with R1C2 L1
  """

test "a swap may leave a weak seam" with scenarios {
  with_tool(() => {
    totals = Totals { patches: 4, seams: 3, pattern_seams: 3 }
    expect_summary(swapped_grays, totals, weak: 1)
  })
}

test "a swap that can't be made exits with 1, and saves nothing" with scenarios {
  row = "{row_of(2, 1)}swap R1C1 L1 with R1C2 L1"
  (plan, message) = each(
    ("{swapped_grays}\nswap R1C1 L1 with R1C2 D1", "line 11: L1 can't be swapped with D1"),
    ("{row}\nswap R1C1 L1 with R2C1 L1", "line 9: 'R2C1' isn't a block"),
    ("{row}\nswap R1C2 L1 with R1C2 L1", "line 9: a patch can't be swapped with itself"),
    ("{row}\npin R1C2 L1 Cream bud", "line 8: this swap leaves 'Muslin' in R1C2 L1"),
  )
  with_tool(() => {
    expect refusal_of(plan).starts_with("quilt: plan.txt: {message}")
  })
}

test "a swap can't move a pinned fabric, even if the pin comes after it" with scenarios {
  with_tool(() => {
    message = refusal_of("""
      size 2 x 1
      arrangement straight
      block
        L

      fabric Muslin, #f3ecdc, 1
      fabric Cream, #f6e8cf, 1
      swap R1C1 L1 with R1C2 L1
      pin R1C2 L1 Cream
      """)
    expect message.contains(
      "line 8: this swap leaves 'Muslin' in R1C2 L1, but it's pinned to 'Cream'"
    )
  })
}

test "a swap can't leave a scrap in a patch that it doesn't fit" with scenarios {
  with_tool(() => {
    message = refusal_of("""
      size 2 x 1
      arrangement straight
      finished 4
      block
        L1 L1
        L2 L3

      fabric Strip, #f3ecdc, 2 of 2 1/2 x 4 1/2
      fabric Square, #f6e8cf, 4 of 2 1/2 x 2 1/2
      swap R1C1 L3 with R1C2 L1
      """)
    expect message.contains(
      "line 10: this swap leaves 'Square' in R1C2 L1, but it's cut 2 1/2 x 4 1/2"
    )
  })
}
