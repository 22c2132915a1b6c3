// The written instructions: what to cut, which seams to look at, and a recipe for each block.
import unicode
import ./arrangement { Turns }
import ./cutting { Cut }
import ./inches
import ./layout { PlacedBlock, Seam }
import ./plan { Plan }
import ./quilt { Quilt }
import ./review

pub fn write(quilt: Quilt) -> Text {
  notes = patch_notes(quilt)
  var sections: List<Text> = [
    summary(quilt),
    the_block(quilt),
    cutting_list(quilt),
    print_list(quilt.plan),
  ]

  if quilt.plan.finished is not none { sections.push(cutting_sizes(quilt)) }
  sections += [
    seam_list(quilt, "SEAMS BETWEEN MATCHING PRINTS", review.matching_seams(quilt)),
    seam_list(quilt, "SEAMS WHERE LIGHT AND DARK ARE WEAK OR REVERSED", review.weak_seams(quilt)),
  ]
  (sections + quilt.layout.blocks.map(placed => block_recipe(quilt, placed, notes))).join("\n")
}

pub fn summary(quilt: Quilt) -> Text {
  plan = quilt.plan
  patches = quilt.fabric_at.size.with_noun("patch", "patches")
  warning = if plan.arrangement.may_not_show(plan.block) {
    "This block has no dark corner, so {plan.arrangement.name} may not show.\n"
  } else {
    ""
  }

  """
    {plan.title}
    {plan.grid.columns} x {plan.grid.rows} blocks, arranged as {plan.arrangement.name} (seed {quilt.settings.seed}, rounds {quilt.settings.rounds})
    {warning}{finished_size(plan)}{patches}, from {Set.of(quilt.fabric_at).size} of {plan.fabrics.size.with_noun("fabric", "fabrics")}
    Seams between matching prints: {review.matching_seams(quilt).size} of {quilt.layout.seams.size}
    Weak seams between light and dark: {review.weak_seams(quilt).size} of {review.pattern_seams(quilt).size}

    """
}

// A line of the summary, or nothing if the plan has no sizes.
fn finished_size(plan: Plan) -> Text {
  side = i128(plan.finished else return "")
  "Finished size: {inches.text(side * plan.grid.columns)} x {inches.text(side * plan.grid.rows)} inches\n"
}

fn the_block(quilt: Quilt) -> Text {
  section("THE BLOCK", quilt.plan.block.labeled_rows()) + """
    Sew every block as it's drawn here, and then turn it as its recipe says.
    R2C3 is the block in row 2 from the top and column 3 from the left.

    """
}

// For each fabric, how many to cut of each of the block's shapes.
fn count_cuts(quilt: Quilt) -> List<Map<Size, Int>> {
  claim result.size == quilt.plan.fabrics.size

  // She cuts as many of a fabric as the quilt uses, and never more than she has.
  claim every number, fabric in quilt.plan.fabrics {
    result[number].values().sum() == quilt.fabric_at.count(each => each == number) <= fabric.count
  }

  var cuts = List.filled(quilt.plan.fabrics.size, Map<Size, Int>())
  for patch, number in quilt.fabric_at {
    invariant every fabric, cut in cuts {
      cut.values().sum() == quilt.fabric_at[..patch].count(each => each == fabric)
    }

    spec before = cuts[number].values().sum()
    cuts[number].get_or_insert(quilt.plan.shape_of(patch), 0) += 1
    prove cuts[number].values().sum() == before + 1
  }

  cuts
}

fn cutting_list(quilt: Quilt) -> Text {
  shapes = quilt.plan.block.shapes
  cuts = count_cuts(quilt)
  var rows: List<List<Text>> = [["Fabric", "Color", "Shade", "Have", "Cut", "Left", "Patches"]]
  for number, fabric in quilt.plan.fabrics {
    cut = cuts[number].values().sum()
    by_shape = cuts[number].map((shape, count) => (shape, count)).sorted()
    rows.push([
      fabric.name,
      "{fabric.color}",
      fabric.shade().name,
      "{fabric.count}",
      "{cut}",
      "{fabric.count - cut}",
      by_shape.map(((shape, count)) => "{count} x {shapes[shape].label}").join(", "),
    ])
  }

  section("WHAT TO CUT", rows)
}

// `fabrics` has positions in `plan.fabrics`.
data PrintLine { spelling: Text, fabrics: List<Size> }

// A line for each print that a fabric gives, in order of first mention.
fn print_lines(plan: Plan) -> List<PrintLine> {
  // Two different fabrics match exactly when they share a line.
  claim every one, fabric in plan.fabrics {
    every other in 0..one {
      (fabric.print == plan.fabrics[other].print)
        == any line in result { line.fabrics.has(one) and line.fabrics.has(other) }
    }
  }

  var sharing = Map<Text, List<Size>>()
  for at, fabric in plan.fabrics {
    invariant every print: Text {
      every number: Size {
        (sharing.get(print) is some(fabrics) and fabrics.has(number))
          == (number < at and plan.fabrics[number].print == print)
      }
    }

    sharing.get_or_insert(fabric.print, []).push(at)
  }

  var lines = List<PrintLine>(), listed = Set<Text>()
  for at, fabric in plan.fabrics {
    invariant every done in plan.fabrics[..at] {
      if done.given_print is not none { listed.has(done.print) }
    }

    invariant lines.size == listed.size
    invariant every number, line in lines { sharing.get(listed.keys()[number]) == line.fabrics }

    spelling = fabric.given_print else continue
    if listed.add(fabric.print) {
      fabrics = sharing.get(fabric.print) else panic("each fabric's print was added")
      lines.push(PrintLine { spelling, fabrics })
    }
  }

  lines
}

fn print_list(plan: Plan) -> Text {
  rows: List<List<Text>> = print_lines(plan)
    .map(line => [line.spelling, line.fabrics.map(number => plan.fabrics[number].name).join(", ")])
  section("PRINTS", if rows.is_empty() { [["None."]] } else { rows })
}

// Patches share a line if they agree in all of this. `template` is a position in `block.shapes`.
data SizeKey { fabric: Size, cut: Cut, template: Size? }

data SizeLine { key: SizeKey, patches: List<Size> }

fn size_key(quilt: Quilt, patch: Size) -> SizeKey {
  shape = quilt.plan.shape_of(patch)
  cut = quilt.plan.cuts[shape]
  template: Size? = if cut.kind == :template { shape } else { none }
  SizeKey { fabric: quilt.fabric_at[patch], cut, template }
}

fn size_lines(quilt: Quilt) -> List<SizeLine> {
  // Every patch is on a line, and whatever is on a line has that line's fabric and cut.
  claim every patch in 0..quilt.fabric_at.size {
    any line in result { line.patches.has(patch) }
  }

  claim every line in result {
    every patch in line.patches { is_right_for(line.key, quilt, patch) }
  }

  // The lines' counts add up to the quilt's, so no patch is there twice.
  claim result.sum(line => line.patches.size) == quilt.fabric_at.size

  var lines = List<SizeLine>(), positions = Map<SizeKey, Size>()
  for patch in 0..quilt.fabric_at.size {
    invariant every key, at in positions { at < lines.size and lines[at].key == key }
    invariant lines.sum(line => line.patches.size) == patch
    invariant every done in 0..patch {
      any line in lines { line.patches.has(done) }
    }

    invariant every line in lines {
      every done in line.patches { is_right_for(line.key, quilt, done) }
    }

    key = size_key(quilt, patch)
    if positions.get(key) is some(at) {
      lines[at].patches.push(patch)
    } else {
      positions[key] = lines.size
      lines.push(SizeLine { key, patches: [patch] })
    }
  }

  lines.sorted_by(line => (line.key.fabric, quilt.plan.shapes_of(line.patches)))
}

spec fn is_right_for(key: SizeKey, quilt: Quilt, patch: Size) -> Bool {
  quilt.fabric_at.get(patch) == key.fabric
    and quilt.plan.cuts.get(patch % quilt.plan.block.shapes.size) == key.cut
}

fn cutting_sizes(quilt: Quilt) -> Text {
  plan = quilt.plan
  rows: List<List<Text>> = size_lines(quilt).map(line => [
    plan.fabrics[line.key.fabric].name,
    "{line.patches.size}",
    line.key.cut.size.text(),
    line.key.cut.kind.name,
    plan.shapes_of(line.patches).map(shape => plan.block.shapes[shape].label).join(", "),
  ])

  section("CUTTING SIZES", rows) + """
    Sizes are in inches, and include seams of 1/4 inch. Each patch is cut from a scrap of its own.
    For a triangle, cut a square of that size, cut it from corner to corner, and use one half.
    For a template, draw the patch as it lies in THE BLOCK, at its finished size, and add 1/4 inch
    all around. Cut that from a rectangle of the size given.

    """
}

fn seam_list(quilt: Quilt, heading: Str, seams: [Seam]) -> Text {
  if seams.is_empty() { return section(heading, [["None."]]) }
  section(
    heading,
    seams.map(seam => seam_side(quilt, seam.first) + ["meets"] + seam_side(quilt, seam.second)),
  )
}

fn seam_side(quilt: Quilt, patch: Size) -> List<Text> {
  [quilt.layout.patches[patch].name(), quilt.fabric(patch).name]
}

fn block_recipe(quilt: Quilt, placed: PlacedBlock, notes: [Text]) -> Text {
  var rows = List<List<Text>>()
  for patch in placed.first_patch..placed.end_patch {
    rows.push([quilt.layout.patches[patch].label, quilt.fabric(patch).name, notes[patch]])
  }

  section("BLOCK {placed.place.name()}: {turning(placed.turns)}", rows)
}

pub table turning(turns: Turns) -> Str {
  0 => "no turn"
  1 => "quarter turn clockwise"
  2 => "half turn"
  3 => "quarter turn counterclockwise"
}

// For each patch, says whether it's pinned, and what it serves as if its fabric is a medium.
pub fn patch_notes(quilt: Quilt) -> List<Text> {
  var notes = List<Text>()
  for patch, service in review.services(quilt) {
    var parts = List<Text>()
    if quilt.plan.pins[patch] is not none { parts.push("pinned") }
    if quilt.fabric(patch).shade() == :medium {
      parts.push(if service == :neither { "medium" } else { "medium as {service.name}" })
    }

    notes.push(parts.join(", "))
  }

  notes
}

fn section(heading: Str, rows: [List<Text>]) -> Text {
  lines = unicode.format_table(rows, []).lines().map(line => "  {line.trim_end()}\n")
  "{heading}\n{lines.join("")}"
}
