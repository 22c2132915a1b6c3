// Plans for the tests to share.
import ./arrangement { Arrangement }
import ./fit { Fit }
import ./layout
import ./plan { Plan }

pub table Drawing | rows: Str {
  one_patch       | "L"
  half_square     | "L/D"
  four_patch      | "L D;D L"
  geese           | `L/D1 D1\L;L\D2 D2/L`
  log_cabin       | "L1 L1 L1;L2 A D1;D2 D2 D1"
  frame           | `D1 D1 D1;D1 L\A D1;D1 D1 D1`
  pinched         | "L1 L1 D;L1 D L1;L1 L1 L1"
  all_light       | "L1 L1 L1;L2 A L/L;L2 L3 L3"
  all_dark        | "D1 D1;D/A D"
}

pub type Side = Int where 1 <= it <= 3

// A plan without its pile.
pub data Sample { drawing: Drawing, arrangement: Arrangement, columns: Side, rows: Side }

// `rest` has the lines for the fabrics and the pins.
pub fn Sample.text(self, rest: Str) -> Text {
  "size {@columns} x {@rows}\narrangement {@arrangement.name}\nblock\n{@drawing.rows.replace(";", "\n")}\n{rest}"
}

pub fn Sample.plan(self, rest: Str) -> Plan { plan.parse(@text(rest)) }

// The lines for a gray fabric at each of these levels.
pub fn gray_pile(levels: [u8], count: Size) -> Text {
  var lines = ""
  for number, level in levels {
    lines.add("fabric Gray {number}, #{level.hex(2).repeat(3)}, {count}\n")
  }

  lines
}

// `level` is a gray's, and `share` sets its count. `pinned` wraps around to fit the quilt.
pub data Scrap { level: u8, share: u8, pinned: u8? }

// One of the grays is pinned to a label in every block, apart from any that a `Scrap` pins. Both
// numbers wrap around.
pub data Background { label: u8, gray: u8 }

// Grays that run from a narrow range to the whole one, with few to spare or plenty.
pub data Scraps { grays: [Scrap; 5], backgrounds: [Background?; 2], narrowing: u8, extra: u8 }

// Each number picks a side of one gray's scraps, or says that it has no size.
pub data Sizes { sides: [(u8, u8); 5] }

// With squares of 1 inch, these are the sides that a patch may be cut to.
const cut_sides: List<Text> = ["1 1/2", "1 7/8", "2 1/4", "2 1/2", "3 1/4", "3 1/2", "4 1/4"]

// What follows a count in a fabric's line.
pub fn scrap_size(sides: (u8, u8)) -> Text {
  one = cut_sides.get(Int(sides.0) % 8) else return ""
  " of {one} x {cut_sides[Int(sides.1) % 7]}"
}

// The line that makes the block's squares 1 inch.
pub fn Sample.finished(self) -> Text { "finished {@drawing.rows.count(";") + 1}\n" }

// Whether this patch of the quilt can be cut from this fabric, upright or turned.
pub fn fits(plan: Plan, patch: Size, fabric: Size) -> Bool {
  scrap = plan.fabrics[fabric].scrap else return true
  piece = plan.cuts[patch % plan.cuts.size].size
  [(scrap.short, scrap.long), (scrap.long, scrap.short)].any(
    ((wide, high)) => piece.short <= wide and piece.long <= high
  )
}

// The quilt can always be made. With sizes, a gray with none makes up what the rest can't fill.
pub fn Sample.scrap_plan(self, scraps: Scraps, sizes: Sizes? = none) -> Plan {
  plan.parse(@scrap_text(scraps, sizes))
}

pub fn Sample.scrap_text(self, scraps: Scraps, sizes: Sizes?) -> Text {
  patches = layout.lay_out(@plan("fabric Snow, white, 100")).patches
  needed = patches.size + Int(scraps.extra) % (2 * patches.size)
  shares = scraps.grays.sum(scrap => Int(scrap.share) + 1)
  var lines = if sizes is none { "" } else { @finished() }, pins = Map<Size, Size>()
  labels = patches.size / (@columns * @rows)
  for given in scraps.backgrounds {
    background = given else continue
    for patch in Int(background.label) % labels..patches.size by labels {
      pins[patch] = Int(background.gray) % scraps.grays.size
    }
  }

  for number, scrap in scraps.grays {
    level = 128 + (Int(scrap.level) - 128) / (Int(scraps.narrowing) % 3 + 1)
    pinned = pins.count((_, gray) => gray == number)
    count = (needed * (Int(scrap.share) + 1)).ceil_div(shares) + pinned
    size = sizes.map(given => scrap_size(given.sides[number])) else ""
    lines.add("fabric Gray {number}, #{level.hex(2).repeat(3)}, {count}{size}\n")
    if scrap.pinned is some(at) { pins[Int(at) % patches.size] = number }
  }

  unpinned = @plan(lines)
  pins.retain((patch, number) => fits(unpinned, patch, number))
  for patch, number in pins { lines.add("pin {patches[patch].name()} Gray {number}\n") }
  short = unfilled(@plan(lines)).size
  @text(if short == 0 { lines } else { "{lines}fabric Yardage, #808080, {short}\n" })
}

// The patches that go without in one dealing that fills as many as can be. It matches single
// patches with single scraps, and serves the patch `last` after all the others.
pub fn unfilled(plan: Plan, last: Size = 0) -> List<Size> {
  var holders = List.filled(plan.fabrics.size, List<Size>()), unfilled = List<Size>()
  for patch, pin in plan.pins {
    if pin is some(fabric) { holders[fabric].push(patch) }
  }

  for step in 1..=plan.pins.size {
    patch = (last + step) % plan.pins.size
    var tried = Set<Size>()
    if plan.pins[patch] is none and not seat(plan, patch, edit holders, edit tried) {
      unfilled.push(patch)
    }
  }

  unfilled
}

// Finds the patch a scrap, if need be by moving others to other fabrics.
fn seat(plan: Plan, patch: Size, edit holders: List<List<Size>>, edit tried: Set<Size>) -> Bool {
  for number, fabric in plan.fabrics {
    if not fits(plan, patch, number) or not tried.add(number) { continue }
    if holders[number].size < fabric.count {
      holders[number].push(patch)
      return true
    }

    for at in 0..holders[number].size {
      other = holders[number][at]
      if plan.pins[other] is none and seat(plan, other, edit holders, edit tried) {
        holders[number][at] = patch
        return true
      }
    }
  }

  false
}

// Each text is a patch, with a + for each fabric that it takes.
pub fn fit_for(patches: [Str]) -> Fit {
  shapes = patches.map(patch => patch.bytes.map(mark => mark == '+'))
  Fit(shapes, List.filled_by(patches.size, patch => Size(patch)), patches[0].size)
}
