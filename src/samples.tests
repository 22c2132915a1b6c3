// Plans for the tests to share.
import ./arrangement { Arrangement }
import ./fit { Fit }
import ./layout
import ./plan { Plan }

pub table Drawing | rows: Str {
  one_patch       | "L"
  half_square     | "L/D"
  four_patch      | "L D;D L"
  geese           | `L/D1 D1\L;L\D2 D2/L`
  log_cabin       | "L1 L1 L1;L2 A D1;D2 D2 D1"
  frame           | `D1 D1 D1;D1 L\A D1;D1 D1 D1`
  pinched         | "L1 L1 D;L1 D L1;L1 L1 L1"
}

pub type Side = Int where 1 <= it <= 3

pub data Shape { drawing: Drawing, arrangement: Arrangement, columns: Side, rows: Side }

// `rest` has the lines for the fabrics and the pins.
pub fn Shape.text(self, rest: Str) -> Text {
  "size {@columns} x {@rows}\narrangement {@arrangement.name}\nblock\n{@drawing.rows.replace(";", "\n")}\n{rest}"
}

pub fn Shape.plan(self, rest: Str) -> Plan { plan.parse(@text(rest)) }

// The lines for a gray fabric at each of these levels.
pub fn gray_pile(levels: [u8], count: Size) -> Text {
  var lines = ""
  for number, level in levels {
    lines.add("fabric Gray {number}, #{level.hex(2).repeat(3)}, {count}\n")
  }

  lines
}

// `level` is a gray's, and `share` sets its count. `pinned` wraps around to fit the quilt.
pub data Scrap { level: u8, share: u8, pinned: u8? }

// Grays that run from a narrow range to the whole one, with few to spare or plenty.
pub data Scraps { grays: [Scrap; 5], narrowing: u8, extra: u8 }

pub fn Shape.scrap_plan(self, scraps: Scraps) -> Plan {
  patches = layout.lay_out(@plan("fabric Snow, white, 100")).patches
  needed = patches.size + Int(scraps.extra) % (2 * patches.size)
  shares = scraps.grays.sum(scrap => Int(scrap.share) + 1)
  var lines = "", pins = Map<Text, Int>()
  for number, scrap in scraps.grays {
    level = 128 + (Int(scrap.level) - 128) / (Int(scraps.narrowing) % 3 + 1)
    count = (needed * (Int(scrap.share) + 1)).ceil_div(shares)
    lines.add("fabric Gray {number}, #{level.hex(2).repeat(3)}, {count}\n")
    if scrap.pinned is some(at) { pins[patches[Int(at) % patches.size].name()] = number }
  }

  for name, number in pins { lines.add("pin {name} Gray {number}\n") }
  @plan(lines)
}

// Each text is a patch, with a + for each fabric that it takes.
pub fn fit_for(patches: [Str]) -> Fit {
  shapes = patches.map(patch => patch.bytes.map(mark => mark == '+'))
  Fit(shapes, patches.size, patches[0].size)
}
