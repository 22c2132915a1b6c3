// The quilter's plan: her pile of fabrics, her block, and how the blocks are arranged. This
// file says what a plan is, and its parts read one.
part plan/reading, plan/pins, plan/swaps, plan/names

import unicode
import ./arrangement { Arrangement, Grid, Place }
import ./block { Block }
import ./cutting { Cut }
import ./fabric { Fabric }
import ./fit { Fit }
import ./inches { Eighths }
import ./mistake { Mistake }
import ./numbering
import ./statement { Line, Statement, at_most_one, exactly_one, lines_of, read_statements }

pub type Plan {
  pub readonly title: Text,
  pub readonly grid: Grid,
  pub readonly arrangement: Arrangement,
  pub readonly block: Block,
  pub readonly finished: Eighths?,  // A sewn block's side.
  pub readonly cuts: List<Cut>,     // For each of the block's shapes, if there's a `finished`.
  pub readonly fabrics: List<Fabric>,
  pub readonly written_pins: List<Pin>,

  // For each patch of the quilt, the number of the fabric that's pinned there.
  pub readonly pins: List<Size?>,
  pub readonly swaps: List<Swap>,  // In the order written.
}
  claim @pins.size == patches_needed(@grid, @block)
  claim every pin in @pins {
    if pin is some(number) { number < @fabrics.size }
  }

  claim pins_agree(@pins, @written_pins, @grid, @block)

  // The pile is large enough for the quilt.
  claim patches_needed(@grid, @block) <= patches_given(@fabrics)

  claim only_match_by_given_prints(@fabrics)

  claim are_cuts_for(@cuts, @block, @finished)
  claim if @finished is none {
    every fabric in @fabrics { fabric.scrap is none }
  }

// Whether the fabric has no size, or its scraps are at least the patch's cut size one way round.
pub spec fn Plan.can_cut(self, patch: Int, number: Int) -> Bool {
  scrap = @fabrics[number].scrap else return true
  cut = @cuts.get(patch % @block.shapes.size) else return false
  piece = cut.size
  (piece.short <= scrap.short and piece.long <= scrap.long)
    or (piece.short <= scrap.long and piece.long <= scrap.short)
}

pub spec fn Plan.is_overpinned(self) -> Bool {
  any number, fabric in @fabrics { @pins.count(pin => pin == number) > fabric.count }
}

// Whether giving each patch this fabric would keep to the counts, the pins and the sizes.
pub spec fn Plan.could_be_made_with(self, fabric_at: [Size]) -> Bool {
  fabric_at.size == @pins.size
    and every patch, number in fabric_at {
      number < @fabrics.size
        and (@pins[patch] is none or @pins[patch] == number)
        and @can_cut(patch, number)
    }
    and every number, fabric in @fabrics { fabric_at.count(each => each == number) <= fabric.count }
}

pub spec fn Plan.agrees_with(self, fit: Fit) -> Bool {
  fit.is_for(@pins.size, @fabrics.size) and every patch in 0..@pins.size {
    every number in 0..@fabrics.size { fit.allows(patch, number) == @can_cut(patch, number) }
  }
}

pub fn Plan.fit(self) -> Fit {
  claim @agrees_with(result)
  claim if every fabric in @fabrics { fabric.scrap is none } { result.is_total() }

  takes = List.filled_by(@block.shapes.size, shape => @fabrics.map(fabric => @fits(shape, fabric)))
  Fit(takes, List.filled_by(@pins.size, patch => @shape_of(patch)), @fabrics.size)
}

// Whether a patch of this shape can be cut from the fabric.
fn Plan.fits(self, shape: Size, fabric: Fabric) -> Bool {
  fabric.fits((@cuts.get(shape) else return true).size)
}

pub fn Plan.shape_of(self, patch: Size) -> Size { numbering.shape_of(patch, @block) }

// In order, and once each.
pub fn Plan.shapes_of(self, patches: [Size]) -> List<Size> {
  Set.of(patches.map(patch => @shape_of(patch))).keys().sorted()
}

spec fn patches_needed(grid: Grid, block: Block) -> Int {
  grid.rows * grid.columns * block.shapes.size
}

spec fn patches_given(fabrics: [Fabric]) -> Int { fabrics.sum(fabric => fabric.count) }

spec fn are_cuts_for(cuts: [Cut], block: Block, finished: Eighths?) -> Bool {
  side = finished else return cuts.is_empty()
  block.cells_across > 0
    and cuts.size == block.shapes.size
    and every shape, cut in cuts { cut.is_for(block.shapes[shape], side / block.cells_across) }
}

// No two fabrics have the same name, so if two match, at least one of them gave its print.
spec fn only_match_by_given_prints(fabrics: [Fabric]) -> Bool {
  every at, one in fabrics {
    every other in fabrics[..at] {
      if one.print == other.print { one.given_print is not none or other.given_print is not none }
    }
  }
}

// One pin line. `place` is none for "all". `shape` is a position in `block.shapes`, and `fabric`
// is one in `fabrics`.
pub data Pin { place: Place?, shape: Size, fabric: Size }

// Whether the pin is for the block at this place.
pub spec fn Pin.covers(self, place: Place, grid: Grid) -> Bool {
  grid.has(place) and (@place is none or @place == place)
}

spec fn patch_number(place: Place, shape: Size, grid: Grid, block: Block) -> Int {
  grid.number_of(place) * block.shapes.size + shape
}

// Whether the pin is for the patch of the quilt that has this number.
spec fn Pin.names(self, number: Int, grid: Grid, block: Block) -> Bool {
  any place: Place {
    @covers(place, grid) and patch_number(place, @shape, grid, block) == number
  }
}

// Whether the patch has the pin's fabric, in each block that the pin is for.
spec fn Pin.is_in(self, pins: [Size?], grid: Grid, block: Block) -> Bool {
  every place: Place {
    if @covers(place, grid) {
      pins.get(patch_number(place, @shape, grid, block)) is some(pinned) and pinned == @fabric
    }
  }
}

// Every pin that was written is in `pins`, and nothing else is.
spec fn pins_agree(pins: [Size?], written: [Pin], grid: Grid, block: Block) -> Bool {
  every pin in written {
    pin.shape < block.shapes.size and pin.is_in(pins, grid, block)
  }
    and every number, pinned in pins {
      if pinned is some(fabric) {
        any pin in written { pin.fabric == fabric and pin.names(number, grid, block) }
      }
    }
}

// One swap line. `one` and `other` are the numbers of two of the quilt's patches.
pub data Swap { line: Int, one: Size, other: Size }
