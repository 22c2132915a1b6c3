// The quilt has a patch of each of the block's shapes in each block. Its patches are numbered block
// by block in reading order, and within a block in the order of `block.shapes`. As a number, a
// `patch` is always one of those, and a `shape` is a position in `block.shapes`.
//
// The claims do this arithmetic for themselves, so that they'd catch a slip in it.
import ./arrangement { Grid, Place }
import ./block { Block }

pub fn patch_at(place: Place, shape: Size, grid: Grid, block: Block) -> Size {
  (place.row * grid.columns + place.column) * block.shapes.size + shape
}

pub fn shape_of(patch: Size, block: Block) -> Size { patch % block.shapes.size }
