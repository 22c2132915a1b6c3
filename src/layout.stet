// The quilt top before it has any fabric: where each patch lies, and which are sewn together.
import ./arrangement { Place, Shading, Turns }
import ./block { Block, Patch, Role }
import ./geometry { Edge, Point, cell }
import ./plan { Plan }

// `first_patch..end_patch` are the numbers of its patches.
pub data PlacedBlock {
  place: Place,
  turns: Turns,
  origin: Point,
  first_patch: Size,
  end_patch: Size,
}

pub data PlacedPatch {
  place: Place,
  label: Text,
  role: Role,
  area: Int,
  outline: List<List<Point>>,
  middle: Point,
}

// All the stitching between two patches. `first` is the lower number, and `length` is in
// hundredths of a grid square's side. Patches that only meet at a corner have no seam.
pub data Seam { first: Size, second: Size, length: Int }

pub data Layout { blocks: List<PlacedBlock>, patches: List<PlacedPatch>, seams: List<Seam> }

pub fn PlacedPatch.name(self) -> Text { "{@place.name()} {@label}" }

// The layout has each of the plan's blocks in reading order, and each block has the drawing's
// patches in their order, so its numbers are the ones that the plan's pins go by.
pub spec fn Layout.follows(self, plan: Plan) -> Bool {
  @blocks.size == plan.grid.rows * plan.grid.columns
    and @patches.size == @blocks.size * plan.block.patches.size
    and every number, placed in @blocks { is_block(placed, number, plan) }
    and has_patches(@patches, @blocks, plan.block)
}

spec fn is_block(placed: PlacedBlock, number: Int, plan: Plan) -> Bool {
  side = plan.block.cells_across * cell
  plan.grid.has(placed.place)
    and plan.grid.number_of(placed.place) == number
    and placed.turns == plan.arrangement.turns(Shading(plan.block), placed.place, plan.grid)
    and placed.origin.x == placed.place.column * side
    and placed.origin.y == placed.place.row * side
    and placed.first_patch == number * plan.block.patches.size
    and placed.end_patch == placed.first_patch + plan.block.patches.size
}

spec fn has_patches(patches: [PlacedPatch], blocks: [PlacedBlock], block: Block) -> Bool {
  every placed in blocks {
    every offset, drawn in block.patches {
      patches.get(placed.first_patch + offset) is some(patch)
        and is_copy(patch, drawn, placed, block.cells_across * cell)
    }
  }
}

// Whether the patch is the drawn one, turned with its block and moved to where that lies.
spec fn is_copy(patch: PlacedPatch, drawn: Patch, placed: PlacedBlock, side: Int) -> Bool {
  patch.place == placed.place
    and patch.label == drawn.label
    and patch.role == drawn.role
    and patch.outline.size == drawn.outline.size
    and every number, corners in drawn.outline {
      patch.outline[number].size == corners.size and every at, point in corners {
        (x, y) = geometry.turned_position(point, placed.turns, side)
        moved = patch.outline[number][at]
        moved.x == placed.origin.x + x and moved.y == placed.origin.y + y
      }
    }
}

pub fn lay_out(plan: Plan) -> Layout {
  claim result.follows(plan)

  dark = Shading(plan.block)
  side = plan.block.side()
  var blocks = List<PlacedBlock>(), patches = List<PlacedPatch>()
  for number, place in plan.grid.places() {
    invariant blocks.size == number and patches.size == number * plan.block.patches.size
    invariant every at, placed in blocks { is_block(placed, at, plan) }
    invariant has_patches(patches, blocks, plan.block)

    placed = PlacedBlock {
      place,
      turns: plan.arrangement.turns(dark, place, plan.grid),
      origin: Point { x: place.column * side, y: place.row * side },
      first_patch: patches.size,
      end_patch: patches.size + plan.block.patches.size,
    }

    patches.append(plan.block.patches.map(drawn => place_patch(drawn, placed, side)))
    blocks.push(placed)
  }

  Layout { blocks, seams: find_seams(patches), patches }
}

fn place_patch(drawn: Patch, placed: PlacedBlock, side: Int) -> PlacedPatch {
  claim is_copy(result, drawn, placed, side)

  PlacedPatch {
    place: placed.place,
    label: drawn.label,
    role: drawn.role,
    area: drawn.area(),
    outline: drawn.outline.map(
      corners => corners.map(point => point.turned(placed.turns, side).plus(placed.origin))
    ),
    middle: drawn.middle.turned(placed.turns, side).plus(placed.origin),
  }
}

// Pairs up the edges that two patches share, whether or not they're in the same block.
fn find_seams(patches: [PlacedPatch]) -> List<Seam> {
  var unpaired = Map<Edge, Size>(), lengths = Map<(Size, Size), Int>()
  for number, patch in patches {
    for edge in patch.outline.flat_map(corners => geometry.edges_around(corners)) {
      if unpaired.swap_remove(edge.reversed()) is some(earlier) {
        lengths.get_or_insert((earlier, number), 0) += edge.length()
      } else {
        unpaired[edge] = number
      }
    }
  }

  seams = lengths.map((pair, length) => Seam { first: pair.0, second: pair.1, length })
  seams.sorted_by(seam => (seam.first, seam.second))
}
