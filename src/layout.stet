// The quilt top before it has any fabric: where each patch lies, and which are sewn together.
import ./arrangement { Place, Shading, Turns }
import ./block { Block, Role, Shape }
import ./geometry { Edge, Point, cell, has_edge }
import ./plan { Plan }

// `first_patch..end_patch` are the numbers of its patches.
pub data PlacedBlock {
  place: Place,
  turns: Turns,
  origin: Point,
  first_patch: Size,
  end_patch: Size,
}

pub data PlacedPatch {
  place: Place,
  label: Text,
  role: Role,
  area: Int,
  outline: List<List<Point>>,
  middle: Point,
}

// All the stitching between two patches. `first` is the lower number, and `length` is in
// hundredths of a grid square's side. Patches that only meet at a corner have no seam.
pub data Seam { first: Size, second: Size, length: Int }

pub type Layout {
  pub readonly blocks: List<PlacedBlock>,
  pub readonly patches: List<PlacedPatch>,
  pub readonly seams: List<Seam>,
}
  claim are_seams_of(@seams, @patches)

pub fn PlacedPatch.name(self) -> Text { "{@place.name()} {@label}" }

pub spec fn Layout.has_no(self, role: Role) -> Bool {
  every patch in @patches { patch.role != role }
}

// The layout has each of the plan's blocks in reading order, and each block has a patch of each
// shape, in their order, so its numbers are the ones that the plan's pins go by.
pub spec fn Layout.follows(self, plan: Plan) -> Bool {
  @blocks.size == plan.grid.rows * plan.grid.columns
    and @patches.size == @blocks.size * plan.block.shapes.size
    and every number, placed in @blocks { is_block(placed, number, plan) }
    and has_patches(@patches, @blocks, plan.block)
}

spec fn is_block(placed: PlacedBlock, number: Int, plan: Plan) -> Bool {
  side = plan.block.cells_across * cell
  plan.grid.has(placed.place)
    and plan.grid.number_of(placed.place) == number
    and placed.turns == plan.arrangement.turns(Shading(plan.block), placed.place, plan.grid)
    and placed.origin.x == placed.place.column * side
    and placed.origin.y == placed.place.row * side
    and placed.first_patch == number * plan.block.shapes.size
    and placed.end_patch == placed.first_patch + plan.block.shapes.size
}

spec fn has_patches(patches: [PlacedPatch], blocks: [PlacedBlock], block: Block) -> Bool {
  every placed in blocks {
    every shape, drawn in block.shapes {
      patches.get(placed.first_patch + shape) is some(patch)
        and is_copy(patch, drawn, placed, block.cells_across * cell)
    }
  }
}

// Whether the patch is the drawn shape, turned with its block and moved to where that lies.
spec fn is_copy(patch: PlacedPatch, drawn: Shape, placed: PlacedBlock, side: Int) -> Bool {
  patch.place == placed.place
    and patch.label == drawn.label
    and patch.role == drawn.role
    and patch.outline.size == drawn.outline.size
    and every number, corners in drawn.outline {
      patch.outline[number].size == corners.size and every at, point in corners {
        (x, y) = geometry.turned_position(point, placed.turns, side)
        moved = patch.outline[number][at]
        moved.x == placed.origin.x + x and moved.y == placed.origin.y + y
      }
    }
}

pub fn lay_out(plan: Plan) -> Layout {
  claim result.follows(plan)

  dark = Shading(plan.block)
  side = plan.block.side()
  var blocks = List<PlacedBlock>(), patches = List<PlacedPatch>()
  for number, place in plan.grid.places() {
    // So far, the layout is the plan's first blocks.
    invariant blocks.size == number and patches.size == number * plan.block.shapes.size

    // Each of those blocks has its patches.
    invariant has_patches(patches, blocks, plan.block)

    placed = PlacedBlock {
      place,
      turns: plan.arrangement.turns(dark, place, plan.grid),
      origin: Point { x: place.column * side, y: place.row * side },
      first_patch: patches.size,
      end_patch: patches.size + plan.block.shapes.size,
    }

    patches.append(plan.block.shapes.map(drawn => place_patch(drawn, placed, side)))
    blocks.push(placed)
  }

  Layout { blocks, seams: find_seams(patches), patches }
}

fn place_patch(drawn: Shape, placed: PlacedBlock, side: Int) -> PlacedPatch {
  claim is_copy(result, drawn, placed, side)

  PlacedPatch {
    place: placed.place,
    label: drawn.label,
    role: drawn.role,
    area: drawn.area(),
    outline: drawn.outline.map(
      corners => corners.map(point => point.turned(placed.turns, side).plus(placed.origin))
    ),
    middle: drawn.middle.turned(placed.turns, side).plus(placed.origin),
  }
}

// Whether one's outline runs back along an edge of the other's.
pub spec fn PlacedPatch.touches(self, other: PlacedPatch) -> Bool {
  any edge: Edge {
    has_edge(other.outline, edge) and has_edge(@outline, Edge { from: edge.to, to: edge.from })
  }
}

// There's one seam for each two patches that touch, and there are no others.
spec fn are_seams_of(seams: [Seam], patches: [PlacedPatch]) -> Bool {
  every seam in seams {
    seam.first < seam.second < patches.size and patches[seam.first].touches(patches[seam.second])
  }
    and every second, patch in patches {
      every first in 0..second {
        if patches[first].touches(patch) {
          any seam in seams { seam.first == first and seam.second == second }
        }
      }
    }
    and has_no_repeats(seams)
}

pub spec fn has_no_repeats(seams: [Seam]) -> Bool {
  every at, seam in seams {
    every earlier in 0..at {
      seams[earlier].first != seam.first or seams[earlier].second != seam.second
    }
  }
}

fn find_seams(patches: [PlacedPatch]) -> List<Seam> {
  claim are_seams_of(result, patches)

  lengths = shared_lengths(patches)
  seams = lengths.map((pair, length) => Seam { first: pair.0, second: pair.1, length })

  // This restates what `lengths` holds, in the form that the claim asks for.
  prove every second, patch in patches {
    every first in 0..second {
      if patches[first].touches(patch) { lengths.has((first, second)) }
    }
  }

  seams.sorted_by(seam => (seam.first, seam.second))
}

// Two patches' numbers, with the lower one first.
type Pair = (Size, Size)

// Pairs up the edges that two patches share, whether or not they're in the same block.
fn shared_lengths(patches: [PlacedPatch]) -> Map<Pair, Int> {
  claim has_touching_pairs(result, patches, patches.size)

  var owners = Map<Edge, List<Size>>(), lengths = Map<Pair, Int>()
  for number, patch in patches {
    invariant has_touching_pairs(lengths, patches, number)
    invariant every edge: Edge {
      every owner: Size {
        owns(owners, edge, owner) == (owner < number and has_edge(patches[owner].outline, edge))
      }
    }

    edges = geometry.edges_of(patch.outline)
    for at, edge in edges {
      invariant every pair: Pair {
        lengths.has(pair)
          == if pair.1 == number {
            any done in edges[..at] { owns(owners, done.reversed(), pair.0) }
          } else {
            pair.0 < pair.1 < number and patches[pair.0].touches(patches[pair.1])
          }
      }

      if owners.get(edge.reversed()) is some(across) {
        lengthen(edit lengths, across, number, edge.length())
      }
    }

    add_owner(edit owners, edges, number)
  }

  lengths
}

// Whether the keys are just the pairs that touch, of the patches before `end`.
spec fn has_touching_pairs(lengths: Map<Pair, Int>, patches: [PlacedPatch], end: Int) -> Bool {
  require end <= patches.size

  every pair: Pair {
    lengths.has(pair) == (pair.0 < pair.1 < end and patches[pair.0].touches(patches[pair.1]))
  }
}

spec fn owns(owners: Map<Edge, List<Size>>, edge: Edge, patch: Size) -> Bool {
  owners.get(edge) is some(patches) and patches.has(patch)
}

fn add_owner(edit owners: Map<Edge, List<Size>>, edges: [Edge], patch: Size) {
  claim every edge: Edge {
    every owner: Size {
      owns(owners, edge, owner)
        == (owns(old owners, edge, owner) or (owner == patch and edges.has(edge)))
    }
  }

  for edge in edges { owners.get_or_insert(edge, []).push(patch) }
}

// Adds to the patch's seam with each of the earlier ones.
fn lengthen(edit lengths: Map<Pair, Int>, earlier: [Size], patch: Size, length: Int) {
  claim every pair: Pair {
    lengths.has(pair) == ((old lengths).has(pair) or (earlier.has(pair.0) and pair.1 == patch))
  }

  for other in earlier { lengths.get_or_insert((other, patch), 0) += length }
}
