// The quilt top before it has any fabric: where each patch lies, and which are sewn together.
import ./arrangement { Place, Shading, Turns }
import ./block { Role }
import ./geometry { Edge, Point }
import ./plan { Plan }

// `first_patch..end_patch` are the numbers of its patches.
pub data PlacedBlock {
  place: Place,
  turns: Turns,
  origin: Point,
  first_patch: Size,
  end_patch: Size,
}

pub data PlacedPatch {
  place: Place,
  label: Text,
  role: Role,
  area: Int,
  outline: List<List<Point>>,
  middle: Point,
}

// All the stitching between two patches. `first` is the lower number, and `length` is in
// hundredths of a grid square's side. Patches that only meet at a corner have no seam.
pub data Seam { first: Size, second: Size, length: Int }

pub data Layout { blocks: List<PlacedBlock>, patches: List<PlacedPatch>, seams: List<Seam> }

pub fn PlacedPatch.name(self) -> Text { "{@place.name()} {@label}" }

pub fn lay_out(plan: Plan) -> Layout {
  dark = Shading(plan.block)
  side = plan.block.side()
  var blocks = List<PlacedBlock>(), patches = List<PlacedPatch>()
  for place in plan.grid.places() {
    turns = plan.arrangement.turns(dark, place, plan.grid)
    origin = Point { x: place.column * side, y: place.row * side }
    first_patch = patches.size
    for patch in plan.block.patches {
      patches.push(PlacedPatch {
        place,
        label: patch.label,
        role: patch.role,
        area: patch.area(),
        outline: patch.outline.map(
          corners => corners.map(point => point.turned(turns, side).plus(origin))
        ),
        middle: patch.middle.turned(turns, side).plus(origin),
      })
    }

    blocks.push(PlacedBlock { place, turns, origin, first_patch, end_patch: patches.size })
  }

  Layout { blocks, seams: find_seams(patches), patches }
}

// Pairs up the edges that two patches share, whether or not they're in the same block.
fn find_seams(patches: [PlacedPatch]) -> List<Seam> {
  var unpaired = Map<Edge, Size>(), lengths = Map<(Size, Size), Int>()
  for number, patch in patches {
    for edge in patch.outline.flat_map(corners => geometry.edges_around(corners)) {
      if unpaired.swap_remove(edge.reversed()) is some(earlier) {
        lengths.get_or_insert((earlier, number), 0) += edge.length()
      } else {
        unpaired[edge] = number
      }
    }
  }

  seams = lengths.map((pair, length) => Seam { first: pair.0, second: pair.1, length })
  seams.sorted_by(seam => (seam.first, seam.second))
}
