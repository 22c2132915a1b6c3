// Scores how a change of fabrics would look. A cost is in points, and lower is better.
//
// No fabric is classed as light or dark beforehand. A medium one costs little in either kind of
// position, so the fabrics across its seams decide where it ends up.
import ./block { Role }
import ./dealing
import ./fabric { Lightness, clear_step, darkest_light, lightest_dark }
import ./fit { Fit }
import ./geometry { Point }
import ./layout { Layout }
import ./plan { Plan }

// A tone is a lightness measured against this pile, so that a pile of pastels still gets a
// pattern. Its typical light is at +50, and its typical dark is at -50.
const typical_tone = 50
const medium_tone = 12          // Within this of 0, a fabric is equally welcome on either side.
const wanted_contrast = 80      // In tones, across a seam between light and dark.
const least_lightness_gap = 10  // Keeps a pile of one shade from being split by tiny differences.

const matching_seam_cost = 3000
const matching_nearby_cost = 600  // At no distance. It fades to nothing at `reach`.
const reach = 3.5                 // In widths of an average patch.

// How a patch bears on another that it's sewn to or near.
data Link {
  other: Size,
  matching_cost: Int,

  // A seam's length, as a percentage of the average. It's positive if this patch should be the
  // lighter, negative if it should be the darker, and otherwise 0.
  contrast_weight: Int = 0,

  // For a seam between two light positions or two dark ones, their role's sign. Otherwise 0.
  shared_sign: Int = 0,
}

data Position {
  role: Role,
  area_weight: Int,  // As a percentage of the average.
  links: List<Link>,
}

// What the critic sees of a fabric. Matching fabrics have the same `print`.
data Look { lightness: Lightness, tone: Int, print: Int }

// `flaw_cost` is for a flaw in the pattern: a weak seam, or a fabric that's plainly on the wrong
// side.
pub type Critic { positions: List<Position>, looks: List<Look>, flaw_cost: Int }

// There has to be some dealing that makes the quilt.
pub fn Critic.new(layout: Layout, plan: Plan) -> Critic {
  total_area = layout.patches.sum(patch => patch.area)
  width = (F64(total_area) / F64(layout.patches.size)).sqrt()
  var all_links = links_nearby(layout, reach * width)
  add_seam_links(edit all_links, layout)

  var positions = List<Position>()
  for number, links in take all_links {
    patch = layout.patches[number]
    positions.push(Position {
      role: patch.role,
      area_weight: 100 * patch.area * layout.patches.size / total_area,
      links,
    })
  }

  // The pattern comes first, so this is more than a swap could ever save by parting prints.
  most_saved = positions.map(position => position.links.sum(link => link.matching_cost)).max()
  flaw_cost = 2 * (most_saved else panic("a quilt has a patch"))
  Critic { positions, looks: looks_of(plan, layout), flaw_cost }
}

// Sorts the patches into squares as wide as `radius`, so that only nine need searching for each.
fn links_nearby(layout: Layout, radius: F64) -> List<List<Link>> {
  side = radius.ceil().to_int() else panic("a patch's width is finite")
  var squares = Map<Point, List<Size>>()
  for number, patch in layout.patches {
    squares.get_or_insert(Point { x: patch.middle.x / side, y: patch.middle.y / side }, [])
      .push(number)
  }

  var links = List.filled(layout.patches.size, List<Link>())
  for number, patch in layout.patches {
    for step in 0..9 {
      square = Point {
        x: patch.middle.x / side + step % 3 - 1,
        y: patch.middle.y / side + step / 3 - 1,
      }

      for other in squares.get(square) else continue {
        distance = F64(patch.middle.squared_distance(layout.patches[other].middle)).sqrt()
        if other == number or distance >= radius { continue }
        cost = F64(matching_nearby_cost) * (1.0 - distance / radius).powi(2)
        links[number].push(Link {
          other,
          matching_cost: cost.to_int() else panic("it's a share of a cost"),
        })
      }
    }
  }

  links
}

fn add_seam_links(edit links: List<List<Link>>, layout: Layout) {
  total_length = layout.seams.sum(seam => seam.length)
  for seam in layout.seams {
    role = layout.patches[seam.first].role
    other_role = layout.patches[seam.second].role
    weight = max(100 * seam.length * layout.seams.size / total_length, 1)
    link = Link {
      other: seam.second,
      matching_cost: matching_seam_cost,
      contrast_weight: if role.is_opposite(other_role) { role.sign * weight } else { 0 },
      shared_sign: if role == other_role { role.sign } else { 0 },
    }

    links[seam.first].push(link)
    links[seam.second].push(Link {
      ..link,
      other: seam.first,
      contrast_weight: -link.contrast_weight,
    })
  }
}

fn looks_of(plan: Plan, layout: Layout) -> List<Look> {
  (dark, light) = typical_dark_and_light(plan, layout)
  gap = max(light - dark, least_lightness_gap)

  var prints = Map<Text, Int>(), looks = List<Look>()
  for number, fabric in plan.fabrics {
    lightness = fabric.lightness()
    tone = typical_tone * (2 * lightness - light - dark) / gap
    looks.push(Look { lightness, tone, print: prints.get_or_insert(fabric.print, number) })
  }

  looks
}

fn typical_dark_and_light(plan: Plan, layout: Layout) -> (Int, Int) {
  fit = plan.fit()
  roles = layout.patches.map(patch => patch.role)
  dark = first_pick(plan, fit, roles, :dark) else far_end(plan, fit, :dark)
  light = first_pick(plan, fit, roles, :light) else far_end(plan, fit, :light)

  // A patch that has to go against the pattern would drag its side's average after it, and then
  // other patches would follow. So it counts as an accent.
  leans = plan.fabrics.map(fabric => 2 * fabric.lightness() - light - dark)
  kept = without_forced(plan, fit, roles, leans)
  (first_pick(plan, fit, kept, :dark) else dark, first_pick(plan, fit, kept, :light) else light)
}

// Makes an accent of each patch whose pin or size only allows fabrics of the other side. A fabric's
// lean is positive if it's nearer the lights, and negative if it's nearer the darks.
fn without_forced(plan: Plan, fit: Fit, roles: [Role], leans: [Int]) -> List<Role> {
  var left = plan.fabrics.map(fabric => fabric.count)
  for pin in plan.pins { left[pin else continue] -= 1 }
  unpinned = List.filled_by(left.size, number => number).filter(number => left[number] > 0)
  List.filled_by(roles.size, patch => {
    role = roles[patch]
    is_forced = if plan.pins[patch] is some(number) {
      role.sign * leans[number] < 0
    } else {
      unpinned.all(number => role.sign * leans[number] < 0 or not fit.allows(patch, number))
    }

    if is_forced { Role.accent } else { role }
  })
}

// What stands for a role that has no patches: the far end of all the fabric that could be used. It
// has to be of that role's shade, or Cream would count as a dark in a pile with only White.
fn far_end(plan: Plan, fit: Fit, role: Role) -> Int {
  var end = if role == :light { darkest_light } else { lightest_dark }
  for number, fabric in plan.fabrics {
    is_usable = fabric.count > 0 and fit.has_use_for(number)
    if is_usable and role.sign * (fabric.lightness() - end) > 0 { end = fabric.lightness() }
  }

  end
}

// The average lightness of the role's patches if they had first pick of the scraps that fit them,
// apart from what's pinned to other roles, and what those can't do without. It's none if the role
// has no patches.
fn first_pick(plan: Plan, fit: Fit, roles: [Role], role: Role) -> Int? {
  if not roles.has(role) { return none }
  counts = plan.fabrics.map(fabric => fabric.count)
  lightnesses = plan.fabrics.map(fabric => fabric.lightness())
  ranks = lightnesses.map(lightness => u32(100 - role.sign * lightness))
  pins =
    List.filled_by(roles.size, patch => if roles[patch] == role { none } else { plan.pins[patch] })
  fabric_at = dealing.deal(counts, pins, fit, roles, (own, number) => {
    if own == role { ranks[number] } else { 0 }
  }) catch _ {
    panic("the quilt was dealt with these pins and more")
  }

  var total = 0
  for patch, number in fabric_at {
    if roles[patch] == role { total += lightnesses[number] }
  }

  total / roles.count(each => each == role)
}

// How far the fabric is from being a typical light, for a sign of 1, or a typical dark, for -1.
fn Look.shortfall(self, sign: Int) -> Int { max(typical_tone - sign * @tone, 0) }

// A fabric pays a little for being less light or dark than is typical, and a lot for being plainly
// on the wrong side.
fn Critic.position_cost(self, position: Position, look: Look) -> Int {
  if position.role == :accent { return 0 }
  short = look.shortfall(position.role.sign)
  little = short * short * position.area_weight / 400
  is_on_wrong_side = position.role.sign * look.tone < -medium_tone
  if is_on_wrong_side { little + @flaw_cost * short / typical_tone } else { little }
}

fn Link.cost(self, own: Look, other: Look, flaw_cost: Int) -> Int {
  matching = if own.print == other.print { @matching_cost } else { 0 }

  // One medium passes among lights or darks, but a run of them makes a gap in the pattern.
  if @shared_sign != 0 {
    return matching + own.shortfall(@shared_sign) * other.shortfall(@shared_sign) / 4
  }

  if @contrast_weight == 0 { return matching }
  sign = @contrast_weight.sign()
  short = max(wanted_contrast - sign * (own.tone - other.tone), 0)
  weak = if @is_weak(own, other) { flaw_cost } else { 0 }
  matching + weak + short * short * @contrast_weight.abs() / 100
}

fn Link.is_weak(self, own: Look, other: Look) -> Bool {
  @contrast_weight != 0 and @contrast_weight.sign() * (own.lightness - other.lightness) < clear_step
}

// Whether one of the patch's weak seams would be clear if the patch were given this fabric.
pub fn Critic.mends_weak_seam(self, fabric_at: [Size], patch: Size, fabric: Size) -> Bool {
  @positions[patch].links.any(link => {
    neighbor = @looks[fabric_at[link.other]]
    link.is_weak(@looks[fabric_at[patch]], neighbor) and not link.is_weak(@looks[fabric], neighbor)
  })
}

// Adds up the whole quilt from nothing.
pub fn Critic.total(self, fabric_at: [Size]) -> Int {
  var total = 0
  for patch, position in @positions {
    total += @position_cost(position, @looks[fabric_at[patch]])
    for link in position.links {
      if link.other > patch { continue }
      total += link.cost(@looks[fabric_at[patch]], @looks[fabric_at[link.other]], @flaw_cost)
    }
  }

  total
}

// How the quilt's cost would change if the patch were given this fabric.
pub fn Critic.replacing(self, fabric_at: [Size], patch: Size, fabric: Size) -> Int {
  @change_at(fabric_at, patch, fabric, partner: patch)
}

// How the quilt's cost would change if the two patches traded fabrics.
pub fn Critic.swapping(self, fabric_at: [Size], one: Size, other: Size) -> Int {
  @change_at(fabric_at, one, fabric_at[other], partner: other)
    + @change_at(fabric_at, other, fabric_at[one], partner: one)
}

// `partner` gets the patch's old fabric. A link between the two is counted from one end only.
fn Critic.change_at(self, fabric_at: [Size], patch: Size, fabric: Size, partner: Size) -> Int {
  position = @positions[patch]
  before = @looks[fabric_at[patch]]
  after = @looks[fabric]
  var change = @position_cost(position, after) - @position_cost(position, before)
  for link in position.links {
    neighbor = @looks[fabric_at[link.other]]
    if link.other != partner {
      change += link.cost(after, neighbor, @flaw_cost) - link.cost(before, neighbor, @flaw_cost)
    } else if patch < partner {
      change += link.cost(after, before, @flaw_cost) - link.cost(before, after, @flaw_cost)
    }
  }

  change
}
