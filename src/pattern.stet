// Keeps the large pattern from blurring. Every light patch has to be clearly lighter than every
// dark one, unless no spare fabric would help. Pinned patches have no part in that.
import ./assignment { Assignment }
import ./block { Role }
import ./fabric { Lightness, clear_step }

pub data Pattern {
  roles: List<Role>,             // For each patch.
  lightnesses: List<Lightness>,  // For each fabric.
}

// Whether the pattern is for this assignment's patches and fabrics.
pub spec fn Pattern.fits(self, assignment: Assignment) -> Bool {
  @roles.size == assignment.pins.size and @lightnesses.size == assignment.counts.size
}

// If a light patch and a dark one are alike, no spare fabric is clearly better than either.
pub spec fn Pattern.is_sharp(self, assignment: Assignment) -> Bool {
  every light, light_fabric in assignment.fabric_at {
    every dark, dark_fabric in assignment.fabric_at {
      every fabric, spare in @lightnesses {
        if @is_free(assignment, light, :light)
            and @is_free(assignment, dark, :dark)
            and @lightnesses[light_fabric] < @lightnesses[dark_fabric] + clear_step
            and @is_spare(assignment, fabric) {
          @lightnesses[dark_fabric] - clear_step < spare < @lightnesses[light_fabric] + clear_step
        }
      }
    }
  }
}

spec fn Pattern.is_free(self, assignment: Assignment, patch: Int, role: Role) -> Bool {
  @roles[patch] == role and assignment.pins[patch] is none
}

spec fn Pattern.is_spare(self, assignment: Assignment, fabric: Int) -> Bool {
  assignment.left[fabric] > 0 or any patch, each in assignment.fabric_at {
    each == fabric and @is_free(assignment, patch, :accent)
  }
}

// The darkest and the lightest of some fabrics.
data Range { darkest: Lightness, lightest: Lightness }

fn range_of(lightnesses: [Lightness]) -> Range? {
  Range { darkest: try lightnesses.min(), lightest: try lightnesses.max() }
}

// The darkest light is too like the lightest dark, and a spare is clearly better than one of them.
// That one has this role and lightness.
data Blur { role: Role, lightness: Lightness }

fn blur_of(lights: Range, darks: Range, spares: Range) -> Blur? {
  if lights.darkest >= darks.lightest + clear_step { return none }
  if spares.lightest >= lights.darkest + clear_step {
    Blur { role: :light, lightness: lights.darkest }
  } else if spares.darkest <= darks.lightest - clear_step {
    Blur { role: :dark, lightness: darks.lightest }
  } else {
    none
  }
}

// Trades patches for spare fabric until there's no blur. It ends because each trade makes a light
// patch lighter or a dark one darker.
pub fn Pattern.sharpen(self, edit assignment: Assignment) {
  claim if @fits(assignment) { @is_sharp(assignment) }
  claim assignment.counts == old assignment.counts and assignment.pins == old assignment.pins

  while @blur(assignment) is some(blur) {
    wanted = blur.lightness + blur.role.sign * clear_step
    @trade_away(edit assignment, blur.role, blur.lightness, wanted)
  }
}

// As far as the spares allow, makes every light at least as light as `floor`, and every dark
// clearly darker than it.
pub fn Pattern.split(self, edit assignment: Assignment, floor: Int) {
  claim assignment.counts == old assignment.counts and assignment.pins == old assignment.pins

  ceiling = floor - clear_step
  @trade_away(edit assignment, :light, floor - 1, wanted: floor)
  @trade_away(edit assignment, :dark, ceiling + 1, wanted: ceiling)

  // The darks may have freed what the lights were short of.
  @trade_away(edit assignment, :light, floor - 1, wanted: floor)
}

// The floors for `split` that could each lead to another result, from the darkest up. There are
// none if there's no blur.
pub fn Pattern.floors_to_try(self, assignment: Assignment) -> List<Int> {
  if @blur(assignment) is none { return [] }
  highest = (@dealt_to(assignment, :dark).max() else panic("a blur has a dark")) + clear_step
  var floors = List<Int>()
  for lightness in @dealt_to(assignment, :light) {
    if lightness < highest { floors.push_unique(lightness) }
  }

  floors.sorted() + [highest]
}

fn Pattern.blur(self, assignment: Assignment) -> Blur? {
  claim if @fits(assignment) and result is none { @is_sharp(assignment) }

  blur_of(
    try range_of(@dealt_to(assignment, :light)),
    try range_of(@dealt_to(assignment, :dark)),
    try range_of(@left_over(assignment) + @dealt_to(assignment, :accent)),
  )
}

// The patches that have this role and aren't pinned.
fn Pattern.free_patches(self, assignment: Assignment, role: Role) -> List<Size> {
  claim if @fits(assignment) {
    every patch in 0..assignment.pins.size {
      if @is_free(assignment, patch, role) { result.has(patch) }
    }
  }

  var patches = List<Size>()
  for patch, pin in assignment.pins {
    if pin is none and @roles[patch] == role { patches.push(patch) }
  }

  patches
}

fn Pattern.dealt_to(self, assignment: Assignment, role: Role) -> List<Lightness> {
  claim if @fits(assignment) {
    every patch, fabric in assignment.fabric_at {
      if @is_free(assignment, patch, role) { result.has(@lightnesses[fabric]) }
    }
  }

  @free_patches(assignment, role).map(patch => @lightnesses[assignment.fabric_at[patch]])
}

fn Pattern.left_over(self, assignment: Assignment) -> List<Lightness> {
  claim if @fits(assignment) {
    every fabric, left in assignment.left {
      if left > 0 { result.has(@lightnesses[fabric]) }
    }
  }

  var lightnesses = List<Lightness>()
  for fabric, left in assignment.left {
    if left > 0 { lightnesses.push(@lightnesses[fabric]) }
  }

  lightnesses
}

// Takes the role's patches whose lightness is no better than `unwanted`, and gives each a spare
// that's as good as `wanted`, for as long as any lasts.
fn Pattern.trade_away(self, edit assignment: Assignment, role: Role, unwanted: Int, wanted: Int) {
  claim assignment.counts == old assignment.counts and assignment.pins == old assignment.pins

  is_wanted = @lightnesses.map(lightness => role.sign * (lightness - wanted) >= 0)
  var waiting = @free_patches(assignment, role)
  waiting.retain(patch => role.sign * (@lightnesses[assignment.fabric_at[patch]] - unwanted) <= 0)
  for fabric in 0..assignment.left.size {
    while is_wanted[fabric] and assignment.left[fabric] > 0 {
      _ = assignment.replace(waiting.pop() else return, fabric)
    }
  }

  for accent in @free_patches(assignment, :accent) {
    if is_wanted[assignment.fabric_at[accent]] {
      _ = assignment.swap(waiting.pop() else return, accent)
    }
  }
}

// Follows an assignment, to tell quickly whether a move would leave a blur. For each role, it
// counts the patches of each lightness that aren't pinned. Leftovers count as accents, as both are
// spare.
pub type Tally { counts: [[i128; 101]; 3] }

// A move, as the tally sees it: two patches trade fabrics.
pub data Trade { one: Piece, other: Piece }

data Piece { role: Role, lightness: Lightness }

pub fn Pattern.tally(self, assignment: Assignment) -> Tally {
  var tally = Tally { counts: [[0; 101]; 3] }
  for role in Role.all {
    for lightness in @dealt_to(assignment, role) { tally.counts[Int(role)][lightness] += 1 }
  }

  for fabric, left in assignment.left {
    tally.counts[Int(Role.accent)][@lightnesses[fabric]] += left
  }

  tally
}

fn Pattern.piece_at(self, fabric_at: [Size], patch: Size) -> Piece {
  Piece { role: @roles[patch], lightness: @lightnesses[fabric_at[patch]] }
}

pub fn Pattern.swapping(self, fabric_at: [Size], one: Size, other: Size) -> Trade {
  Trade { one: @piece_at(fabric_at, one), other: @piece_at(fabric_at, other) }
}

pub fn Pattern.replacing(self, fabric_at: [Size], patch: Size, fabric: Size) -> Trade {
  leftover = Piece { role: :accent, lightness: @lightnesses[fabric] }
  Trade { one: @piece_at(fabric_at, patch), other: leftover }
}

pub fn Tally.record(edit self, trade: Trade) { @shift(trade, 1) }

// Makes the trade for a `change` of 1, and takes it back for -1.
fn Tally.shift(edit self, trade: Trade, change: Int) {
  for (own, other) in [(trade.one, trade.other), (trade.other, trade.one)] {
    @counts[Int(own.role)][own.lightness] -= change
    @counts[Int(own.role)][other.lightness] += change
  }
}

// Whether a quilt that has no blur would still have none. The tally ends up as it was.
pub fn Tally.allows(edit self, trade: Trade) -> Bool {
  if trade.one.role == trade.other.role { return true }
  @shift(trade, 1)
  blur = @blur()
  @shift(trade, -1)
  blur is none
}

fn Tally.blur(self) -> Blur? {
  blur_of(try @range(:light), try @range(:dark), try @range(:accent))
}

fn Tally.range(self, role: Role) -> Range? {
  counts = @counts[Int(role)][..]
  Range {
    darkest: try counts.find_where(count => count > 0),
    lightest: try counts.find_last_where(count => count > 0),
  }
}
