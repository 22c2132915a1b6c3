// Keeps the large pattern from blurring. Every light patch has to be clearly lighter than every
// dark one, unless no spare fabric would help. Pinned patches have no part in that.
import ./assignment { Assignment }
import ./block { Role }
import ./fabric { Lightness, clear_step }

pub data Pattern {
  roles: List<Role>,             // For each patch.
  lightnesses: List<Lightness>,  // For each fabric.
}

// The darkest and the lightest of some fabrics.
data Range { darkest: Lightness, lightest: Lightness }

fn range_of(lightnesses: [Lightness]) -> Range? {
  Range { darkest: try lightnesses.min(), lightest: try lightnesses.max() }
}

// The darkest light is too like the lightest dark. `in_lights` and `in_darks` say which of them a
// clearly better spare could replace, and at least one is true.
data Blur { darkest_light: Lightness, lightest_dark: Lightness, in_lights: Bool, in_darks: Bool }

fn blur_of(lights: Range, darks: Range, spares: Range) -> Blur? {
  if lights.darkest >= darks.lightest + clear_step { return none }
  in_lights = spares.lightest >= lights.darkest + clear_step
  in_darks = spares.darkest <= darks.lightest - clear_step
  if not in_lights and not in_darks { return none }
  Blur { darkest_light: lights.darkest, lightest_dark: darks.lightest, in_lights, in_darks }
}

// Trades patches for spare fabric until there's no blur. It ends because each trade makes a light
// patch lighter or a dark one darker. Where either side could give way, the lights that are darker
// than `floor` do, and then the darks.
pub fn Pattern.sharpen(self, edit assignment: Assignment, floor: Int = 0) {
  claim assignment.counts == old assignment.counts and assignment.pins == old assignment.pins

  loop {
    blur = @blur(assignment) else return
    if blur.in_lights and (blur.darkest_light < floor or not blur.in_darks) {
      @trade_away(edit assignment, :light, blur.darkest_light)
    } else {
      @trade_away(edit assignment, :dark, blur.lightest_dark)
    }
  }
}

// The floors for `sharpen` that could each lead to another result, from the darkest up. There are
// none if there's no blur.
pub fn Pattern.floors_to_try(self, assignment: Assignment) -> List<Int> {
  blur = @blur(assignment) else return []
  highest = blur.lightest_dark + clear_step
  var floors = List<Int>()
  for lightness in @dealt_to(assignment, :light) {
    if lightness < highest { floors.push_unique(lightness) }
  }

  floors.sorted() + [highest]
}

fn Pattern.blur(self, assignment: Assignment) -> Blur? {
  blur_of(
    try range_of(@dealt_to(assignment, :light)),
    try range_of(@dealt_to(assignment, :dark)),
    try range_of(@left_over(assignment) + @dealt_to(assignment, :accent)),
  )
}

// The patches that have this role and aren't pinned.
fn Pattern.free_patches(self, assignment: Assignment, role: Role) -> List<Size> {
  var patches = List<Size>()
  for patch, pin in assignment.pins {
    if pin is none and @roles[patch] == role { patches.push(patch) }
  }

  patches
}

fn Pattern.dealt_to(self, assignment: Assignment, role: Role) -> List<Lightness> {
  @free_patches(assignment, role).map(patch => @lightnesses[assignment.fabric_at[patch]])
}

fn Pattern.left_over(self, assignment: Assignment) -> List<Lightness> {
  var lightnesses = List<Lightness>()
  for fabric, left in assignment.left {
    if left > 0 { lightnesses.push(@lightnesses[fabric]) }
  }

  lightnesses
}

// Gives the role's patches of this lightness a clearly better spare, for as long as any lasts.
fn Pattern.trade_away(self, edit assignment: Assignment, role: Role, lightness: Lightness) {
  claim assignment.counts == old assignment.counts and assignment.pins == old assignment.pins

  is_better = @lightnesses.map(spare => role.sign * (spare - lightness) >= clear_step)
  var waiting = @free_patches(assignment, role)
  waiting.retain(patch => @lightnesses[assignment.fabric_at[patch]] == lightness)
  for fabric in 0..assignment.left.size {
    while is_better[fabric] and assignment.left[fabric] > 0 {
      _ = assignment.replace(waiting.pop() else return, fabric)
    }
  }

  for accent in @free_patches(assignment, :accent) {
    if is_better[assignment.fabric_at[accent]] {
      _ = assignment.swap(waiting.pop() else return, accent)
    }
  }
}

// Follows an assignment, to tell quickly whether a move would leave a blur. For each role, it
// counts the patches of each lightness that aren't pinned. Leftovers count as accents, as both are
// spare.
pub type Tally { counts: [[i128; 101]; 3] }

// A move, as the tally sees it: two patches trade fabrics.
pub data Trade { one: Piece, other: Piece }

data Piece { role: Role, lightness: Lightness }

pub fn Pattern.tally(self, assignment: Assignment) -> Tally {
  var tally = Tally { counts: [[0; 101]; 3] }
  for role in Role.all {
    for lightness in @dealt_to(assignment, role) { tally.counts[Int(role)][lightness] += 1 }
  }

  for fabric, left in assignment.left {
    tally.counts[Int(Role.accent)][@lightnesses[fabric]] += left
  }

  tally
}

fn Pattern.piece_at(self, fabric_at: [Size], patch: Size) -> Piece {
  Piece { role: @roles[patch], lightness: @lightnesses[fabric_at[patch]] }
}

pub fn Pattern.swapping(self, fabric_at: [Size], one: Size, other: Size) -> Trade {
  Trade { one: @piece_at(fabric_at, one), other: @piece_at(fabric_at, other) }
}

pub fn Pattern.replacing(self, fabric_at: [Size], patch: Size, fabric: Size) -> Trade {
  leftover = Piece { role: :accent, lightness: @lightnesses[fabric] }
  Trade { one: @piece_at(fabric_at, patch), other: leftover }
}

pub fn Tally.record(edit self, trade: Trade) { @shift(trade, 1) }

// Makes the trade for a `change` of 1, and takes it back for -1.
fn Tally.shift(edit self, trade: Trade, change: Int) {
  for (own, other) in [(trade.one, trade.other), (trade.other, trade.one)] {
    @counts[Int(own.role)][own.lightness] -= change
    @counts[Int(own.role)][other.lightness] += change
  }
}

// Whether a quilt that has no blur would still have none. The tally ends up as it was.
pub fn Tally.allows(edit self, trade: Trade) -> Bool {
  if trade.one.role == trade.other.role { return true }
  @shift(trade, 1)
  blur = @blur()
  @shift(trade, -1)
  blur is none
}

fn Tally.blur(self) -> Blur? {
  blur_of(try @range(:light), try @range(:dark), try @range(:accent))
}

fn Tally.range(self, role: Role) -> Range? {
  counts = @counts[Int(role)][..]
  Range {
    darkest: try counts.find_where(count => count > 0),
    lightest: try counts.find_last_where(count => count > 0),
  }
}
