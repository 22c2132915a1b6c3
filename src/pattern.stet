// Keeps two kinds of fault out of the large pattern, unless no spare fabric would help. A blur is a
// light patch that isn't clearly lighter than some dark one. Of the pinned patches, only anchors
// have a part in that. A wrong shade is a dark fabric in a light patch, or the reverse.
import ./assignment { Assignment }
import ./block { Role }
import ./fabric { Lightness, clear_step, shade_at }
import ./fit { any_fabric }

pub data Pattern {
  roles: List<Role>,             // For each patch.
  lightnesses: List<Lightness>,  // For each fabric.
  anchors: List<Anchor>,
}

// A label that's pinned to one fabric in every block.
pub data Anchor { role: Role, lightness: Lightness }

// Whether `one` is clearly the lighter, if the role is light, or the darker, if it's dark.
fn is_beyond(role: Role, one: Lightness, other: Lightness) -> Bool {
  match role {
    :light => one >= other + clear_step
    :dark => one <= other - clear_step
    :accent => false
  }
}

// Whether a patch of this role is too like the anchor, and the spare is clearly better than both.
pub fn Anchor.calls_for(self, role: Role, own: Lightness, spare: Lightness) -> Bool {
  role != @role
    and @role != :accent
    and not is_beyond(role, own, @lightness)
    and is_beyond(role, spare, own)
    and is_beyond(role, spare, @lightness)
}

// Whether a patch of this role has the opposite shade, and the spare has its own.
pub fn is_wrong_shade(role: Role, own: Lightness, spare: Lightness) -> Bool {
  (role, shade_at(own), shade_at(spare)) is (:light, :dark, :light) | (:dark, :light, :dark)
}

// How far the fabric is from white, for a light patch, or from black, for a dark one. It's squared
// so that the cheapest dealing has two fair patches sooner than a good one and a bad one.
pub fn Pattern.cost(self, role: Role, fabric: Size) -> u32 {
  distance = match role {
    :light => 100 - @lightnesses[fabric]
    :dark => @lightnesses[fabric]
    :accent => 0
  }

  u32(distance * distance)
}

// Whether the pattern is for this assignment's patches and fabrics.
pub spec fn Pattern.is_for(self, assignment: Assignment) -> Bool {
  @roles.size == assignment.pins.size and @lightnesses.size == assignment.counts.size
}

pub spec fn Pattern.has_no_blur(self, assignment: Assignment) -> Bool {
  @has_sides_apart(assignment) and @stands_out_from_anchors(assignment)
}

// If a light patch and a dark one are alike, no fabric that's spare for either is clearly better.
spec fn Pattern.has_sides_apart(self, assignment: Assignment) -> Bool {
  every light, light_fabric in assignment.fabric_at {
    every dark, dark_fabric in assignment.fabric_at {
      every fabric, spare in @lightnesses {
        if @is_free(assignment, light, :light)
            and @is_free(assignment, dark, :dark)
            and @lightnesses[light_fabric] < @lightnesses[dark_fabric] + clear_step {
          (not @is_spare(assignment, fabric, light)
              or spare < @lightnesses[light_fabric] + clear_step)
            and (not @is_spare(assignment, fabric, dark)
              or spare > @lightnesses[dark_fabric] - clear_step)
        }
      }
    }
  }
}

spec fn Pattern.stands_out_from_anchors(self, assignment: Assignment) -> Bool {
  every anchor in @anchors {
    every patch, own in assignment.fabric_at {
      every fabric, spare in @lightnesses {
        if assignment.pins[patch] is none and @is_spare(assignment, fabric, patch) {
          not anchor.calls_for(@roles[patch], @lightnesses[own], spare)
        }
      }
    }
  }
}

pub spec fn Pattern.has_right_shades(self, assignment: Assignment) -> Bool {
  every patch, own in assignment.fabric_at {
    every fabric, spare in @lightnesses {
      if assignment.pins[patch] is none and @is_spare(assignment, fabric, patch) {
        not is_wrong_shade(@roles[patch], @lightnesses[own], spare)
      }
    }
  }
}

pub spec fn Pattern.is_faultless(self, assignment: Assignment) -> Bool {
  @has_no_blur(assignment) and @has_right_shades(assignment)
}

spec fn Pattern.is_free(self, assignment: Assignment, patch: Int, role: Role) -> Bool {
  @roles[patch] == role and assignment.pins[patch] is none
}

spec fn Pattern.is_spare(self, assignment: Assignment, fabric: Size, patch: Size) -> Bool {
  assignment.fit.allows(patch, fabric)
    and (assignment.left[fabric] > 0 or any accent, each in assignment.fabric_at {
      each == fabric
        and @is_free(assignment, accent, :accent)
        and assignment.fit.allows(accent, assignment.fabric_at[patch])
    })
}

// The lights and darks of one class of `Fit` trade here with the accents of the class `source`.
// Only fabrics that fit both classes take part, so any two of them can be traded. Leftovers count
// as accents that take any fabric. A plan with no sizes has just one market.
pub data Market { class: Size, source: Size }

pub fn Pattern.markets(self, assignment: Assignment) -> List<Market> {
  claim if @is_for(assignment) {
    every patch, class in assignment.fit.class_at {
      if @roles[patch] != :accent {
        result.has(Market { class, source: any_fabric })
          and every accent, source in assignment.fit.class_at {
            if @roles[accent] == :accent { result.has(Market { class, source }) }
          }
      }
    }
  }

  var classes = List<Size>(), sources: List<Size> = [any_fabric]
  for class, patches in assignment.fit.patches_in {
    invariant if @is_for(assignment) {
      every patch, own in assignment.fit.class_at {
        if own < class {
          if @roles[patch] == :accent { sources.has(own) } else { classes.has(own) }
        }
      }
    }

    if patches.any(patch => @roles[patch] != :accent) { classes.push(class) }
    if patches.any(patch => @roles[patch] == :accent) { sources.push_unique(class) }
  }

  classes.flat_map(class => sources.map(source => Market { class, source }))
}

// The class of the market's patches that have this role, and the class that they trade with.
pub fn Market.classes(self, role: Role) -> (Size, Size) {
  if role == :accent { (@source, @class) } else { (@class, @source) }
}

// The darkest and the lightest of some fabrics.
pub data Range { darkest: Lightness, lightest: Lightness }

fn range_of(lightnesses: [Lightness]) -> Range? {
  Range { darkest: try lightnesses.min(), lightest: try lightnesses.max() }
}

// The faults to look for. The shuffle may have neither kind, but a swap may leave a wrong shade.
pub type Scope = blurs | all_faults

// What each light and dark is judged by. Of the patches that aren't pinned, `light` is the darkest
// light, and `dark` is the lightest dark.
pub data Standard { scope: Scope, light: Lightness?, dark: Lightness?, anchors: [Anchor] }

fn Pattern.standard(self, assignment: Assignment, scope: Scope) -> Standard {
  Standard {
    scope,
    light: @dealt_to(assignment, :light).min(),
    dark: @dealt_to(assignment, :dark).max(),
    anchors: @anchors,
  }
}

// Whether a patch of this role has to give up its own fabric for the spare. If so, it also would
// with a worse fabric or a better spare, so only the worst and the best need asking about.
fn Standard.calls_for(self, role: Role, own: Lightness, spare: Lightness) -> Bool {
  nearest = if role == :light { @dark } else { @light }
  is_alike = nearest is some(other) and not is_beyond(role, own, other)
  (is_alike and is_beyond(role, spare, own))
    or @anchors.any(anchor => anchor.calls_for(role, own, spare))
    or (@scope == :all_faults and is_wrong_shade(role, own, spare))
}

// A patch with this role and lightness has to trade for a spare in its market, which is clearly
// better.
pub data Fault { role: Role, lightness: Lightness }

// The ranges are one market's.
pub fn Standard.fault_of(self, lights: Range?, darks: Range?, spares: Range) -> Fault? {
  if lights?.darkest is some(light) and @calls_for(:light, light, spares.lightest) {
    Fault { role: :light, lightness: light }
  } else if darks?.lightest is some(dark) and @calls_for(:dark, dark, spares.darkest) {
    Fault { role: :dark, lightness: dark }
  } else {
    none
  }
}

// Trades patches for spare fabric until there's no fault. It ends because each trade makes a light
// patch lighter or a dark one darker.
pub fn Pattern.clear_faults(self, edit assignment: Assignment) {
  claim if @is_for(assignment) { @is_faultless(assignment) }
  claim assignment.has_terms_of(old assignment)

  loop {
    faults = @faults(assignment, :all_faults)
    if faults.is_empty() { return }
    for (market, fault) in faults {
      wanted = fault.lightness + fault.role.sign * clear_step
      @trade_away(edit assignment, market, fault.role, fault.lightness, wanted)
    }
  }
}

// As far as the spares allow, makes every light at least as light as `floor`, and every dark
// clearly darker than it.
pub fn Pattern.split(self, edit assignment: Assignment, floor: Int) {
  claim assignment.has_terms_of(old assignment)

  // The lights go twice, because the darks may free what they were short of.
  ceiling = floor - clear_step
  for (role, wanted) in [(Role.light, floor), (Role.dark, ceiling), (Role.light, floor)] {
    for market in @markets(assignment) {
      @trade_away(edit assignment, market, role, unwanted: wanted - role.sign, wanted)
    }
  }
}

// The floors for `split` that could each lead to another result, from the darkest up. There are
// none if there's no blur, or if every dark is pinned.
pub fn Pattern.floors_to_try(self, assignment: Assignment) -> List<Int> {
  if @faults(assignment, :blurs).is_empty() { return [] }
  highest = (@dealt_to(assignment, :dark).max() else return []) + clear_step
  var floors = List<Int>()
  for lightness in @dealt_to(assignment, :light) {
    if lightness < highest { floors.push_unique(lightness) }
  }

  floors.sorted() + [highest]
}

// The patch is too like the other side, and this fabric is spare for it and clearly better. It's
// in the patch `accent`, or else left over.
pub data Remedy { patch: Size, fabric: Size, accent: Size? }

// One trade that a blur calls for. There's none if there's no blur, even with a wrong shade.
pub fn Pattern.remedy(self, assignment: Assignment) -> Remedy? {
  claim if @is_for(assignment) and result is none { @has_no_blur(assignment) }

  (market, blur) = try @faults(assignment, :blurs).first()
  patch = @traders(assignment, market, blur.role)
      .first_where(each => @lightnesses[assignment.fabric_at[each]] == blur.lightness)
    else panic("a blur has a patch")
  standard = @standard(assignment, :blurs)
  is_better = @lightnesses.map(spare => standard.calls_for(blur.role, blur.lightness, spare))
  if leftovers_in(assignment, market).first_where(each => is_better[each]) is some(fabric) {
    return Remedy { patch, fabric, accent: none }
  }

  accent = @traders(assignment, market, :accent)
      .first_where(each => is_better[assignment.fabric_at[each]])
    else panic("a blur has a spare")
  Remedy { patch, fabric: assignment.fabric_at[accent], accent }
}

// At most one for each market.
fn Pattern.faults(self, assignment: Assignment, scope: Scope) -> List<(Market, Fault)> {
  claim if @is_for(assignment) and result.is_empty() { @has_no_blur(assignment) }
  claim if @is_for(assignment) and result.is_empty() and scope == :all_faults {
    @has_right_shades(assignment)
  }

  standard = @standard(assignment, scope)
  var faults = List<(Market, Fault)>()
  markets = @markets(assignment)
  for at, market in markets {
    invariant if @is_for(assignment) and faults.is_empty() {
      every done in markets[..at] { @is_settled(assignment, done, standard) }
    }

    if @fault_in(assignment, market, standard) is some(fault) { faults.push((market, fault)) }
  }

  faults
}

// Whether the standard calls for no trade in this market.
spec fn Pattern.is_settled(
  self,
  assignment: Assignment,
  market: Market,
  standard: Standard,
) -> Bool {
  every patch, own in assignment.fabric_at {
    every fabric, spare in @lightnesses {
      if @is_on_offer(assignment, market, fabric)
          and @trades_in(assignment, market, patch, @roles[patch]) {
        not standard.calls_for(@roles[patch], @lightnesses[own], spare)
      }
    }
  }
}

spec fn Pattern.trades_in(
  self,
  assignment: Assignment,
  market: Market,
  patch: Int,
  role: Role,
) -> Bool {
  (own, other) = market.classes(role)
  @is_free(assignment, patch, role)
    and assignment.fit.class_at[patch] == own
    and other < assignment.fit.takes.size
    and assignment.fit.takes[other][assignment.fabric_at[patch]]
}

spec fn Pattern.is_on_offer(self, assignment: Assignment, market: Market, fabric: Int) -> Bool {
  is_left_for(assignment, market, fabric) or any accent, each in assignment.fabric_at {
    each == fabric and @trades_in(assignment, market, accent, :accent)
  }
}

spec fn is_left_for(assignment: Assignment, market: Market, fabric: Int) -> Bool {
  market.source == any_fabric
    and assignment.left[fabric] > 0
    and market.class < assignment.fit.takes.size
    and assignment.fit.takes[market.class][fabric]
}

fn Pattern.fault_in(self, assignment: Assignment, market: Market, standard: Standard) -> Fault? {
  claim if @is_for(assignment) and result is none { @is_settled(assignment, market, standard) }

  leftovers = leftovers_in(assignment, market).map(fabric => @lightnesses[fabric])
  standard.fault_of(
    range_of(@offered(assignment, market, :light)),
    range_of(@offered(assignment, market, :dark)),
    try range_of(leftovers + @offered(assignment, market, :accent)),
  )
}

fn Pattern.dealt_to(self, assignment: Assignment, role: Role) -> List<Lightness> {
  claim if @is_for(assignment) {
    every patch, fabric in assignment.fabric_at {
      if @is_free(assignment, patch, role) { result.has(@lightnesses[fabric]) }
    }
  }

  var lightnesses = List<Lightness>()
  for patch, fabric in assignment.fabric_at {
    if assignment.pins[patch] is none and @roles[patch] == role {
      lightnesses.push(@lightnesses[fabric])
    }
  }

  lightnesses
}

// The market's patches that have this role and aren't pinned.
fn Pattern.traders(self, assignment: Assignment, market: Market, role: Role) -> List<Size> {
  claim if @is_for(assignment) {
    every patch in 0..assignment.pins.size {
      if @trades_in(assignment, market, patch, role) { result.has(patch) }
    }
  }

  (own, other) = market.classes(role)
  assignment.fit.patches_in[own].filter(patch => {
    assignment.pins[patch] is none
      and @roles[patch] == role
      and assignment.fit.takes[other][assignment.fabric_at[patch]]
  })
}

fn Pattern.offered(self, assignment: Assignment, market: Market, role: Role) -> List<Lightness> {
  claim if @is_for(assignment) {
    every patch, fabric in assignment.fabric_at {
      if @trades_in(assignment, market, patch, role) { result.has(@lightnesses[fabric]) }
    }
  }

  @traders(assignment, market, role).map(patch => @lightnesses[assignment.fabric_at[patch]])
}

// The fabrics that have some left over for this market.
fn leftovers_in(assignment: Assignment, market: Market) -> List<Size> {
  claim every fabric in 0..assignment.left.size {
    if is_left_for(assignment, market, fabric) { result.has(fabric) }
  }

  var fabrics = List<Size>()
  if market.source != any_fabric { return fabrics }
  for fabric, left in assignment.left {
    if left > 0 and assignment.fit.takes[market.class][fabric] { fabrics.push(fabric) }
  }

  fabrics
}

// Takes the market's patches of this role whose lightness is no better than `unwanted`, and gives
// each a spare that's as good as `wanted`, for as long as any lasts.
fn Pattern.trade_away(
  self,
  edit assignment: Assignment,
  market: Market,
  role: Role,
  unwanted: Int,
  wanted: Int,
) {
  claim assignment.has_terms_of(old assignment)

  is_wanted = @lightnesses.map(lightness => role.sign * (lightness - wanted) >= 0)
  var waiting = @traders(assignment, market, role)
  waiting.retain(patch => role.sign * (@lightnesses[assignment.fabric_at[patch]] - unwanted) <= 0)
  for fabric in leftovers_in(assignment, market) {
    while is_wanted[fabric] and assignment.left[fabric] > 0 {
      _ = assignment.replace(waiting.pop() else return, fabric)
    }
  }

  for accent in @traders(assignment, market, :accent) {
    if is_wanted[assignment.fabric_at[accent]] {
      _ = assignment.swap(waiting.pop() else return, accent)
    }
  }
}
