// Finds the pattern's faults and clears them, by trading patches for spare fabric in markets.
import ./assignment { Assignment }
import ./block { Role }
import ./fabric { Lightness, clear_step }
import ./fit { any_fabric }
import ./pattern { Fault, Pattern, Range, Scope, Standard }

// The lights and darks of one class of `Fit` trade here with the accents of the class `source`.
// Only fabrics that fit both classes take part, so any two of them can be traded. Leftovers count
// as accents that take any fabric. A plan with no sizes has just one market.
pub data Market { class: Size, source: Size }

pub fn markets_of(assignment: Assignment, pattern: Pattern) -> List<Market> {
  claim if pattern.is_for(assignment) {
    every patch, class in assignment.fit.class_at {
      if pattern.roles[patch] != :accent {
        result.has(Market { class, source: any_fabric })
          and every accent, source in assignment.fit.class_at {
            if pattern.roles[accent] == :accent { result.has(Market { class, source }) }
          }
      }
    }
  }

  var classes = List<Size>(), sources: List<Size> = [any_fabric]
  for class, patches in assignment.fit.patches_in {
    invariant if pattern.is_for(assignment) {
      every patch, own in assignment.fit.class_at {
        if own < class {
          if pattern.roles[patch] == :accent { sources.has(own) } else { classes.has(own) }
        }
      }
    }

    if patches.any(patch => pattern.roles[patch] != :accent) { classes.push(class) }
    if patches.any(patch => pattern.roles[patch] == :accent) { sources.push_unique(class) }
  }

  classes.flat_map(class => sources.map(source => Market { class, source }))
}

// The class of the market's patches that have this role, and the class that they trade with.
pub fn Market.classes(self, role: Role) -> (Size, Size) {
  if role == :accent { (@source, @class) } else { (@class, @source) }
}

// Trades patches for spare fabric until there's no fault. It ends because each trade makes a light
// patch lighter or a dark one darker.
pub fn clear_faults(edit assignment: Assignment, pattern: Pattern) {
  claim if pattern.is_for(assignment) { pattern.is_faultless(assignment) }
  claim assignment.has_terms_of(old assignment)

  loop {
    faults = find_faults(assignment, pattern, :all_faults)
    if faults.is_empty() { return }
    for (market, fault) in faults {
      wanted = fault.lightness + fault.role.sign * clear_step
      market.trade_away(edit assignment, pattern, fault.role, fault.lightness, wanted)
    }
  }
}

// As far as the spares allow, makes every light at least as light as `floor`, and every dark
// clearly darker than it.
pub fn split(edit assignment: Assignment, pattern: Pattern, floor: Int) {
  claim assignment.has_terms_of(old assignment)

  // The lights go twice, because the darks may free what they were short of.
  ceiling = floor - clear_step
  for (role, wanted) in [(Role.light, floor), (Role.dark, ceiling), (Role.light, floor)] {
    for market in markets_of(assignment, pattern) {
      market.trade_away(edit assignment, pattern, role, unwanted: wanted - role.sign, wanted)
    }
  }
}

// The floors for `split` that could each lead to another result, from the darkest up. There are
// none if there's no blur, or if every dark is pinned.
pub fn floors_to_try(assignment: Assignment, pattern: Pattern) -> List<Int> {
  if find_faults(assignment, pattern, :blurs).is_empty() { return [] }
  highest = (pattern.dealt_to(assignment, :dark).max() else return []) + clear_step
  var floors = List<Int>()
  for lightness in pattern.dealt_to(assignment, :light) {
    if lightness < highest { floors.push_unique(lightness) }
  }

  floors.sorted() + [highest]
}

// The patch is too like the other side, and this fabric is spare for it and clearly better. It's
// in the patch `accent`, or else left over.
pub data Remedy { patch: Size, fabric: Size, accent: Size? }

// One trade that a blur calls for. There's none if there's no blur, even with a wrong shade.
pub fn remedy(assignment: Assignment, pattern: Pattern) -> Remedy? {
  claim if pattern.is_for(assignment) and result is none { pattern.has_no_blur(assignment) }

  (market, blur) = try find_faults(assignment, pattern, :blurs).first()
  patch = market.traders(assignment, pattern, blur.role)
      .first_where(each => pattern.lightnesses[assignment.fabric_at[each]] == blur.lightness)
    else panic("a blur has a patch")
  standard = pattern.standard(assignment, :blurs)
  is_better = pattern.lightnesses.map(spare => standard.calls_for(blur.role, blur.lightness, spare))
  if market.leftovers(assignment).first_where(each => is_better[each]) is some(fabric) {
    return Remedy { patch, fabric, accent: none }
  }

  accent = market.traders(assignment, pattern, :accent)
      .first_where(each => is_better[assignment.fabric_at[each]])
    else panic("a blur has a spare")
  Remedy { patch, fabric: assignment.fabric_at[accent], accent }
}

// At most one for each market.
fn find_faults(assignment: Assignment, pattern: Pattern, scope: Scope) -> List<(Market, Fault)> {
  claim if pattern.is_for(assignment) and result.is_empty() { pattern.has_no_blur(assignment) }
  claim if pattern.is_for(assignment) and result.is_empty() and scope == :all_faults {
    pattern.has_right_shades(assignment)
  }

  standard = pattern.standard(assignment, scope)
  var faults = List<(Market, Fault)>()
  markets = markets_of(assignment, pattern)
  for at, market in markets {
    invariant if pattern.is_for(assignment) and faults.is_empty() {
      every done in markets[..at] { done.is_settled(assignment, pattern, standard) }
    }

    if market.fault_in(assignment, pattern, standard) is some(fault) {
      faults.push((market, fault))
    }
  }

  faults
}

// Whether the standard calls for no trade in this market.
spec fn Market.is_settled(
  self,
  assignment: Assignment,
  pattern: Pattern,
  standard: Standard,
) -> Bool {
  every patch, own in assignment.fabric_at {
    every fabric, spare in pattern.lightnesses {
      if @is_on_offer(assignment, pattern, fabric)
          and @trades_in(assignment, pattern, patch, pattern.roles[patch]) {
        not standard.calls_for(pattern.roles[patch], pattern.lightnesses[own], spare)
      }
    }
  }
}

spec fn Market.trades_in(
  self,
  assignment: Assignment,
  pattern: Pattern,
  patch: Int,
  role: Role,
) -> Bool {
  (own, other) = @classes(role)
  pattern.is_free(assignment, patch, role)
    and assignment.fit.class_at[patch] == own
    and other < assignment.fit.takes.size
    and assignment.fit.takes[other][assignment.fabric_at[patch]]
}

spec fn Market.is_on_offer(self, assignment: Assignment, pattern: Pattern, fabric: Int) -> Bool {
  @has_left(assignment, fabric) or any accent, each in assignment.fabric_at {
    each == fabric and @trades_in(assignment, pattern, accent, :accent)
  }
}

spec fn Market.has_left(self, assignment: Assignment, fabric: Int) -> Bool {
  @source == any_fabric
    and assignment.left[fabric] > 0
    and @class < assignment.fit.takes.size
    and assignment.fit.takes[@class][fabric]
}

fn Market.fault_in(self, assignment: Assignment, pattern: Pattern, standard: Standard) -> Fault? {
  claim if pattern.is_for(assignment) and result is none {
    @is_settled(assignment, pattern, standard)
  }

  leftovers = @leftovers(assignment).map(fabric => pattern.lightnesses[fabric])
  standard.fault_of(
    range_of(@offered(assignment, pattern, :light)),
    range_of(@offered(assignment, pattern, :dark)),
    try range_of(leftovers + @offered(assignment, pattern, :accent)),
  )
}

// The market's patches that have this role and aren't pinned.
fn Market.traders(self, assignment: Assignment, pattern: Pattern, role: Role) -> List<Size> {
  claim if pattern.is_for(assignment) {
    every patch in 0..assignment.pins.size {
      if @trades_in(assignment, pattern, patch, role) { result.has(patch) }
    }
  }

  (own, other) = @classes(role)
  assignment.fit.patches_in[own].filter(patch => {
    assignment.pins[patch] is none
      and pattern.roles[patch] == role
      and assignment.fit.takes[other][assignment.fabric_at[patch]]
  })
}

fn Market.offered(self, assignment: Assignment, pattern: Pattern, role: Role) -> List<Lightness> {
  claim if pattern.is_for(assignment) {
    every patch, fabric in assignment.fabric_at {
      if @trades_in(assignment, pattern, patch, role) { result.has(pattern.lightnesses[fabric]) }
    }
  }

  @traders(assignment, pattern, role).map(patch => pattern.lightnesses[assignment.fabric_at[patch]])
}

// The fabrics that have some left over for this market.
fn Market.leftovers(self, assignment: Assignment) -> List<Size> {
  claim every fabric in 0..assignment.left.size {
    if @has_left(assignment, fabric) { result.has(fabric) }
  }

  var fabrics = List<Size>()
  if @source != any_fabric { return fabrics }
  for fabric, left in assignment.left {
    if left > 0 and assignment.fit.takes[@class][fabric] { fabrics.push(fabric) }
  }

  fabrics
}

// Takes the market's patches of this role whose lightness is no better than `unwanted`, and gives
// each a spare that's as good as `wanted`, for as long as any lasts.
fn Market.trade_away(
  self,
  edit assignment: Assignment,
  pattern: Pattern,
  role: Role,
  unwanted: Int,
  wanted: Int,
) {
  claim assignment.has_terms_of(old assignment)

  is_wanted = pattern.lightnesses.map(lightness => role.sign * (lightness - wanted) >= 0)
  var waiting = @traders(assignment, pattern, role)
  waiting.retain(
    patch => role.sign * (pattern.lightnesses[assignment.fabric_at[patch]] - unwanted) <= 0
  )
  for fabric in @leftovers(assignment) {
    while is_wanted[fabric] and assignment.left[fabric] > 0 {
      _ = assignment.replace(waiting.pop() else return, fabric)
    }
  }

  for accent in @traders(assignment, pattern, :accent) {
    if is_wanted[assignment.fabric_at[accent]] {
      _ = assignment.swap(waiting.pop() else return, accent)
    }
  }
}

fn range_of(lightnesses: [Lightness]) -> Range? {
  Range { darkest: try lightnesses.min(), lightest: try lightnesses.max() }
}
