// Follows an assignment during the search, to tell quickly whether a move would leave a fault.
import ./anchor { Anchor }
import ./assignment { Assignment }
import ./block { Role }
import ./fabric { Lightness }
import ./fit { any_fabric }
import ./pattern { Pattern, Range, Standard }
import ./trading

// Counts the patches of each lightness that aren't pinned, both in the whole quilt and in each
// market.
pub type Tally {
  whole: Counts,
  markets: List<Counts>,
  outlets: [List<List<Outlet>>; 3],  // For each role, and then for each class.
  takes: List<List<Bool>>,           // As in `Fit`.
  anchors: List<Anchor>,
}

// For each role.
type Counts = [Histogram; 3]

// A patch counts in this market if its fabric also fits the class `other`.
data Outlet { market: Size, other: Size }

// A move, as the tally sees it: two patches trade fabrics.
pub data Trade { one: Entry, other: Entry }

// What the tally counts: a fabric, and the kind of patch that it's in.
data Entry { role: Role, class: Size, fabric: Size, lightness: Lightness }

pub fn Tally.new(pattern: Pattern, assignment: Assignment) -> Tally {
  markets = trading.markets_of(assignment, pattern)
  empty: Counts = [Histogram {}; 3]
  by_class = List.filled(assignment.fit.takes.size, List<Outlet>())
  var tally = Tally {
    whole: empty,
    markets: List.filled(markets.size, empty),
    outlets: [by_class, by_class, by_class],
    takes: assignment.fit.takes,
    anchors: pattern.anchors,
  }

  for at, market in markets {
    for role in Role.all {
      (own, other) = market.classes(role)
      tally.outlets[Int(role)][own].push(Outlet { market: at, other })
    }
  }

  for patch, pin in assignment.pins {
    if pin is none { tally.add(entry_at(pattern, assignment, patch), 1) }
  }

  for fabric, left in assignment.left { tally.add(leftover(pattern, fabric), left) }
  tally
}

fn entry_at(pattern: Pattern, assignment: Assignment, patch: Size) -> Entry {
  class = assignment.fit.class_at[patch]
  fabric = assignment.fabric_at[patch]
  Entry { role: pattern.roles[patch], class, fabric, lightness: pattern.lightnesses[fabric] }
}

fn leftover(pattern: Pattern, fabric: Size) -> Entry {
  Entry { role: :accent, class: any_fabric, fabric, lightness: pattern.lightnesses[fabric] }
}

pub fn Trade.swapping(pattern: Pattern, assignment: Assignment, one: Size, other: Size) -> Trade {
  Trade { one: entry_at(pattern, assignment, one), other: entry_at(pattern, assignment, other) }
}

pub fn Trade.replacing(
  pattern: Pattern,
  assignment: Assignment,
  patch: Size,
  fabric: Size,
) -> Trade {
  Trade { one: entry_at(pattern, assignment, patch), other: leftover(pattern, fabric) }
}

// Whether the counts would stay as they are.
fn Trade.is_even(self) -> Bool { @one.role == @other.role and @one.class == @other.class }

pub fn Tally.record(edit self, trade: Trade) {
  if not trade.is_even() { @shift(trade, 1) }
}

// Makes the trade for a `change` of 1, and takes it back for -1.
fn Tally.shift(edit self, trade: Trade, change: Int) {
  for (own, other) in [(trade.one, trade.other), (trade.other, trade.one)] {
    @add(own, -change)
    @add(Entry { ..other, role: own.role, class: own.class }, change)
  }
}

fn Tally.add(edit self, entry: Entry, change: Int) {
  role = Int(entry.role)
  @whole[role].add(entry.lightness, change)
  for outlet in @outlets[role][entry.class] {
    if @takes[outlet.other][entry.fabric] {
      @markets[outlet.market][role].add(entry.lightness, change)
    }
  }
}

// Whether `allows` takes less time than scoring a move, as measured. It only takes more if both the
// accents and the other patches come in many sizes.
pub fn Tally.is_quick(self) -> Bool { @markets.size <= 64 }

// Whether a quilt that has no fault would still have none. The tally ends up as it was.
pub fn Tally.allows(edit self, trade: Trade) -> Bool {
  if trade.is_even() { return true }
  @shift(trade, 1)
  has_fault = @has_fault()
  @shift(trade, -1)
  not has_fault
}

fn Tally.has_fault(self) -> Bool {
  standard = Standard {
    scope: :all_faults,
    light: @whole[Int(Role.light)].range()?.darkest,
    dark: @whole[Int(Role.dark)].range()?.lightest,
    anchors: @anchors,
  }

  // The whole quilt's counts take in every market's, so they often settle it at once.
  shows_fault(@whole, standard) and @markets.any(counts => shows_fault(counts, standard))
}

fn shows_fault(counts: Counts, standard: Standard) -> Bool {
  spares = counts[Int(Role.accent)].range() else return false
  (lights, darks) = (counts[Int(Role.light)].range(), counts[Int(Role.dark)].range())
  standard.fault_of(lights, darks, spares) is not none
}

// How many there are of each lightness. `used` has a bit for each count that isn't 0.
type Histogram { counts: [i128; 101] = [0; 101], used: [u64; 2] = [0; 2] }

fn Histogram.add(edit self, lightness: Lightness, change: Int) {
  was_used = @counts[lightness] != 0
  @counts[lightness] += change
  if was_used != (@counts[lightness] != 0) { @used[lightness / 64] ^= u64(1) << (lightness % 64) }
}

fn Histogram.range(self) -> Range? {
  [low, high] = @used
  if low == 0 and high == 0 { return none }
  Range {
    darkest: if low != 0 { low.trailing_zeros() } else { 64 + high.trailing_zeros() },
    lightest: if high != 0 { 127 - high.leading_zeros() } else { 63 - low.leading_zeros() },
  }
}
