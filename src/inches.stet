// Lengths in inches, as a quilter writes them.

// A length, in eighths of an inch.
pub type Eighths = Size

pub const advice = "Write inches in whole eighths above zero, like 9, 10.5, 10 1/2 or 7/8"

// Reads "9", "10.5", "10 1/2" or "7/8". It has to be a whole number of eighths above zero.
pub fn parse(text: Str) -> Eighths? {
  (whole, part) = if text.cut(' ') is (digits, some(fraction)) {
    (digits, try parse_fraction(fraction))
  } else if text.cut('.') is (digits, some(decimals)) {
    (digits, try parse_decimals(decimals))
  } else if text.contains("/") {
    ("0", try parse_fraction(text))
  } else {
    (text, 0)
  }

  length = try Eighths.of(8 * i128(try whole.to_u64()) + part)
  if length == 0 { none } else { length }
}

fn parse_fraction(text: Str) -> Int? {
  (above, below) = text.cut('/')
  eighths_in(try above.to_u64(), try (try below).to_u64())
}

// Every eighth is a whole number of thousandths.
fn parse_decimals(digits: Str) -> Int? {
  if digits.is_empty() or not digits.bytes.all(digit => digit.is_digit()) { return none }
  thousandths = digits.pad_end(3, '0')
  if thousandths[3..].bytes.any(digit => digit != '0') { return none }
  eighths_in(try thousandths[..3].to_u64(), 1000)
}

// The fraction has to be under 1, so that 2 1/2 without its space isn't read as 10 1/2.
fn eighths_in(above: i128, below: i128) -> Int? {
  if above >= below or 8 * above % below != 0 { none } else { Int(8 * above / below) }
}

// As in "10 1/2", with the fraction in its lowest terms. `eighths` can be a whole quilt's side.
pub fn text(eighths: i128) -> Text {
  whole = eighths / 8
  part = Int(eighths % 8)
  if part == 0 { return "{whole}" }
  fraction = "{part / part.gcd(8)}/{8 / part.gcd(8)}"
  if whole == 0 { fraction } else { "{whole} {fraction}" }
}

// A scrap, or a piece to cut from one. Its sides are in eighths of an inch.
pub data Rectangle { short: Int, long: Int } where short <= long

pub fn Rectangle.new(one: Int, other: Int) -> Rectangle {
  Rectangle { short: min(one, other), long: max(one, other) }
}

pub fn Rectangle.text(self) -> Text { "{text(@short)} x {text(@long)}" }

// Whether the piece can be cut from this, upright or turned a quarter.
pub fn Rectangle.holds(self, piece: Rectangle) -> Bool {
  piece.short <= @short and piece.long <= @long
}

// Reads "5 x 10 1/2", with either side first.
pub fn parse_rectangle(text: Str) -> Rectangle? {
  sides = text.lower_ascii().replace("×", "x")
  (one, other) = sides.cut('x')
  Rectangle(try parse(one.trim()), try parse((try other).trim()))
}
