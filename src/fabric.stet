// One fabric in the pile, and how light it looks.
import colors { Color }
import unicode
import ./inches { Rectangle }

// CIE L*, on which equal steps look about equally large. Black is 0 and white is 100.
pub type Lightness = Int where 0 <= it <= 100

// A smaller step in lightness than this is hard to see from across a room.
pub const clear_step = 10

pub type Shade = light | medium | dark

// A medium lies between these.
pub const lightest_dark = 39
pub const darkest_light = 70

pub data Fabric {
  name: Text,
  color: Color,
  count: Size,        // How many patches can be cut from it.
  scrap: Rectangle?,  // The size of its scraps, each of which gives one patch.
  print: Text,        // Two fabrics match if this is equal. It's a `unicode.name_key`.

  // The print as its line spelled it. If the line gave none, `print` comes from the name.
  given_print: Text?,
}

pub type FabricError =
  | wrong_fields
  | bad_color(Text)
  | see_through(Text)
  | bad_count(Text)
  | comma_in_count
  | bad_scrap(Text)
  | size_as_print(Text)

pub fn FabricError.message(self) -> Text {
  match self {
    :wrong_fields =>
      "write a fabric as: fabric NAME, COLOR, COUNT or fabric NAME, COLOR, COUNT, PRINT"
    :bad_color(text) => "'{text}' isn't a color. Write one like #a03c2f or navy"
    :see_through(text) => "'{text}' is see-through, and a fabric needs a solid color"
    :bad_count(text) => "'{text}' isn't a count of patches. Write a whole number, such as 6"
    :comma_in_count => "write the count with no comma, as in 1200. If what follows the comma is a print, put a space before it"
    :bad_scrap(text) => "'{text}' isn't a scrap's size, as in: 16 of 5 x 5. {inches.advice}"
    :size_as_print(text) => "'{text}' is a size, so it can't be a print. A size goes after 'of', one to a line, as in: 16 of 5 x 5"
  }
}

// Reads "NAME, COLOR, COUNT", with an optional ", PRINT". Without one, the name is the print. The
// count can have a size, as in "16 of 5 x 5".
pub fn parse(text: Str) -> Fabric {
  claim if succeeds {
    result.print == unicode.name_key(result.given_print else result.name)
  }

  fields = text.split(',').map(field => unicode.trim(field))
  if not (3 <= fields.size <= 4) or fields.any(field => field.is_empty()) {
    fail FabricError.wrong_fields
  }

  name = fields[0]
  color = colors.parse(fields[1]) else fail FabricError.bad_color(fields[1])
  if color.alpha() != 255 { fail FabricError.see_through(fields[1]) }
  (count, scrap) = read_amount(fields[2])
  if fields.size == 4 and ends_in_thousands(text) { fail FabricError.comma_in_count }
  given_print = fields.get(3)
  if given_print is some(print) and is_size(print) { fail FabricError.size_as_print(print) }
  Fabric { name, color, count, scrap, print: unicode.name_key(given_print else name), given_print }
}

// Whether a word of three digits comes right after the last comma, as in "1,200".
fn ends_in_thousands(text: Str) -> Bool {
  (_, some(last)) = text.cut_last(',') else return false
  (word, _) = last.cut(' ')
  word.size == 3 and word.parse_digits(10) is not none
}

// Whether it's nothing but a size, or a count and a size.
fn is_size(text: Str) -> Bool {
  (_, scrap) = read_amount(text) catch _ { return inches.parse_rectangle(text) is not none }
  scrap is not none
}

fn read_amount(text: Str) -> (Size, Rectangle?) {
  words = text.words().list()
  if words is [digits, word, ..] and word.equals_no_case_ascii("of") {
    size = words[2..].join(" ")
    return (
      parse_count(digits) else fail FabricError.bad_count(digits),
      inches.parse_rectangle(size) else fail FabricError.bad_scrap(size),
    )
  }

  (parse_count(text) else fail FabricError.bad_count(text), none)
}

fn parse_count(text: Str) -> Size? { Size.of(try text.to_int()) }

// A fabric with no size fits any patch.
pub fn Fabric.fits(self, piece: Rectangle) -> Bool { (@scrap else return true).holds(piece) }

// The share of light that the fabric reflects, weighted by the eye's response to each channel.
fn Fabric.luminance(self) -> F64 {
  0.2126 * linear(@color.red()) + 0.7152 * linear(@color.green()) + 0.0722 * linear(@color.blue())
}

fn linear(channel: u8) -> F64 { colors.srgb_to_linear(F64(channel) / 255.0) }

pub fn Fabric.lightness(self) -> Lightness {
  luminance = @luminance()
  exact = if luminance > 0.008856 { 116.0 * luminance.cbrt() - 16.0 } else { 903.3 * luminance }
  exact.round().to_int(0, 100) else panic("a luminance is between 0 and 1")
}

// The gray that looks as light as the fabric does.
pub fn Fabric.gray(self) -> Color {
  level = u8((colors.linear_to_srgb(@luminance()) * 255.0).round().to_int_clamped(0, 255))
  colors.rgb(level, level, level)
}

// What a quilter would call the fabric by itself, as the cutting list does.
pub fn Fabric.shade(self) -> Shade {
  claim (result == :dark) == (@lightness() < 40) and (result == :light) == (@lightness() >= 70)

  shade_at(@lightness())
}

pub fn shade_at(lightness: Lightness) -> Shade {
  if lightness <= lightest_dark {
    :dark
  } else if lightness < darkest_light {
    :medium
  } else {
    :light
  }
}
