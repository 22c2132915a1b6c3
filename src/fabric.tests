fn colored(color: Str) -> Fabric { parse("Scrap, {color}, 1") }

test "reads a fabric" {
  expect parse("Red dot ,#a03c2f, 6") == Fabric {
    name: "Red dot",
    color: colors.rgb(160, 60, 47),
    count: 6,
    scrap: none,
    print: "red dot",
    given_print: none,
  }

  expect parse("Used up, navy, 0").count == 0
}

test "two colors of one print match, however the print is capitalized" {
  expect parse("Pink bud, pink, 1, Rosebud").print == parse("Blue bud, blue, 1, ROSEBUD").print
  expect parse("Pink bud, pink, 1").print != parse("Blue bud, pink, 1").print
}

test "says what's wrong with a fabric" {
  expect parse(
    each("", "Red, red", ", red, 1", "Red, red, 1,", "a, red, 1, b, c")
  ) fails :wrong_fields
  expect parse("Red, reddish, 1") fails :bad_color("reddish")
  expect parse("Red, #ff000080, 1") fails :see_through("#ff000080")
  expect parse("Red, red, {each("-1", "1.5", "few", "99999999999999999999")}") fails :bad_count(_)
}

test "lightness agrees with published CIE L* values" {
  for (color, lightness) in [
    ("black", 0),
    ("blue", 32),
    ("red", 53),
    ("lime", 88),
    ("white", 100),
  ] {
    expect colored(color).lightness() == lightness
  }

  expect colored("navy").shade() == :dark
  expect colored("red").shade() == :medium
  expect colored("yellow").shade() == :light
}

test "a fabric's gray is as light as the fabric" (red: u8, green: u8, blue: u8) {
  fabric = Fabric { ..colored("red"), color: colors.rgb(red, green, blue) }
  gray = fabric.gray()
  expect gray.red() == gray.green() == gray.blue()
  expect (Fabric { ..fabric, color: gray }.lightness() - fabric.lightness()).abs() <= 1
}

test "a count of 1,200 isn't taken for a count of 1 and a print called 200" {
  expect parse("Muslin, linen, 1,200") fails :comma_in_count
}

test "a print may still be a number" {
  expect parse("Muslin, linen, 1, 200").print == "200"
  expect parse("Muslin,linen,200").count == 200
  print = each("12", "1930", "100% linen")
  expect parse("Muslin,linen,1,{print}").print == print
}

test "however a count is written, it's read as that number or refused" (count: u32) {
  digits = Int(count).with_commas().replace(",", each(",", ".", " ", "'"))
  after = each("", " patches", ", dot")
  fabric = parse("Muslin, linen, {digits}{after}") catch _ {
    expect count >= 1000 or after == " patches"
    return
  }

  expect fabric.count == Int(count)
  expect fabric.print == if after == ", dot" { "dot" } else { "muslin" }
}

test "a count may give the size of its scraps" {
  size = each("of 5 x 10 1/2", "of 10.5x5", "OF 10 1/2 X 5", "of 5×10.5")
  fabric = parse("Cream bud, #f6e8cf, 16 {size}, rosebud")
  expect fabric.count == 16 and fabric.scrap == Rectangle(40, 84) and fabric.print == "rosebud"
}

test "says what's wrong with a scrap's size" {
  size = each("", "5", "5 x", "x 5", "5 x 5 x 5", "0 x 5", "5 x 21/2", "5.1 x 5", "5 x 5 rosebud")
  expect parse("Red, red, 4 of {size}") fails :bad_scrap(_)
  expect parse("Red, red, {each("few of 5 x 5", "of 5 x 5", "4 5 x 5")}") fails :bad_count(_)
  expect parse("Red, red, 1,200 of 5 x 5") fails :comma_in_count
}

test "a piece fits a scrap that's at least as large, upright or turned a quarter" (sides: [u8; 4]) {
  [wide, high, across, down] = sides.map(side => Int(side) % 6 + 1) else panic("there are four")
  expect parse("Red, red, 1 of {wide} x {high}").fits(Rectangle(8 * across, 8 * down))
    == ((across <= wide and down <= high) or (down <= wide and across <= high))
  expect parse("Red, red, 1").fits(Rectangle(8 * across, 8 * down))
}

// The sides are in eighths, less one.
test "wherever a size is written, it's read as the scraps' size or refused" (
  one: u8,
  other: u8,
  is_decimal: Bool,
  sign: u8,
  has_print: Bool,
) {
  scrap = Rectangle(Int(one) + 1, Int(other) + 1)
  sides = [one, other].map(side => Int(side) + 1)
  written = sides.map(side => if is_decimal { "{F64(side) / 8.0}" } else { inches.text(side) })
  size = written.join([" x ", "X", " × "][Int(sign) % 3])
  after = if has_print { ", rosebud" } else { "" }
  before =
    each("16 of ", "16 ", "16, ", "16,", "16, 8 OF ", "16 of 99 x 99, ", "2 of 99 x 99, 8 of ")
  fabric = parse("Cream, ivory, {before}{size}{after}") catch _ {
    expect before != "16 of "
    return
  }

  expect fabric.scrap == scrap
}

test "a print that's more than a size, or less, is still a print" {
  print = each("2 x 2 check", "check 2 x 2", "8 of hearts", "8 of 2 x 2 checks", "2 x", "10 1/2")
  expect parse("Cream, ivory, 16, {print}").given_print == print
  expect parse("2 x 2, ivory, 16").name == "2 x 2"
}

test "a print that's only nearly a size stays a print, and its fabric has no size" {
  print = each("3 x 3 in", "of 3 x 3", "3.1 x 3")
  fabric = parse("Cream, ivory, 16, {print}")
  expect fabric.given_print == print and fabric.scrap is none
}
