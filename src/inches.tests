test "reads a measure in each way that it's written" {
  (written, eighths) = each(
    ("9", 72),
    ("10.5", 84),
    ("10 1/2", 84),
    ("7/8", 7),
    ("2.875", 23),
    ("0.125", 1),
    ("3.0", 24),
    ("10.5000000000000000000000000", 84),
    ("2/4", 4),
    ("1 6/16", 11),
  )
  expect parse(written) == eighths
}

test "a measure is a whole number of eighths above zero" {
  expect parse(each("0", "0.0", "0/8", "-1", "1/3", "1/16", "10.1", "2.8751", "1.0625")) is none
}

test "a fraction has to be under 1" {
  expect parse(each("21/2", "8/8", "1 2/2", "1 3/2", "1/0", "0/0")) is none
}

test "refuses what isn't a measure" {
  expect parse(each("", "+1", "1.", ".5", "1.5.5", "1.+5", "1.00é", "1e1", "9 in", "½")) is none
  expect parse(each("1 2", "1.5 1/2", "1 1/2 1/4", "1/2/4", "/2", "1/", "1 -1/2", "10-1/2")) is none
  expect parse(each("18446744073709551615", "99999999999999999999999")) is none
}

test "writes fractions in their lowest terms" {
  expect [1, 2, 3, 4, 5, 6, 7, 8, 84].map(eighths => text(eighths))
    == ["1/8", "1/4", "3/8", "1/2", "5/8", "3/4", "7/8", "1", "10 1/2"]
}

test "a length reads back from its fraction and from its decimal" (number: u32) {
  length = Int(number) + 1
  expect parse(text(length)) == length
  expect parse((F64(length) / 8.0).to_fixed(3)) == length
}
