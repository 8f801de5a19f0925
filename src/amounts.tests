test "numbers are read as gauges write them" {
  expect read_value("12.50") == 12.5 and read_value("+007") == 7 and read_value("-.5") == -0.5
  expect read_value("1.25E+01") == 12.5
  expect read_value("12.300000000000002") == 12.3
  expect read_value("999999999.999999999") == 999_999_999.999999999
}

test "anything else is refused" {
  expect read_value(
    each("", "ERR", "NaN", "1.2.3", "12mm", "-", "1e999")
  ) fails BadValue.not_a_number
  expect read_value(each("1000000000", "-1e9", "9.9E37")) fails BadValue.too_large
}

expect format(12.5, 3) == "12.500" and format(-0.0004, 3) == "0.000" and format(119.6, 0) == "120"

test "a value that's shown with all its places reads back" (value: Value) {
  expect read_value(format(value, places_of(value))) == value
}
