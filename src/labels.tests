test "a label has a time only if it has a date too" {
  expect clock_text(each("2027-01-06 08:15:30", "2027-01-06T08:15:30")) == "08:15:30"
  expect clock_text(each("", "08:15:30", "2027-01-06", "2027-01-06 night", "2027-01-06é")) is none
}

test "an impossible time looks dated, and is no time" {
  expect looks_dated("2027-01-06 08:61:00") and time_of("2027-01-06 08:61:00") is none
}

test "one time is the same however it's spelled" {
  rest = each(" 08:15", "T08:15:00", " 08:15:00.000", "T08:15Z", " 08:15+01:30", " 08:15:00. CET")
  expect time_of("2027-01-06{rest}") == "2027-01-06 08:15:00"
  expect time_of("2027-01-06T08:15:30{each(".250Z", ",25", ".25-05:00")}")
    == "2027-01-06 08:15:30.25"
}

test "times compare as written, to the last digit of a fraction" {
  rising = [
    "2026-12-31 23:59:60",
    "2026-12-31 24:00",
    "2027-01-06T08:15+09:00",
    "2027-01-06 08:15:00.00000000000000000001",
    "2027-01-06T08:15:00.09Z",
    "2027-01-06 08:15:00.1",
    "2027-01-06 08:15:00.10001",
    "2027-01-06 08:15:01-09:00",
    "2027-01-06 08:15:10",
    "9999-12-31 00:00",
  ].map(label => time_of(label) else panic("{label} is a time"))
  for at in 1..rising.size { expect rising[at - 1] < rising[at] }
}

test "a label that isn't a whole date and time has none" {
  expect time_of(each("", "17", "retest", "08:15:30", "2027-01-06", "2027-02-30 08:15")) is none
  clock = each("8:15", "08:", "08:1", "08:153", "08:15:3", "08:60", "25:00", "08:15:61", "é:深さ")
  expect time_of("2027-01-06 {clock}") is none
}

test "no end to a label crashes it, and a time reads back as itself" (rest: Text) {
  start = each("", "2027-01-06 08:", "2027-01-06 08:15", "2027-01-06 08:15:30.")
  if time_of("{start}{rest}") is some(time) { expect time_of(time) == time }
}
