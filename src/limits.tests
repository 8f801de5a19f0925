// The flow rates from section 6.3.2.2 of NIST's Engineering Statistics Handbook. It gives 55.8041
// and 45.8159, by dividing by 1.128 where the usual table multiplies by 2.66.
test "a textbook's example" {
  limits = from_baseline([49.6, 47.6, 49.9, 51.3, 47.8, 51.2, 52.6, 52.4, 53.6, 52.1])
  expect limits.center == 50.81
  expect amounts.format(limits.upper(), 2) == "55.80"
  expect amounts.format(limits.lower(), 2) == "45.82"
  expect amounts.format(limits.max_range, 3) == "6.135"
}

test "a baseline needs two measurements that differ" {
  expect from_baseline([]) fails Unsuitable.too_few
  expect from_baseline([5]) fails Unsuitable.too_few
  expect from_baseline([5, 5, 5]) fails Unsuitable.no_variation
}

test "the widest and the narrowest baselines have limits" {
  expect from_baseline([-999_999_999.999999999, 999_999_999.999999999]).upper() > 5_319_999_999
  expect from_baseline([0, 0, 0, 0, 0, 0, 0.000000001]).spread == 0.000000001
}

test "the limits match the formulas in floating point" (values: List<Value>) {
  if values.all(value => value == values[0]) { return }
  limits = from_baseline(values)
  numbers = values.map(value => F64(value))
  var total = 0.0, total_range = 0.0
  for number in numbers { total += number }
  for at in 1..numbers.size { total_range += (numbers[at] - numbers[at - 1]).abs() }

  mean_range = total_range / F64(numbers.size - 1)
  expect (F64(limits.center) - total / F64(numbers.size)).abs() < 0.0001
  expect (F64(limits.spread) - 2.66 * mean_range).abs() < 0.0001
  expect (F64(limits.max_range) - 3.267 * mean_range).abs() < 0.0001
}
