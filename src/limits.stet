// The limits of an individuals chart and its moving range chart, as the textbooks give them.
import ./amounts { Amount, Value }

// A point's moving range is how far it is from the point before it.
pub data Limits {
  center: Value,
  // How far each limit is from the center, which is three estimated standard deviations.
  spread: Spread,
  // The upper limit of the moving range.
  max_range: RangeLimit,
}

// The highest values are those of a baseline that swings between the ends of Value's range.
pub type Spread = Amount where 0 < it <= 5_320_000_000
pub type RangeLimit = Amount where 0 < it <= 6_534_000_000

pub table Unsuitable | message: Str {
  too_few            | "needs at least two measurements"
  no_variation       | "doesn't vary, so it gives no limits"
}

pub fn Limits.upper(self) -> Amount { @center + @spread }
pub fn Limits.lower(self) -> Amount { @center - @spread }

pub fn distance(a: Value, b: Value) -> Amount {
  if a < b { b - a } else { a - b }
}

// The center is the mean. The variation is estimated from the mean moving range, which a drift
// inside the baseline inflates much less than it would a standard deviation.
pub fn from_baseline(values: [Value]) -> Limits {
  // Any baseline that varies is accepted.
  claim fails == every value in values { value == values[0] }
  claim if succeeds { result.are_those_of(values) }

  if values.size < 2 { fail Unsuitable.too_few }

  var total: i128 = 0, total_range: i128 = 0
  for at, value in values {
    invariant (total_range == 0) == every earlier in values[..at] { earlier == values[0] }
    invariant total_range == total_steps(values[..at])

    total += value.units
    if at > 0 { total_range += distance(values[at - 1], value).units }
  }

  if total_range == 0 { fail Unsuitable.no_variation }
  center = total.div_round(values.size, :half_even) else panic("there are values")
  Limits {
    center: Amount.units(Int(center)),
    spread: times_mean_range(2660, total_range, values.size - 1),
    max_range: times_mean_range(3267, total_range, values.size - 1),
  }
}

// This rounds up, so that the smallest variation still gives limits that are apart.
fn times_mean_range(thousandths: Int, total_range: i128, range_count: Int) -> Amount {
  units = total_range.mul_div(thousandths, i128(range_count) * 1000, :up)
    else panic("a mean range is under two billion")
  Amount.units(Int(units))
}

// The center is the mean, to the last place. The limits are 2.66 mean moving ranges from it, and a
// step's limit is 3.267 of them.
pub spec fn Limits.are_those_of(self, values: [Value]) -> Bool {
  2 * (@center.units * values.size - values.sum(value => value.units)).abs() <= values.size
    and is_mean_range_times(@spread, 2660, values)
    and is_mean_range_times(@max_range, 3267, values)
}

// Whether the amount is that many thousandths of the mean moving range, rounded up in the last
// place.
spec fn is_mean_range_times(amount: Amount, thousandths: Int, values: [Value]) -> Bool {
  divisor = 1000 * (values.size - 1)
  (amount.units - 1) * divisor < thousandths * total_steps(values) <= amount.units * divisor
}

// The sizes of the steps from each value to the next, added up.
spec fn total_steps(values: [Value]) -> Int {
  if values.size < 2 { return 0 }
  last = values.size - 1
  total_steps(values[..last]) + (values[last].units - values[last - 1].units).abs()
}
