// Measured numbers. They're exact decimals, so that a point that's on the center line or on a limit
// is never taken to be beside it.

pub const max_places = 9

pub type Amount = Decimal(9)

// A measurement. Its range leaves room in an Amount for any limits that are worked out from it.
pub type Value = Amount where -1_000_000_000 < it < 1_000_000_000

pub type Places = Int where 0 <= it <= max_places

pub table BadValue | message: Str {
  not_a_number     | "isn't a number"
  too_large        | "is a billion or more"
}

// Reads a number such as 12.50, -.5 or 1.25E+01, and rounds it to nine places.
pub fn read_value(text: Str) -> Value {
  amount = Amount.read(text) else read_inexact(text)
  Value.of(amount) else fail BadValue.too_large
}

fn read_inexact(text: Str) -> Amount {
  number = text.to_float() else fail BadValue.not_a_number
  if number.is_nan() { fail BadValue.not_a_number }
  Amount.from_float(number, :half_even) else fail BadValue.too_large
}

// The fewest decimal places that show all of an amount.
pub fn places_of(amount: Amount) -> Places {
  var step = 1_000_000_000
  for places in 0..max_places {
    if amount.units % step == 0 { return places }
    step /= 10
  }

  max_places
}

pub fn format(amount: Amount, places: Places) -> Text {
  rounded = amount.round(places, :half_even) else panic("no amount is that near its type's end")
  digits = rounded.text()
  digits[..digits.size - (max_places - places)].trim_suffix(".")
}
