// Reads a decimal number as a whole number of units, or refuses. It never rounds.

import ./digits

// A price has this many decimal places. With 4, its unit is 0.0001.
pub type Places = Int where 0 <= it <= 18

pub type PriceError = not_a_number | too_precise | too_large

pub PriceError is Shown {
  fn text(self) -> Text {
    match self {
      :not_a_number => "the price isn't a decimal number"
      :too_precise => "the price has more decimal places than were asked for"
      :too_large => "the price has too many units for a 64-bit integer"
    }
  }
}

const powers_of_ten = List.filled_by(19, n => 10.pow(n))

// A price is an optional minus sign, and then at least one digit, with at most one point anywhere.
pub fn scaled(text: [u8], places: Places) -> Int fails PriceError {
  is_negative = text.first() == '-'
  unsigned = text[Int(is_negative)..]
  units = short_units(unsigned, places) else any_units(unsigned, places)
  if is_negative { -units } else { units }
}

// Handles the usual price, which has at most eight digits on each side of its point and can't
// overflow. It leaves all others, and all refusals, to `any_units`.
inline fn short_units(text: [u8], places: Places) -> Int? {
  whole = digits.leading_number(text)
  if whole.size == 0 or whole.size + places > 18 { return none }
  units = whole.value * powers_of_ten[places]
  if whole.size == text.size { return units }

  fraction = digits.leading_number(text[whole.size + 1..])
  if text[whole.size] != '.' or whole.size + 1 + fraction.size != text.size { return none }
  if fraction.size > places { return none }
  units + fraction.value * powers_of_ten[places - fraction.size]
}

fn any_units(text: [u8], places: Places) -> Int fails PriceError {
  (whole, after_point) = text.cut('.')
  fraction = after_point else []
  are_digits = whole.all(byte => byte.is_digit()) and fraction.all(byte => byte.is_digit())
  if not are_digits or whole.size + fraction.size == 0 { fail :not_a_number }

  kept = fraction.first_items(places)
  if fraction[kept.size..].any(byte => byte != '0') { fail :too_precise }
  high = times_ten_to(whole, places) else fail :too_large
  low = times_ten_to(kept, places - kept.size) else fail :too_large
  high.checked_add(low) else fail :too_large
}

fn times_ten_to(number: [u8], exponent: Places) -> Int? {
  if number.is_empty() { return 0 }
  (try number.parse_digits(10)).checked_mul(powers_of_ten[exponent])
}
