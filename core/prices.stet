// Reads a decimal number as a whole number of units, or refuses. It never rounds.

import ./digits

// A price has this many decimal places. With 4, its unit is 0.0001.
pub type Places = Int where 0 <= it <= 18

pub type PriceError = not_a_number | too_precise | too_large

pub PriceError is Shown {
  fn text(self) -> Text {
    match self {
      :not_a_number => "the price isn't a decimal number"
      :too_precise => "the price has more decimal places than were asked for"
      :too_large => "the price has more than 2^63 - 1 units"
    }
  }
}

const powers_of_ten = first_powers_of_ten()

fn first_powers_of_ten() -> [Int; 19] {
  var powers = [1; 19]
  for n in 0..19 { powers[n] = 10.pow(n) }
  powers
}

// Says that an unsigned decimal is `units` over ten to the power of `places`. Both sides are
// multiplied out, so that nothing here could round either.
spec fn is_exactly(text: [u8], places: Int, units: Int) -> Bool {
  (whole, after_point) = text.cut('.')
  fraction = after_point else []
  denominator = 10.power(fraction.size)
  numerator = value_of_digits(whole, 10) * denominator + value_of_digits(fraction, 10)
  whole.size + fraction.size > 0
    and (every byte in whole + fraction { byte.is_digit() })
    and (every k in max(places, 0)..fraction.size { fraction[k] == '0' })
    and units * denominator == numerator * 10.power(places)
}

pub spec fn is_signed_exactly(text: [u8], places: Int, units: Int) -> Bool {
  if text.first() == '-' {
    is_exactly(text[1..], places, -units)
  } else {
    is_exactly(text, places, units)
  }
}

// Says that this is what's wrong with an unsigned decimal.
spec fn has_problem(text: [u8], places: Int, problem: PriceError) -> Bool {
  (whole, after_point) = text.cut('.')
  fraction = after_point else []
  denominator = 10.power(fraction.size)
  numerator = value_of_digits(whole, 10) * denominator + value_of_digits(fraction, 10)
  is_number = whole.size + fraction.size > 0 and every byte in whole + fraction { byte.is_digit() }
  is_too_precise = any k in max(places, 0)..fraction.size { fraction[k] != '0' }
  match problem {
    :not_a_number => not is_number
    :too_precise => is_number and is_too_precise
    :too_large => is_number
      and not is_too_precise
      and numerator * 10.power(places) > Int.max_value() * denominator
  }
}

pub spec fn has_signed_problem(text: [u8], places: Int, problem: PriceError) -> Bool {
  has_problem(if text.first() == '-' { text[1..] } else { text }, places, problem)
}

// A price has at most one problem.
pub spec fn refusal(text: [u8], places: Int) -> PriceError? {
  opaque

  if has_signed_problem(text, places, :not_a_number) { return :not_a_number }
  if has_signed_problem(text, places, :too_precise) { return :too_precise }
  if has_signed_problem(text, places, :too_large) { :too_large } else { none }
}

// A price is an optional minus sign, and then at least one digit, with at most one point anywhere.
pub inline fn scaled(text: [u8], places: Places) -> Int fails PriceError {
  claim if succeeds { is_signed_exactly(text, places, result) }
  claim if fails problem { has_signed_problem(text, places, problem) }
  claim if fails problem { refusal(text, places) == problem } else { refusal(text, places) is none }

  quick = if places == 0 { word_integer(text) } else { word_units(text, places) }
  units = quick else signed_units(text, places)
  proof accepts_an_exact_value(text, places, units)
  units
}

// These two handle an unsigned number of up to eight digits. They're small enough to be inlined in
// the caller's loop, and leave all other numbers, and all refusals, to `signed_units`.

inline fn word_integer(text: [u8]) -> Int? {
  claim if result is some(units) { is_exactly(text, 0, units) }

  if text.size < 1 or text.size > 8 { return none }
  values = digits.aligned_values(text)
  if digits.non_digits(values) != 0 { return none }
  proof digits.joins_to_its_value(values, text)
  digits.joined(values)
}

inline fn word_units(text: [u8], places: Places) -> Int? {
  claim if result is some(units) { is_exactly(text, places, units) }

  size = text.size
  if places > 10 { return none }

  // With a point, eight digits take nine bytes. The first is then kept aside.
  var values: u64 = 0, ninth: u64 = 0
  if size >= 4 and size <= 9 {
    extra = (size - 1) / 8
    values = digits.aligned_halves(text[extra..])
    ninth = u64(text[0] ^ '0') & u64.wrap(-extra)
  } else if 1 <= size <= 3 and text != ".".bytes {
    values = digits.aligned_values(text)
  } else {
    return none
  }

  if digits.non_digits(values) == 0 {
    if size > 8 { return none }
    proof digits.joins_to_its_value(values, text)
    return digits.joined(values) * powers_of_ten[places]
  }

  if ninth > 9 { return none }
  (singles, decimals) = try digits.without_point(values, ninth)
  if decimals > places { return none }

  spec point = size - 1 - decimals
  proof digits.drops_the_point(text, values, ninth, singles, decimals)
  proof digits.joins_to_its_value(singles, text[..point] + text[point + 1..])
  proof moves_the_point(text, point, places)
  digits.joined(singles) * powers_of_ten[places - decimals]
}

// It's `simd` only so that it isn't inlined, which would crowd the caller's loop.
simd fn signed_units(text: [u8], places: Places) -> Int fails PriceError {
  claim if succeeds { is_signed_exactly(text, places, result) }
  claim if fails problem { has_signed_problem(text, places, problem) }
  claim if succeeds { result > Int.min_value() }

  is_negative = text.first() == '-'
  unsigned = text[Int(is_negative)..]
  units = short_units(unsigned, places) else any_units(unsigned, places)
  if is_negative { -units } else { units }
}

// Handles a price that has at most eight digits on each side of its point and can't
// overflow. It leaves all others, and all refusals, to `any_units`.
inline fn short_units(text: [u8], places: Places) -> Int? {
  claim if result is some(units) { is_exactly(text, places, units) }

  whole = digits.leading_number(text)
  if whole.size == 0 or whole.size + places > 18 { return none }
  units = whole.value * powers_of_ten[places]
  if whole.size == text.size { return units }

  fraction = digits.leading_number(text[whole.size + 1..])
  if text[whole.size] != '.' or whole.size + 1 + fraction.size != text.size { return none }
  if fraction.size > places { return none }
  proof adds_its_parts(text, whole.size, places)
  prove text[whole.size + 1..][..fraction.size] == text[whole.size + 1..]
  units + fraction.value * powers_of_ten[places - fraction.size]
}

fn any_units(text: [u8], places: Places) -> Int fails PriceError {
  claim if succeeds { is_exactly(text, places, result) }
  claim if fails problem { has_problem(text, places, problem) }

  (whole, after_point) = text.cut('.')
  fraction = after_point else []
  are_digits = whole.all(byte => byte.is_digit()) and fraction.all(byte => byte.is_digit())
  if not are_digits or whole.size + fraction.size == 0 { fail :not_a_number }

  kept = fraction.first_items(places)
  if fraction[kept.size..].any(byte => byte != '0') { fail :too_precise }
  proof zeros_multiply(fraction, kept.size)
  proof scales_exactly(
    value_of_digits(whole, 10),
    value_of_digits(kept, 10),
    kept.size,
    fraction.size,
    places,
  )
  proof stays_over(
    value_of_digits(whole, 10) * 10.power(places)
      + value_of_digits(kept, 10) * 10.power(places - kept.size),
    Int.max_value(),
    fraction.size,
  )
  high = times_ten_to(whole, places) else fail :too_large
  low = times_ten_to(kept, places - kept.size) else fail :too_large
  high.checked_add(low) else fail :too_large
}

fn times_ten_to(number: [u8], exponent: Places) -> Int? {
  proved require every byte in number { byte.is_digit() }
  claim if result is some(n) { n == value_of_digits(number, 10) * 10.power(exponent) }
  claim if result is none {
    value_of_digits(number, 10) * 10.power(exponent) > Int.max_value()
  }

  if number.is_empty() { return 0 }
  (try number.parse_digits(10)).checked_mul(powers_of_ten[exponent])
}

proof fn accepts_an_exact_value(text: [u8], places: Places, units: Int) {
  require is_signed_exactly(text, places, units), Int.min_value() < units <= Int.max_value()
  claim refusal(text, places) is none

  (unsigned, size) = if text.first() == '-' { (text[1..], -units) } else { (text, units) }
  stays_over(Int.max_value(), size, (unsigned.cut('.').1 else []).size)
}

// Only one byte may not be a digit, and that's a point with 1 to `places` digits after it.
pub proof fn accepts_a_short_decimal(text: [u8], places: Places) {
  require 1 <= text.size <= 18 - places
  require every at in 0..text.size {
    text[at].is_digit()
      or text[at] == '.'
        and 1 <= text.size - 1 - at <= places
        and every k in at + 1..text.size { text[k].is_digit() }
  }

  claim refusal(text, places) is none

  point = text.find('.') else text.size
  number = if point < text.size { text[..point] + text[point + 1..] } else { text }
  exponent = places - (number.size - point)
  if point < text.size { moves_the_point(text, point, places) }
  fits_when_scaled(number, exponent)
  accepts_an_exact_value(text, places, value_of_digits(number, 10) * 10.power(exponent))
}

// Each trailing zero multiplies a number by ten.
proof fn zeros_multiply(number: [u8], kept: Int) {
  require 0 <= kept <= number.size, every k in kept..number.size { number[k] == '0' }
  claim value_of_digits(number, 10)
    == value_of_digits(number[..kept], 10) * 10.power(number.size - kept)

  if kept < number.size { zeros_multiply(number[..number.size - 1], kept) }
}

// `part` is the first `kept` of a fraction's `size` digits, and the others are zeros.
proof fn scales_exactly(whole: Int, part: Int, kept: Int, size: Int, places: Int) {
  require 0 <= kept <= size, kept <= places
  claim (whole * 10.power(places) + part * 10.power(places - kept)) * 10.power(size)
    == (whole * 10.power(size) + part * 10.power(size - kept)) * 10.power(places)

  power_of_sum(10, places - kept, size)
  power_of_sum(10, size - kept, places)
}

proof fn fits_when_scaled(number: [u8], exponent: Int) {
  require 0 <= exponent <= 18 - number.size, every byte in number { byte.is_digit() }
  claim value_of_digits(number, 10) * 10.power(exponent) < 10.power(18)

  digits.fits_its_digits(number)
  stays_over(10.power(number.size), value_of_digits(number, 10), exponent)
  power_of_sum(10, number.size, exponent)
}

proof fn stays_over(number: Int, limit: Int, exponent: Int) {
  require exponent >= 0
  claim if number > limit { number * 10.power(exponent) > limit * 10.power(exponent) }
}

// A number's digits without their point are its units, at as many places as it was written with.
proof fn moves_the_point(text: [u8], point: Int, places: Int) {
  require 0 <= point < text.size, text.size > 1, text[point] == '.', text.size - 1 - point <= places
  require every byte in text[..point] + text[point + 1..] { byte.is_digit() }
  claim is_exactly(
    text,
    places,
    value_of_digits(text[..point] + text[point + 1..], 10)
      * 10.power(places - (text.size - 1 - point)),
  )

  (whole, fraction) = (text[..point], text[point + 1..])
  digits_append(whole, fraction)
  power_of_sum(10, places - fraction.size, fraction.size)
}

// The same, for the two sides of the point scaled one at a time.
proof fn adds_its_parts(text: [u8], point: Int, places: Int) {
  require 0 < point < text.size, text[point] == '.', text.size - 1 - point <= places <= 18 - point

  spec (whole, fraction) = (text[..point], text[point + 1..])
  spec high = value_of_digits(whole, 10) * 10.power(places)
  spec low = value_of_digits(fraction, 10) * 10.power(places - fraction.size)

  require every byte in whole + fraction { byte.is_digit() }

  claim is_exactly(text, places, high + low) and max(high, low) < 10.power(18)

  fits_when_scaled(whole, places)
  fits_when_scaled(fraction, places - fraction.size)
  scales_exactly(
    value_of_digits(whole, 10),
    value_of_digits(fraction, 10),
    fraction.size,
    fraction.size,
    places,
  )
}

proof fn digits_append(high: [u8], low: [u8]) {
  claim value_of_digits(high + low, 10)
    == value_of_digits(high, 10) * 10.power(low.size) + value_of_digits(low, 10)

  if low.size > 0 { digits_append(high, low[..low.size - 1]) }
}
