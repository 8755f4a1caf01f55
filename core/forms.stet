// Tests a value against its tag's form.

import masks
import ./digits
import ./format { Tag }
import ./prices { Places }
import ./reasons { Reason }
import ./rules { Form }
import ./proofs/plain/breaches { form_breach }

// The Box keeps it small, and its cases quick to tell apart.
internal type Test = anything | price(Places) | whole_number | choice(Box<Values>)

internal spec fn Test.is_of(self, form: Form?) -> Bool {
  match form {
    none => self is :anything
    some(:price(_, places)) => self is :price(its_places) and its_places == places
    some(:whole_number(_)) => self is :whole_number
    some(:choice(_, listed)) => self is :choice(values) and values.listed == listed
  }
}

internal spec fn Test.passes(self, value: [u8]) -> Bool {
  match self {
    :anything => true
    :price(places) => prices.refusal(value, places) is none
    :whole_number => breaches.is_whole_number(value)
    :choice(values) => values.listed.has(value)
  }
}

internal fn Test.new(form: Form) -> Test {
  claim result.is_of(form)

  match form {
    :price(_, places) => :price(places)
    :whole_number(_) => :whole_number
    :choice(_, values) => :choice(Box.of(Values(values)))
  }
}

internal inline fn Test.check(self, tag: Tag, at: Size, value: [u8]) fails Reason {
  claim if succeeds { @passes(value) }
  claim if fails reason {
    self is not :anything and every form: Form {
      if @is_of(form) and form.tag() == tag { form_breach(form, at, value) == reason }
    }
  }

  match self {
    :anything => {}
    :price(places) => _ = prices.scaled(value, places) catch why { fail :bad_price(tag, at, why) }
    :whole_number => if value.parse_digits(10) is none { fail :bad_number(tag, at) }
    :choice(values) => if values.find(value) is none { fail :unlisted_value(tag, at) }
  }
}

// Passes a usual value, which is `bytes[start..end]`, without reading its number. It leaves all
// others, good or bad, to `check`.
internal inline fn Test.surely_passes(self, bytes: [u8], start: Size, end: Size) -> Bool {
  proved require start <= end <= bytes.size
  claim if result { @passes(bytes[start..end]) }

  size = end - start
  match self {
    :anything => true
    :price(places) =>
      1 <= size <= lanes <= end and is_usual_price(bytes[end - lanes..end], size, places)
    :whole_number => 1 <= size <= lanes <= end and is_usual_number(bytes[end - lanes..end], size)
    :choice(values) => size == 1 and values.by_byte[bytes[start]] is not none
  }
}

// Here and below, a value is the last `size` bytes of a row that has this many.
const lanes = 16

inline fn is_usual_number(row: [u8], size: Int) -> Bool {
  require row.size == lanes, 1 <= size <= lanes
  claim if result { breaches.is_whole_number(row[lanes - size..]) }

  others = non_digits(row, size)
  proof if others == 0 { digits.fits_its_digits(row[lanes - size..]) }
  others == 0
}

// It's too short to be too large, and only has digits, and perhaps a point before the last few.
inline fn is_usual_price(row: [u8], size: Int, places: Places) -> Bool {
  require row.size == lanes, 1 <= size <= lanes
  claim if result { prices.refusal(row[lanes - size..], places) is none }

  if size + places > 18 { return false }
  others = non_digits(row, size)
  points = u32(masks.bitmask_x16(k => row[k] == '.')) & (last_lanes(min(places, lanes)) >> 1)
  if not is_at_most_one_of(others, points) { return false }
  proof prices.accepts_a_short_decimal(row[lanes - size..], places)
  true
}

inline fn is_at_most_one_of(bits: u32, allowed: u32) -> Bool {
  claim every k in 0..lanes {
    if result and has_bit(bits, k) { has_bit(allowed, k) and k == bits.trailing_zeros() }
  } by bits

  bits & ((bits -% 1) | ~allowed) == 0
}

inline fn non_digits(row: [u8], size: Int) -> u32 {
  require row.size == lanes, 0 <= size <= lanes
  claim every k in lanes - size..lanes { has_bit(result, k) == not row[k].is_digit() }

  ~u32(masks.bitmask_x16(k => row[k].is_digit())) & last_lanes(size)
}

inline fn last_lanes(count: Int) -> u32 {
  require 0 <= count <= lanes
  claim every k in 0..32 { has_bit(result, k) == (lanes - count <= k < lanes) } by bits

  (u32(0xffff_0000) >> count) & 0xffff
}

// The values of a choice or of the type tag. Most are one byte, and those are found without
// hashing.
internal type Values {
  internal readonly listed: ProofOnly<List<List<u8>>>,
  by_byte: [Size?; 256],
  positions: Map<List<u8>, Size>,
}
  claim every byte: u8 { is_position(@by_byte[byte], @listed, [byte]) }
  claim every value: List<u8> { is_position(@positions.get(value), @listed, value) }

spec fn is_position(position: Size?, listed: [List<u8>], value: [u8]) -> Bool {
  if position is some(i) { listed.get(i) == value } else { not listed.has(value) }
}

internal fn Values.new(listed: [List<u8>]) -> Values {
  claim result.listed == listed

  var by_byte: [Size?; 256] = [none; 256], positions = Map<List<u8>, Size>()
  for i, value in listed {
    positions[value] = i
    if value is [byte] { by_byte[byte] = i }
  }

  Values { listed: proof_only(listed), by_byte, positions }
}

// Returns where a value was listed.
internal inline fn Values.find(self, value: [u8]) -> Size? {
  claim is_position(result, @listed, value)

  if value is [byte] { @by_byte[byte] } else { @positions.get(value) }
}
