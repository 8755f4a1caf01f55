// Tests a value against its tag's form.

import masks
import ./feed_rules { Form }
import ./format { Tag }
import ./prices { Places }
import ./reasons { Reason }

internal type Test = anything | price(Places) | whole_number | choice(Box<Values>)

internal fn Test.new(form: Form) -> Test {
  match form {
    :price(_, places) => :price(places)
    :whole_number(_) => :whole_number
    :choice(_, values) => :choice(Box.of(Values(values)))
  }
}

internal inline fn Test.check(self, tag: Tag, at: Size, value: [u8]) fails Reason {
  match self {
    :anything => {}
    :price(places) => _ = prices.scaled(value, places) catch why { fail :bad_price(tag, at, why) }
    :whole_number => if value.parse_digits(10) is none { fail :bad_number(tag, at) }
    :choice(values) => if values.find(value) is none { fail :unlisted_value(tag, at) }
  }
}

// Passes a usual value, which is `bytes[start..end]`, without reading its number. It leaves all
// others, good or bad, to `check`.
internal inline fn Test.surely_passes(self, bytes: [u8], start: Size, end: Size) -> Bool {
  size = end - start
  match self {
    :anything => true
    :price(places) => {
      if size < 1 or size > lanes or size + places > 18 or end < lanes { return false }
      row = bytes[end - lanes..end]
      others = non_digits(row, size)
      points = u32(masks.bitmask_x16(k => row[k] == '.')) & (last_lanes(min(places, lanes)) >> 1)
      others & ((others -% 1) | ~points) == 0
    }
    :whole_number => 1 <= size <= lanes <= end and non_digits(bytes[end - lanes..end], size) == 0
    :choice(values) => size == 1 and values.by_byte[bytes[start]] is not none
  }
}

const lanes = 16

inline fn last_lanes(count: Size) -> u32 { (u32(0xffff_0000) >> count) & 0xffff }

inline fn non_digits(row: [u8], size: Size) -> u32 {
  ~u32(masks.bitmask_x16(k => row[k].is_digit())) & last_lanes(size)
}

// The values of a choice or of the type tag. Most are one byte, and those are found without
// hashing.
internal type Values { by_byte: [Size?; 256], positions: Map<List<u8>, Size> }

internal fn Values.new(values: [List<u8>]) -> Values {
  var listed = Values { by_byte: [none; 256], positions: Map() }
  for i, value in values {
    if value is [byte] { listed.by_byte[byte] = i } else { listed.positions[value] = i }
  }

  listed
}

// Returns where a value was listed.
internal inline fn Values.find(self, value: [u8]) -> Size? {
  if value is [byte] { @by_byte[byte] } else { @positions.get(value) }
}
