// Reads decimal numbers eight bytes at a time. A word holds its first byte in its lowest bits.

import ./format { Count }

// How many of a word's bytes are meant.
pub type Width = Int where 0 <= it <= 8

pub const ones: u64 = 0x0101_0101_0101_0101

pub data Number { value: Count, size: Width }

// Reads the digits that `bytes` begins with, up to eight. If there are none, the size is 0.
pub inline fn leading_number(bytes: [u8]) -> Number {
  claim result.size <= bytes.size and every k in 0..result.size { bytes[k].is_digit() }
  claim result.size == min(8, bytes.size) or not bytes[result.size].is_digit()
  claim result.value == value_of_digits(bytes[..result.size], 10)
  claim result == leading(bytes)

  word = if bytes.size >= 8 { bytes.load_le64(0) } else { bytes.load_le64_padded() }
  prove every k in 0..8 { byte_of(word, k) == (bytes.get(k) else 0) }
  size = count_digits(word)
  proof same_value(word, bytes, size)
  Number { value: if size == 0 { 0 } else { value_of(word, size) }, size }
}

// The same, for proofs.
pub spec fn leading(bytes: [u8]) -> Number {
  opaque

  claim result.size <= bytes.size and every k in 0..result.size { bytes[k].is_digit() }
  claim result.size == min(8, bytes.size) or not bytes[result.size].is_digit()
  claim result.value == value_of_digits(bytes[..result.size], 10)
  claim if result.size <= 6 { result.value <= 999_999 }

  most = min(8, bytes.size)
  size = bytes[..most].find_where(byte => not byte.is_digit()) else most
  proof fits_its_digits(bytes[..size])
  Number { value: value_of_digits(bytes[..size], 10), size }
}

// Once a number has ended, the bytes after it make no difference.
pub proof fn ignores_later_bytes(first: [u8], all: [u8]) {
  require appears_at(all, first, 0)
  claim if leading(first).size < first.size { leading(all) == leading(first) }
}

// Returns the count that's in `bytes[start..end]`, or none if anything else is there. It loads the
// word that ends there, which a message's header leaves room for.
pub inline fn count_in(bytes: [u8], start: Int, end: Int) -> Count? {
  proved require 0 <= start <= end <= bytes.size, end >= 8
  claim result == count_of(bytes[start..end])

  size = end - start
  if size < 1 or size > 8 { return none }
  values = (bytes.load_le64(end - 8) ^ (ones * '0')) & (u64.max_value() <<% ((size * -8) & 63))
  if non_digits(values) != 0 { return none }
  proof joins_to_its_value(values, bytes[start..end])
  joined(values)
}

// A count is 1 to 8 digits.
pub spec fn count_of(text: [u8]) -> Count? {
  if not (1 <= text.size <= 8 and every byte in text { byte.is_digit() }) { return none }
  proof fits_its_digits(text)
  value_of_digits(text, 10)
}

pub proof fn fits_its_digits(text: [u8]) {
  require every byte in text { byte.is_digit() }
  claim value_of_digits(text, 10) < 10.power(text.size)
  claim if text.size <= 6 { value_of_digits(text, 10) <= 999_999 }
  claim if text.size <= 8 { value_of_digits(text, 10) <= 99_999_999 }

  if text.size > 0 { fits_its_digits(text[..text.size - 1]) }
}

// Returns how many digits a word begins with.
pub inline fn count_digits(word: u64) -> Width {
  claim every k in 0..8 { k >= result or '0' <= byte_of(word, k) <= '9' } by bits
  claim every k in 0..8 { k != result or not ('0' <= byte_of(word, k) <= '9') } by bits

  // This sets the top bit of each byte that isn't a digit.
  values = word ^ (ones * '0')
  others = (((values & (ones * 0x7f)) +% (ones * 0x76)) | values) & (ones * 0x80)
  others.trailing_zeros() >> 3
}

// Returns the number in a word's first `size` bytes, which have to be digits.
pub inline fn value_of(word: u64, size: Width) -> Count {
  require size >= 1
  proved require every k in 0..8 { k >= size or '0' <= byte_of(word, k) <= '9' }
  claim result == value_in(word, size) by { unfold value_in(word, size) 9 }

  joined(digit_values(word, size))
}

// Moves the digits to the end of the word, behind leading zeros, and takes their values.
inline fn digit_values(word: u64, size: Width) -> u64 {
  require size >= 1
  proved require every k in 0..8 { k >= size or '0' <= byte_of(word, k) <= '9' }
  claim every k in 0..8 { byte_of(result, k) <= 9 } by bits
  claim every k in 0..8 {
    byte_of(result, k) == if k + size < 8 { 0 } else { byte_of(word, k + size - 8) - 48 }
  }

  (word <<% (64 - 8 * size)) & (ones * 0x0f)
}

// Returns a text's bytes at the end of a word, behind zeros, with each digit turned into its value.
// Any other byte becomes more than 9. The loads overlap, so that none is outside the text.
pub inline fn aligned_values(text: [u8]) -> u64 {
  require 1 <= text.size <= 8
  claim is_aligned(result, text) by { cases text.size }

  // A short text and a long one are both loaded, and the one that doesn't apply is all zeros. A
  // branch on the size would often be mispredicted.
  size = text.size
  three = u64(text[0]) | u64(text[size >> 1]) << 8 | u64(text[size - 1]) << 16
  short = (three ^ 0x30_3030) & u64.wrap((size - 4) >> 63)
  long: [u8] = if size >= 4 { text } else { "0000" }
  (short | four_values(long, 0)) <<% ((size * -8) & 63) | four_values(long, long.size - 4) << 32
}

// The same, for a text that's known to be long.
pub inline fn aligned_halves(text: [u8]) -> u64 {
  require 4 <= text.size <= 8
  claim is_aligned(result, text)

  four_values(text, 0) <<% ((text.size * -8) & 63) | four_values(text, text.size - 4) << 32
}

inline fn four_values(text: [u8], at: Size) -> u64 {
  require at + 4 <= text.size

  text.load_le32(at) ^ 0x3030_3030
}

// Sets the top bit of each byte that's more than 9. It may also set that of the byte after one.
pub inline fn non_digits(values: u64) -> u64 {
  claim every k in 0..8 { result != 0 or byte_of(values, k) <= 9 } by bits
  claim result == 0 or any k in 0..8 { byte_of(values, k) > 9 } by bits

  ((values +% (ones * 0x76)) | values) & (ones * 0x80)
}

// What `aligned_values` makes of a point.
const point_value = 0x1e

// If the only byte that isn't a digit's value is a point, moves those before it up into its place,
// behind `first`. Returns that word, and how many digits follow the point.
pub inline fn without_point(values: u64, first: u64) -> (u64, Width)? {
  require first <= 9, non_digits(values) != 0
  claim if result is some((singles, decimals)) {
    is_closed_up(values, first, singles, decimals)
  } by bits

  others = non_digits(values)
  bits_after = others.leading_zeros()
  if others & (others - 1) != 0 or (values <<% bits_after) >> 56 != point_value { return none }
  through_point = others ^ (others - 1)
  (((values <<% 8 | first) & through_point) | (values & ~through_point), bits_after >> 3)
}

// Returns the number whose eight digits are the bytes of `singles`. Each product joins neighbors.
pub inline fn joined(singles: u64) -> Int {
  proved require every k in 0..8 { byte_of(singles, k) <= 9 }
  claim result == four_at(singles, 0) * 10_000 + four_at(singles, 4)

  pairs = ((singles *% (10 << 8 | 1)) >> 8) & 0x00ff_00ff_00ff_00ff
  prove every k in 0..4 { byte_of(pairs, 2 * k) == pair_at(singles, 2 * k) } by bits
  fours = ((pairs *% (100 << 16 | 1)) >> 16) & 0x0000_ffff_0000_ffff
  prove (fours & 0xffff) == byte_of(pairs, 0) * 100 + byte_of(pairs, 2) by bits
  prove (fours >> 32) == byte_of(pairs, 4) * 100 + byte_of(pairs, 6) by bits
  all = (fours *% (10_000 << 32 | 1)) >> 32
  prove all == (fours & 0xffff) * 10_000 + (fours >> 32) by bits
  Int(all)
}

pub spec fn byte_of(word: u64, k: Int) -> Int {
  require 0 <= k < 8

  Int(u8.wrap(word >> (8 * k)))
}

spec fn pair_at(singles: u64, k: Int) -> Int {
  require 0 <= k <= 6

  byte_of(singles, k) * 10 + byte_of(singles, k + 1)
}

spec fn four_at(singles: u64, k: Int) -> Int {
  require 0 <= k <= 4

  pair_at(singles, k) * 100 + pair_at(singles, k + 2)
}

spec fn value_in(word: u64, size: Int) -> Int {
  require 0 <= size <= 8

  if size == 0 {
    0
  } else {
    value_in(word, size - 1) * 10 + (byte_of(word, size - 1) - 48)
  }
}

proof fn same_value(word: u64, bytes: [u8], size: Int) {
  require 0 <= size <= min(8, bytes.size)
  require every k in 0..size { byte_of(word, k) == bytes[k] and '0' <= bytes[k] <= '9' }
  claim value_in(word, size) == value_of_digits(bytes[..size], 10)

  if size > 0 { same_value(word, bytes, size - 1) }
}

pub spec fn is_aligned(values: u64, text: [u8]) -> Bool {
  text.size <= 8 and every k in 0..8 {
    byte_of(values, k) == if k + text.size < 8 { 0 } else { text[k + text.size - 8] ^ '0' }
  }
}

pub spec fn is_closed_up(values: u64, first: u64, singles: u64, decimals: Int) -> Bool {
  0 <= decimals < 8 and every k in 0..8 {
    before = if k == 0 { Int(first) } else { byte_of(values, k - 1) }
    byte_of(singles, k) <= 9
      and (k + decimals != 7 or byte_of(values, k) == point_value)
      and byte_of(singles, k) == if k + decimals > 7 { byte_of(values, k) } else { before }
  }
}

// Closing up the values of a text's last eight bytes gives those of the text without its point.
pub proof fn drops_the_point(text: [u8], values: u64, first: u64, singles: u64, decimals: Int) {
  require 1 <= text.size <= 9, is_aligned(values, text[max(text.size - 8, 0)..])
  require first == if text.size == 9 { text[0] ^ '0' } else { 0 }
  require is_closed_up(values, first, singles, decimals)

  spec point = text.size - 1 - decimals

  claim point >= 0 and text[point] == '.' and is_aligned(singles, text[..point] + text[point + 1..])
}

// A text whose aligned values are all under ten is the number that `joined` makes of them.
pub proof fn joins_to_its_value(singles: u64, text: [u8]) {
  require is_aligned(singles, text), every k in 0..8 { byte_of(singles, k) <= 9 }
  claim every byte in text { byte.is_digit() }
  claim value_of_digits(text, 10) == four_at(singles, 0) * 10_000 + four_at(singles, 4)

  same_singles(singles, text, 8)
}

spec fn singles_in(singles: u64, size: Int) -> Int {
  require 0 <= size <= 8

  if size == 0 {
    0
  } else {
    singles_in(singles, size - 1) * 10 + byte_of(singles, size - 1)
  }
}

proof fn same_singles(singles: u64, text: [u8], size: Int) {
  require 0 <= size <= 8, is_aligned(singles, text), every k in 0..8 { byte_of(singles, k) <= 9 }
  claim every i in 0..size + text.size - 8 { text[i].is_digit() }
  claim singles_in(singles, size) == value_of_digits(text[..max(size + text.size - 8, 0)], 10)

  if size > 0 { same_singles(singles, text, size - 1) }
  if size + text.size > 8 { digit_value(text[size + text.size - 9]) }
}

proof fn digit_value(byte: u8) {
  claim if byte ^ '0' <= 9 { byte.is_digit() and byte ^ '0' == Int(byte) - 48 }
  claim if byte ^ '0' == point_value { byte == '.' }
}
