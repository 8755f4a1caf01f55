// Reads decimal numbers eight bytes at a time. A word holds its first byte in its lowest bits.

import ./format { Count }

// How many of a word's bytes are meant.
pub type Width = Int where 0 <= it <= 8

pub const ones: u64 = 0x0101_0101_0101_0101

pub data Number { value: Count, size: Width }

// Reads the digits that `bytes` begins with, up to eight. If there are none, the size is 0.
pub inline fn leading_number(bytes: [u8]) -> Number {
  word = if bytes.size >= 8 { bytes.load_le64(0) } else { bytes.load_le64_padded() }
  size = non_digits(word).trailing_zeros() >> 3
  Number { value: if size == 0 { 0 } else { value_of(word, size) }, size }
}

// Sets the top bit of each byte that isn't a digit.
pub inline fn non_digits(word: u64) -> u64 {
  values = word ^ (ones * '0')
  (((values & (ones * 0x7f)) +% (ones * 0x76)) | values) & (ones * 0x80)
}

// Returns the number in a word's first `size` bytes, which have to be digits.
pub inline fn value_of(word: u64, size: Width) -> Count {
  require size >= 1

  // The shift drops the other bytes and brings in leading zeros. Each product then joins neighbors.
  singles = (word <<% (64 - 8 * size)) & (ones * 0x0f)
  pairs = ((singles *% (10 << 8 | 1)) >> 8) & 0x00ff_00ff_00ff_00ff
  fours = ((pairs *% (100 << 16 | 1)) >> 16) & 0x0000_ffff_0000_ffff
  Int((fours *% (10_000 << 32 | 1)) >> 32)
}
