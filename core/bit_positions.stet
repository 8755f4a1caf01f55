// Turns masks into the positions of their set bits, without a branch.

part proofs/bit_positions

must only panic explicitly

import ./digits { byte_of }

// A stripe is as many masks as the widest vector has lanes for.
pub const stripe = 8

// How many of each mask's bits are listed.
pub const row_size = 16

// How many of a mask's set bits come before bit `k`.
pub spec fn bits_before(mask: u64, k: Int) -> Int {
  opaque

  require 0 <= k < 64
  claim 0 <= result <= k

  (mask & ((u64(1) << k) - 1)).count_ones()
}

// Says that a row has the positions of a mask's first set bits, in order.
pub spec fn lists(row: [u8], mask: u64) -> Bool {
  row.size == row_size and every k in 0..64 {
    if has_bit(mask, k) and bits_before(mask, k) < row_size { row[bits_before(mask, k)] == k }
  }
}

// Says that the first `count` rows are what `eight_positions` makes of their masks.
pub spec fn has_rows(positions: [u8], masks: [u64], count: Int) -> Bool {
  count <= masks.size and count * row_size <= positions.size and every at in 0..count * row_size {
    positions[at] == bit_position(masks[at / row_size], at % row_size)
  }
}

// The position of the set bit that has `k` before it. `row_lists_its_bits` shows that it's right.
pub spec fn bit_position(mask: u64, k: Int) -> Int {
  require 0 <= k < row_size

  byte_of(first_positions(if k < 8 { mask } else { later_bits(mask, 8) }, 8), k % 8)
}

// Says that `rest` is a mask without its first `count` set bits.
pub spec fn drops(mask: u64, count: Int, rest: u64) -> Bool {
  rest.count_ones() == max(mask.count_ones() - count, 0) and every k in 0..64 {
    if has_bit(mask, k) and bits_before(mask, k) >= count {
      has_bit(rest, k) and bits_before(rest, k) == bits_before(mask, k) - count
    }
  }
}

// Lists a row of positions for each mask, with 64 for any bit that it doesn't have.
//
// One version serves every processor, since `has_avx512()` is false in an importer's build.
pub inline fn find_bit_positions(masks: [u64], edit positions: [u8]) {
  require masks.size == stripe, positions.size == stripe * row_size
  claim has_rows(positions, masks, stripe)

  var rest = [u64(0); stripe], words = [u64(0); 2 * stripe]
  for k in 0..stripe { rest[k] = masks[k] }
  low = eight_positions_in_lanes(edit rest)
  high = eight_positions_in_lanes(edit rest)
  halves = [low, high]
  for k in 0..2 * stripe { words[k] = halves[k % 2][k / 2] }
  for k in 0..2 * stripe {
    invariant every at in 0..8 * k { positions[at] == byte_of(words[at / 8], at % 8) }

    positions.store_le64(8 * k, words[k])
  }
}

// Returns the positions of a mask's first eight set bits, one in each byte, and its other bits.
pub inline fn eight_positions(mask: u64) -> (u64, u64) {
  claim result == (first_positions(mask, 8), later_bits(mask, 8))

  var positions: u64 = 0, rest = mask
  for k in 0..8 {
    invariant positions == first_positions(mask, k) and rest == later_bits(mask, k)

    less = rest -% 1
    positions |= u64((less & ~rest).count_ones()) <<% (8 * k)
    rest &= less
  }

  (positions, rest)
}

inline fn eight_positions_in_lanes(edit rest: [u64; stripe]) -> [u64; stripe] {
  claim every k in 0..stripe { (result[k], rest[k]) == eight_positions(old rest[k]) }

  var positions = [u64(0); stripe]
  for step in 0..8 {
    for k in 0..stripe {
      invariant every j in 0..stripe {
        steps = step + Int(j < k)
        positions[j] == first_positions(old rest[j], steps)
          and rest[j] == later_bits(old rest[j], steps)
      }

      less = rest[k] -% 1
      positions[k] |= u64((less & ~rest[k]).count_ones()) <<% (8 * step)
      rest[k] &= less
    }
  }

  positions
}
