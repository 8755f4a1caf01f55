// Facts about counting a mask's bits.

part of bit_positions

pub proof fn counts_a_bit(mask: u64, k: Int) {
  require 0 <= k < 64
  claim bits_before(mask, 0) == 0
  claim bits_before(mask, k) + Int(has_bit(mask, k))
    == if k == 63 { mask.count_ones() } else { bits_before(mask, k + 1) }

  unfold bits_before(mask, 0)
  prove (mask & ((u64(1) << k) - 1)).count_ones() + Int(has_bit(mask, k))
    == if k == 63 { mask.count_ones() } else { (mask & ((u64(1) << (k + 1)) - 1)).count_ones() }
}

// The set bits are numbered in order, from 0 up to their count.
pub proof fn numbers_its_bits(mask: u64, low: Int, high: Int) {
  require 0 <= low <= high < 64
  decreases high - low
  claim if low < high {
    bits_before(mask, low) + Int(has_bit(mask, low)) <= bits_before(mask, high)
  }

  if low < high {
    counts_a_bit(mask, high - 1)
    numbers_its_bits(mask, low, high - 1)
  }
}

proof fn drops_the_lowest(mask: u64) {
  claim drops(mask, 1, mask & (mask -% 1))
  claim every k in 0..64 {
    if has_bit(mask, k) and bits_before(mask, k) == 0 { ((mask -% 1) & ~mask).count_ones() == k }
  }

  spec rest = mask & (mask -% 1)
  spec lowest = mask.trailing_zeros()
  prove ((mask -% 1) & ~mask).count_ones() == lowest by bits
  prove every k in 0..64 { has_bit(rest, k) == (has_bit(mask, k) and k != lowest) } by bits
  prove every k in 0..64 {
    (k >= lowest or not has_bit(mask, k)) and (k != lowest or has_bit(mask, k))
  } by bits

  counts_without(mask, rest, lowest, 63)
  counts_a_bit(mask, 63)
  counts_a_bit(rest, 63)
}

proof fn counts_without(mask: u64, rest: u64, lowest: Int, last: Int) {
  require 0 <= last < 64, 0 <= lowest
  require every k in 0..64 { has_bit(rest, k) == (has_bit(mask, k) and k != lowest) }
  require every k in 0..64 {
    (k >= lowest or not has_bit(mask, k)) and (k != lowest or has_bit(mask, k))
  }

  claim every k in 0..last + 1 {
    bits_before(mask, k) == bits_before(rest, k) + Int(k > lowest)
      and (k > lowest or bits_before(mask, k) == 0)
  }

  counts_a_bit(mask, max(last - 1, 0))
  counts_a_bit(rest, max(last - 1, 0))
  if last > 0 { counts_without(mask, rest, lowest, last - 1) }
}

proof fn sets_a_byte(word: u64, k: Int, value: u64) {
  require 0 <= k < 8, value <= 64, word >> (8 * k) == 0

  spec after = word | (value <<% (8 * k))

  claim every j in 0..8 {
    byte_of(after, j) == if j == k { Int(value) } else { byte_of(word, j) }
  } by bits

  claim k == 7 or after >> (8 * (k + 1)) == 0 by bits
}

// These two are the variables of `eight_positions`, after some of its steps.
pub spec fn later_bits(mask: u64, steps: Int) -> u64 {
  if steps <= 0 { return mask }
  rest = later_bits(mask, steps - 1)
  rest & (rest -% 1)
}

pub spec fn first_positions(mask: u64, steps: Int) -> u64 {
  require steps <= 8

  if steps <= 0 { return 0 }
  rest = later_bits(mask, steps - 1)
  first_positions(mask, steps - 1) | u64(((rest -% 1) & ~rest).count_ones()) <<% (8 * (steps - 1))
}

proof fn finds_its_bits(mask: u64, steps: Int) {
  require 0 <= steps <= 8
  claim drops(mask, steps, later_bits(mask, steps))
  claim steps == 8 or first_positions(mask, steps) >> (8 * steps) == 0
  claim every k in 0..64 {
    if has_bit(mask, k) and bits_before(mask, k) < steps {
      byte_of(first_positions(mask, steps), bits_before(mask, k)) == k
    }
  }

  if steps > 0 {
    rest = later_bits(mask, steps - 1)
    finds_its_bits(mask, steps - 1)
    drops_the_lowest(rest)
    sets_a_byte(
      first_positions(mask, steps - 1),
      steps - 1,
      u64(((rest -% 1) & ~rest).count_ones()),
    )
  }
}

pub proof fn row_lists_its_bits(row: [u8], mask: u64) {
  require row.size == row_size, every k in 0..row_size { row[k] == bit_position(mask, k) }
  claim lists(row, mask) and drops(mask, row_size, later_bits(later_bits(mask, 8), 8))

  finds_its_bits(mask, 8)
  finds_its_bits(later_bits(mask, 8), 8)
}
