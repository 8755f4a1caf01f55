// Turns masks into the positions of their set bits, without a branch.

// A stripe is as many masks as the widest vector has lanes for.
pub const stripe = 8

// How many of each mask's bits are listed.
pub const row_size = 16

// Lists a row of positions for each mask, with 64 for any bit that it doesn't have.
pub inline fn find_places(masks: [u64], edit places: [u8]) {
  require masks.size == stripe, places.size == stripe * row_size
  claim same as find_places_singly

  // Narrower vectors can't count their lanes' bits.
  if not has_avx512() {
    find_places_singly(masks, edit places)
    return
  }

  var rest = [u64(0); stripe], words = [u64(0); 2 * stripe]
  for k in 0..stripe { rest[k] = masks[k] }
  low = eight_places_in_lanes(edit rest)
  high = eight_places_in_lanes(edit rest)
  halves = [low, high]
  for k in 0..2 * stripe { words[k] = halves[k % 2][k / 2] }
  for k in 0..2 * stripe { places.store_le64(8 * k, words[k]) }
}

inline fn find_places_singly(masks: [u64], edit places: [u8]) {
  require masks.size == stripe, places.size == stripe * row_size

  for i in 0..stripe {
    (low, rest) = eight_places(masks[i])
    places.store_le64(i * row_size, low)
    places.store_le64(i * row_size + 8, eight_places(rest).0)
  }
}

// Returns the positions of a mask's first eight set bits, one in each byte, and its other bits.
pub inline fn eight_places(mask: u64) -> (u64, u64) {
  var places: u64 = 0, rest = mask
  for k in 0..8 {
    less = rest -% 1
    places |= u64((less & ~rest).count_ones()) <<% (8 * k)
    rest &= less
  }

  (places, rest)
}

inline fn eight_places_in_lanes(edit rest: [u64; stripe]) -> [u64; stripe] {
  claim every k in 0..stripe { (result[k], rest[k]) == eight_places(old rest[k]) }

  var places = [u64(0); stripe]
  for step in 0..8 {
    for k in 0..stripe {
      less = rest[k] -% 1
      places[k] |= u64((less & ~rest[k]).count_ones()) <<% (8 * step)
      rest[k] &= less
    }
  }

  places
}
