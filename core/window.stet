// Cuts a few kilobytes of a stream at every separator, and reads the tag of each piece.
//
// It runs ahead of the parser and across messages, in vector passes that have almost no branches.
// So it knows nothing of frames or raw values.

import masks
import ./blocks { block_size }

// A window is kept small, so that the parser finds it in the nearest cache.
pub const usual_size = 8192

// A stripe is as many blocks as a vector has lanes for their masks.
const stripe_blocks = 8
const stripe_size = stripe_blocks * block_size

// A block's tokens are taken this many at a time, and it seldom has more.
const row_size = 16

// A token's head is enough of its bytes for a short tag and an equals sign.
const head_size = 5

// How many tokens can be loaded from any that's in use.
pub const reach = 64

// The tag of a token that doesn't begin with a short tag and an equals sign. It's one that no body
// may have, so that the parser needn't test for it separately.
pub const no_tag: u16 = 9

// Token 0 is the one after the window's first separator.
pub type Window {
  internal readonly start: Size,
  internal readonly end: Size,

  // Each token's tag, and the low 16 bits of where the separator before it is.
  internal readonly tags: List<u16>,
  internal readonly cuts: List<u16>,

  // Each block's separators, and how many come before it.
  separators: List<u64>,
  ranks: List<u32>,

  // Scratch space for the heads. It has all of their first bytes, then their second, and so on.
  heads: List<u8>,
}

internal fn Window.new() -> Window {
  Window { start: 0, end: 0, tags: [], cuts: [], separators: [], ranks: [], heads: [] }
}

internal fn Window.clear(edit self) { (@start, @end) = (0, 0) }

// Returns the token after the separator that's at `at`.
internal inline fn Window.token_after(self, at: Size) -> Size {
  offset: Size = at - @start
  block = offset >> 6
  @ranks[block] + (@separators[block] & ((u64(1) << (offset & 63)) - 1)).count_ones()
}

// Moves the window to `start`. It reaches at least to `min_end`.
internal simd fn Window.move(edit self, bytes: [u8], separator: u8, start: Size, min_end: Size) {
  require start <= min_end <= bytes.size

  stripes = (min_end - start).ceil_div(stripe_size)
  (@start, @end) = (start, start + stripes * stripe_size)
  @separators.grow_to(stripes * stripe_blocks, 0)
  @ranks.grow_to(stripes * stripe_blocks, 0)
  @heads.grow_to(head_size * plane_size, 0)

  var count: Size = 0, waiting: Size = 0
  var padded = [u8(0); stripe_size + head_size]
  for stripe in 0..stripes {
    at = start + stripe * stripe_size
    if count + waiting + plane_size > @cuts.size {
      @cuts.grow_to(count + waiting + plane_size, 0)
      @tags.grow_to(count + waiting + plane_size, 0)
    }

    is_short = at + padded.size > bytes.size
    if is_short {
      padded.fill('0')
      padded[..bytes.size - at].copy_from(bytes[at..])
    }

    text = if is_short { padded[..] } else { bytes[at..at + padded.size] }
    for line in 0..stripe_blocks { bytes.prefetch(at + 4096 + line * block_size) }
    waiting = cut_stripe(
      text,
      separator,
      u16.wrap(at),
      u32(count),
      waiting,
      edit @separators.chunk(stripe, stripe_blocks),
      edit @ranks.chunk(stripe, stripe_blocks),
      edit @cuts[count..count + plane_size],
      edit @heads[..head_size * plane_size],
    )

    if waiting > max_waiting or stripe == stripes - 1 {
      read_tags(@heads[..head_size * plane_size], waiting, edit @tags[count..count + plane_size])
      count += waiting
      waiting = 0
    }
  }
}

const max_waiting = 1024
const plane_size = max_waiting + stripe_size + 2 * reach

inline fn cut_stripe(
  text: [u8],
  separator: u8,
  origin: u16,
  done: u32,
  waiting: Size,
  edit separators: [u64],
  edit ranks: [u32],
  edit cuts: [u16],
  edit heads: [u8],
) -> Size {
  require text.size == stripe_size + head_size, waiting <= max_waiting
  require separators.size == stripe_blocks, ranks.size == stripe_blocks
  require cuts.size == plane_size, heads.size == head_size * plane_size

  for block in 0..stripe_blocks {
    separators[block] = masks.bitmask_x64(k => text[block * block_size + k] == separator)
  }

  var places = [u8(0); stripe_blocks * row_size]
  find_places(separators, edit places)

  var count = waiting
  for block in 0..stripe_blocks {
    invariant 0 <= count <= max_waiting + block * block_size

    at = block * block_size
    total = separators[block].count_ones()
    ranks[block] = done +% u32(count)
    var row = [u8(0); row_size]
    for k in 0..row_size { row[k] = places[block * row_size + k] }
    for k in 0..row_size { cuts[count + k] = (origin +% u16(at)) +% u16(row[k]) }
    for plane in 0..head_size {
      var shifted = [u8(0); block_size], picked = [u8(0); row_size]
      for k in 0..block_size { shifted[k] = text[at + plane + 1 + k] }
      for k in 0..row_size { picked[k] = shifted[row[k] & 63] }
      for k in 0..row_size { heads[plane * plane_size + count + k] = picked[k] }
    }

    if total > row_size {
      var rest = separators[block]
      for k in 0..total {
        cut = at + (masks.first_set_bit(rest) & 63)
        cuts[count + k] = origin +% u16(cut)
        for plane in 0..head_size {
          heads[plane * plane_size + count + k] = text[cut + plane + 1]
        }

        rest = masks.clear_first_set_bit(rest)
      }
    }

    count += total
  }

  count
}

// Lists the positions of each mask's first 16 set bits. The masks are worked on side by side.
inline fn find_places(separators: [u64], edit places: [u8]) {
  require separators.size == stripe_blocks, places.size == stripe_blocks * row_size

  var rest = [u64(0); stripe_blocks], halves = [[u64(0); stripe_blocks]; 2]
  for k in 0..stripe_blocks { rest[k] = separators[k] }
  for step in 0..row_size {
    for k in 0..stripe_blocks {
      less = rest[k] -% 1
      halves[step / 8][k] |= u64((less & ~rest[k]).count_ones()) <<% (8 * (step % 8))
      rest[k] &= less
    }
  }

  var words = [u64(0); 2 * stripe_blocks]
  for k in 0..2 * stripe_blocks { words[k] = halves[k % 2][k / 2] }
  for k in 0..2 * stripe_blocks { places.store_le64(8 * k, words[k]) }
}

inline fn read_tags(heads: [u8], count: Size, edit tags: [u16]) {
  require heads.size == head_size * plane_size, tags.size == plane_size
  require count <= max_waiting + stripe_size

  for row in 0..count by 64 {
    var high = [u8(0); 64], low = [u8(0); 64]
    for k in 0..64 {
      at = row + k
      (high[k], low[k]) = tag_in(
        heads[at] -% '0',
        heads[plane_size + at] -% '0',
        heads[2 * plane_size + at] -% '0',
        heads[3 * plane_size + at] -% '0',
        heads[4 * plane_size + at] -% '0',
      )
    }

    for k in 0..64 { tags[row + k] = u16(high[k]) * 100 + u16(low[k]) }
  }
}

const equals_value: u8 = '=' - '0'

// Returns a tag's hundreds and the rest of it, given a head's bytes less '0'. It has no branches,
// and runs in a vector's lanes.
inline fn tag_in(a: u8, b: u8, c: u8, d: u8, e: u8) -> (u8, u8) {
  two_digits = (a -% 1 < 9) & (b < 10)
  three_digits = two_digits & (c < 10)
  is_one = (a < 10) & (b == equals_value)
  is_two = two_digits & (c == equals_value)
  is_three = three_digits & (d == equals_value)
  is_four = three_digits & (d < 10) & (e == equals_value)

  var high: u8 = 0, low = u8(no_tag)
  if is_one { low = a }
  if is_two { low = pair(a, b) }
  if is_three { (high, low) = (a, pair(b, c)) }
  if is_four { (high, low) = (pair(a, b), pair(c, d)) }
  (high, low)
}

// The lanes that don't hold digits may wrap, and aren't used.
inline fn pair(tens: u8, ones: u8) -> u8 { tens *% 10 +% ones }
