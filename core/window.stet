// Cuts a few kilobytes of a stream at every separator, and reads the tag of each piece.
//
// It runs ahead of the parser and across messages, in vector passes that have almost no branches.
// So it knows nothing of frames or raw values.

import masks
import ./blocks { block_size }

// A window is kept small, so that the parser finds it in the nearest cache.
pub const usual_size = 8192

// A stripe is as many blocks as a vector has lanes for their masks.
const stripe = 8

// A block's tokens are taken this many at a time, and it seldom has more.
const row_size = 16

// A token's head is enough of its bytes for a short tag and an equals sign.
const head_size = 5

// How many tokens can be loaded from any that's in use.
pub const reach = 64

// The tag of a token that doesn't begin with a short tag and an equals sign. It's one that no body
// may have, so that the parser needn't test for it separately.
pub const no_tag: u16 = 9

// Token 0 is the one after the window's first separator.
pub type Window {
  internal readonly start: Size,
  internal readonly end: Size,

  // Each token's tag, and the low 16 bits of where the separator before it is.
  internal readonly tags: List<u16>,
  internal readonly cuts: List<u16>,

  // Each block's separators, and how many come before it.
  separators: List<u64>,
  ranks: List<u32>,

  // Scratch space. `places` has a row for each block, of where its first separators are. `heads`
  // has all of the tokens' first bytes, then their second, and so on.
  places: List<u8>,
  heads: List<u8>,
}

internal fn Window.new() -> Window {
  Window { start: 0, end: 0, tags: [], cuts: [], separators: [], ranks: [], places: [], heads: [] }
}

internal fn Window.clear(edit self) { (@start, @end) = (0, 0) }

// Returns the token after the separator that's at `at`.
internal inline fn Window.token_after(self, at: Size) -> Size {
  offset: Size = at - @start
  block = offset >> 6
  @ranks[block] + (@separators[block] & ((u64(1) << (offset & 63)) - 1)).count_ones()
}

// Moves the window so that it covers `start..end`.
internal simd fn Window.move(edit self, bytes: [u8], separator: u8, start: Size, end: Size) {
  require start <= end <= bytes.size

  @start = start - start % block_size
  block_count = (end - @start).ceil_div(block_size)
  @end = @start + block_count * block_size
  text = bytes[@start..]

  whole_stripes = block_count.round_up(stripe)
  @separators.grow_to(whole_stripes, 0)
  @ranks.grow_to(whole_stripes, 0)
  @places.grow_to(whole_stripes * row_size, 0)
  count =
    find_separators(text, separator, edit @separators[..block_count], edit @ranks[..block_count])
  for at in 0..block_count by stripe {
    find_places(@separators[at..at + stripe], edit @places[at * row_size..][..stripe * row_size])
  }

  room = count.round_up(reach) + reach
  @tags.grow_to(room, 0)
  @cuts.grow_to(room, 0)
  @heads.grow_to(head_size * room, 0)
  pick_heads(
    text,
    u16.wrap(@start),
    @separators[..block_count],
    @places[..block_count * row_size],
    edit @cuts[..room],
    edit @heads[..head_size * room],
  )
  read_tags(@heads[..head_size * room], edit @tags[..room])
}

// Returns how many there are in all.
inline fn find_separators(text: [u8], separator: u8, edit found: [u64], edit ranks: [u32]) -> Size {
  require found.size == ranks.size

  var count: u32 = 0
  for i in 0..found.size {
    block = blocks.block_at(text, i * block_size)
    found[i] = masks.bitmask_x64(k => block[k] == separator)
    ranks[i] = count
    count += u32(found[i].count_ones())
  }

  count
}

// Lists the positions of each mask's first 16 set bits. The masks are worked on side by side.
inline fn find_places(separators: [u64], edit places: [u8]) {
  require separators.size == stripe, places.size == stripe * row_size

  var rest = [u64(0); stripe], halves = [[u64(0); stripe]; 2]
  for k in 0..stripe { rest[k] = separators[k] }
  for step in 0..row_size {
    for k in 0..stripe {
      less = rest[k] -% 1
      halves[step / 8][k] |= u64((less & ~rest[k]).count_ones()) <<% (8 * (step % 8))
      rest[k] &= less
    }
  }

  var words = [u64(0); 2 * stripe]
  for k in 0..2 * stripe { words[k] = halves[k % 2][k / 2] }
  for k in 0..2 * stripe { places.store_le64(8 * k, words[k]) }
}

// Stores each token's cut and head. `origin` is the cut of a separator at the start of `text`.
simd fn pick_heads(
  text: [u8],
  origin: u16,
  separators: [u64],
  places: [u8],
  edit cuts: [u16],
  edit heads: [u8],
) {
  require places.size == separators.size * row_size, heads.size == head_size * cuts.size

  var count: Size = 0, origins = [origin; row_size]
  for block, found in separators {
    at = block * block_size
    total = found.count_ones()
    if total <= row_size
        and at + block_size + head_size <= text.size
        and count + row_size <= cuts.size {
      var row = [u8(0); row_size]
      for k in 0..row_size { row[k] = places[block * row_size + k] }
      for k in 0..row_size { cuts[count + k] = origins[k] +% u16(row[k]) }
      for plane in 0..head_size {
        var shifted = [u8(0); block_size], picked = [u8(0); row_size]
        for k in 0..block_size { shifted[k] = text[at + plane + 1 + k] }
        for k in 0..row_size { picked[k] = shifted[row[k] & 63] }
        for k in 0..row_size { heads[plane * cuts.size + count + k] = picked[k] }
      }
    } else {
      var rest = found
      for token in count..count + total {
        cut = at + masks.first_set_bit(rest)
        rest = masks.clear_first_set_bit(rest)
        cuts[token] = origin +% u16.wrap(cut)
        for plane in 0..head_size {
          heads[plane * cuts.size + token] = text.get(cut + 1 + plane) else 0
        }
      }
    }

    count += total
    for k in 0..row_size { origins[k] +%= block_size }
  }
}

// It leaves the last `reach` of `tags` alone, since they're only room.
inline fn read_tags(heads: [u8], edit tags: [u16]) {
  require heads.size == head_size * tags.size

  plane_size = tags.size
  for row in 0..tags.size - reach by reach {
    var high = [u8(0); reach], low = [u8(0); reach]
    for k in 0..reach {
      at = row + k
      (high[k], low[k]) = tag_in(
        heads[at] -% '0',
        heads[plane_size + at] -% '0',
        heads[2 * plane_size + at] -% '0',
        heads[3 * plane_size + at] -% '0',
        heads[4 * plane_size + at] -% '0',
      )
    }

    for k in 0..reach { tags[row + k] = u16(high[k]) * 100 + u16(low[k]) }
  }
}

const equals_value: u8 = '=' - '0'

// Returns a tag's hundreds and the rest of it, given a head's bytes less '0'. It has no branches,
// and runs in a vector's lanes.
inline fn tag_in(a: u8, b: u8, c: u8, d: u8, e: u8) -> (u8, u8) {
  two_digits = (a -% 1 < 9) & (b < 10)
  three_digits = two_digits & (c < 10)
  is_one = (a < 10) & (b == equals_value)
  is_two = two_digits & (c == equals_value)
  is_three = three_digits & (d == equals_value)
  is_four = three_digits & (d < 10) & (e == equals_value)

  var high: u8 = 0, low = u8(no_tag)
  if is_one { low = a }
  if is_two { low = pair(a, b) }
  if is_three { (high, low) = (a, pair(b, c)) }
  if is_four { (high, low) = (pair(a, b), pair(c, d)) }
  (high, low)
}

// Vectors can't multiply bytes, but they can look them up.
const tens: [u8; 16] = [0, 10, 20, 30, 40, 50, 60, 70, 80, 90, 0, 0, 0, 0, 0, 0]

// The lanes that don't hold digits may wrap, and aren't used.
inline fn pair(first: u8, second: u8) -> u8 { tens[first & 15] +% second }
