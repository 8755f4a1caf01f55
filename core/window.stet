// Cuts a few kilobytes of a stream at every separator, and reads the tag of each piece.
//
// It runs ahead of the parser and across messages, in vector passes that have almost no branches.
// So it knows nothing of frames or raw values.

import masks
import ./blocks { block_size }
import ./places { eight_places, find_places, row_size, stripe }

// A window is kept small, so that the parser finds it in the nearest cache.
pub const usual_size = 8192

// A token's head is enough of its bytes for a short tag and an equals sign.
const head_size = 5

// A block, and the bytes after it that its last head may need.
const span_size = block_size + head_size

// How many tokens can be loaded from any that's in use.
pub const reach = 64

// The tag of a token that doesn't begin with a short tag and an equals sign. It's one that no body
// may have, so that every sieve stops at it.
pub const no_tag: u16 = 9

// Token 0 is the one after the window's first separator.
pub type Window {
  internal readonly start: Size,
  internal readonly end: Size,

  // Each token's tag, and the low 16 bits of where the separator before it is.
  internal readonly tags: List<u16>,
  internal readonly cuts: List<u16>,

  // Each block's separators, and how many come before it.
  separators: List<u64>,
  ranks: List<u32>,

  // Scratch space. `places` has a row for each block, of where its first separators are. `heads`
  // has all of the tokens' first bytes, then their second, and so on.
  places: List<u8>,
  heads: List<u8>,
}

internal fn Window.new() -> Window {
  Window { start: 0, end: 0, tags: [], cuts: [], separators: [], ranks: [], places: [], heads: [] }
}

internal fn Window.clear(edit self) { (@start, @end) = (0, 0) }

// Returns the token after the separator that's at `at`.
internal inline fn Window.token_after(self, at: Size) -> Size {
  offset: Size = at - @start
  block = offset >> 6
  @ranks[block] + (@separators[block] & ((u64(1) << (offset & 63)) - 1)).count_ones()
}

// Moves the window so that it covers `start..end`.
internal simd fn Window.move(edit self, bytes: [u8], separator: u8, start: Size, end: Size) {
  require start <= end <= bytes.size

  @start = start - start % block_size
  block_count = (end - @start).ceil_div(block_size)
  @end = @start + block_count * block_size
  text = bytes[@start..]

  whole_stripes = block_count.round_up(stripe)
  @separators.grow_to(whole_stripes, 0)
  @ranks.grow_to(whole_stripes, 0)
  @places.grow_to(whole_stripes * row_size, 0)
  count =
    find_separators(text, separator, edit @separators[..block_count], edit @ranks[..block_count])
  for at in 0..block_count by stripe {
    find_places(@separators[at..at + stripe], edit @places[at * row_size..][..stripe * row_size])
  }

  room = count.round_up(reach) + reach
  @tags.grow_to(room, 0)
  @cuts.grow_to(room, 0)
  @heads.grow_to(head_size * room, 0)
  pick_heads(
    text,
    u16.wrap(@start),
    @separators[..block_count],
    @places[..block_count * row_size],
    edit @cuts[..room],
    edit @heads[..head_size * room],
  )
  read_tags(@heads[..head_size * room], edit @tags[..room])
}

// Returns how many there are in all.
inline fn find_separators(text: [u8], separator: u8, edit found: [u64], edit ranks: [u32]) -> Size {
  require found.size == ranks.size

  whole = min(found.size, text.size / block_size)
  var count: u32 = 0
  for i in 0..whole {
    found[i] = masks.bitmask_x64(k => text[i * block_size + k] == separator)
    ranks[i] = count
    count += u32(found[i].count_ones())
  }

  if whole == found.size { return count }
  last = blocks.block_at(text, whole * block_size)
  (found[whole], ranks[whole]) = (masks.bitmask_x64(k => last[k] == separator), count)
  count + found[whole].count_ones()
}

// Stores each token's cut and head. `origin` is the cut of a separator at the start of `text`.
inline fn pick_heads(
  text: [u8],
  origin: u16,
  separators: [u64],
  places: [u8],
  edit cuts: [u16],
  edit heads: [u8],
) {
  require places.size == separators.size * row_size, heads.size == head_size * cuts.size

  var count: Size = 0, origins = [origin; row_size]
  for block, found in separators {
    at = block * block_size
    if found.count_ones() <= row_size and at + span_size <= text.size {
      row = places[block * row_size..][..row_size]
      pick_row(text[at..at + span_size], origins, row, count, edit cuts, edit heads)
    } else {
      pick_any_block(text[at..], origins, found, count, edit cuts, edit heads)
    }

    count += found.count_ones()
    for k in 0..row_size { origins[k] +%= block_size }
  }
}

// Handles a block that has more than a row of tokens, or is at the end of the stream.
inline fn pick_any_block(
  text: [u8],
  origins: [u16; row_size],
  separators: u64,
  first: Size,
  edit cuts: [u16],
  edit heads: [u8],
) {
  require heads.size == head_size * cuts.size

  var padded = [u8(0); span_size], row = [u8(0); row_size], rest = separators, token = first
  if text.size < span_size { padded[..text.size].copy_from(text) }
  span = if text.size < span_size { padded[..] } else { text[..span_size] }
  while rest != 0 {
    for half in 0..2 {
      (places, later) = eight_places(rest)
      row.store_le64(8 * half, places)
      rest = later
    }

    pick_row(span, origins, row, token, edit cuts, edit heads)
    token += row_size
  }
}

// Stores a row of tokens from `first` on. Any that aren't real are overwritten by the next row.
inline fn pick_row(
  span: [u8],
  origins: [u16; row_size],
  places: [u8],
  first: Size,
  edit cuts: [u16],
  edit heads: [u8],
) {
  require span.size == span_size, places.size == row_size
  require first + row_size <= cuts.size, heads.size == head_size * cuts.size

  var row = [u8(0); row_size]
  for k in 0..row_size { row[k] = places[k] }
  for k in 0..row_size { cuts[first + k] = origins[k] +% u16(row[k]) }
  for plane in 0..head_size {
    var shifted = [u8(0); block_size], picked = [u8(0); row_size]
    for k in 0..block_size { shifted[k] = span[plane + 1 + k] }
    for k in 0..row_size { picked[k] = shifted[row[k] & 63] }
    for k in 0..row_size { heads[plane * cuts.size + first + k] = picked[k] }
  }
}

// It leaves the last `reach` of `tags` alone, since they're only room.
inline fn read_tags(heads: [u8], edit tags: [u16]) {
  require heads.size == head_size * tags.size

  plane_size = tags.size
  for row in 0..tags.size - reach by reach {
    var high = [u8(0); reach], low = [u8(0); reach]
    for k in 0..reach {
      at = row + k
      (high[k], low[k]) = tag_in(
        heads[at] -% '0',
        heads[plane_size + at] -% '0',
        heads[2 * plane_size + at] -% '0',
        heads[3 * plane_size + at] -% '0',
        heads[4 * plane_size + at] -% '0',
      )
    }

    for k in 0..reach { tags[row + k] = u16(high[k]) * 100 + u16(low[k]) }
  }
}

const equals_value: u8 = '=' - '0'

// Returns a tag's hundreds and the rest of it, given a head's bytes less '0'. It has no branches,
// and runs in a vector's lanes.
inline fn tag_in(a: u8, b: u8, c: u8, d: u8, e: u8) -> (u8, u8) {
  two_digits = (a -% 1 < 9) & (b < 10)
  three_digits = two_digits & (c < 10)
  is_one = (a < 10) & (b == equals_value)
  is_two = two_digits & (c == equals_value)
  is_three = three_digits & (d == equals_value)
  is_four = three_digits & (d < 10) & (e == equals_value)

  var high: u8 = 0, low = u8(no_tag)
  if is_one { low = a }
  if is_two { low = pair(a, b) }
  if is_three { (high, low) = (a, pair(b, c)) }
  if is_four { (high, low) = (pair(a, b), pair(c, d)) }
  (high, low)
}

// Vectors can't multiply bytes, but they can look them up.
const tens: [u8; 16] = [0, 10, 20, 30, 40, 50, 60, 70, 80, 90, 0, 0, 0, 0, 0, 0]

// The lanes that don't hold digits may wrap, and aren't used.
inline fn pair(first: u8, second: u8) -> u8 { tens[first & 15] +% second }
