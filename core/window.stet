// Cuts a few kilobytes of a stream at every separator, and reads the tag of each piece.
//
// It runs ahead of the parser and across messages, in vector passes that have almost no branches.
// So it knows nothing of frames or raw values.

part proofs/window

import masks
import ./bit_positions {
  bits_before, counts_a_bit, drops, eight_positions, find_bit_positions, has_rows, later_bits,
  lists, bit_position, numbers_its_bits, row_lists_its_bits, row_size, stripe,
}
import ./blocks { block_size }
import ./digits
import ./table { value_offset }
import ./proofs/plain/grammar

// A window is kept small, so that the parser finds it in the nearest cache.
pub const usual_size = 8192

// A token's head is enough of its bytes for a short tag and an equals sign.
const head_size = 5

// A block, and the bytes after it that its last head may need.
const span_size = block_size + head_size

// How many tokens can be loaded from any that's in use.
pub const reach = 64

// The tag of a token that doesn't begin with a short tag and an equals sign. It's one that no body
// may have, so that every sieve stops at it.
pub const no_tag: u16 = 9

// Token 0 is the one after the window's first separator.
pub type Window {
  internal readonly start: Size,
  internal readonly end: Size,

  // Each token's tag, and the low 16 bits of where the separator before it is.
  internal readonly tags: List<u16>,
  internal readonly cuts: List<u16>,

  // Each block's separators, and how many come before it.
  separators: List<u64>,
  ranks: List<u32>,

  // Scratch space. `positions` has a row for each block, of where its first separators are. `heads`
  // has all of the tokens' first bytes, then their second, and so on.
  positions: List<u8>,
  heads: List<u8>,
}

// Says that each separator that the window covers has the next token, with its cut and its tag.
internal spec fn Window.holds(self, bytes: [u8], separator: u8) -> Bool {
  opaque

  every at in @start..min(@end, bytes.size) { @is_right_at(bytes, separator, at) }
}

internal spec fn Window.is_right_at(self, bytes: [u8], separator: u8, at: Int) -> Bool {
  token = @token_of(at)
  is_cut = byte_at(bytes, at) == separator
  @start <= at
    and (at - @start) / block_size < min(@ranks.size, @separators.size)
    and token + reach <= min(@tags.size, @cuts.size)
    and (at + 1 >= @end or @token_of(at + 1) == token + Int(is_cut))
    and (not is_cut or @cuts[token] == at % 0x1_0000 and @tags[token] == short_tag(bytes, at + 1))
}

// How many of the window's separators come before `at`.
internal spec fn Window.token_of(self, at: Int) -> Int {
  opaque

  claim result >= 0

  offset = max(at - @start, 0)
  block = offset / block_size
  (@ranks.get(block) else 0) + bits_before(@separators.get(block) else 0, offset % block_size)
}

// Returns the tag at `at` if it has 1 to 4 digits, no leading zero and then an equals sign.
pub spec fn short_tag(bytes: [u8], at: Int) -> Int {
  opaque

  claim 0 <= result <= 9999

  tag_of_head(
    byte_at(bytes, at),
    byte_at(bytes, at + 1),
    byte_at(bytes, at + 2),
    byte_at(bytes, at + 3),
    byte_at(bytes, at + 4),
  )
}

spec fn tag_of_head(a: u8, b: u8, c: u8, d: u8, e: u8) -> Int {
  if a.is_digit() and b == '=' { return a - '0' }
  if not a.is_digit() or a == '0' or not b.is_digit() { return no_tag }
  two = (a - '0') * 10 + (b - '0')
  if not c.is_digit() {
    return if c == '=' { two } else { no_tag }
  }

  three = two * 10 + (c - '0')
  if not d.is_digit() {
    return if d == '=' { three } else { no_tag }
  }

  if e == '=' { three * 10 + (d - '0') } else { no_tag }
}

// A window reads zeros past the end of its bytes.
spec fn byte_at(bytes: [u8], at: Int) -> u8 { bytes.get(at) else 0 }

internal fn Window.new() -> Window {
  Window {
    start: 0,
    end: 0,
    tags: [],
    cuts: [],
    separators: [],
    ranks: [],
    positions: [],
    heads: [],
  }
}

internal fn Window.clear(edit self) { (@start, @end) = (0, 0) }

// Returns the token after the separator that's at `at`.
internal inline fn Window.token_after(self, at: Size) -> Size {
  proved require @start <= at, (at - @start) / block_size < min(@ranks.size, @separators.size)
  claim result == @token_of(at) by {
    unfold bits_before(@separators[(at - @start) / block_size], (at - @start) % block_size)
  }

  offset: Size = at - @start
  block = offset >> 6
  @ranks[block] + (@separators[block] & ((u64(1) << (offset & 63)) - 1)).count_ones()
}

// Moves the window so that it covers `start..end`.
internal simd fn Window.move(edit self, bytes: [u8], separator: u8, start: Size, end: Size) {
  require start <= end <= bytes.size
  proved require end - start <= 0xffff
  claim @start <= start and end <= @end and @holds(bytes, separator)

  @start = start - start % block_size
  block_count = (end - @start).ceil_div(block_size)
  @end = @start + block_count * block_size
  text = bytes[@start..]

  whole_stripes = block_count.round_up(stripe)
  @separators.grow_to(whole_stripes, 0)
  @ranks.grow_to(whole_stripes, 0)
  @positions.grow_to(whole_stripes * row_size, 0)
  count =
    find_separators(text, separator, edit @separators[..block_count], edit @ranks[..block_count])
  for at in 0..block_count by stripe {
    invariant @positions.size >= whole_stripes * row_size and has_rows(@positions, @separators, at)

    find_bit_positions(
      @separators[at..at + stripe],
      edit @positions[at * row_size..][..stripe * row_size],
    )
  }

  room = count.round_up(reach) + reach
  @tags.grow_to(room, 0)
  @cuts.grow_to(room, 0)
  @heads.grow_to(head_size * room, 0)
  pick_heads(
    text,
    u16.wrap(@start),
    @separators[..block_count],
    @positions[..block_count * row_size],
    edit @cuts[..room],
    edit @heads[..head_size * room],
  )
  read_tags(@heads[..head_size * room], edit @tags[..room])
  prove every at in @start..min(@end, bytes.size) { @is_right_at(bytes, separator, at) } by {
    @reads_a_byte(bytes, separator, block_count, room, at)
  }
}

// Returns how many there are in all.
inline fn find_separators(text: [u8], separator: u8, edit found: [u64], edit ranks: [u32]) -> Size {
  require found.size == ranks.size
  proved require found.size <= min(text.size.ceil_div(block_size), 2048)
  claim are_found(text, separator, found, ranks, found.size) and result == tokens_in(found)
  claim result <= found.size * block_size

  whole = min(found.size, text.size / block_size)
  var count: u32 = 0
  for i in 0..whole {
    invariant are_found(text, separator, found, ranks, i) and count == tokens_in(found[..i])
    invariant count <= i * block_size

    found[i] = masks.bitmask_x64(k => text[i * block_size + k] == separator)
    ranks[i] = count
    count += u32(found[i].count_ones())
  }

  if whole == found.size { return count }
  last = blocks.block_at(text, whole * block_size)
  (found[whole], ranks[whole]) = (masks.bitmask_x64(k => last[k] == separator), count)
  count + found[whole].count_ones()
}

// Stores each token's cut and head. `origin` is the cut of a separator at the start of `text`.
inline fn pick_heads(
  text: [u8],
  origin: u16,
  separators: [u64],
  positions: [u8],
  edit cuts: [u16],
  edit heads: [u8],
) {
  require positions.size == separators.size * row_size, heads.size == head_size * cuts.size
  proved require separators.size <= text.size.ceil_div(block_size)
  proved require has_rows(positions, separators, separators.size)
  proved require tokens_in(separators) + row_size <= cuts.size
  claim are_picked(text, origin, separators, separators.size, cuts, heads)

  var count: Size = 0, origins = [origin; row_size]
  for block, found in separators {
    invariant count == tokens_in(separators[..block])
    invariant every k in 0..row_size { origins[k] == (origin + block * block_size) % 0x1_0000 }
    invariant are_picked(text, origin, separators, block, cuts, heads)

    spec (earlier_cuts, earlier_heads) = (cuts, heads)
    prove count + found.count_ones() <= tokens_in(separators)
    at = block * block_size
    if found.count_ones() <= row_size and at + span_size <= text.size {
      row = positions[block * row_size..][..row_size]
      proof row_lists_its_bits(row, found)
      pick_row(text[at..at + span_size], origins, row, count, edit cuts, edit heads)
      proof picks_a_row(
        text[at..],
        text[at..at + span_size],
        origins,
        row,
        found,
        count,
        cuts,
        heads,
      )
    } else {
      pick_any_block(text[at..], origins, found, count, edit cuts, edit heads)
    }

    proof picks_a_block(text, origin, separators, block, earlier_cuts, earlier_heads, cuts, heads)
    count += found.count_ones()
    for k in 0..row_size { origins[k] +%= block_size }
  }
}

// Handles a block that has more than a row of tokens, or is at the end of the stream.
inline fn pick_any_block(
  text: [u8],
  origins: [u16; row_size],
  separators: u64,
  first: Size,
  edit cuts: [u16],
  edit heads: [u8],
) {
  require heads.size == head_size * cuts.size
  proved require first + separators.count_ones() + row_size <= cuts.size
  proved require every k in 0..row_size { origins[k] == origins[0] }
  claim are_kept(old cuts, old heads, cuts, heads, first)
  claim has_tokens(text, origins[0], separators, first, block_size, cuts, heads)

  var padded = [u8(0); span_size], row = [u8(0); row_size], rest = separators, token = first
  if text.size < span_size { padded[..text.size].copy_from(text) }
  span = if text.size < span_size { padded[..] } else { text[..span_size] }
  while rest != 0 {
    invariant token >= first and drops(separators, token - first, rest)
    invariant has_tokens(text, origins[0], separators, first, token - first, cuts, heads)
    decreases rest.count_ones()

    spec mask = rest
    for half in 0..2 {
      invariant rest
        == if half == 0 {
          mask
        } else if half == 1 {
          later_bits(mask, 8)
        } else {
          later_bits(later_bits(mask, 8), 8)
        }

      invariant every k in 0..8 * half { row[k] == bit_position(mask, k) }

      (positions, later) = eight_positions(rest)
      row.store_le64(8 * half, positions)
      rest = later
    }

    proof row_lists_its_bits(row, mask)
    pick_row(span, origins, row, token, edit cuts, edit heads)
    proof picks_a_row(text, span, origins, row, mask, token, cuts, heads)
    token += row_size
  }
}

// Stores a row of tokens from `first` on. Any that aren't real are overwritten by the next row.
inline fn pick_row(
  span: [u8],
  origins: [u16; row_size],
  positions: [u8],
  first: Size,
  edit cuts: [u16],
  edit heads: [u8],
) {
  require span.size == span_size, positions.size == row_size
  require first + row_size <= cuts.size, heads.size == head_size * cuts.size
  claim are_kept(old cuts, old heads, cuts, heads, first)
  claim has_row(span, origins, positions, first, cuts, heads)

  var row = [u8(0); row_size]
  for k in 0..row_size { row[k] = positions[k] }
  for k in 0..row_size { cuts[first + k] = origins[k] +% u16(row[k]) }
  for plane in 0..head_size {
    invariant are_kept(old cuts, old heads, cuts, heads, first)
    invariant every k in 0..row_size {
      has_planes(span, row[k] % block_size, heads, cuts.size, first + k, plane)
    }

    var shifted = [u8(0); block_size], picked = [u8(0); row_size]
    for k in 0..block_size { shifted[k] = span[plane + 1 + k] }
    for k in 0..row_size { picked[k] = shifted[row[k] & 63] }
    for k in 0..row_size { heads[plane * cuts.size + first + k] = picked[k] }
  }
}

// It leaves the last `reach` of `tags` alone, since they're only room.
inline fn read_tags(heads: [u8], edit tags: [u16]) {
  require heads.size == head_size * tags.size
  proved require tags.size % reach == 0
  claim every token in 0..tags.size - reach { tags[token] == tag_of_token(heads, tags.size, token) }

  plane_size = tags.size
  for row in 0..tags.size - reach by reach {
    invariant every token in 0..row { tags[token] == tag_of_token(heads, plane_size, token) }

    var high = [u8(0); reach], low = [u8(0); reach]
    for k in 0..reach {
      at = row + k
      (high[k], low[k]) = tag_in(
        heads[at] -% '0',
        heads[plane_size + at] -% '0',
        heads[2 * plane_size + at] -% '0',
        heads[3 * plane_size + at] -% '0',
        heads[4 * plane_size + at] -% '0',
      )
    }

    for k in 0..reach { tags[row + k] = u16(high[k]) * 100 + u16(low[k]) }
  }
}

const equals_value: u8 = '=' - '0'

// Returns a tag's hundreds and the rest of it, given a head's bytes less '0'. It has no branches,
// and runs in a vector's lanes.
inline fn tag_in(a: u8, b: u8, c: u8, d: u8, e: u8) -> (u8, u8) {
  claim result.0 * 100 + result.1 == tag_of_head(a +% '0', b +% '0', c +% '0', d +% '0', e +% '0')

  two_digits = (a -% 1 < 9) & (b < 10)
  three_digits = two_digits & (c < 10)
  is_one = (a < 10) & (b == equals_value)
  is_two = two_digits & (c == equals_value)
  is_three = three_digits & (d == equals_value)
  is_four = three_digits & (d < 10) & (e == equals_value)

  var high: u8 = 0, low = u8(no_tag)
  if is_one { low = a }
  if is_two { low = pair(a, b) }
  if is_three { (high, low) = (a, pair(b, c)) }
  if is_four { (high, low) = (pair(a, b), pair(c, d)) }
  (high, low)
}

// Vectors can't multiply bytes, but they can look them up.
const tens: [u8; 16] = [0, 10, 20, 30, 40, 50, 60, 70, 80, 90, 0, 0, 0, 0, 0, 0]

// The lanes that don't hold digits may wrap, and aren't used.
inline fn pair(first: u8, second: u8) -> u8 { tens[first & 15] +% second }
