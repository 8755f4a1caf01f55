// Cuts a stream at every separator, and reads the tag of each piece.
//
// It runs ahead of the parser, a batch at a time and across messages, in passes that have almost no
// branches. So it knows nothing of frames or raw values. The parser then gives a depth to each
// token that's a field, and the views read the fields from this same table.

import masks
import ./blocks { block_size }
import ./format { trailer_size }

// A batch is kept small, so that the parser finds it in the nearest cache.
const batch_tokens = 384
const batch_bytes = 8192

// The most that one batch writes: a block can add 64 tokens, and a last row may be partly unused.
const batch_room = 512
const lanes = 16

// A typical block has fewer separators than this, and they're stored without a branch.
const usual_separators = 10

// The tag of a token that doesn't begin with a tag and an equals sign. It's one that no body may
// have, so that the parser's loop needn't test for it separately.
pub const no_tag: u32 = format.length_tag

// The depth of a token that's only a piece of a raw value.
pub const inside_raw: u32 = 0xffff_ffff

// A position is the low 32 bits of an offset in the stream's bytes. That's enough, since positions
// are only compared within a message or a batch.
pub type Position = u32

// Only the first `count` tokens are in use, and the rest of each list is room for the next batch.
pub type Tokens {
  internal readonly count: Size,

  // Where the next batch starts, which `starts[count]` also gives as a Position.
  internal readonly end: Size,

  // A token ends at the separator before the next one's start.
  internal readonly starts: List<Position>,
  internal readonly value_starts: List<Position>,
  internal readonly tags: List<u32>,
  internal depths: List<u32>,

  // Scratch space for the first eight bytes of each token in a batch.
  heads: List<u64>,
}

internal fn Tokens.new() -> Tokens {
  heads = List.filled(batch_room, u64(0))
  Tokens { count: 0, end: 0, starts: [], value_starts: [], tags: [], depths: [], heads }
}

internal fn Tokens.clear(edit self) { (@count, @end) = (0, 0) }

// Returns the token that starts at `at`, just after a separator, searching from the token `from`.
// If the batches haven't got that far, it returns `count`, and the next one will start there.
internal inline fn Tokens.seek(edit self, from: Size, at: Size) -> Size {
  if at > @end { return @start_over(at) }
  var token = from
  while @starts[token] != u32.wrap(at) { token += 1 }
  token
}

// Leaves a token unused, since its start is where the one before it ends.
fn Tokens.start_over(edit self, at: Size) -> Size {
  @count += 1
  @make_room()
  (@starts[@count], @end) = (u32.wrap(at), at)
  @count
}

// Makes `token` reach up to the separator before `at`, and returns the token that starts there.
internal fn Tokens.stretch(edit self, token: Size, at: Size) -> Size {
  if at > @end {
    (@count, @end) = (token + 1, at)
    @starts[@count] = u32.wrap(at)
    return @count
  }

  next = @seek(token + 1, at)
  @starts[token + 1] = u32.wrap(at)
  @depths[token + 1..next].fill(inside_raw)
  next
}

fn Tokens.make_room(edit self) {
  size = @count + batch_room
  if @starts.size >= size { return }
  @starts.grow_to(size, 0)
  @value_starts.grow_to(size, 0)
  @tags.grow_to(size, 0)
  @depths.grow_to(size, 0)
}

// Adds at least one token, from a body that ends at `body_end`, and usually many more after it.
internal simd fn Tokens.add_batch(edit self, stream: [u8], separator: u8, body_end: Size) {
  require @end < body_end, body_end + trailer_size <= stream.size, stream[body_end - 1] == separator

  @make_room()
  first = @count
  bytes = stream[@end..]
  origin = u32.wrap(@end)

  // Stopping short of the last trailer means that every token has eight bytes to load.
  size = min(max(body_end - @end, batch_bytes), bytes.size - trailer_size)
  added = find_starts(bytes, size, separator, origin, edit @starts[first..first + batch_room])
  starts = @starts[first..first + batch_room]
  load_heads(bytes, origin, starts[..added], edit @heads[..added])
  edit tags = @tags[first..first + batch_room]
  edit value_starts = @value_starts[first..first + batch_room]
  heads = @heads[..batch_room]
  for row in 0..added by lanes {
    var low = [u32(0); lanes], high = [u32(0); lanes]
    for k in 0..lanes { low[k] = u32.wrap(heads[row + k]) }
    for k in 0..lanes { high[k] = u32(heads[row + k] >> 32) }
    var found = [u32(0); lanes], sizes = [u32(0); lanes]
    for k in 0..lanes { (found[k], sizes[k]) = tag_in(low[k], high[k]) }
    for k in 0..lanes { tags[row + k] = found[k] }
    for k in 0..lanes { value_starts[row + k] = starts[row + k] +% sizes[k] }
  }

  @count += added
  @end += starts[added] -% origin
}

// Stores the position after each separator from `starts[1]` on, and returns how many there are.
inline fn find_starts(
  bytes: [u8],
  size: Size,
  separator: u8,
  origin: Position,
  edit starts: [Position],
) -> Size {
  require size <= bytes.size, starts.size == batch_room
  claim result < batch_tokens + block_size

  var count: Size = 0, at: Size = 0
  while at < size and count < batch_tokens {
    block = blocks.block_at(bytes, at)
    var separators = masks.bitmask_x64(k => block[k] == separator)
    if size - at < block_size { separators &= (u64(1) << (size - at)) - 1 }

    total = separators.count_ones()
    after = origin +% u32.wrap(at + 1)
    for k in 0..usual_separators {
      starts[count + 1 + k] = after +% u32(masks.first_set_bit(separators))
      separators = masks.clear_first_set_bit(separators)
    }

    if total > usual_separators {
      for k in usual_separators..total {
        starts[count + 1 + k] = after +% u32(masks.first_set_bit(separators))
        separators = masks.clear_first_set_bit(separators)
      }
    }

    count += total
    at += block_size
  }

  count
}

inline fn load_heads(bytes: [u8], origin: Position, starts: [Position], edit heads: [u64]) {
  require heads.size == starts.size

  for i, start in starts { heads[i] = bytes.load_le64(start -% origin) }
}

// What's known of a tag after some of its token's bytes. `size` includes the equals sign.
data Reading { number: u32, are_digits: Bool, tag: u32, size: u32 }

// Reads a tag from a token's first eight bytes. It has no branches, and runs in a vector's lanes.
inline fn tag_in(low: u32, high: u32) -> (u32, u32) {
  first = (low & 0xff) -% '0'
  reading = Reading { number: first, are_digits: first < 10, tag: no_tag, size: 0 }
    .after((low >> 8) & 0xff, 2)
    .after((low >> 16) & 0xff, 3)
    .after(low >> 24, 4)
    .after(high & 0xff, 5)
    .after((high >> 8) & 0xff, 6)
    .after((high >> 16) & 0xff, 7)
  (reading.tag, reading.size)
}

inline fn Reading.after(self, byte: u32, size: u32) -> Reading {
  is_end = @are_digits & (byte == '=')
  digit = byte -% '0'
  Reading {
    number: @number *% 10 +% digit,
    are_digits: @are_digits & (digit < 10),
    tag: if is_end { @number } else { @tag },
    size: if is_end { size } else { @size },
  }
}
