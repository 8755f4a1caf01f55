// The items in a stretch of a stream, and where their fields are.
//
// A usual message is packed, in four bytes a field. That takes a message of under 64 KB, whose tags
// are short and whose groups are at most three deep. Any other has wide fields.

import ./format { Tag }
import ./reasons { Rejection }

// A short tag is below this, and is written without leading zeros.
pub const short_tag_limit = 10_000
pub const max_packed_depth = 3
pub const max_packed_size = 0xffff

// A key is a short tag plus its depth times this.
pub const depth_unit = 1 << 14

// A field's slot is its index in `keys`, or this plus its index in `wide`. No list is that long, so
// the test that an index is in range also tells the two apart.
pub const first_wide_slot = 1 << 55

// The heading of an item that isn't a packed message.
pub const not_packed: u16 = 0xffff

// The value's positions count from the start of its message.
pub data WideField { tag: u32, depth: u32, value_start: u32, value_end: u32 }

// An item that isn't a packed message. A wide one's fields are the slots `first..end`.
pub type Other = wide(size: Size, first: Size, end: Size) | rejected(Rejection)

// Each item has a heading in `keys`. A packed message's is its number of fields, and their keys
// follow. `ends` has where the separator after each is in the message, and beside the heading,
// where the one before the body is. Past `size`, both have room for whole vectors.
pub data Table {
  // Where the first item starts in the stream, if it's a message.
  offset: Int = 0,
  size: Size = 0,
  keys: List<u16> = [],
  ends: List<u16> = [],
  others: List<Other> = [],
  wide: List<WideField> = [],
} where keys.size == ends.size

internal fn Table.start_over(edit self, offset: Int) {
  (@offset, @size) = (offset, 0)
  @others.clear()
  @wide.clear()
}

internal inline fn Table.make_room(edit self, slots: Size) {
  if @size + slots > @keys.size { @grow(@size + slots) }
}

fn Table.grow(edit self, size: Size) {
  with_spare = size + min(@size, 1024)
  @keys.grow_to(with_spare, 0)
  @ends.grow_to(with_spare, 0)
}

internal fn Table.reserve(edit self, slots: Size) {
  @keys.reserve_exact(slots)
  @ends.reserve_exact(slots)
}

internal fn Table.shrink(edit self) {
  @keys.truncate(@size + 32)
  @ends.truncate(@size + 32)
  @keys.shrink_to_fit()
  @ends.shrink_to_fit()
}

internal fn Table.add(edit self, other: Other) {
  @others.push(other)
  @make_room(1)
  @keys[@size] = not_packed
  @size += 1
}

// Returns how far a packed field's value is from the separator before the field.
pub inline fn value_offset(tag: Tag) -> Size {
  3 + Int(tag >= 10) + Int(tag >= 100) + Int(tag >= 1000)
}
