// Looks a tag up among an entry's first few fields, where most are found, with one comparison.
//
// All of this is inlined in the caller's loop, so it has no loops and tests few indexes.

part proofs/near

import masks
import ./format { Tag }
import ./table { Table, depth_bits, lookahead, max_packed_depth, short_tag_limit, value_offset }
import ./proofs/plain/grammar

const lanes = 8
const slot_count = lookahead + lanes

// No short tag is in these keys, at any depth.
const no_keys = [u16(0xffff); slot_count + 1]

pub type Lookahead = Int where 0 <= it <= lookahead

// Enough of a table for all of the entries that are found at once. `ends` begins a slot earlier.
pub type Slots { keys: [u16], ends: [u16] }
  where keys.size == slot_count and ends.size == slot_count + 1

// Nothing is found in these.
pub inline fn Slots.absent() -> Slots { Slots { keys: no_keys[1..], ends: no_keys } }

pub inline fn Slots.new(table: Table, first: Size) -> Slots {
  proved require first > 0
  claim result.start_at(table, first)

  end = first + slot_count
  if end > table.keys.size { return Slots.absent() }
  Slots { keys: table.keys[first..end], ends: table.ends[first - 1..end] }
}

// Returns the first fields of the entry that has `size` slots from `start`.
pub inline fn Slots.near(self, start: Lookahead, size: Int, depth: u32) -> Near {
  claim result.is_from(self, start, depth) and result.size <= size

  var tags = [u16(0); lanes]
  for k in 0..lanes { tags[k] = @keys[start + k] ^ depth_bits(depth) }
  Near { tags, ends: @ends[start..start + lanes + 1], size: min(size, lanes) }
}

// Only a field that's at the entry's own depth has a short tag in `tags`.
pub type Near { tags: [u16; lanes], ends: [u16], pub readonly size: Int }
  where ends.size == lanes + 1 and size <= lanes

// Returns the first lane that has the tag. If there's none, it may still be later in the entry.
pub inline fn Near.find(self, tag: Tag) -> Size? {
  claim if result is some(lane) { lane < lanes }
  claim if result is some(lane) {
    tag < short_tag_limit
      and lane < @size
      and @tags[lane] == tag
      and every k in 0..lane { @tags[k] != tag }
  }

  if tag >= short_tag_limit { return none }
  var equal = [u16(0); lanes]
  for k in 0..lanes {
    equal[k] = if @tags[k] == u16(tag) { 0xffff } else { 0 }
  }

  // A bit for each byte takes one instruction, where a bit for each lane takes three.
  bytes = masks.bitmask_x16(k => u8.wrap(equal[k / 2] >> (8 * (k % 2))) >= 0x80)
  prove every k in 0..lanes {
    has_bit(bytes, 2 * k) == (@tags[k] == tag) and has_bit(bytes, 2 * k + 1) == (@tags[k] == tag)
  }

  lane = masks.first_set_bit(bytes) / 2
  if lane < @size { lane } else { none }
}

// Returns where that field's value starts and ends in its message.
pub inline fn Near.find_value(self, tag: Tag) -> (Int, Int)? {
  lane = try @find(tag)
  (@ends[lane] + value_offset(tag), @ends[lane + 1])
}
