// The items in a stretch of a stream, and where their fields are.
//
// A usual message is packed, in four bytes a field. That takes a message of under 64 KB, whose
// groups are at most three deep, and whose tags are short or long. Only a plain field that doesn't
// begin an entry or end a group may have a long one. Any other message has wide fields.

part proofs/table_entries, proofs/table_fields, proofs/table_items

import masks
import ./dictionary { Dictionary }
import ./digits
import ./format { Tag, max_stream_size }
import ./heading { Heading, is_heading, is_other_heading, max_field_count, slots_after }
import ./reasons { Rejection }
import ./proofs/guarantees/delivery
import ./proofs/plain/grammar

// A short tag is below this, and is written without leading zeros. A long tag is at least this.
pub const short_tag_limit = 10_000
pub const max_packed_depth = 3
pub const max_packed_size = 0xffff

// A key has its field's depth above this many bits, which hold a short tag or else `long_tag`. A
// long tag is read again from the message when it's needed.
const tag_bits = 14
pub const long_tag: u16 = (1 << tag_bits) - 1

// A field's slot is its index in `keys`, or this plus its index in `wide`. No list is that long, so
// the test that an index is in range also tells the two apart.
pub const first_wide_slot = 1 << 55

// How many slots are searched at once for the ends of entries.
pub const lookahead = 64

// The table has this much room after a packed message, so that whole vectors can be used.
pub const spare_slots = 80

// The value's positions count from the start of its message.
pub data WideField { tag: u32, depth: u32, value_start: u32, value_end: u32 }

pub spec fn WideField.plain(self) -> grammar.Field {
  grammar.Field { tag: @tag, depth: @depth, start: @value_start, end: @value_end }
}

// An item that isn't a packed message. A wide one's fields are the slots `first..end`.
pub type Other = wide(size: Size, first: Size, end: Size) | rejected(Rejection)

// Each item has a Heading in `keys`, and the keys of a packed message's fields follow it. `ends`
// has where the separator after each is in the message, and beside the heading, where the one
// before the body is. Past `size`, both have room for whole vectors.
pub data Table {
  // Where the first item starts in the stream, if it's a message.
  offset: Int = 0,
  size: Size = 0,
  keys: List<u16> = [],
  ends: List<u16> = [],

  // A list keeps its room when it's cut, so `peak_bytes` needs the largest size that each of these
  // has had. Only cut `wide` by `cut_wide`, and `others` by `start_over`, which record that.
  // Otherwise a Reader would keep memory that it should free.
  others: List<Other> = [],
  wide: List<WideField> = [],
  most_others: Size = 0,
  most_wide: Size = 0,

  // What all of that stands for, if the table `is_valid`.
  items: ProofOnly<List<grammar.Item>> = proof_only([]),
} where keys.size == ends.size and size <= keys.size

internal fn Table.start_over(edit self, offset: Int) {
  claim @is_valid() and @items.is_empty() and @offset == offset and @size == 0

  (@offset, @size, @items) = (offset, 0, proof_only([]))
  @most_others = max(@most_others, @others.size)
  @others.clear()
  @cut_wide(0)
}

internal inline fn Table.cut_wide(edit self, size: Size) {
  @most_wide = max(@most_wide, @wide.size)
  @wide.truncate(size)
}

internal inline fn Table.make_room(edit self, slots: Size) {
  require slots <= Size.max_items()

  if @size + slots > @keys.size { @grow(@size + slots) }
}

fn Table.grow(edit self, size: Size) {
  with_spare = size + min(@size, 1024)
  @keys.grow_to(with_spare, 0)
  @ends.grow_to(with_spare, 0)
}

// The sizes in memory of a key with its end, an Other and a WideField. table.tests measures them.
const bytes_per_slot = 4
const bytes_per_other = 56
const bytes_per_wide_field = 16

// Returns how many bytes of its lists have ever been filled.
internal fn Table.peak_bytes(self) -> Int {
  bytes_per_slot * @keys.size
    + bytes_per_other * max(@most_others, @others.size)
    + bytes_per_wide_field * max(@most_wide, @wide.size)
}

// Returns the items in a table that has no more room than it needs. This one has to start over.
internal fn Table.take_fitted(edit self) -> Table {
  claim result.items == old @items and result.offset == old @offset and result.size == old @size
  claim result.is_valid() or not (old self).is_valid()

  slots = min(@size + spare_slots, @keys.size)
  var fitted = Table {
    offset: @offset,
    size: @size,
    keys: copy @keys[..slots],
    ends: copy @ends[..slots],
    others: @others.take(),
    wide: @wide.take(),
    items: proof_only(@items),
  }

  fitted.others.shrink_to_fit()

  // Shrinking copies a list, so for a huge message it would double the peak.
  if fitted.wide.size < 1 << 20 { fitted.wide.shrink_to_fit() }
  proof if (old self).is_valid() { fitted.keeps_items(old self, 0, 0, @offset, @items, []) }
  fitted
}

internal inline fn Table.heading(self, slot: Size) -> Heading {
  proved require slot < @size

  Heading { key: @keys[slot] }
}

internal fn Table.add(edit self, other: Other) {
  claim @extends(old self) and @size == old @size + 1 and @is_other(old @size)
  claim @others == old @others + [other] and @wide == old @wide

  @others.push(other)
  @make_room(1)
  @keys[@size] = Heading.other().key
  @size += 1
}

// Adds the message whose fields have just been stored past `size`, after a slot for its heading.
internal inline fn Table.add_packed(edit self, field_count: Size, has_line_end: Bool) {
  proved require field_count <= max_field_count, @size + field_count < @keys.size

  @keys[@size] = Heading.packed(field_count, has_line_end).key
  @size += 1 + field_count
}

// Returns the slots of the last item's fields, or none if it's a rejection.
internal inline fn Table.last_fields(self, heading_slot: Size) -> (Size, Size)? {
  proved require heading_slot < @size

  if @heading(heading_slot).is_packed() { return (heading_slot + 1, @size) }
  if @others.last() is some(:wide(_, first, end)) { (first, end) } else { none }
}

// A rejection is always added in its stead, so `others` ends up no shorter.
internal fn Table.remove_last(edit self, heading_slot: Size) {
  proved require heading_slot < @size
  proved require if @is_other(heading_slot) and @others.last() is some(:wide(_, first, _)) {
    first >= first_wide_slot
  }

  if not @heading(heading_slot).is_packed() and @others.pop() is some(:wide(_, first, _)) {
    @cut_wide(first - first_wide_slot)
  }

  @size = heading_slot
}

// Returns how far a packed field's value is from the separator before the field.
pub inline fn value_offset(tag: Tag) -> Size {
  3 + Int(tag >= 10) + Int(tag >= 100) + Int(tag >= 1000)
}

// The same, for a tag that isn't known until the program runs.
pub const value_offsets = all_value_offsets()

fn all_value_offsets() -> [u8; 1 << tag_bits] {
  var offsets = [u8(0); 1 << tag_bits]
  for tag in 0..offsets.size { offsets[tag] = u8(value_offset(tag)) }
  offsets
}

pub inline fn depth_bits(depth: u32) -> u16 { u16.wrap(depth) <<% tag_bits }

// Says that these fields are packed after the heading at `slot`. `text` is their message,
// without its trailer.
pub spec fn Table.has_packed(self, slot: Int, text: [u8], fields: [grammar.Field]) -> Bool {
  end = slot + 1 + fields.size
  0 <= slot
    and end <= @size
    and end + spare_slots <= @keys.size
    and @ends[end - 1] == text.size - 1
    and packs(text, @keys[slot + 1..end], @ends[slot..end], fields)
}

// `ends` begins with the separator before the first field.
pub spec fn packs(text: [u8], keys: [u16], ends: [u16], fields: [grammar.Field]) -> Bool {
  opaque

  keys.size == fields.size and ends.size == fields.size + 1 and every i, field in fields {
    field.end == ends[i + 1]
      and keys[i] == key_of(field.tag, field.depth)
      and is_after(text, ends[i], field)
      and (i == 0 or may_follow(fields[i - 1].depth, field))
  }
}

// A group's first field has a short tag, so that its entries can be told apart by their keys.
pub spec fn may_follow(depth: Int, field: grammar.Field) -> Bool {
  field.depth <= depth or (field.depth == depth + 1 and field.tag < short_tag_limit)
}

pub spec fn key_of(tag: Int, depth: Int) -> Int {
  depth * (1 << tag_bits) + if tag < short_tag_limit { tag } else { long_tag }
}

// Says that a field's value is where its key and the separator before it lead.
pub spec fn is_after(text: [u8], cut: u16, field: grammar.Field) -> Bool {
  0 <= field.tag <= 999_999
    and 0 <= field.depth <= max_packed_depth
    and if field.tag < short_tag_limit {
      field.start == cut + value_offset(field.tag)
    } else {
      grammar.tag_at(text, cut + 1) returns found and found == (field.tag, field.start)
    }
}

// Says that the table only differs from an earlier one in what's been added, and not yet noted.
pub spec fn Table.extends(self, earlier: Table) -> Bool {
  @offset == earlier.offset
    and @items == earlier.items
    and @size >= earlier.size
    and @keys.size >= min(earlier.keys.size, earlier.size + spare_slots)
    and @keys[..earlier.size] == earlier.keys[..earlier.size]
    and @ends[..earlier.size] == earlier.ends[..earlier.size]
    and earlier.others.is_prefix_of(@others)
    and earlier.wide.is_prefix_of(@wide)
}

// Here and below, `bytes` is the message that the slots are in.
internal inline fn Table.field(self, bytes: [u8], slot: Size) -> WideField {
  proved require @is_field(bytes, slot)
  claim result.plain() == @field_at(bytes, slot)

  if slot >= @keys.size { return @wide[slot - first_wide_slot] }
  (key, cut) = (@keys[slot], u32(@ends[slot - 1]))
  var tag: u32 = key & long_tag, offset: u32 = value_offsets[tag]
  prove offset == value_offset(tag)
  if tag == long_tag { (tag, offset) = read_long_tag(bytes[cut + 1..]) }
  WideField { tag, depth: key >> tag_bits, value_start: cut + offset, value_end: @ends[slot] }
}

// The same, but it returns none if the field is at another depth. That takes a usual field only one
// test, for both its depth and its tag's length.
internal inline fn Table.field_at_depth(self, bytes: [u8], slot: Size, depth: u32) -> WideField? {
  proved require @is_field(bytes, slot), slot >= first_wide_slot or depth <= max_packed_depth
  claim (result is none) == (@field_at(bytes, slot).depth != depth)
  claim if result is some(field) { field.plain() == @field_at(bytes, slot) }

  if slot < @keys.size {
    tag = @keys[slot] ^ depth_bits(depth)
    proof cancels_its_depth(@keys[slot], depth)
    if tag < long_tag {
      value_start = u32(@ends[slot - 1]) + value_offsets[tag]
      prove value_offsets[tag] == value_offset(tag)
      return WideField { tag, depth, value_start, value_end: @ends[slot] }
    }

    if tag > long_tag { return none }
  }

  field = @field(bytes, slot)
  if field.depth == depth { field } else { none }
}

// Returns the tag that a field begins with, and its value's offset.
simd fn read_long_tag(field: [u8]) -> (u32, u8) {
  tag = digits.leading_number(field)
  (u32(tag.value), u8(tag.size + 2))
}

// Returns the first of the slots `first..end` that has this tag and depth, or `end`.
//
// This and the two after it are `simd` partly so that they aren't inlined in a caller's loop.
internal simd fn Table.find(
  self,
  bytes: [u8],
  first: Size,
  end: Size,
  tag: Tag,
  depth: u32,
) -> Size {
  proved require @is_entry(bytes, first, end, depth)
  claim @is_first(bytes, first, end, tag, depth, result)

  if first >= first_wide_slot {
    fields = @wide_fields(first, end)

    return first + (fields.find_where(it => it.tag == tag and it.depth == depth) else fields.size)
  }

  is_short = tag < short_tag_limit
  key = (if is_short { u16(tag) } else { long_tag }) | depth_bits(depth)
  prove key == key_of(tag, depth) by {
    has_key(if is_short { u16(tag) } else { long_tag }, depth)
  }

  var at = first
  while at < end {
    invariant first <= at
      and every slot in first..min(at, end) { not @field_at(bytes, slot).is_named(tag, depth) }

    row = @keys[at..at + 16]
    hits = masks.bitmask_x16(k => row[k] == key)
    prove every slot in at..at + hits.trailing_zeros() { @keys[slot] != key }

    at += hits.trailing_zeros()
    if hits == 0 { continue }
    if at < end and (is_short or @field(bytes, at).tag == tag) { return at }
    at += 1
  }

  end
}

// Returns where that field's value starts and ends.
internal simd fn Table.find_value(
  self,
  bytes: [u8],
  first: Size,
  end: Size,
  tag: Tag,
  depth: u32,
) -> (Int, Int)? {
  spec found = @first_with(bytes, first, end, tag, depth)
  spec plain = @field_at(bytes, found)

  proved require @is_entry(bytes, first, end, depth)
  claim (result is none) == (found == end)
  claim if result is some(value) { value == (plain.start, plain.end) }

  if first >= first_wide_slot {
    for field in @wide_fields(first, end) {
      if field.tag == tag and field.depth == depth { return (field.value_start, field.value_end) }
    }

    return none
  }

  slot = @find(bytes, first, end, tag, depth)
  if slot == end { return none }
  field = @field(bytes, slot)
  (field.value_start, field.value_end)
}

// Finds the next few entries, from the one that starts at `first`. Returns a slot, a bit for each
// entry at the distance from there to its last field, and the group's end if that's in sight.
internal simd fn Table.entries_ahead(
  self,
  bytes: ProofOnly<List<u8>>,
  first: Size,
  end: Size,
  depth: u32,
) -> (Int, u64, Size) {
  spec walk = Walk { table: self, bytes, end, depth }

  require first < end
  proved require walk.can_start(first)
  claim walk.finds(first, result.0, result.1, result.2)

  if first + lookahead < @keys.size and depth <= max_packed_depth {
    (leader, floor) = (@keys[first], depth_bits(depth))
    later = @keys[first + 1..first + 1 + lookahead]
    last = min(masks.first_set_bit(masks.bitmask_x64(k => later[k] < floor)), end - first - 1)
    last_bit = u64(last < lookahead) << (last & 63)
    lasts = (masks.bitmask_x64(k => later[k] == leader) & (last_bit -% 1)) | last_bit
    if leader >= floor and lasts != 0 {
      proof {
        walk.compares_keys(first)

        prove every k in 0..lookahead {
          has_bit(last_bit, k) == (k == last) and has_bit(last_bit -% 1, k) == (k < last)
        }

        walk.reads_bits(first, first, first + last, lasts)
      }

      return (first, lasts, if last < lookahead { first + last + 1 } else { end })
    }
  }

  entry_end = @entry_end(bytes, first, end, depth)
  proof unfold walk.are_ahead(first, entry_end - 1, 1)
  (entry_end - 1, u64(entry_end > first), end)
}

// Every entry begins with the same tag, and the group ends at a field that's less deep.
inline fn Table.entry_end(
  self,
  bytes: ProofOnly<List<u8>>,
  first: Size,
  end: Size,
  depth: u32,
) -> Size {
  spec walk = Walk { table: self, bytes, end, depth }

  proved require first < end, walk.can_start(first)
  claim if walk.is_outside(first) { result == first } else { walk.has_entry(first, result) }

  if first >= first_wide_slot {
    fields = @wide_fields(first, end)
    for i, field in fields {
      if field.depth < depth or (i > 0 and field.tag == fields[0].tag and field.depth == depth) {
        return first + i
      }
    }
  } else {
    keys = @keys[first..end]
    for i, key in keys {
      if key >> tag_bits < depth or (i > 0 and key == keys[0]) { return first + i }
    }
  }

  end
}

inline fn Table.wide_fields(self, first: Size, end: Size) -> [WideField] {
  @wide[first - first_wide_slot..end - first_wide_slot]
}
