// Views of a valid message. They borrow the stream's bytes, and copy nothing.

import masks
import ./format { Tag }
import ./prices { Places, PriceError }
import ./table { Table, depth_unit, first_wide_slot, short_tag_limit, value_offset }

// `depth` is how many groups the field is in. A group's count isn't in that group.
pub data Field { tag: Tag, value: [u8], depth: Size }

// Returns the value times ten to the power of `places`, so "1.5" with 4 places is 15000.
pub inline fn Field.scaled(self, places: Places) -> Int fails PriceError {
  prices.scaled(@value, places)
}

// Returns the value as a Decimal type of the caller's, as in `field.price<Usd>()`.
pub inline fn Field.price<D: Decimal>(self) -> D fails PriceError { D.units(@scaled(D.places)) }

// A range of the table's fields, which are all in the message `bytes`.
type Span { bytes: [u8], table: read Table, first: Size, end: Size }

inline fn Span.field(self, slot: Size) -> Field {
  if slot >= @table.keys.size { return @wide_field(slot) }
  key = @table.keys[slot]
  @packed_field(slot, key % depth_unit, key / depth_unit)
}

inline fn Span.packed_field(self, slot: Size, tag: Tag, depth: Size) -> Field {
  Field { tag, value: @bytes[@table.ends[slot - 1] + value_offset(tag)..@table.ends[slot]], depth }
}

inline fn Span.wide_field(self, slot: Size) -> Field {
  field = @table.wide[slot - first_wide_slot]
  Field { tag: field.tag, value: @bytes[field.value_start..field.value_end], depth: field.depth }
}

inline fn Span.find(self, tag: Tag, depth: Size) -> Size? {
  var at = @first
  while at + 8 <= @table.keys.size {
    if tag >= short_tag_limit { return none }
    key = u16.wrap(tag + depth * depth_unit)
    var hits: u8 = 0
    for k in 0..8 {
      hits |= if @table.keys[at + k] == key { u8(1) << k } else { 0 }
    }

    if hits != 0 {
      slot = at + hits.trailing_zeros()
      return if slot < @end { slot } else { none }
    }

    at += 8
    if at >= @end { return none }
  }

  for slot in @first..@end {
    field = @table.wide[slot - first_wide_slot]
    if field.tag == tag and field.depth == depth { return slot }
  }

  none
}

pub type Message {
  // Where the message starts in the stream.
  pub readonly offset: Int,

  // All of the message, with its header and trailer.
  pub readonly bytes: [u8],
  top_level: Entry,
}

internal inline fn Message.new(
  offset: Int,
  bytes: [u8],
  table: Table,
  first: Size,
  end: Size,
) -> Message {
  Message { offset, bytes, top_level: Entry { span: Span { bytes, table, first, end }, depth: 0 } }
}

// Returns all of the body's fields in order, including those in groups.
pub inline fn Message.fields(self) -> Fields { @top_level.fields() }

// Returns the first field that has this tag, and isn't in a group.
pub inline fn Message.get(self, tag: Tag) -> Field? { @top_level.get(tag) }

// Returns the entries of the first group that this tag counts. If there's none, it has no entries.
pub inline fn Message.entries(self, count_tag: Tag) -> Entries { @top_level.entries(count_tag) }

// One entry of a group. Its methods are like a Message's.
pub type Entry { span: Span, depth: Size }

pub inline fn Entry.fields(self) -> Fields { Fields { rest: @span } }

pub inline fn Entry.get(self, tag: Tag) -> Field? {
  slot = try @span.find(tag, @depth)
  if slot < @span.table.keys.size {
    @span.packed_field(slot, tag, @depth)
  } else {
    @span.wide_field(slot)
  }
}

pub inline fn Entry.entries(self, count_tag: Tag) -> Entries {
  first = if @span.find(count_tag, @depth) is some(token) { token + 1 } else { @span.end }
  Entries { rest: Span { ..@span, first }, depth: @depth + 1 }
}

// `rest` starts at the next entry, and may go on past the group.
pub type Entries { rest: Span, depth: Size }

pub Entries is Iterator {
  inline fn next(edit self) -> Entry? {
    claim result is none or old @rest.first < @rest.first <= @rest.end

    first = @rest.first
    if first >= @rest.end { return none }
    keys = @rest.table.keys[..]
    var size: Size = 1
    if first < keys.size {
      floor = @depth * depth_unit
      key = keys[first]
      if key < floor { return none }
      loop {
        row = keys[first + size..first + size + 16]
        stops = masks.bitmask_x16(k => (row[k] == key) | (row[k] < u16.wrap(floor)))
        size += stops.trailing_zeros()
        if stops != 0 or first + size >= @rest.end { break }
      }

      size = min(size, @rest.end - first)
    } else {
      fields = @rest.table.wide[first - first_wide_slot..@rest.end - first_wide_slot]
      if fields[0].depth < @depth { return none }

      // Every entry begins with the same tag.
      while size < fields.size and fields[size].depth >= @depth {
        if fields[size].tag == fields[0].tag and fields[size].depth == @depth { break }
        size += 1
      }
    }

    @rest.first += size
    Entry { span: Span { ..@rest, first, end: first + size }, depth: @depth }
  }
}

pub type Fields { rest: Span }

pub Fields is Iterator {
  inline fn next(edit self) -> Field? {
    claim result is none or old @rest.first < @rest.first <= @rest.end

    if @rest.first >= @rest.end { return none }
    @rest.first += 1
    @rest.field(@rest.first - 1)
  }
}
