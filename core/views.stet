// Views of a valid message. They borrow the stream's bytes, and copy nothing.

import ./format { Tag }
import ./prices { Places, PriceError }
import ./table { Table }

// `depth` is how many groups the field is in. A group's count isn't in that group.
pub data Field { tag: Tag, value: [u8], depth: Size }

// Returns the value times ten to the power of `places`, so "1.5" with 4 places is 15000.
pub fn Field.scaled(self, places: Places) -> Int fails PriceError { prices.scaled(@value, places) }

// Returns the value as a Decimal type of the caller's, as in `field.price<Usd>()`.
pub fn Field.price<D: Decimal>(self) -> D fails PriceError { D.units(@scaled(D.places)) }

// A range of the table's fields, which are all in the message `bytes`.
type Span { bytes: [u8], table: read Table, first: Size, end: Size }

inline fn Span.field(self, slot: Size) -> Field {
  field = @table.wide[slot]
  Field { tag: field.tag, value: @bytes[field.value_start..field.value_end], depth: field.depth }
}

inline fn Span.find(self, tag: Tag, depth: Size) -> Size? {
  @first + (try @table.wide[@first..@end].find_where(it => it.tag == tag and it.depth == depth))
}

pub type Message {
  // Where the message starts in the stream.
  pub readonly offset: Int,

  // All of the message, with its header and trailer.
  pub readonly bytes: [u8],
  top_level: Entry,
}

internal inline fn Message.new(
  offset: Int,
  bytes: [u8],
  table: Table,
  first: Size,
  end: Size,
) -> Message {
  Message { offset, bytes, top_level: Entry { span: Span { bytes, table, first, end }, depth: 0 } }
}

// Returns all of the body's fields in order, including those in groups.
pub fn Message.fields(self) -> Fields { @top_level.fields() }

// Returns the first field that has this tag, and isn't in a group.
pub fn Message.get(self, tag: Tag) -> Field? { @top_level.get(tag) }

// Returns the entries of the first group that this tag counts. If there's none, it has no entries.
pub fn Message.entries(self, count_tag: Tag) -> Entries { @top_level.entries(count_tag) }

// One entry of a group. Its methods are like a Message's.
pub type Entry { span: Span, depth: Size }

pub fn Entry.fields(self) -> Fields { Fields { rest: @span } }

pub inline fn Entry.get(self, tag: Tag) -> Field? { @span.field(try @span.find(tag, @depth)) }

pub inline fn Entry.entries(self, count_tag: Tag) -> Entries {
  first = if @span.find(count_tag, @depth) is some(token) { token + 1 } else { @span.end }
  Entries { rest: Span { ..@span, first }, depth: @depth + 1 }
}

// `rest` starts at the next entry, and may go on past the group.
pub type Entries { rest: Span, depth: Size }

pub Entries is Iterator {
  inline fn next(edit self) -> Entry? {
    claim result is none or old @rest.first < @rest.first <= @rest.end

    first = @rest.first
    fields = @rest.table.wide[first..@rest.end]
    if fields.is_empty() or fields[0].depth < @depth { return none }

    // Every entry begins with the same tag.
    var size: Size = 1
    while size < fields.size and fields[size].depth >= @depth {
      if fields[size].tag == fields[0].tag and fields[size].depth == @depth { break }
      size += 1
    }

    @rest.first += size
    Entry { span: Span { ..@rest, first, end: first + size }, depth: @depth }
  }
}

pub type Fields { rest: Span }

pub Fields is Iterator {
  inline fn next(edit self) -> Field? {
    claim result is none or old @rest.first < @rest.first <= @rest.end

    if @rest.first >= @rest.end { return none }
    @rest.first += 1
    @rest.field(@rest.first - 1)
  }
}
