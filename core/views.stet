// Views of a valid message. They borrow the stream's bytes, and copy nothing.

import ./format { Tag }
import ./prices { Places, PriceError }
import ./tokens { Position, Tokens }

// `depth` is how many groups the field is in. A group's count isn't in that group.
pub data Field { tag: Tag, value: [u8], depth: Size }

// Returns the value times ten to the power of `places`, so "1.5" with 4 places is 15000.
pub fn Field.scaled(self, places: Places) -> Int fails PriceError { prices.scaled(@value, places) }

// Returns the value as a Decimal type of the caller's, as in `field.price<Usd>()`.
pub fn Field.price<D: Decimal>(self) -> D fails PriceError { D.units(@scaled(D.places)) }

// A range of a message's tokens. `origin` is the position of the first of its `bytes`.
type Span { bytes: [u8], origin: Position, table: read Tokens, first: Size, end: Size }

inline fn Span.field(self, token: Size) -> Field {
  start = @table.value_starts[token] -% @origin
  end = Int(@table.starts[token + 1] -% @origin) - 1
  Field { tag: @table.tags[token], value: @bytes[start..end], depth: @table.depths[token] }
}

inline fn Span.find(self, tag: Tag, depth: Size) -> Size? {
  for i, found in @table.tags[@first..@end] {
    if found == tag and @table.depths[@first + i] == depth { return @first + i }
  }

  none
}

pub type Message {
  // Where the message starts in the stream.
  pub readonly offset: Int,

  // All of the message, with its header and trailer.
  pub readonly bytes: [u8],
  top_level: Entry,
}

// The message is `stream[start..start + size]`, and its body is the tokens `first..end`.
internal inline fn Message.new(
  offset: Int,
  stream: [u8],
  start: Size,
  size: Size,
  table: Tokens,
  first: Size,
  end: Size,
) -> Message {
  bytes = stream[start..start + size]
  span = Span { bytes, origin: u32.wrap(start), table, first, end }
  Message { offset, bytes, top_level: Entry { span, depth: 0 } }
}

// Returns all of the body's fields in order, including those in groups.
pub fn Message.fields(self) -> Fields { @top_level.fields() }

// Returns the first field that has this tag, and isn't in a group.
pub fn Message.get(self, tag: Tag) -> Field? { @top_level.get(tag) }

// Returns the entries of the first group that this tag counts. If there's none, it has no entries.
pub fn Message.entries(self, count_tag: Tag) -> Entries { @top_level.entries(count_tag) }

// One entry of a group. Its methods are like a Message's.
pub type Entry { span: Span, depth: Size }

pub fn Entry.fields(self) -> Fields { Fields { rest: @span } }

pub inline fn Entry.get(self, tag: Tag) -> Field? { @span.field(try @span.find(tag, @depth)) }

pub inline fn Entry.entries(self, count_tag: Tag) -> Entries {
  first = if @span.find(count_tag, @depth) is some(token) { token + 1 } else { @span.end }
  Entries { rest: Span { ..@span, first }, depth: @depth + 1 }
}

// `rest` starts at the next entry, and may go on past the group.
pub type Entries { rest: Span, depth: Size }

pub Entries is Iterator {
  inline fn next(edit self) -> Entry? {
    claim result is none or old @rest.first < @rest.first <= @rest.end

    first = @rest.first
    tags = @rest.table.tags[first..@rest.end]
    depths = @rest.table.depths[first..@rest.end]
    if depths.is_empty() or depths[0] < @depth { return none }

    // Every entry begins with the same tag.
    var size: Size = 1
    while size < tags.size and depths[size] >= @depth {
      if tags[size] == tags[0] and depths[size] == @depth { break }
      size += 1
    }

    @rest.first += size
    Entry { span: Span { ..@rest, first, end: first + size }, depth: @depth }
  }
}

pub type Fields { rest: Span }

pub Fields is Iterator {
  inline fn next(edit self) -> Field? {
    claim result is none or old @rest.first < @rest.first <= @rest.end

    while @rest.first < @rest.end {
      token = @rest.first
      @rest.first += 1
      if @rest.table.depths[token] != tokens.inside_raw { return @rest.field(token) }
    }

    none
  }
}
