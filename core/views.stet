// Views of a valid message. They borrow the stream's bytes, and copy nothing.

import masks
import ./format { Tag }
import ./near { Lookahead, Near, Slots }
import ./prices { Places, PriceError }
import ./table { Table, Walk }
import ./proofs/plain/grammar

// `depth` is how many groups the field is in. A group's count isn't in that group.
pub data Field { tag: Tag, value: [u8], depth: Size }

// Returns the value times ten to the power of `places`, so "1.5" with 4 places is 15000.
pub inline fn Field.scaled(self, places: Places) -> Int fails PriceError {
  claim never panics
  claim terminates
  claim succeeds == (prices.refusal(@value, places) is none)
  claim if succeeds { prices.is_signed_exactly(@value, places, result) }
  claim if fails problem { prices.has_signed_problem(@value, places, problem) }

  prices.scaled(@value, places)
}

// Returns the value as a Decimal type of the caller's, as in `field.price<Usd>()`.
pub inline fn Field.price<D: Decimal>(self) -> D fails PriceError {
  claim if succeeds { prices.is_signed_exactly(@value, D.places, result.units) }
  claim if fails problem { prices.has_signed_problem(@value, D.places, problem) }

  D.units(@scaled(D.places))
}

// A range of the table's fields, which are all in the message `bytes`.
type Span { bytes: [u8], table: read Table, first: Size, end: Size }
  claim @table.are_fields(@bytes, @first, @end)

// Here and below, `plain` gives what a view stands for in the plain parser's terms.
spec fn Span.plain(self) -> [grammar.Field] { @table.fields_in(@bytes, @first, @end) }

// Says that it's this field of the message `bytes`.
internal spec fn Field.is_view_of(self, plain: grammar.Field, bytes: [u8]) -> Bool {
  @tag == plain.tag and @depth == plain.depth and bytes.slice(plain.start, plain.end) == @value
}

inline fn Span.field(self, slot: Size) -> Field {
  proved require @first <= slot < @end
  claim result.is_view_of(@table.field_at(@bytes, slot), @bytes)

  field = @table.field(@bytes, slot)
  Field { tag: field.tag, value: @bytes[field.value_start..field.value_end], depth: field.depth }
}

pub type Message {
  // Where the message starts in the stream.
  pub readonly offset: Int,

  // All of the message, with its header, its trailer and any line end.
  pub readonly bytes: [u8],
  top_level: Entry,
}
  claim @top_level.span.bytes == @bytes and @top_level.depth == 0

internal spec fn Message.plain(self) -> [grammar.Field] { @top_level.span.plain() }

internal inline fn Message.new(
  offset: Int,
  bytes: [u8],
  table: Table,
  first: Size,
  end: Size,
) -> Message {
  proved require table.is_entry(bytes, first, end, 0)
  claim result.offset == offset and result.bytes == bytes
  claim result.plain() == table.fields_in(bytes, first, end)

  span = Span { bytes, table, first, end }
  slots = Slots(table, first)
  near = slots.near(0, end - first, 0)
  Message { offset, bytes, top_level: Entry { span, depth: 0, near } }
}

// Returns all of the body's fields in order, including those in groups.
pub inline fn Message.fields(self) -> Fields {
  claim result.rest.plain() == @plain() and result.rest.bytes == @bytes

  @top_level.fields()
}

// Returns the first field that has this tag, and isn't in a group. Each call searches all of the
// fields before that one, even those in groups, so keep it out of a loop over entries.
pub inline fn Message.get(self, tag: Tag) -> Field? {
  claim is_lookup(result, @plain(), @bytes, tag, 0)

  @top_level.get(tag)
}

// Says that it's the first of the fields with this tag and depth, and only none if there's none.
spec fn is_lookup(
  found: Field?,
  fields: [grammar.Field],
  bytes: [u8],
  tag: Tag,
  depth: Int,
) -> Bool {
  plain = fields.get(grammar.first_with(fields, tag, depth)) else return found is none
  found is some(field) and field.is_view_of(plain, bytes)
}

// Returns the entries of the first group that this tag counts. If there's none, it has no entries.
// It searches for the count as `get` does.
pub inline fn Message.entries(self, count_tag: Tag) -> Entries {
  claim result.plain() == grammar.entries_of(@plain(), count_tag, 0)
  claim result.rest.bytes == @bytes and result.depth == 1

  @top_level.entries(count_tag)
}

// One entry of a group. Its methods are like a Message's.
pub type Entry { span: Span, depth: u32, near: Near }
  claim @span.table.is_entry(@span.bytes, @span.first, @span.end, @depth)
  claim @near.size <= @span.end - @span.first
  claim @near.is_of(@span.table, @span.bytes, @span.first, @depth)

pub inline fn Entry.fields(self) -> Fields {
  claim result.rest.plain() == @span.plain() and result.rest.bytes == @span.bytes

  Fields { rest: @span }
}

pub inline fn Entry.get(self, tag: Tag) -> Field? {
  claim never panics
  claim terminates
  claim is_lookup(result, @span.plain(), @span.bytes, tag, @depth)

  // A tag that's found in a lane is the one that a search of the whole entry would find.
  proof @near.finds_the_first(@span.table, @span.bytes, @span.first, @span.end, tag, @depth)
  (start, end) = try (@near.find_value(tag)
    else @span.table.find_value(@span.bytes, @span.first, @span.end, tag, @depth))
  Field { tag, value: @span.bytes[start..end], depth: @depth }
}

pub inline fn Entry.entries(self, count_tag: Tag) -> Entries {
  claim never panics
  claim terminates
  claim result.plain() == grammar.entries_of(@span.plain(), count_tag, @depth)
  claim result.rest.bytes == @span.bytes and result.depth == @depth + 1

  count = if @near.find(count_tag) is some(lane) {
    @span.first + lane
  } else {
    @span.table.find(@span.bytes, @span.first, @span.end, count_tag, @depth)
  }

  Entries {
    rest: Span { ..@span, first: count + 1 },
    depth: @depth + 1,
    limit: @span.end,
    slots: Slots.absent(),
    base: 0,
    lasts: 0,
    used: 0,
  }
}

pub type Entries {
  // It starts at the next entry, and may go on past the group.
  rest: Span,
  depth: u32,

  // The group's end once that has been seen, and until then the end of `rest`.
  limit: Size,

  // The entries that have been found ahead. Bit k of `lasts` says that one ends with the slot
  // `base + k`, and those before the next have used the first `used` of `slots`.
  slots: Slots,
  base: Int,
  lasts: u64,
  used: Lookahead,
}
  claim @rest.walk(@depth).can_start(@rest.first)
  claim @rest.walk(@depth).are_ahead(@rest.first, @base, @lasts)
  claim @rest.walk(@depth).is_outside(@limit) and min(@rest.first, @rest.end) <= @limit <= @rest.end
  claim @lasts == 0 or (@rest.first == @base + @used and @slots.start_at(@rest.table, @base))

spec fn Span.walk(self, depth: Int) -> Walk {
  Walk { table: @table, bytes: @bytes, end: @end, depth }
}

spec fn Entries.plain(self) -> [List<grammar.Field>] { grammar.entries_in(@rest.plain(), @depth) }

pub Entries is Iterator {
  inline fn next(edit self) -> Entry? {
    claim never panics
    claim terminates
    claim result is none or old @rest.first < @rest.first <= @rest.end
    claim @rest.bytes == old @rest.bytes and @depth == old @depth
    claim if result is some(entry) {
      (old self).plain() == [entry.span.plain()] + @plain()
        and entry.span.bytes == @rest.bytes
        and entry.depth == @depth
    } else {
      (old self).plain().is_empty()
    }

    first = @rest.first
    spec walk = @rest.walk(@depth)
    if @lasts == 0 {
      if first >= @limit { return none }
      (@base, @lasts, @limit) =
        @rest.table.entries_ahead(proof_only(@rest.bytes), first, @rest.end, @depth)
      if @lasts == 0 { return none }
      (@slots, @used) = (Slots(@rest.table, first), 0)
    }

    used = masks.first_set_bit(@lasts) + 1
    end = @base + used
    proof walk.steps(first, end)
    near = @slots.near(@used, used - @used, @depth)
    proof near.has_its_fields(@slots, @used, @rest.table, @rest.bytes, first, end, @depth)
    (@used, @lasts, @rest.first) = (used, masks.clear_first_set_bit(@lasts), end)
    Entry { span: Span { ..@rest, first, end }, depth: @depth, near }
  }
}

pub type Fields { rest: Span }

pub Fields is Iterator {
  inline fn next(edit self) -> Field? {
    claim never panics
    claim terminates
    claim result is none or old @rest.first < @rest.first <= @rest.end
    claim @rest.bytes == old @rest.bytes and (result is none) == (old @rest).plain().is_empty()
    claim if result is some(field) {
      field.is_view_of((old @rest).plain()[0], @rest.bytes)
        and @rest.plain() == (old @rest).plain()[1..]
    }

    if @rest.first >= @rest.end { return none }
    field = @rest.field(@rest.first)
    @rest.first += 1
    field
  }
}
