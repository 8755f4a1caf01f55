// The first of an item's slots in a table, which says what kind of item it is. Only this module
// knows how that's kept in 16 bits.

part proofs/heading

import ./line_ends { LineEndSize }
import ./proofs/plain/grammar

// A packed message's key is its number of fields, plus `line_end_mark` if it has a line end. Any
// other item's is `not_packed`.
pub data Heading { key: u16 }

// A field takes at least three bytes, so a message of under 64 KB has fewer than this. That
// keeps the three kinds of key apart.
pub const max_field_count = 0x7ffe

const line_end_mark: u16 = 0x8000
const not_packed: u16 = 0xffff

pub inline fn Heading.packed(field_count: Size, has_line_end: Bool) -> Heading {
  proved require field_count <= max_field_count

  Heading { key: u16(field_count) | if has_line_end { line_end_mark } else { 0 } }
}

// The heading of an item that's in its table's `others`.
pub inline fn Heading.other() -> Heading { Heading { key: not_packed } }

pub inline fn Heading.is_packed(self) -> Bool { @key != not_packed }

pub inline fn Heading.field_count(self) -> Size {
  proved require @is_packed()

  @key % line_end_mark
}

pub inline fn Heading.has_line_end(self) -> Bool {
  proved require @is_packed()

  @key >= line_end_mark
}

// The message's trailer ends at `trailer_end` in `bytes`, which have to be those that were scanned.
//
// A key has no room for the size. But a message is only marked if the scanner found a whole LF or
// CR LF there, so that byte exists, and says which it was.
pub inline fn Heading.line_end_size(self, bytes: [u8], trailer_end: Int) -> LineEndSize {
  proved require @is_packed(), @has_line_end(), 0 <= trailer_end < bytes.size

  if bytes[trailer_end] == '\r' { 2 } else { 1 }
}
