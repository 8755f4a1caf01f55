// Parses a message's body from its tokens.
//
// An ordinary field only costs a lookup. Any other, such as a count or the field that ends a group,
// takes a slower path that applies all the rules.

import ./dictionary { Dictionary, special }
import ./digits
import ./format { Count, Tag, max_tag_digits, trailer_size }
import ./nesting { Level }
import ./reasons { Reason }
import ./tokens { Tokens }

// Where a message and its body are in the stream's bytes.
pub data Bounds { message_start: Size, start: Size, end: Size }

// Checks a body whose frame is sound and whose first token is `first`, and gives each field its
// depth. Returns the token after its last. `outer` is only scratch space.
internal inline fn read_body(
  dictionary: Dictionary,
  stream: [u8],
  body: Bounds,
  first: Size,
  edit table: Tokens,
  edit outer: List<Level>,
) -> Size fails Reason {
  require 1 <= body.start <= body.end, body.end + trailer_size <= stream.size
  require stream[body.end - 1] == dictionary.separator, stream[body.end..].starts_with("10=")

  origin = u32.wrap(body.start)
  var token = first, level = nesting.top_level
  outer.clear()
  loop {
    token = pass_ordinary_fields(dictionary, token, u32(outer.size), edit level, edit table)
    at = body.start + (table.starts[token] -% origin)
    if at == body.end { break }
    if token == table.count {
      table.add_batch(stream, dictionary.separator, body.end)
      continue
    }

    value_start = body.start + (table.value_starts[token] -% origin)
    if value_start == at { fail malformed_field(stream[at..], at - body.message_start) }
    tag: Tag = table.tags[token]
    nesting.place_field(dictionary, tag, edit level, edit outer)
    table.depths[token] = u32(outer.size)
    token += 1

    value_end = body.start + (table.starts[token] -% origin) - 1
    kind = dictionary.kind(tag)
    if kind is :group_count(scope) {
      stated = count_in(stream, value_start, value_end) else fail :bad_count(tag)
      nesting.open(Level { scope, count_tag: tag, stated, found: 0 }, edit level, edit outer)
    } else if kind is :raw_count(value_tag) {
      size = count_in(stream, value_start, value_end) else fail :bad_count(tag)
      token = read_raw(dictionary.separator, stream, body, value_tag, size, token, edit table)
    } else if kind is :raw_value {
      fail :uncounted_raw_value(tag)
    } else if kind is :framing {
      fail :framing_tag_in_body(tag)
    }
  }

  nesting.close_all(level, outer)
  token
}

// Returns the first token that isn't a plain member of this level. The trailer's never is, so this
// needs no test for the end of the body.
inline fn pass_ordinary_fields(
  dictionary: Dictionary,
  from: Size,
  depth: u32,
  edit level: Level,
  edit table: Tokens,
) -> Size {
  steps = dictionary.steps_in(level.scope)
  tags = table.tags[..table.count]
  edit depths = table.depths[..table.count]
  var token = from, found = level.found
  while token < tags.size {
    step = steps[dictionary.column(tags[token])]

    // A sum of 0 means a member that comes before any entry has begun. It can't wrap, since a body
    // has fewer fields than that.
    if step >= special or found +% step == 0 { break }
    found +%= step
    depths[token] = depth
    token += 1
  }

  level.found = found
  token
}

// `bytes` begins with the field, which is at `at` in its message.
fn malformed_field(bytes: [u8], at: Size) -> Reason {
  size = digits.leading_number(bytes).size
  if 1 <= size <= max_tag_digits { :missing_equals(at) } else { :bad_tag(at) }
}

// Returns the count that's in `bytes[start..end]`, or none if anything else is there.
inline fn count_in(bytes: [u8], start: Size, end: Size) -> Count? {
  require start < bytes.size

  if end == start + 1 and bytes[start].is_digit() { return bytes[start] - '0' }
  number = digits.leading_number(bytes[start..])
  if number.size > 0 and start + number.size == end { number.value } else { none }
}

// Checks the raw field that should begin with `token`, and returns the token after it. Only its
// size says where it ends.
fn read_raw(
  separator: u8,
  stream: [u8],
  body: Bounds,
  tag: Tag,
  size: Count,
  token: Size,
  edit table: Tokens,
) -> Size fails Reason {
  require body.end + trailer_size <= stream.size

  if token == table.count and table.end < body.end { table.add_batch(stream, separator, body.end) }
  if token == table.count or table.tags[token] != tag { fail :missing_raw_value(tag) }

  end = body.start + (table.value_starts[token] -% u32.wrap(body.start)) + size
  if end >= body.end or stream[end] != separator { fail :wrong_raw_count(tag, size) }
  table.depths[token] = table.depths[token - 1]
  table.stretch(token, end + 1)
}
