// A plain parser, written from README.md. It reads a byte at a time, works from the dictionary's
// description and not from its tables, and calls none of the package's code.

import tagwire { Group, Raw, Reason }

// All that a Dictionary is made from.
pub data Dialect {
  groups: List<Group>,
  raws: List<Raw>,
  version: Text,
  separator: u8,
  max_body: Int,
  has_line_ends: Bool = false,
}

pub data Field { tag: Int, value: List<u8>, depth: Int }
pub type Verdict = valid(List<Field>) | rejected(Reason)
pub data Item { offset: Int, size: Int, verdict: Verdict }

pub fn parse(dialect: Dialect, stream: [u8]) -> List<Item> {
  var items = List<Item>(), offset = 0
  while offset < stream.size {
    (size, verdict) = first_item(dialect, stream[offset..])
    items.push(Item { offset, size, verdict })
    offset += size
  }

  if dialect.has_line_ends { with_line_ends(dialect, stream, items) } else { items }
}

// Moves each line end that follows an item's trailer out of the next item, and into that one.
fn with_line_ends(dialect: Dialect, stream: [u8], items: [Item]) -> List<Item> {
  var lines = List<Item>(), offset = 0
  for item in items {
    var end = item.offset + item.size
    if end == offset { continue }
    if item.size >= 8 and is_trailer(dialect, stream, end - 8) {
      end += ["\n", "\r\n"].first_where(line_end => stream[end..].starts_with(line_end))?.size
        else 0
    }

    verdict = if offset == item.offset {
      item.verdict
    } else {
      first_item(dialect, stream[offset..]).1
    }

    lines.push(Item { offset, size: end - offset, verdict })
    offset = end
  }

  lines
}

fn first_item(dialect: Dialect, bytes: [u8]) -> (Int, Verdict) {
  header = header_of(dialect)
  if header.starts_with(bytes) { return (bytes.size, :rejected(:truncated)) }
  if not bytes.starts_with(header) { return damaged(dialect, bytes, 1, :no_header) }

  digits = digits_at(bytes, header.size)
  start = header.size + digits.size + 1
  if start > bytes.size and digits.size <= 8 { return (bytes.size, :rejected(:truncated)) }
  if digits.size is not 1..=8 or bytes[start - 1] != dialect.separator {
    return damaged(dialect, bytes, 1, :bad_length)
  }

  length = number(digits)
  end = start + length
  if length > dialect.max_body { return damaged(dialect, bytes, 1, :too_long(length)) }
  for near in [end - 1, end + 1] {
    if bytes.get(near - 1) == dialect.separator and bytes[near..].starts_with("10=") {
      return damaged(dialect, bytes, near + 3, :wrong_length(length))
    }
  }

  if end + 7 > bytes.size and end_of_damage(dialect, bytes, 1) is none {
    return (bytes.size, :rejected(:truncated))
  }

  if end + 7 > bytes.size
      or bytes[end - 1] != dialect.separator
      or not bytes[end..].starts_with("10=") {
    return damaged(dialect, bytes, 1, :wrong_length(length))
  }

  if not is_trailer(dialect, bytes, end - 1) {
    return damaged(dialect, bytes, end + 3, :bad_checksum)
  }

  stated = number(digits_at(bytes, end + 3))
  actual = bytes[..end].sum(byte => Int(byte)) % 256
  if stated != actual {
    return damaged(dialect, bytes, end + 3, :wrong_checksum(stated, actual))
  }

  var body = Body { bytes: copy bytes[..end], at: start, fields: [] }
  body.read_top_level(dialect) catch reason { return (end + 7, :rejected(reason)) }
  (end + 7, :valid(body.fields))
}

fn damaged(dialect: Dialect, bytes: [u8], min_size: Int, reason: Reason) -> (Int, Verdict) {
  (end_of_damage(dialect, bytes, min_size) else bytes.size, :rejected(reason))
}

fn end_of_damage(dialect: Dialect, bytes: [u8], min_size: Int) -> Int? {
  header = header_of(dialect)
  is_limited = has_header_within_limit(dialect, bytes)
  var runs_end = 0
  for at in 0..bytes.size {
    runs_end = max(runs_end, end_of_counted_run(dialect, bytes, at, is_limited) else 0)
    if at < runs_end { continue }
    if at >= min_size and bytes[at..].starts_with(header) { return at }
    if at + 8 >= min_size and is_trailer(dialect, bytes, at) { return at + 8 }
  }

  none
}

fn has_header_within_limit(dialect: Dialect, bytes: [u8]) -> Bool {
  rest = bytes.strip_prefix(header_of(dialect)) else return false
  length = digits_at(rest, 0)
  length.size is 1..=8
    and rest.get(length.size) == dialect.separator
    and number(length) <= dialect.max_body
}

// If "=COUNT|TAG=" is at `at`, with a raw value's tag, returns where that value ends.
fn end_of_counted_run(dialect: Dialect, bytes: [u8], at: Int, is_limited: Bool) -> Int? {
  if bytes[at] != '=' { return none }
  count = digits_at(bytes, at + 1)
  if count.size is not 1..=8 or bytes.get(at + 1 + count.size) != dialect.separator { return none }
  if is_limited and number(count) > dialect.max_body { return none }
  (tag, start) = tag_at(bytes, at + count.size + 2) catch _ { return none }
  if dialect.raws.any(raw => raw.value == tag) { start + number(count) } else { none }
}

fn header_of(dialect: Dialect) -> List<u8> {
  concat(["8=", dialect.version, [dialect.separator], "9="])
}

fn is_trailer(dialect: Dialect, bytes: [u8], at: Int) -> Bool {
  bytes[at] == dialect.separator
    and bytes[at + 1..].starts_with("10=")
    and digits_at(bytes, at + 4).size == 3
    and bytes.get(at + 7) == dialect.separator
}

fn digits_at(bytes: [u8], start: Int) -> [u8] {
  var end = start
  while end < bytes.size and '0' <= bytes[end] <= '9' { end += 1 }
  bytes[start..end]
}

fn number(digits: [u8]) -> Int {
  var value = 0
  for digit in digits { value = value * 10 + Int(digit - '0') }
  value
}

// Returns a field's tag, and where its value starts.
fn tag_at(bytes: [u8], at: Int) -> (Int, Int) fails Reason {
  digits = digits_at(bytes, at)
  if digits.size is not 1..=6 { fail :bad_tag(at) }
  if bytes.get(at + digits.size) != '=' { fail :missing_equals(at) }
  (number(digits), at + digits.size + 1)
}

// `bytes` is a message without its trailer.
type Body { bytes: List<u8>, at: Int, fields: List<Field> }

fn Body.next_tag(self) -> Int? fails Reason {
  if @at == @bytes.size { none } else { tag_at(@bytes, @at).0 }
}

fn Body.read_top_level(edit self, dialect: Dialect) fails Reason {
  while @next_tag() is some(tag) {
    if dialect.groups.any(group => group.members.any(member => member == tag)) {
      fail :outside_its_group(tag)
    }

    @read_field(dialect, 0)
  }
}

// Reads a field, along with the entries or the raw value that it counts.
fn Body.read_field(edit self, dialect: Dialect, depth: Int) fails Reason {
  (tag, start) = tag_at(@bytes, @at)
  @at = start
  while @bytes[@at] != dialect.separator { @at += 1 }
  value = copy @bytes[start..@at]
  @at += 1
  @fields.push(Field { tag, value, depth })

  if tag is 8 | 9 | 10 { fail :framing_tag_in_body(tag) }
  if dialect.raws.any(raw => raw.value == tag) { fail :uncounted_raw_value(tag) }
  if dialect.raws.first_where(raw => raw.count == tag) is some(raw) {
    @read_raw(dialect, raw.value, count_in(tag, value), depth)
  }

  if dialect.groups.first_where(group => group.count == tag) is some(group) {
    @read_entries(dialect, group, count_in(tag, value), depth + 1)
  }
}

fn count_in(tag: Int, value: [u8]) -> Int fails Reason {
  if value.size is not 1..=8 or digits_at(value, 0) != value { fail :bad_count(tag) }
  number(value)
}

fn Body.read_raw(edit self, dialect: Dialect, tag: Int, size: Int, depth: Int) fails Reason {
  (found, start) = tag_at(@bytes, @at) catch _ { fail :missing_raw_value(tag) }
  if found != tag { fail :missing_raw_value(tag) }
  if @bytes.get(start + size) != dialect.separator { fail :wrong_raw_count(tag, size) }
  @fields.push(Field { tag, value: copy @bytes[start..start + size], depth })
  @at = start + size + 1
}

fn Body.read_entries(edit self, dialect: Dialect, group: Group, stated: Int, depth: Int)
    fails Reason {
  var found = 0
  while @next_tag() is some(tag) and group.members.any(member => member == tag) {
    if tag == group.members[0] { found += 1 }
    if found == 0 { fail :bad_entry_start(group.count, tag) }
    @read_field(dialect, depth)
  }

  if found != stated { fail :wrong_group_count(group.count, stated, found) }
}

// It says what the check that refused a price has found.
pub data Refusal { words: Text }

// Scales a price by moving its point in the text, with no arithmetic.
pub fn scaled(text: Str, places: Int) -> Int fails Refusal {
  not_a_number = Refusal { words: "the price isn't a decimal number" }
  var digits = "", decimals = 0, has_point = false
  for byte in text.trim_prefix("-").bytes {
    if byte == '.' and not has_point {
      has_point = true
    } else if byte is '0'..='9' {
      digits.push(byte)
      if has_point { decimals += 1 }
    } else {
      fail not_a_number
    }
  }

  if digits.is_empty() { fail not_a_number }
  for _ in decimals..places { digits.push('0') }
  for _ in places..decimals {
    if digits.pop() != '0' {
      fail Refusal { words: "the price has more decimal places than were asked for" }
    }
  }

  units = "0{digits}".to_int() else fail Refusal { words: "the price has more than 2^63 - 1 units" }
  if text.starts_with("-") { -units } else { units }
}
