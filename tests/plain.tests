// A plain parser, written from README.md. It reads a byte at a time, works from the dictionary's
// description and not from its tables, and calls none of the package's code.

import tagwire { Group, Raw, Reason }

pub data Feed {
  groups: List<Group>,
  raws: List<Raw>,
  version: Text,
  separator: u8,
  max_body: Int,
  has_line_ends: Bool = false,
}

pub data Field { tag: Int, value: List<u8>, depth: Int }
pub type Verdict = valid(List<Field>) | rejected(Reason)
pub data Item { offset: Int, size: Int, verdict: Verdict }

pub fn parse(feed: Feed, stream: [u8]) -> List<Item> {
  var items = List<Item>(), offset = 0
  while offset < stream.size {
    (size, verdict) = first_item(feed, stream[offset..])
    items.push(Item { offset, size, verdict })
    offset += size
  }

  if feed.has_line_ends { with_line_ends(feed, stream, items) } else { items }
}

// Moves each line end that follows an item's trailer out of the next item, and into that one.
fn with_line_ends(feed: Feed, stream: [u8], items: [Item]) -> List<Item> {
  var lines = List<Item>(), offset = 0
  for item in items {
    var end = item.offset + item.size
    if end == offset { continue }
    if item.size >= 8 and is_trailer(feed, stream, end - 8) {
      end += ["\n", "\r\n"].first_where(line_end => stream[end..].starts_with(line_end))?.size
        else 0
    }

    verdict = if offset == item.offset {
      item.verdict
    } else {
      first_item(feed, stream[offset..]).1
    }

    lines.push(Item { offset, size: end - offset, verdict })
    offset = end
  }

  lines
}

fn first_item(feed: Feed, bytes: [u8]) -> (Int, Verdict) {
  header = header_of(feed)
  if header.starts_with(bytes) { return (bytes.size, :rejected(:truncated)) }
  if not bytes.starts_with(header) { return damaged(feed, bytes, 1, :no_header) }

  digits = digits_at(bytes, header.size)
  start = header.size + digits.size + 1
  if start > bytes.size and digits.size <= 8 { return (bytes.size, :rejected(:truncated)) }
  if digits.size is not 1..=8 or bytes[start - 1] != feed.separator {
    return damaged(feed, bytes, 1, :bad_length)
  }

  length = number(digits)
  end = start + length
  if length > feed.max_body { return damaged(feed, bytes, 1, :too_long(length)) }
  for near in [end - 1, end + 1] {
    if bytes.get(near - 1) == feed.separator and bytes[near..].starts_with("10=") {
      return damaged(feed, bytes, near + 3, :wrong_length(length))
    }
  }

  if end + 7 > bytes.size and end_of_damage(feed, bytes, 1) is none {
    return (bytes.size, :rejected(:truncated))
  }

  if end + 7 > bytes.size
      or bytes[end - 1] != feed.separator
      or not bytes[end..].starts_with("10=") {
    return damaged(feed, bytes, 1, :wrong_length(length))
  }

  if not is_trailer(feed, bytes, end - 1) { return damaged(feed, bytes, end + 3, :bad_checksum) }
  stated = number(digits_at(bytes, end + 3))
  actual = bytes[..end].sum(byte => Int(byte)) % 256
  if stated != actual {
    return damaged(feed, bytes, end + 3, :wrong_checksum(stated, actual))
  }

  var body = Body { bytes: copy bytes[..end], at: start, fields: [] }
  body.read_top_level(feed) catch reason { return (end + 7, :rejected(reason)) }
  (end + 7, :valid(body.fields))
}

fn damaged(feed: Feed, bytes: [u8], min_size: Int, reason: Reason) -> (Int, Verdict) {
  (end_of_damage(feed, bytes, min_size) else bytes.size, :rejected(reason))
}

fn end_of_damage(feed: Feed, bytes: [u8], min_size: Int) -> Int? {
  header = header_of(feed)
  is_limited = has_header_within_limit(feed, bytes)
  var runs_end = 0
  for at in 0..bytes.size {
    runs_end = max(runs_end, end_of_counted_run(feed, bytes, at, is_limited) else 0)
    if at < runs_end { continue }
    if at >= min_size and bytes[at..].starts_with(header) { return at }
    if at + 8 >= min_size and is_trailer(feed, bytes, at) { return at + 8 }
  }

  none
}

fn has_header_within_limit(feed: Feed, bytes: [u8]) -> Bool {
  rest = bytes.strip_prefix(header_of(feed)) else return false
  length = digits_at(rest, 0)
  length.size is 1..=8
    and rest.get(length.size) == feed.separator
    and number(length) <= feed.max_body
}

// If "=COUNT|TAG=" is at `at`, with a raw value's tag, returns where that value ends.
fn end_of_counted_run(feed: Feed, bytes: [u8], at: Int, is_limited: Bool) -> Int? {
  if bytes[at] != '=' { return none }
  count = digits_at(bytes, at + 1)
  if count.size is not 1..=8 or bytes.get(at + 1 + count.size) != feed.separator { return none }
  if is_limited and number(count) > feed.max_body { return none }
  (tag, start) = tag_at(bytes, at + count.size + 2) catch _ { return none }
  if feed.raws.any(raw => raw.value == tag) { start + number(count) } else { none }
}

fn header_of(feed: Feed) -> List<u8> { concat(["8=", feed.version, [feed.separator], "9="]) }

fn is_trailer(feed: Feed, bytes: [u8], at: Int) -> Bool {
  bytes[at] == feed.separator
    and bytes[at + 1..].starts_with("10=")
    and digits_at(bytes, at + 4).size == 3
    and bytes.get(at + 7) == feed.separator
}

fn digits_at(bytes: [u8], start: Int) -> [u8] {
  var end = start
  while end < bytes.size and '0' <= bytes[end] <= '9' { end += 1 }
  bytes[start..end]
}

fn number(digits: [u8]) -> Int {
  var value = 0
  for digit in digits { value = value * 10 + Int(digit - '0') }
  value
}

// Returns a field's tag, and where its value starts.
fn tag_at(bytes: [u8], at: Int) -> (Int, Int) fails Reason {
  digits = digits_at(bytes, at)
  if digits.size is not 1..=6 { fail :bad_tag(at) }
  if bytes.get(at + digits.size) != '=' { fail :missing_equals(at) }
  (number(digits), at + digits.size + 1)
}

// `bytes` is a message without its trailer.
type Body { bytes: List<u8>, at: Int, fields: List<Field> }

fn Body.next_tag(self) -> Int? fails Reason {
  if @at == @bytes.size { none } else { tag_at(@bytes, @at).0 }
}

fn Body.read_top_level(edit self, feed: Feed) fails Reason {
  while @next_tag() is some(tag) {
    if feed.groups.any(group => group.members.any(member => member == tag)) {
      fail :outside_its_group(tag)
    }

    @read_field(feed, 0)
  }
}

// Reads a field, along with the entries or the raw value that it counts.
fn Body.read_field(edit self, feed: Feed, depth: Int) fails Reason {
  (tag, start) = tag_at(@bytes, @at)
  @at = start
  while @bytes[@at] != feed.separator { @at += 1 }
  value = copy @bytes[start..@at]
  @at += 1
  @fields.push(Field { tag, value, depth })

  if tag is 8 | 9 | 10 { fail :framing_tag_in_body(tag) }
  if feed.raws.any(raw => raw.value == tag) { fail :uncounted_raw_value(tag) }
  if feed.raws.first_where(raw => raw.count == tag) is some(raw) {
    @read_raw(feed, raw.value, count_in(tag, value), depth)
  }

  if feed.groups.first_where(group => group.count == tag) is some(group) {
    @read_entries(feed, group, count_in(tag, value), depth + 1)
  }
}

fn count_in(tag: Int, value: [u8]) -> Int fails Reason {
  if value.size is not 1..=8 or digits_at(value, 0) != value { fail :bad_count(tag) }
  number(value)
}

fn Body.read_raw(edit self, feed: Feed, tag: Int, size: Int, depth: Int) fails Reason {
  (found, start) = tag_at(@bytes, @at) catch _ { fail :missing_raw_value(tag) }
  if found != tag { fail :missing_raw_value(tag) }
  if @bytes.get(start + size) != feed.separator { fail :wrong_raw_count(tag, size) }
  @fields.push(Field { tag, value: copy @bytes[start..start + size], depth })
  @at = start + size + 1
}

fn Body.read_entries(edit self, feed: Feed, group: Group, stated: Int, depth: Int) fails Reason {
  var found = 0
  while @next_tag() is some(tag) and group.members.any(member => member == tag) {
    if tag == group.members[0] { found += 1 }
    if found == 0 { fail :bad_entry_start(group.count, tag) }
    @read_field(feed, depth)
  }

  if found != stated { fail :wrong_group_count(group.count, stated, found) }
}

// It says what the check that refused a price has found.
pub data Refusal { words: Text }

// Scales a price by moving its point in the text, with no arithmetic.
pub fn scaled(text: Str, places: Int) -> Int fails Refusal {
  not_a_number = Refusal { words: "the price isn't a decimal number" }
  var digits = "", decimals = 0, has_point = false
  for byte in text.trim_prefix("-").bytes {
    if byte == '.' and not has_point {
      has_point = true
    } else if byte is '0'..='9' {
      digits.push(byte)
      if has_point { decimals += 1 }
    } else {
      fail not_a_number
    }
  }

  if digits.is_empty() { fail not_a_number }
  for _ in decimals..places { digits.push('0') }
  for _ in places..decimals {
    if digits.pop() != '0' {
      fail Refusal { words: "the price has more decimal places than were asked for" }
    }
  }

  units = "0{digits}".to_int() else fail Refusal { words: "the price has more than 2^63 - 1 units" }
  if text.starts_with("-") { -units } else { units }
}
