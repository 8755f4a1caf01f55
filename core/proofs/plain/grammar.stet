// The format as a plain parser that's only for proofs. It's never built.
//
// The real code claims to give its answers. Keep the two apart, however alike they look, since a
// slip in a shared helper would change both.

import ../../dictionary { Dictionary, Group, Kind, Raw, Role }
import ../../digits { count_of, leading }
import ../../format { Count, Tag }
import ../../frame { Frame }
import ../../nesting { Level, top_level }
import ../../reasons { Reason }
import ./breaches
import ./layers

// The groups and raw fields that a dictionary was made from.
pub data Layout { groups: List<Group>, raws: List<Raw> }

pub spec fn Layout.kind(self, tag: Int) -> Kind {
  opaque

  claim if result is :group_count(scope) { 1 <= scope <= @groups.size }
  claim (result == :framing) == (8 <= tag <= 10)

  if 8 <= tag <= 10 { return :framing }
  if @groups.find_where(group => group.count == tag) is some(i) { return :group_count(i + 1) }
  if @raws.find_where(raw => raw.count == tag) is some(i) { return :raw_count(@raws[i].value) }
  if @raws.any(raw => raw.value == tag) { :raw_value } else { :plain }
}

// The top level has every tag that no group has.
pub spec fn Layout.role(self, scope: Int, tag: Tag) -> Role {
  opaque

  claim scope != 0 or result != :first_member

  if scope == 0 {
    return if @groups.any(group => group.members.has(tag)) { :stranger } else { :member }
  }

  group = @groups.get(scope - 1) else return :stranger
  if not group.members.has(tag) { return :stranger }
  if group.members[0] == tag { :first_member } else { :member }
}

// Says that a raw value's tag has no other meaning, and doesn't begin an entry.
pub spec fn Layout.has_distinct_raw_values(self) -> Bool {
  opaque

  (every raw in @raws { @kind(raw.value) == :raw_value }) and every group in @groups {
    group.members.first() is some(first) and @kind(first) != :raw_value
  }
}

// Says that no raw value has two counts, and that no group has a member of one that's inside it.
pub spec fn Layout.has_layers(self) -> Bool {
  opaque

  @raws.all_distinct(raw => raw.value)
    and every group in @groups { layers.has_its_own_members(@groups, group) }
}

// Judges the frame of the message that `bytes` should begin with.
pub spec fn frame_of(dictionary: Dictionary, bytes: [u8]) -> Frame {
  opaque

  claim if result is :sound(start, end) {
    7 <= start <= end <= min(bytes.size, u32.max_value()) - 7
  }

  claim if result is :broken(_, min_size) { 1 <= min_size <= bytes.size }

  (marker, separator) = (dictionary.marker, dictionary.separator)
  if not appears_at(bytes, marker, 0) {
    return if appears_at(marker, bytes, 0) { :incomplete(none) } else { :broken(:no_header, 1) }
  }

  length = leading(bytes[marker.size..])
  start = marker.size + length.size + 1
  end = start + length.value
  if start > bytes.size { return :incomplete(none) }
  if length.size == 0 or bytes[start - 1] != separator { return :broken(:bad_length, 1) }
  if length.value > dictionary.max_body_size { return :broken(:too_long(length.value), 1) }

  wrong_length = Reason.wrong_length(length.value)
  if has_checksum_tag(bytes, end - 2, separator) { return :broken(wrong_length, end + 2) }
  if has_checksum_tag(bytes, end, separator) { return :broken(wrong_length, end + 4) }
  if end + 7 > bytes.size { return :incomplete(length.value) }
  if not has_checksum_tag(bytes, end - 1, separator) { return :broken(wrong_length, 1) }

  if not has_trailer(bytes, end - 1, separator) { return :broken(:bad_checksum, end + 3) }
  stated = (bytes[end + 3] - '0') * 100 + (bytes[end + 4] - '0') * 10 + (bytes[end + 5] - '0')
  actual = bytes[..end].sum() % 256
  if stated == actual {
    :sound(start, end)
  } else {
    :broken(:wrong_checksum(stated, actual), end + 3)
  }
}

// Once there are enough bytes to judge a frame, more make no difference.
pub proof fn keeps_its_frame(dictionary: Dictionary, first: [u8], all: [u8]) {
  spec found = frame_of(dictionary, first)

  require has_piece(all, first, 0, found is :incomplete(_))

  claim frame_of(dictionary, all) == found
}

// Says that "|10=" is at `at`.
pub spec fn has_checksum_tag(bytes: [u8], at: Int, separator: u8) -> Bool {
  0 <= at <= bytes.size - 4
    and bytes[at] == separator
    and bytes[at + 1] == '1'
    and bytes[at + 2] == '0'
    and bytes[at + 3] == '='
}

// Says that "|10=123|" is at `at`, with any three digits.
pub spec fn has_trailer(bytes: [u8], at: Int, separator: u8) -> Bool {
  has_checksum_tag(bytes, at, separator)
    and at + 8 <= bytes.size
    and bytes[at + 4].is_digit()
    and bytes[at + 5].is_digit()
    and bytes[at + 6].is_digit()
    and bytes[at + 7] == separator
}

// Returns where the line end that's at `at` ends, or `at` if there's none or the feed has none.
pub spec fn after_line_end(dictionary: Dictionary, stream: [u8], at: Int) -> Int {
  if not dictionary.has_line_ends { return at }
  if stream.get(at) == '\n' { return at + 1 }
  if stream.get(at) == '\r' and stream.get(at + 1) == '\n' { at + 2 } else { at }
}

// Says that an item which begins at `at` is the rest of a trailer, whose first byte finished the
// line end of the item before. An item that has no line end has a digit before its last byte.
pub spec fn is_lone_trailer(dictionary: Dictionary, stream: [u8], at: Int) -> Bool {
  dictionary.has_line_ends
    and has_trailer(stream, at - 1, dictionary.separator)
    and stream[at - 1] == '\n'
    and stream.get(at - 2) is some('\n' | '\r')
}

// A field's value is the bytes `start..end` of its message.
pub spec data Field { tag: Int, depth: Int, start: Int, end: Int }

pub spec fn Field.is_within(self, size: Int) -> Bool {
  0 <= @tag <= 999_999 and 0 <= @depth < @start <= @end <= size
}

pub spec fn are_within(fields: [Field], size: Int) -> Bool {
  fields.size < size and every field in fields { field.is_within(size) }
}

pub spec type Verdict = valid(List<Field>) | invalid(Reason)

// A body that has been read up to `at`. `level` is the innermost open group, or the top level.
pub spec data Reading { at: Int, level: Level, outer: List<Level>, fields: List<Field> }

// Judges the body that starts at `start`. Here and below, `text` is a message without its trailer.
pub spec fn body_of(dictionary: Dictionary, text: [u8], start: Int) -> Verdict {
  rest_of(dictionary, text, Reading { at: start, level: top_level, outer: [], fields: [] })
}

pub spec fn rest_of(dictionary: Dictionary, text: [u8], reading: Reading) -> Verdict {
  opaque

  decreases max(text.size - reading.at, 0)

  if reading.at >= text.size {
    if miscount(reading.level, reading.outer) is some(reason) { return :invalid(reason) }
    return :valid(reading.fields)
  }

  next = after_field(dictionary, text, reading) catch reason { return :invalid(reason) }
  rest_of(dictionary, text, next)
}

// Reads a field, along with the raw value that it counts.
pub spec fn after_field(dictionary: Dictionary, text: [u8], reading: Reading) -> Reading
    fails Reason {
  opaque

  claim if succeeds { result.at > reading.at }

  (tag, start) = tag_at(text, reading.at)
  end = next_separator(text, start, dictionary.separator)
  (level, outer) = nested(dictionary.layout, tag, reading.level, reading.outer)
  fields = reading.fields + [Field { tag, depth: outer.size, start, end }]
  match dictionary.layout.kind(tag) {
    :plain => Reading { at: end + 1, level, outer, fields }
    :group_count(scope) => {
      stated = count_of(text[start..end]) else fail :bad_count(tag)
      group = Level { scope, count_tag: tag, stated, found: 0 }
      Reading { at: end + 1, level: group, outer: outer + [level], fields }
    }
    :raw_count(value_tag) => {
      size = count_of(text[start..end]) else fail :bad_count(tag)
      raw_start = raw_value_at(text, end + 1, dictionary.separator, value_tag, size)
      raw = Field { tag: value_tag, depth: outer.size, start: raw_start, end: raw_start + size }
      Reading { at: raw.end + 1, level, outer, fields: fields + [raw] }
    }
    :raw_value => fail :uncounted_raw_value(tag)
    :framing => fail :framing_tag_in_body(tag)
  }
}

// Returns the tag of the field at `at`, and where its value starts.
pub spec fn tag_at(text: [u8], at: Int) -> (Tag, Int) fails Reason {
  claim if succeeds { 0 <= at and at + 2 <= result.1 <= text.size }

  start = Size.of(at) else 0
  if not (0 <= at <= text.size) { fail :bad_tag(start) }
  tag = leading(text[at..])
  if not (1 <= tag.size <= 6) { fail :bad_tag(start) }
  if text.get(at + tag.size) != '=' { fail :missing_equals(start) }
  (tag.value, at + tag.size + 1)
}

// Returns where the first separator from `from` on is, or the size if there's none.
pub spec fn next_separator(text: [u8], from: Int, separator: u8) -> Int {
  opaque

  require 0 <= from <= text.size
  decreases text.size - from
  claim from <= result <= text.size and (result == text.size or text[result] == separator)
  claim every at in from..result { text[at] != separator }

  if from == text.size or text[from] == separator {
    from
  } else {
    next_separator(text, from + 1, separator)
  }
}

// Returns where the value of the raw field at `at` starts. Only its size says where it ends.
pub spec fn raw_value_at(text: [u8], at: Int, separator: u8, tag: Tag, size: Count) -> Int
    fails Reason {
  (found, start) = tag_at(text, at) catch _ { fail :missing_raw_value(tag) }
  if found != tag { fail :missing_raw_value(tag) }
  if text.get(start + size) != separator { fail :wrong_raw_count(tag, size) }
  start
}

// Closes the groups that a field isn't a member of, and counts the entry that it begins, if it
// does.
pub spec fn nested(layout: Layout, tag: Tag, level: Level, outer: [Level]) -> (Level, [Level])
    fails Reason {
  opaque

  decreases outer.size
  claim if succeeds { result.0.found > 0 and result.1.is_prefix_of(outer) }

  match layout.role(level.scope, tag) {
    // No body is long enough for the sum to saturate.
    :first_member => (Level { ..level, found: level.found.saturating_add(1) }, outer)
    :member => if level.found > 0 {
      (level, outer)
    } else {
      fail :bad_entry_start(level.count_tag, tag)
    }
    :stranger => {
      if level.found != level.stated { fail wrong_count(level) }
      if outer.is_empty() { fail :outside_its_group(tag) }
      nested(layout, tag, outer[outer.size - 1], outer[..outer.size - 1])
    }
  }
}

// Finds the innermost open group that doesn't have as many entries as it says.
pub spec fn miscount(level: Level, outer: [Level]) -> Reason? {
  decreases outer.size

  if level.found != level.stated { return wrong_count(level) }
  if outer.is_empty() { none } else { miscount(outer[outer.size - 1], outer[..outer.size - 1]) }
}

spec fn wrong_count(level: Level) -> Reason {
  :wrong_group_count(level.count_tag, level.stated, level.found)
}

// Returns the index of the first field that has this tag and depth, or the size if there's none.
pub spec fn first_with(fields: [Field], tag: Int, depth: Int) -> Int {
  opaque

  claim 0 <= result <= fields.size
  claim result == fields.size or fields[result].is_named(tag, depth)
  claim every i in 0..result { not fields[i].is_named(tag, depth) }

  fields.find_where(field => field.is_named(tag, depth)) else fields.size
}

pub spec fn Field.is_named(self, tag: Int, depth: Int) -> Bool { @tag == tag and @depth == depth }

// Returns the entries of the first group that this tag counts, among fields at `depth` or deeper.
pub spec fn entries_of(fields: [Field], count_tag: Int, depth: Int) -> [List<Field>] {
  entries_in(fields[min(first_with(fields, count_tag, depth) + 1, fields.size)..], depth + 1)
}

// Divides up the group at `depth` that the fields begin with.
pub spec fn entries_in(fields: [Field], depth: Int) -> [List<Field>] {
  opaque

  decreases fields.size

  if fields.is_empty() or fields[0].depth < depth { return [] }
  size = entry_size(fields, depth)
  [fields[..size]] + entries_in(fields[size..], depth)
}

pub spec fn entry_size(fields: [Field], depth: Int) -> Int {
  opaque

  require fields.size > 0
  claim 1 <= result <= fields.size
  claim result == fields.size or fields[result].ends_entry(fields[0].tag, depth)
  claim every i in 1..result { not fields[i].ends_entry(fields[0].tag, depth) }

  1
    + (fields[1..].find_where(field => field.ends_entry(fields[0].tag, depth))
      else (fields.size - 1))
}

// An entry ends where the next begins with the same tag, or at a field that's outside its group.
pub spec fn Field.ends_entry(self, first_tag: Int, depth: Int) -> Bool {
  @is_named(first_tag, depth) or @depth < depth
}

// A message's `bytes` include its header, its trailer and any line end.
pub spec type Content = message(bytes: List<u8>, fields: List<Field>) | rejected(Reason)

// What a stream has at `offset..end`.
pub spec data Item { offset: Int, end: Int, content: Content }

// Divides a stream into items, from `at` to its end.
pub spec fn items_from(dictionary: Dictionary, stream: [u8], at: Int) -> [Item] {
  opaque

  decreases max(stream.size - at, 0)
  claim result.is_empty() == not (0 <= at < stream.size)

  if not (0 <= at < stream.size) { return [] }
  item = item_at(dictionary, stream, at)
  [item] + items_from(dictionary, stream, item.end)
}

pub spec fn item_at(dictionary: Dictionary, stream: [u8], at: Int) -> Item {
  opaque

  require 0 <= at < stream.size
  claim result.offset == at < result.end <= stream.size

  match frame_of(dictionary, stream[at..]) {
    :sound(start, end) => {
      next = after_line_end(dictionary, stream, at + end + 7)
      content = content_of(dictionary, stream[at..next], start)
      Item { offset: at, end: next, content: judged(dictionary, content, start) }
    }
    :broken(reason, _) if is_lone_trailer(dictionary, stream, at) => {
      end = after_line_end(dictionary, stream, at + 7)
      Item { offset: at, end, content: :rejected(reason) }
    }
    :broken(reason, min_size) => {
      end = damage_end(dictionary, stream, at, at + min_size, at, count_limit(dictionary, reason))
      Item { offset: at, end: end else stream.size, content: :rejected(reason) }
    }
    :incomplete(length) => {
      end = damage_end(dictionary, stream, at, at + 1, at, dictionary.max_body_size)
      reason: Reason = if length is some(stated) and end is not none {
        :wrong_length(stated)
      } else {
        :truncated
      }

      Item { offset: at, end: end else stream.size, content: :rejected(reason) }
    }
  }
}

// A rejection's raw counts are limited once its header has been accepted.
pub spec fn count_limit(dictionary: Dictionary, reason: Reason) -> Count {
  match reason {
    :no_header | :bad_length | :too_long(_) => 99_999_999
    else => dictionary.max_body_size
  }
}

// Judges the format of a message whose frame is sound, and whose body starts at `start`.
pub spec fn content_of(dictionary: Dictionary, message: [u8], start: Int) -> Content {
  match body_of(dictionary, without_trailer(message), start) {
    :valid(fields) => :message(message, fields)
    :invalid(reason) => :rejected(reason)
  }
}

// Rejects a message that breaks one of the dictionary's rules.
pub spec fn judged(dictionary: Dictionary, content: Content, start: Int) -> Content {
  :message(bytes, fields) = content else return content
  message = breaches.Message { bytes, start, fields }
  if message.breach(dictionary.rulebook.stated) is some(reason) {
    :rejected(reason)
  } else {
    content
  }
}

pub spec fn without_trailer(message: [u8]) -> [u8] { message[..max(frame_size(message) - 7, 0)] }

// Returns a message's size without its line end. Its checksum's last digit shows where that is.
pub spec fn frame_size(message: [u8]) -> Int {
  opaque

  claim max(message.size - 2, 0) <= result <= message.size

  if message.size < 4 or message[message.size - 2].is_digit() { return message.size }
  message.size - if message[message.size - 3].is_digit() { 1 } else { 2 }
}

// Says that each item ends in `bytes`, which start at the stream's offset `base`, and that all of
// each message is there.
pub spec fn are_in(items: [Item], bytes: [u8], base: Int) -> Bool {
  every item in items {
    base <= item.end <= base + bytes.size and match item.content {
      :message(message, fields) => bytes.slice(item.offset - base, item.end - base) == message
        and are_within(fields, message.size)
      :rejected(_) => true
    }
  }
}

pub proof fn reads_within(dictionary: Dictionary, text: [u8], reading: Reading) {
  require reading.outer.size <= reading.fields.size < reading.at <= text.size + 1
  require text.size <= Size.max_items(), are_within(reading.fields, text.size + 1)
  decreases text.size + 1 - reading.at
  claim if rest_of(dictionary, text, reading) is :valid(fields) {
    are_within(fields, text.size + 1)
  }

  if after_field(dictionary, text, reading) returns next { reads_within(dictionary, text, next) }
}

// Searches from `at` for the end of a damaged stretch, which is before a header, or after a trailer
// and its line end. It's no earlier than `min_end`, and not in a counted run. Those before `at`
// reach to `covered`.
pub spec fn damage_end(
  dictionary: Dictionary,
  stream: [u8],
  at: Int,
  min_end: Int,
  covered: Int,
  max_count: Count,
) -> Int? {
  opaque

  decreases max(stream.size - at, 0)
  claim if result is some(end) { max(at, min_end) <= end <= stream.size and end >= covered }

  if at >= stream.size { return none }
  if at >= covered {
    if at >= min_end and appears_at(stream, dictionary.marker, at) { return at }
    if at + 8 >= min_end and has_trailer(stream, at, dictionary.separator) {
      return after_line_end(dictionary, stream, at + 8)
    }
  }

  reach = max(covered, counted_run_end(dictionary, stream, at, max_count) else covered)
  damage_end(dictionary, stream, at + 1, min_end, reach, max_count)
}

// If "=COUNT|TAG=" is at `at`, with a raw value's tag and a count of at most `max_count`, returns
// where that value ends.
pub spec fn counted_run_end(
  dictionary: Dictionary,
  stream: [u8],
  at: Int,
  max_count: Count,
) -> Int? {
  opaque

  claim result is none or stream.get(at) == '='

  if stream.get(at) != '=' { return none }
  count = leading(stream[at + 1..])
  if count.size == 0 or stream.get(at + 1 + count.size) != dictionary.separator { return none }
  if count.value > max_count { return none }
  (tag, start) = tag_at(stream, at + count.size + 2) catch _ { return none }
  if dictionary.layout.kind(tag) == :raw_value { start + count.value } else { none }
}

// Says that a stream has `bytes` at `base`, and if `is_last`, that it ends with them.
pub spec fn has_piece(stream: [u8], bytes: [u8], base: Int, is_last: Bool) -> Bool {
  appears_at(stream, bytes, base) and (not is_last or stream.size == base + bytes.size)
}

// The same, but it says nothing of the bytes before the index `from`. That's only negative if
// there's nothing before `base`, or nothing left to read.
pub spec fn has_piece_from(stream: [u8], bytes: [u8], base: Int, from: Int, is_last: Bool) -> Bool {
  0 <= base <= stream.size - bytes.size
    and (from >= 0 or base == 0 or base == stream.size)
    and (not is_last or stream.size == base + bytes.size)
    and every at in max(from, 0)..bytes.size { stream[base + at] == bytes[at] }
}
