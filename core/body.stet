// Parses a message's body a field at a time, and finds the reason if it's invalid.

import ./blocks
import ./dictionary { Dictionary, special }
import ./digits
import ./format { Count, Tag, max_tag_digits, trailer_size }
import ./nesting { Level }
import ./reasons { Reason }
import ./table { WideField }
import ./proofs/plain/grammar { Reading, rest_of }

// Checks the body `start..end` of the message that `bytes` begins with, whose frame is sound, and
// adds its fields. If it fails, it may have added some. `outer` is only scratch space.
internal simd fn read_body(
  dictionary: Dictionary,
  bytes: [u8],
  start: Size,
  end: Size,
  edit fields: List<WideField>,
  edit outer: List<Level>,
) fails Reason {
  spec text = bytes[..end]
  spec verdict = grammar.body_of(dictionary, text, start)
  spec first = old fields.size

  require 1 <= start <= end, end + trailer_size <= bytes.size
  require bytes[end - 1] == dictionary.separator
  proved require bytes[end..].starts_with("10="), start >= 7, end < u32.max_value()
  claim first <= fields.size and fields[..first] == old fields
  claim if succeeds {
    verdict == :valid(fields[first..].map(field => field.plain()))
  }

  claim if fails reason { verdict == :invalid(reason) }

  separator = dictionary.separator
  var at = start, level = nesting.top_level, steps = dictionary.steps_in(0)
  outer.clear()
  while at < end {
    invariant start <= at <= end and outer.size <= at and nesting.have_at_most(level, outer, at)
    invariant nesting.are_known(dictionary, level, outer)
      and dictionary.has_steps_in(level.scope, steps)
    invariant verdict == rest_of(dictionary, text, reading_of(at, level, outer, fields[first..]))

    spec before = reading_of(at, level, outer, fields[first..])
    proof {
      unfold rest_of(dictionary, text, before)
      digits.ignores_later_bytes(text[at..], bytes[at..])
    }

    (tag, value_start) = tag_at(bytes, at) else fail malformed_field(bytes, at)
    value_end = blocks.find(bytes, at, separator)
    prove grammar.tag_at(text, at) == (tag, value_start)
    prove value_start <= value_end < end
    prove grammar.next_separator(text, value_start, separator) == value_end
    at = value_end + 1

    // A sum of 0 means a member that comes before any entry has begun.
    step = steps[dictionary.column(tag)]
    if step < special and level.found + step > 0 {
      level.found += step
      fields.push(wide_field(tag, outer.size, value_start, value_end))
      prove grammar.after_field(dictionary, text, before)
        == reading_of(at, level, outer, fields[first..])
      continue
    }

    nesting.nest_field(dictionary, tag, edit level, edit outer)
    fields.push(wide_field(tag, outer.size, value_start, value_end))
    match dictionary.kind(tag) {
      :plain => {}
      :group_count(scope) => {
        stated = digits.count_in(bytes, value_start, value_end) else fail :bad_count(tag)
        nesting.open(Level { scope, count_tag: tag, stated, found: 0 }, edit level, edit outer)
      }
      :raw_count(value_tag) => {
        size = digits.count_in(bytes, value_start, value_end) else fail :bad_count(tag)
        raw_start = raw_value_start(bytes, at, end, separator, value_tag, size)
        fields.push(wide_field(value_tag, outer.size, raw_start, raw_start + size))
        at = raw_start + size + 1
      }
      :raw_value => fail :uncounted_raw_value(tag)
      :framing => fail :framing_tag_in_body(tag)
    }

    prove grammar.after_field(dictionary, text, before)
      == reading_of(at, level, outer, fields[first..])
    steps = dictionary.steps_in(level.scope)
  }

  nesting.close_all(level, outer)
}

spec fn reading_of(at: Int, level: Level, outer: [Level], fields: [WideField]) -> Reading {
  Reading { at, level, outer, fields: fields.map(field => field.plain()) }
}

inline fn wide_field(tag: Tag, depth: Size, start: Size, end: Size) -> WideField {
  WideField { tag: u32(tag), depth: u32(depth), value_start: u32(start), value_end: u32(end) }
}

// Returns the tag of the field at `at`, and where its value starts.
inline fn tag_at(bytes: [u8], at: Size) -> (Tag, Size)? {
  number = digits.leading_number(bytes[at..])
  if not (1 <= number.size <= max_tag_digits) or bytes[at + number.size] != '=' { return none }
  (number.value, at + number.size + 1)
}

fn malformed_field(bytes: [u8], at: Size) -> Reason {
  require at <= bytes.size

  size = digits.leading_number(bytes[at..]).size
  if 1 <= size <= max_tag_digits { :missing_equals(at) } else { :bad_tag(at) }
}

// Checks the raw field that should be at `at`. Only its size says where it ends.
fn raw_value_start(
  bytes: [u8],
  at: Size,
  body_end: Size,
  separator: u8,
  tag: Tag,
  size: Count,
) -> Size fails Reason {
  spec plain = grammar.raw_value_at(bytes[..body_end], at, separator, tag, size)

  proved require 1 <= at <= body_end <= bytes.size - 3, bytes[body_end..].starts_with("10=")
  proved require bytes[body_end - 1] == separator, not separator.is_digit(), tag != 10
  claim if succeeds { plain == result }
  claim if fails reason { plain fails reason }

  prove if at == body_end { digits.leading(bytes[at..]).value == 10 }

  (found, start) = tag_at(bytes, at) else fail :missing_raw_value(tag)
  if found != tag { fail :missing_raw_value(tag) }
  if start + size >= body_end or bytes[start + size] != separator {
    fail :wrong_raw_count(tag, size)
  }

  start
}
