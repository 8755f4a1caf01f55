// Splits a message's body into fields.
//
// It works on a window of 64 bytes that begins at a field. Masks give all of the window's tags and
// separators at once, and check them, so that a field itself only costs its tag's conversion and a
// lookup. The next window begins at the first field that didn't fit, or after a raw value.

import hint
import masks
import ./blocks { Marks, block_size }
import ./dictionary { Dictionary }
import ./digits
import ./format { Count, Tag, max_tag_digits, trailer_size }
import ./nesting { Level }
import ./reasons { Reason }

// A field's tag, how many groups it's in, and where its value is, in bytes from the start of its
// message.
pub data Slot { tag: u32, depth: u32, start: u32, end: u32 }

// The well-formed fields at the start of a window, as a bit for the equals sign and the separator
// of each. `is_cut_off` says that a malformed field follows them.
data Window { equals: u64, ends: u64, is_cut_off: Bool }

// Appends a slot for each field in `bytes[start..end]`, the body of a message whose frame is sound.
// If it fails, some of them may have been appended. `outer` is only scratch space.
pub simd fn read_body(
  dictionary: Dictionary,
  bytes: [u8],
  start: Size,
  end: Size,
  edit slots: List<Slot>,
  edit outer: List<Level>,
) fails Reason {
  require start <= end, end + trailer_size <= bytes.size

  separator = dictionary.separator
  var at: Size = start, level = nesting.top_level
  outer.clear()
  while at < end {
    window = window_of(blocks.marks_of(blocks.block_at(bytes, at), separator), end - at)
    var equals = window.equals, ends = window.ends
    equals_base = at
    var ends_base: Size = at
    if ends == 0 {
      if window.is_cut_off { fail malformed_field(bytes, at) }

      // This field is longer than the window.
      ends_base = at + bytes[at..end].find_or_end(separator)
      ends = 1
    }

    while ends != 0 {
      value_start = equals_base + masks.first_set_bit(equals) + 1
      value_end = ends_base + masks.first_set_bit(ends)
      equals = masks.clear_first_set_bit(equals)
      ends = masks.clear_first_set_bit(ends)

      tag: Tag = digits.value_of(bytes.load_le64(at), value_start - 1 - at)
      nesting.place_field(dictionary, tag, edit level, edit outer)
      depth = u32(outer.size)
      slots.push(Slot { tag: u32(tag), depth, start: u32(value_start), end: u32(value_end) })
      at = value_end + 1

      match dictionary.kind(tag) {
        :plain => {}
        :group_count(scope) => {
          stated = count_in(bytes, value_start, value_end) else fail :bad_count(tag)
          nesting.open(Level { scope, count_tag: tag, stated, found: 0 }, edit level, edit outer)
        }
        :framing => fail :framing_tag_in_body(tag)
        :raw_value => fail :uncounted_raw_value(tag)
        :raw_count(value_tag) => {
          size = count_in(bytes, value_start, value_end) else fail :bad_count(tag)
          raw_start = raw_value_start(bytes[..end], at, value_tag, size, separator)
          raw_end = raw_start + size
          slots.push(Slot { tag: u32(value_tag), depth, start: u32(raw_start), end: u32(raw_end) })
          at = raw_end + 1
          break
        }
      }
    }
  }

  nesting.close_all(level, outer)
}

// `size` is how much of the body is left, from the window's first byte on.
inline fn window_of(marks: Marks, size: Size) -> Window {
  starts = (marks.separators <<% 1) | 1

  // A bit that's added at the start of a field carries through its tag, to the byte after it.
  carried = marks.digits +% starts
  tags = marks.digits & ~carried
  after_tags = carried & ~marks.digits

  two_digits = tags & (tags >> 1)
  four_digits = two_digits & (two_digits >> 2)
  seven_digits = four_digits & (four_digits >> 3)
  faults = (starts & ~tags) | seven_digits | (after_tags & ~marks.equals)

  before_fault = ~faults & (faults -% 1)
  in_body = if size >= block_size { u64.max_value() } else { (u64(1) << size) - 1 }
  ends = marks.separators & before_fault & in_body
  Window { equals: after_tags, ends, is_cut_off: faults != 0 }
}

fn malformed_field(bytes: [u8], at: Size) -> Reason {
  require at <= bytes.size

  hint.no_inline()

  size = digits.leading_number(bytes[at..]).size
  if 1 <= size <= max_tag_digits { :missing_equals(at) } else { :bad_tag(at) }
}

// Returns the count that's in `bytes[start..end]`, or none if anything else is there.
inline fn count_in(bytes: [u8], start: Size, end: Size) -> Count? {
  require start <= bytes.size

  number = digits.leading_number(bytes[start..])
  if number.size > 0 and start + number.size == end { number.value } else { none }
}

// Checks the raw field that should be at `at`, in a message that's been cut at the end of its body,
// and returns where its value starts. Only its size says where it ends.
fn raw_value_start(bytes: [u8], at: Size, tag: Tag, size: Count, separator: u8) -> Size
    fails Reason {
  require at <= bytes.size

  found = digits.leading_number(bytes[at..])
  has_tag = 1 <= found.size <= max_tag_digits and found.value == tag
  if not has_tag or bytes.get(at + found.size) != '=' { fail :missing_raw_value(tag) }

  start = at + found.size + 1
  if bytes.get(start + size) != separator { fail :wrong_raw_count(tag, size) }
  start
}
