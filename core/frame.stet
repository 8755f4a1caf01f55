// Checks a message's header, length and checksum.

import ./blocks
import ./dictionary { Dictionary }
import ./digits
import ./format { Count, trailer_size }
import ./reasons { Reason }
import ./proofs/plain/grammar

pub type Frame =
  | sound(body_start: Size, body_end: Size)
  // The bytes end too soon to tell. The length is known once the header is whole.
  | incomplete(length: Count?)
  // `min_size` is how far the message is known to reach, by a length that leads to a checksum, or
  // to within a byte of one.
  | broken(reason: Reason, min_size: Size)

// Says that the message's length is that of the body `start..end`, and that its checksum is right.
pub spec fn is_sound(dictionary: Dictionary, bytes: [u8], start: Int, end: Int) -> Bool {
  dictionary.marker.size + 1 < start <= end
    and end + 7 <= bytes.size
    and bytes.starts_with(dictionary.marker)
    and spells(bytes[dictionary.marker.size..start - 1], end - start)
    and bytes[start - 1] == dictionary.separator
    and bytes[end - 1] == dictionary.separator
    and bytes[end..].starts_with("10=")
    and spells(bytes[end + 3..end + 6], bytes[..end].sum() % 256)
    and bytes[end + 6] == dictionary.separator
}

spec fn spells(text: [u8], number: Int) -> Bool {
  (every byte in text { byte.is_digit() }) and value_of_digits(text, 10) == number
}

// Judges the frame of the message that `bytes` should begin with.
pub inline fn read_frame(dictionary: Dictionary, bytes: [u8]) -> Frame {
  claim if result is :sound(start, end) { is_sound(dictionary, bytes, start, end) }
  claim result == grammar.frame_of(dictionary, bytes)

  // A sound message passes, if its length has at most 8 digits and is within the limit.
  claim every start in 0..dictionary.marker.size + 10 {
    every end in start..=start + dictionary.max_body_size {
      if is_sound(dictionary, bytes, start, end) { result == :sound(start, end) }
    }
  }

  marker = dictionary.marker[..]
  separator = dictionary.separator
  if not bytes.starts_with(marker) {
    return if marker.starts_with(bytes) { :incomplete(none) } else { :broken(:no_header, 1) }
  }

  length = digits.leading_number(bytes[marker.size..])
  body_start = marker.size + length.size + 1
  if body_start > bytes.size { return :incomplete(none) }
  if length.size == 0 or bytes[body_start - 1] != separator { return :broken(:bad_length, 1) }
  if length.value > dictionary.max_body_size { return :broken(:too_long(length.value), 1) }

  body_end = body_start + length.value
  if body_end + trailer_size > bytes.size {
    reach = near_miss(bytes, body_end, separator) else return :incomplete(length.value)
    return :broken(:wrong_length(length.value), reach)
  }

  trailer = bytes[body_end - 1..body_end + trailer_size]
  if not has_checksum_tag(trailer, separator) {
    return :broken(:wrong_length(length.value), near_miss(bytes, body_end, separator) else 1)
  }

  min_size = body_end + "10=".size
  stated = stated_checksum(trailer, separator) else return :broken(:bad_checksum, min_size)
  actual = blocks.checksum(bytes, body_end)
  if stated != actual { return :broken(:wrong_checksum(stated, actual), min_size) }
  :sound(body_start, body_end)
}

// Returns the end of a "10=" that's one byte from `body_end`. The byte that was lost or added may
// have spoiled a raw count, and then only the length shows that the raw value is in this message.
fn near_miss(bytes: [u8], body_end: Size, separator: u8) -> Size? {
  if bytes.slice(body_end - 2, body_end + 2) is some(early) and has_checksum_tag(early, separator) {
    return body_end + 2
  }

  late = try bytes.slice(body_end, body_end + 4)
  if has_checksum_tag(late, separator) { body_end + 4 } else { none }
}

// Here and below, `trailer` is "|10=123|", with the separator of the field before it.
inline fn has_checksum_tag(trailer: [u8], separator: u8) -> Bool {
  require trailer.size >= 4

  trailer[0] == separator and trailer[1] == '1' and trailer[2] == '0' and trailer[3] == '='
}

inline fn stated_checksum(trailer: [u8], separator: u8) -> Int? {
  require trailer.size == 8

  (hundreds, tens, ones) = (trailer[4], trailer[5], trailer[6])
  if not (hundreds.is_digit() and tens.is_digit() and ones.is_digit()) { return none }
  if trailer[7] != separator { return none }
  Int(hundreds) * 100 + Int(tens) * 10 + Int(ones) - 111 * Int('0')
}
