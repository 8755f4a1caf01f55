// The format as a plain parser that's only for proofs. It's never built.
//
// The real code claims to give its answers. Keep the two apart, however alike they look, since a
// slip in a shared helper would change both.

import ./dictionary { Dictionary, Group, Kind, Raw, Role }
import ./digits { leading }
import ./format { Tag }
import ./frame { Frame }

// What a dictionary was made from.
pub data Feed { groups: List<Group>, raws: List<Raw> }

internal spec fn Feed.kind(self, tag: Int) -> Kind {
  opaque

  claim if result is :group_count(scope) { 1 <= scope <= @groups.size }
  claim (result == :framing) == (8 <= tag <= 10)

  if 8 <= tag <= 10 { return :framing }
  if @groups.find_where(group => group.count == tag) is some(i) { return :group_count(i + 1) }
  if @raws.find_where(raw => raw.count == tag) is some(i) { return :raw_count(@raws[i].value) }
  if @raws.any(raw => raw.value == tag) { :raw_value } else { :plain }
}

// The top level has every tag that no group has.
internal spec fn Feed.role(self, scope: Int, tag: Tag) -> Role {
  opaque

  if scope == 0 {
    return if @groups.any(group => group.members.has(tag)) { :stranger } else { :member }
  }

  group = @groups.get(scope - 1) else return :stranger
  if not group.members.has(tag) { return :stranger }
  if group.members[0] == tag { :first_member } else { :member }
}

// Judges the frame of the message that `bytes` should begin with.
pub spec fn frame_of(dictionary: Dictionary, bytes: [u8]) -> Frame {
  opaque

  (marker, separator) = (dictionary.marker, dictionary.separator)
  if not appears_at(bytes, marker, 0) {
    return if appears_at(marker, bytes, 0) { :incomplete(none) } else { :broken(:no_header, 1) }
  }

  length = leading(bytes[marker.size..])
  start = marker.size + length.size + 1
  end = start + length.value
  if start > bytes.size { return :incomplete(none) }
  if length.size == 0 or bytes[start - 1] != separator { return :broken(:bad_length, 1) }
  if length.value > dictionary.max_body_size { return :broken(:too_long(length.value), 1) }
  if end + 7 > bytes.size { return :incomplete(length.value) }
  if not has_checksum_tag(bytes, end - 1, separator) {
    return :broken(:wrong_length(length.value), 1)
  }

  if not has_trailer(bytes, end - 1, separator) { return :broken(:bad_checksum, end + 3) }
  stated = (bytes[end + 3] - '0') * 100 + (bytes[end + 4] - '0') * 10 + (bytes[end + 5] - '0')
  actual = bytes[..end].sum() % 256
  if stated == actual {
    :sound(start, end)
  } else {
    :broken(:wrong_checksum(stated, actual), end + 3)
  }
}

// Says that "|10=" is at `at`.
spec fn has_checksum_tag(bytes: [u8], at: Int, separator: u8) -> Bool {
  0 <= at <= bytes.size - 4
    and bytes[at] == separator
    and bytes[at + 1] == '1'
    and bytes[at + 2] == '0'
    and bytes[at + 3] == '='
}

// Says that "|10=123|" is at `at`, with any three digits.
pub spec fn has_trailer(bytes: [u8], at: Int, separator: u8) -> Bool {
  has_checksum_tag(bytes, at, separator)
    and at + 8 <= bytes.size
    and bytes[at + 4].is_digit()
    and bytes[at + 5].is_digit()
    and bytes[at + 6].is_digit()
    and bytes[at + 7] == separator
}
