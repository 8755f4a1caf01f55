// Finds the end of a stretch that has no sound frame.
//
// It ends before the next header or after the next trailer and its line end. But a raw value may
// hold either, or a whole message, so nothing in a counted run ends it. Only the "=COUNT|TAG="
// before the run has to be intact for that, since the damage may be right beside it. The exception
// is a count that the damage has turned into a trailer. A run is still searched for other counts,
// since one whose own count is wrong may end in the middle of a later message's raw value.
//
// A count that's over `max_count` is false, and has no run.

part proofs/recovery

import ./dictionary { Dictionary }
import ./digits
import ./format { Count, max_tag_digits, trailer_size }
import ./line_ends
import ./reasons { Reason }
import ./proofs/plain/grammar { counted_run_end, damage_end, has_piece, has_piece_from }

pub type Progress =
  | ended(at: Size)
  // It takes more bytes to tell. In the middle of a raw value, `run_end` is past the end of these.
  | paused(at: Size, run_end: Int)

type Landmark = header | trailer | raw_run(size: Size) | nothing | undecided

// "|10=123|", in which # is any digit.
const trailer_pattern = "|10=###|"

// Returns the largest raw count to trust in a stretch that's rejected for this reason. A message
// that says its body is within the limit can't hold a raw value that's over it. Any other stretch
// may be an intact message that's too long, or of another version.
pub fn max_raw_count(dictionary: Dictionary, reason: Reason) -> Count {
  is_in_header = reason is :no_header | :bad_length | :too_long(_)
  if is_in_header { format.max_count } else { dictionary.max_body_size }
}

// Searches from `from` for an end that's no earlier than `min_end`. The counted runs before `from`
// reach as far as `run_end`. `is_last` says that no bytes will follow these.
pub fn skip_damage(
  dictionary: Dictionary,
  bytes: [u8],
  from: Size,
  min_end: Int,
  run_end: Int,
  max_count: Count,
  is_last: Bool,
) -> Progress {
  spec search = Search { dictionary, bytes, from, min_end, run_end, max_count, is_last }

  claim if result is :ended(end) { max(from, min_end) <= end <= bytes.size }
  claim if result is :paused(next, _) and from <= bytes.size {
    from <= next <= bytes.size and (next == bytes.size or not is_last)
  }

  claim if result is :paused(_, covered) { run_end <= covered <= max(run_end, 1 << 57) }
  claim search.gets_to(result)

  var at = from, covered = run_end
  while at < bytes.size {
    trailer_end = at + trailer_pattern.size
    found = landmark(dictionary, bytes[at..], max_count)
    proof search.steps(at, covered, found)
    match found {
      :header if at >= covered and at >= min_end => return :ended(at)
      :trailer if at >= covered and trailer_end >= min_end => {
        line_end = line_ends.size_at(dictionary, bytes, trailer_end, is_last) else break
        return :ended(trailer_end + line_end)
      }
      :raw_run(size) => covered = max(covered, at + size)
      :undecided if not is_last => break
      :header | :trailer | :nothing | :undecided => {}
    }

    at += 1
  }

  :paused(at, covered)
}

// If the separator is a line feed, one byte can both finish a line end and begin a trailer. The
// rest of that trailer is a rejection by itself, as it is without line ends. Otherwise its checksum
// could be taken for a raw count, which would change the messages that come out.
//
// Returns that rejection's size if it's at `at`, or else 0, or none if it takes more bytes to tell.
pub fn lone_trailer_size(dictionary: Dictionary, bytes: [u8], at: Size, is_last: Bool) -> Size? {
  proved require at <= bytes.size
  claim if is_last { result is not none }
  claim if result is some(size) {
    at + size <= bytes.size and is_lone_trailer_size(dictionary, bytes, at, is_last, size)
  }

  if dictionary.lookbehind() == 0 or bytes[..at] is not [.., '\n' | '\r', '\n'] { return 0 }
  match trailer(bytes[at - 1..]) {
    :trailer => trailer_size + try line_ends.size_at(dictionary, bytes, at + trailer_size, is_last)
    :undecided if not is_last => none
    else => 0
  }
}

inline fn landmark(dictionary: Dictionary, bytes: [u8], max_count: Count) -> Landmark {
  require bytes.size > 0

  match bytes[0] {
    '8' => header(dictionary.marker, bytes)
    '=' => raw_run(dictionary, bytes, max_count)
    byte if byte == dictionary.separator => trailer(bytes)
    else => :nothing
  }
}

fn header(marker: [u8], bytes: [u8]) -> Landmark {
  if bytes.starts_with(marker) { return :header }
  if marker.starts_with(bytes) { :undecided } else { :nothing }
}

// `bytes` begins with the separator.
fn trailer(bytes: [u8]) -> Landmark {
  claim result is :trailer | :nothing | :undecided
  claim (result == :nothing) == any i in 0..min(bytes.size, 8) { not fits_a_trailer(bytes, i) }
  claim result == :nothing or (result == :undecided) == (bytes.size < 8)

  for i, wanted in trailer_pattern.bytes {
    byte = bytes.get(i) else return :undecided
    is_match = match wanted {
      '|' => byte == bytes[0]
      '#' => byte.is_digit()
      else => byte == wanted
    }

    if not is_match { return :nothing }
  }

  :trailer
}

// `bytes` begins with an equals sign. The run's size counts from there.
fn raw_run(dictionary: Dictionary, bytes: [u8], max_count: Count) -> Landmark {
  require bytes.size > 0

  count = digits.leading_number(bytes[1..])
  after_count = bytes.get(1 + count.size) else return :undecided
  if count.size == 0 or after_count != dictionary.separator { return :nothing }
  if count.value > max_count { return :nothing }

  tag_start = count.size + 2
  tag = digits.leading_number(bytes[tag_start..])
  after_tag = bytes.get(tag_start + tag.size) else return :undecided
  if not (1 <= tag.size <= max_tag_digits) or after_tag != '=' { return :nothing }
  if dictionary.kind(tag.value) is not :raw_value { return :nothing }
  :raw_run(tag_start + tag.size + 1 + count.value)
}
