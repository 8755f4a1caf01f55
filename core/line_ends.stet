// Finds the line end that a log may have after a trailer.

import ./dictionary { Dictionary }
import ./proofs/plain/grammar

pub type LineEndSize = Int where 0 <= it <= 2

// Returns the size of the line end at `at`, which is 0 if there's none or the feed doesn't have
// them. Returns none if it takes more bytes to tell. `is_last` says that none will follow these.
pub inline fn size_at(
  dictionary: Dictionary,
  bytes: [u8],
  at: Size,
  is_last: Bool,
) -> LineEndSize? {
  proved require at <= bytes.size
  claim (result is none) == not is_decided(dictionary, bytes, at, is_last)
  claim if result is some(size) { at + size == grammar.after_line_end(dictionary, bytes, at) }

  if not dictionary.has_line_ends { return 0 }
  match bytes[at..] {
    ['\n', ..] => 1
    ['\r', '\n', ..] => 2
    [] | ['\r'] if not is_last => none
    else => 0
  }
}

// Says that no later byte can change whether there's a line end at `at`.
pub spec fn is_decided(dictionary: Dictionary, bytes: [u8], at: Int, is_last: Bool) -> Bool {
  is_last or not dictionary.has_line_ends or at + Int(bytes.get(at) == '\r') < bytes.size
}
