// Finds the line end that a log may have after a trailer.

import ./dictionary { Dictionary }

pub type LineEndSize = Int where 0 <= it <= 2

// Returns the size of the line end at `at`, which is 0 if there's none or the feed doesn't have
// them. Returns none if it takes more bytes to tell. `is_last` says that none will follow these.
pub inline fn size_at(
  dictionary: Dictionary,
  bytes: [u8],
  at: Size,
  is_last: Bool,
) -> LineEndSize? {
  proved require at <= bytes.size

  if not dictionary.has_line_ends { return 0 }
  match bytes[at..] {
    ['\n', ..] => 1
    ['\r', '\n', ..] => 2
    [] | ['\r'] if not is_last => none
    else => 0
  }
}
