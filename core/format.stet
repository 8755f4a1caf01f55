// The format's fixed tags and sizes.

pub const version_tag = 8
pub const length_tag = 9
pub const checksum_tag = 10

pub const max_tag_digits = 6
pub const max_count_digits = 8
pub const max_count = 99_999_999

// A field's position in its message has to fit in 32 bits, and an offset plus a count in an Int.
pub const max_version_size = 1 << 31
pub const max_stream_size = 1 << 62

// The size of "10=123|".
pub const trailer_size = 7

pub type Tag = Int where 0 <= it <= 999_999

// A body's length, a raw field's size or a group's number of entries.
pub type Count = Int where 0 <= it <= max_count

pub fn is_framing_tag(tag: Tag) -> Bool { version_tag <= tag <= checksum_tag }
