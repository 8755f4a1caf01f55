// Writes messages for the tests.

import tagwire { Dictionary, Raw }

pub const raws = [Raw { count: 95, value: 96 }, Raw { count: 354, value: 999_999 }]

pub fn dictionary() -> Dictionary {
  Dictionary(raws: raws, separator: '|') catch _ { never }
}

// Puts a right header and trailer around any body.
pub fn framed(body: Str) -> Text { with_checksum("8=TW1|9={body.size}|{body}") }

pub fn with_checksum(text: Str) -> Text {
  "{text}10={(text.bytes.sum(byte => Int(byte)) % 256).zero_pad(3)}|"
}

pub fn raw(value: Str) -> Text { "95={value.size}|96={value}|" }
