// Writes messages for the tests, the scripts and the benchmark. It uses none of the package's code.

// A valid message of 22 bytes.
pub const good = "8=TW1|9=5|35=0|10=069|"

// Puts a right header and trailer around any body.
pub fn framed(body: Str) -> Text { with_checksum("8=TW1|9={body.size}|{body}") }

// The same, for a body that needn't be text, and for any version and separator.
pub fn framed_bytes(body: [u8], version: Str = "TW1", separator: u8 = '|') -> List<u8> {
  start = concat(["8={version}", [separator], "9={body.size}", [separator], body])
  concat([start, checksum_field(start), [separator]])
}

// Puts a right trailer after a header and a body, which may be wrong.
pub fn with_checksum(start: Str) -> Text { "{start}{checksum_field(start)}|" }

fn checksum_field(start: [u8]) -> Text { "10={(start.sum(byte => Int(byte)) % 256).zero_pad(3)}" }

// Returns the raw field 96 with its count.
pub fn raw(value: Str) -> Text { "95={value.size}|96={value}|" }
