// Vector work on blocks of 64 bytes.

import masks

pub const block_size = 64

// The checksum passes over every block between other work, so it's where the stream is fetched
// ahead. This is far enough for the whole of the next window.
const prefetch_distance = 8192

pub type Block = [u8; block_size]

// Returns the block that starts at `at`, with zeros for any part that's past the end.
pub inline fn block_at(bytes: [u8], at: Size) -> Block {
  require at <= bytes.size
  claim every k in 0..block_size { result[k] == (bytes.get(at + k) else 0) }

  if at + block_size > bytes.size { return padded(bytes[at..]) }
  var block = [u8(0); block_size]
  for k in 0..block_size { block[k] = bytes[at + k] }
  block
}

fn padded(bytes: [u8]) -> Block {
  require bytes.size < block_size

  var block = [u8(0); block_size]
  block[..bytes.size].copy_from(bytes)
  block
}

// Returns where the first `wanted` is from `from` on, or the size if there's none.
pub inline fn find(bytes: [u8], from: Size, wanted: u8) -> Size {
  require from <= bytes.size
  claim from <= result <= bytes.size and (result == bytes.size or bytes[result] == wanted)
  claim every at in from..result { bytes[at] != wanted }

  var at = from
  while at + 32 <= bytes.size {
    invariant every before in from..at { bytes[before] != wanted }

    found = masks.bitmask_x32(k => bytes[at + k] == wanted)
    if found != 0 { return at + found.trailing_zeros() }
    at += 32
  }

  at + bytes[at..].find_or_end(wanted)
}

// Returns the sum of the first `size` bytes, modulo 256. It takes the bytes after them too, so that
// its last block can usually be loaded whole and then masked.
pub inline fn checksum(bytes: [u8], size: Size) -> u8 {
  require size <= bytes.size
  claim result == bytes[..size].sum() % 256

  var sums = [u8(0); block_size], at: Size = 0
  while at + block_size <= size {
    invariant at <= size and sums.sum() % 256 == bytes[..at].sum() % 256

    for k in 0..block_size {
      invariant sums.sum() % 256 == bytes[..at + k].sum() % 256

      sums[k] +%= bytes[at + k]
    }

    bytes.prefetch(at + prefetch_distance)
    at += block_size
  }

  bytes.prefetch(at + prefetch_distance)
  last = block_at(bytes, at)
  left = u8(size - at)
  for k in 0..block_size {
    invariant sums.sum() % 256 == bytes[..min(at + k, size)].sum() % 256

    sums[k] +%= if u8(k) < left { last[k] } else { 0 }
  }

  var total: u8 = 0
  for k in 0..block_size {
    invariant total == sums[..k].sum() % 256

    total +%= sums[k]
  }

  total
}
