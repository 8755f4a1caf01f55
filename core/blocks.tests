test "the checksum is the plain sum, for every size and whatever follows" {
  bytes = List.filled_by(200, i => u8.wrap(i * i + 131))
  for size in 0..=bytes.size {
    expected = u8(bytes[..size].sum(byte => Int(byte)) % 256)
    expect checksum(bytes, size) == expected
    expect checksum(bytes[..size], size) == expected
  }
}
