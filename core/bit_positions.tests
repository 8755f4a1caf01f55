test "the positions are those of the first set bits" (drawn: [u64; stripe]) {
  var positions = [u8(0); stripe * row_size]
  find_bit_positions(drawn, edit positions)
  for i, mask in drawn {
    set = List.filled_by(64, bit => u8(bit)).filter(bit => (mask >> bit) & 1 == 1)
    expect positions.chunk(i, row_size) == List.filled_by(row_size, k => set.get(k) else 64)
  }
}
