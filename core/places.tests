test "the places are those of the first set bits" (drawn: [u64; stripe]) {
  var places = [u8(0); stripe * row_size]
  find_places(drawn, edit places)
  for i, mask in drawn {
    set = List.filled_by(64, bit => u8(bit)).filter(bit => (mask >> bit) & 1 == 1)
    expect places.chunk(i, row_size) == List.filled_by(row_size, k => set.get(k) else 64)
  }
}
