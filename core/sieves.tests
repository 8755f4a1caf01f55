test "members are never mistaken, and a few are all found" (drawn: List<u16>) {
  plain: List<Tag> = drawn.map(tag => tag % 12_000)
  members = Members(plain, 7)
  for start in 0..short_tag_limit by 64 {
    tags = List.filled_by(64, k => u16(min(start + k, short_tag_limit - 1)))
    expected = masks.bitmask_x64(k => not plain.has(tags[k]))
    expect members.others(tags) & expected == expected
    if plain.size <= 4 { expect members.others(tags) == expected }
    expect members.firsts(tags) == if start == 0 { 1 << 7 } else { 0 }
  }
}

test "a named tag is never missed" (drawn: [u16; 32]) {
  tags = drawn.map(tag => tag % short_tag_limit)
  expect Named(tags.map(tag => Tag(tag))).among(tags) == 0xffff_ffff
  expect Named([]).among(tags) == 0
}
