const chunk_size = 64 << 10

// Feeds messages of one size, and returns how many bytes it took for room to be freed, if it was.
fn Usage.fed_until_quiet(edit self, message_size: Size) -> Int? {
  for fed in 0..500_000_000 by chunk_size {
    if @has_been_quiet() { return fed }
    @add_call(fed % message_size, chunk_size)
  }

  none
}

test "a feed of large messages keeps its room" {
  var usage = Usage()
  expect usage.fed_until_quiet(each(2_000_000, 100_000_030)) is none
}

test "room is freed within 100 MB of much smaller messages, even if they aren't small" {
  var usage = Usage()
  usage.add_call(90_000_000, chunk_size)
  expect usage.fed_until_quiet(each(23, 500_000, 10_000_000)) is some(99_000_000..=99_900_000)
}
