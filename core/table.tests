import sim

fn bytes_per_item<T: Owned + Copy>(item: T) -> Int {
  var items = List<T>()
  sim.bytes_allocated(() => items.grow_to(1024, item)) / 1024
}

test "peak_bytes knows how large the items of each list are" {
  table = Table { keys: [0], ends: [0] }
  expect bytes_per_item(table.keys[0]) + bytes_per_item(table.ends[0]) == bytes_per_slot
  expect bytes_per_item(Other.wide(0, 0, 0)) == bytes_per_other
  expect bytes_per_item(WideField { tag: 0, depth: 0, value_start: 0, value_end: 0 })
    == bytes_per_wide_field
}
