// Why a field that's found in a lane is the first with its tag.

part of near

// Says that they're absent, or else the table's from `first` on.
pub spec fn Slots.start_at(self, table: Table, first: Int) -> Bool {
  (every key in @keys { key == 0xffff })
    or (table.keys.slice(first, first + slot_count) == @keys
      and table.ends.slice(first - 1, first + slot_count) == @ends)
}

pub spec fn Near.is_from(self, slots: Slots, start: Lookahead, depth: u32) -> Bool {
  @ends == slots.ends[start..start + lanes + 1]
    and every lane in 0..lanes { @tags[lane] == slots.keys[start + lane] ^ depth_bits(depth) }
}

// Says that it finds nothing, or else has the fields from the slot `first` on.
pub spec fn Near.is_of(self, table: Table, bytes: [u8], first: Int, depth: Int) -> Bool {
  opaque

  (every tag in @tags { tag >= short_tag_limit })
    or every slot in first..first + @size { @has(slot - first, table.field_at(bytes, slot), depth) }
}

spec fn Near.has(self, lane: Int, field: grammar.Field, depth: Int) -> Bool {
  0 <= lane < lanes
    and if field.depth == depth and 0 <= field.tag < short_tag_limit {
      @tags[lane] == field.tag and @value_at(lane, field.tag) == (field.start, field.end)
    } else {
      @tags[lane] >= short_tag_limit
    }
}

pub spec fn Near.value_at(self, lane: Int, tag: Tag) -> (Int, Int) {
  ((@ends.get(lane) else 0) + value_offset(tag), Int(@ends.get(lane + 1) else 0))
}

pub proof fn Near.has_its_fields(
  self,
  slots: Slots,
  start: Lookahead,
  table: Table,
  bytes: [u8],
  first: Int,
  end: Int,
  depth: u32,
) {
  require @is_from(slots, start, depth), slots.start_at(table, first - start)
  require table.is_entry(bytes, first, end, depth), @size <= end - first
  claim @is_of(table, bytes, first, depth)

  if any key in slots.keys { key != 0xffff } {
    prove every slot in first..first + @size {
      @has(slot - first, table.field_at(bytes, slot), depth)
    } by {
      cancels_its_depth(table.keys[slot], depth)
    }
  }
}

proof fn cancels_its_depth(key: u16, depth: u32) {
  require depth <= max_packed_depth
  claim if key / 0x4000 == depth {
    key ^ depth_bits(depth) == key % 0x4000
  } else {
    key ^ depth_bits(depth) >= 0x4000
  } by bits
}

pub proof fn Near.finds_the_first(
  self,
  table: Table,
  bytes: [u8],
  first: Int,
  end: Int,
  tag: Tag,
  depth: Int,
) {
  require @is_of(table, bytes, first, depth), @size <= end - first
  claim if @find(tag) is some(lane) {
    field = table.field_at(bytes, first + lane)
    table.first_with(bytes, first, end, tag, depth) == first + lane < end
      and @value_at(lane, tag) == (field.start, field.end)
  }
}
