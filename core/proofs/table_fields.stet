// How a table's slots stand for the plain parser's fields. `bytes` is the message that they're in.

part of table

pub spec fn Table.field_at(self, bytes: [u8], slot: Int) -> grammar.Field {
  opaque

  if @wide.get(slot - first_wide_slot) is some(field) { return field.plain() }
  (key, cut) = (@keys.get(slot) else 0, @ends.get(slot - 1) else 0)
  short = Int(key) % (1 << tag_bits)
  (tag, start) = if short == long_tag {
    grammar.tag_at(grammar.without_trailer(bytes), cut + 1) catch _ { (0, 0) }
  } else {
    (short, cut + value_offset(short))
  }

  grammar.Field { tag, depth: Int(key) / (1 << tag_bits), start, end: @ends.get(slot) else 0 }
}

pub spec fn Table.is_field(self, bytes: [u8], slot: Int) -> Bool {
  field = @field_at(bytes, slot)
  field.is_within(bytes.size)
    and if slot >= first_wide_slot {
      @wide.get(slot - first_wide_slot) is some(wide) and wide.plain() == field
    } else {
      1 <= slot < @keys.size - spare_slots
        and @keys[slot] == key_of(field.tag, field.depth)
        and @ends[slot] == field.end
        and is_after(grammar.without_trailer(bytes), @ends[slot - 1], field)
    }
}

pub spec fn Table.are_fields(self, bytes: [u8], first: Int, end: Int) -> Bool {
  1 <= first
    and end
      <= (if first >= first_wide_slot {
        first_wide_slot + @wide.size
      } else {
        @keys.size - spare_slots
      })
    and every slot in first..end { @is_field(bytes, slot) }
    and (first >= first_wide_slot or every slot in first + 1..end { @is_in_order(bytes, slot) })
}

pub spec fn Table.is_in_order(self, bytes: [u8], slot: Int) -> Bool {
  opaque

  may_follow(@field_at(bytes, slot - 1).depth, @field_at(bytes, slot))
}

pub spec fn Table.fields_in(self, bytes: [u8], first: Int, end: Int) -> [grammar.Field] {
  opaque

  claim result.size == max(end - first, 0)
  claim every i, field in result { field == @field_at(bytes, first + i) }

  range_list(0, max(end - first, 0)).map(i => @field_at(bytes, first + i))
}

pub spec fn Table.has_fields(
  self,
  bytes: [u8],
  first: Int,
  end: Int,
  fields: [grammar.Field],
) -> Bool {
  @are_fields(bytes, first, end) and @fields_in(bytes, first, end) == fields
}

// Says that `found` is the first of the slots `first..end` with this tag and depth, or else `end`.
pub spec fn Table.is_first(
  self,
  bytes: [u8],
  first: Int,
  end: Int,
  tag: Int,
  depth: Int,
  found: Int,
) -> Bool {
  first <= found <= end
    and (found == end or @field_at(bytes, found).is_named(tag, depth))
    and every slot in first..found { not @field_at(bytes, slot).is_named(tag, depth) }
}

pub spec fn Table.first_with(self, bytes: [u8], first: Int, end: Int, tag: Int, depth: Int) -> Int {
  claim first > end or @is_first(bytes, first, end, tag, depth, result)

  fields = @fields_in(bytes, first, end)
  prove every slot in first..end { @field_at(bytes, slot) == fields[slot - first] }
  first + grammar.first_with(fields, tag, depth)
}

// Says that these can be the slots of a message or an entry at this depth.
pub spec fn Table.is_entry(self, bytes: [u8], first: Int, end: Int, depth: Int) -> Bool {
  @are_fields(bytes, first, end)
    and first <= end
    and depth < u32.max_value()
    and (first >= first_wide_slot or depth <= max_packed_depth)
}

pub proof fn has_key(tag: u16, depth: u32) {
  require tag <= long_tag, depth <= max_packed_depth
  claim tag | depth_bits(depth) == depth * (long_tag + 1) + tag
}

proof fn cancels_its_depth(key: u16, depth: u32) {
  spec tag = key ^ depth_bits(depth)

  require depth <= max_packed_depth

  claim if key >> tag_bits == depth { tag == key & long_tag } else { tag > long_tag } by bits
}

pub proof fn Table.unpacks(self, bytes: [u8], heading_slot: Int, fields: [grammar.Field]) {
  spec (text, end) = (grammar.without_trailer(bytes), heading_slot + 1 + fields.size)

  require @has_packed(heading_slot, text, fields), grammar.are_within(fields, bytes.size)

  claim @has_fields(bytes, heading_slot + 1, end, fields)
}

pub proof fn Table.reads_wide(self, bytes: [u8], first: Int, fields: [grammar.Field]) {
  require @has_wide(first - first_wide_slot, fields), grammar.are_within(fields, bytes.size)
  claim @has_fields(bytes, first, first + fields.size, fields)
}
