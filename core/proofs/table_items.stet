// How a table's slots stand for the plain parser's items.

part of table

pub spec fn Table.is_valid(self) -> Bool {
  @has_items(0, 0, @offset, @items) and every item in @items { @offset <= item.end }
}

// Says that it's valid, and that its messages are in `bytes`, which start at the offset `base`.
pub spec fn Table.is_of(self, bytes: [u8], base: Int) -> Bool {
  0 <= base <= @offset <= base + bytes.size <= max_stream_size
    and @is_valid()
    and grammar.are_in(@items, bytes, base)
}

pub spec fn are_filled(tables: [Table], bytes: [u8], base: Int) -> Bool {
  every table in tables { table.size > 0 and table.is_of(bytes, base) }
}

pub spec fn items_in(tables: [Table]) -> [grammar.Item] { tables.flat_map(table => table.items) }

// Where a message that's added next has to start in the stream.
pub spec fn Table.end(self) -> Int { end_of(@items, @offset) }

pub spec fn end_of(items: [grammar.Item], start: Int) -> Int {
  if items.is_empty() { start } else { items[items.size - 1].end }
}

// Says that these are all of the items from the heading at `slot` on. Those before it have used
// `other` of `others`, and end at `at` in the stream.
pub spec fn Table.has_items(self, slot: Int, other: Int, at: Int, items: [grammar.Item]) -> Bool {
  opaque

  decreases items.size
  claim if result { slot <= @size and items.is_empty() == (slot == @size) }

  if items.is_empty() { return slot == @size and other == @others.size }
  @has_item(slot, other, at, items[0])
    and @has_items(@next_slot(slot), other + Int(@is_other(slot)), items[0].end, items[1..])
}

pub spec fn Table.is_other(self, slot: Int) -> Bool {
  @keys.get(slot) is some(key) and is_other_heading(key)
}

pub spec fn Table.next_slot(self, slot: Int) -> Int {
  slot + 1 + slots_after(@keys.get(slot) else 0)
}

pub spec fn Table.has_item(self, slot: Int, other: Int, at: Int, item: grammar.Item) -> Bool {
  opaque

  claim if result { 0 <= slot < @next_slot(slot) <= @size }

  0 <= slot < @size and match item.content {
    :rejected(reason) => {
      @is_other(slot)
        and @others.get(other) is some(:rejected(found))
        and found.offset == item.offset
        and found.size == item.end - item.offset
        and found.reason == reason
    }
    :message(bytes, fields) => {
      item.offset == at
        and item.end == at + bytes.size
        and if @is_other(slot) {
          @others.get(other) is some(:wide(size, first, end))
            and size == bytes.size
            and end == first + fields.size
            and @has_wide(first - first_wide_slot, fields)
        } else {
          is_heading(@keys[slot], bytes, fields.size)
            and @has_packed(slot, grammar.without_trailer(bytes), fields)
        }
    }
  }
}

pub proof fn packs_few_fields(text: [u8], keys: [u16], ends: [u16], fields: [grammar.Field]) {
  require packs(text, keys, ends, fields), every field in fields { field.start <= field.end }
  claim ends.last() is some(end) and 3 * fields.size <= end

  are_spread_out(ends)
}

proof fn are_spread_out(ends: [u16]) {
  require ends.size > 0, every i in 1..ends.size { ends[i] >= ends[i - 1] + 3 }
  claim ends[ends.size - 1] >= 3 * (ends.size - 1)

  if ends.size > 1 { are_spread_out(ends[..ends.size - 1]) }
}

pub spec fn Table.has_wide(self, first: Int, fields: [grammar.Field]) -> Bool {
  0 <= first <= @wide.size - fields.size
    and every i, field in fields { @wide[first + i].plain() == field }
}

// Says that it's an earlier table with just this item added, and not yet noted.
pub spec fn Table.has_added(self, earlier: Table, item: grammar.Item) -> Bool {
  @extends(earlier)
    and @next_slot(earlier.size) == @size
    and @others.size == earlier.others.size + Int(@is_other(earlier.size))
    and @has_item(earlier.size, earlier.others.size, earlier.end(), item)
    and @has_new_wide_fields(earlier)
}

// Says that a wide message which has just been added can be removed without touching the others.
pub spec fn Table.has_new_wide_fields(self, earlier: Table) -> Bool {
  some(:wide(_, first, _)) = @others.get(earlier.others.size) else return true
  first == first_wide_slot + earlier.wide.size
}

// Notes the item that has just been added to `earlier`. It does nothing when the program runs.
internal inline fn Table.note(edit self, earlier: ProofOnly<Table>, item: ProofOnly<grammar.Item>) {
  proved require earlier.is_valid(), @extends(earlier), @next_slot(earlier.size) == @size
  proved require @others.size == earlier.others.size + Int(@is_other(earlier.size))
  proved require @has_item(earlier.size, earlier.others.size, earlier.end(), item),
    @offset <= item.end
  claim @is_valid() and @items == earlier.items + [item] and @offset == earlier.offset

  @items = proof_only(@items + [item])
  proof @keeps_items(earlier, 0, 0, @offset, earlier.items, [item])
}

proof fn Table.keeps_items(
  self,
  earlier: Table,
  slot: Int,
  other: Int,
  at: Int,
  items: [grammar.Item],
  added: [grammar.Item],
) {
  require Table { ..self, items: earlier.items }.extends(earlier)
  require earlier.has_items(slot, other, at, items)
  require @has_items(earlier.size, earlier.others.size, end_of(items, at), added)
  decreases items.size
  claim @has_items(slot, other, at, items + added)

  if not items.is_empty() {
    next = earlier.next_slot(slot)

    @keeps_items(earlier, next, other + Int(@is_other(slot)), items[0].end, items[1..], added)
  }
}

spec fn most_slots(items: [grammar.Item]) -> Int {
  items.sum(item => if item.content is :message(_, fields) { 1 + fields.size } else { 1 })
}

proof fn Table.has_few_slots(self, slot: Int, other: Int, at: Int, items: [grammar.Item]) {
  require @has_items(slot, other, at, items)
  decreases items.size
  claim @size - slot <= most_slots(items)

  if not items.is_empty() {
    @has_few_slots(@next_slot(slot), other + Int(@is_other(slot)), items[0].end, items[1..])
  }
}

proof fn have_few_slots(tables: [Table]) {
  require every table in tables { table.is_valid() }
  claim tables.sum(each => each.size) <= most_slots(items_in(tables))

  if tables.size > 0 {
    tables[0].has_few_slots(0, 0, tables[0].offset, tables[0].items)
    have_few_slots(tables[1..])
  }
}

proof fn need_few_slots(items: [grammar.Item], stream: [u8]) {
  require items.size > 0,
    grammar.are_in(items, stream, 0),
    every item in items { item.offset < item.end }
  require every i in 1..items.size { items[i].offset == items[i - 1].end }
  claim most_slots(items) <= stream.size - items[0].offset

  if items.size > 1 { need_few_slots(items[1..], stream) }
}

// A stream's tables have no more slots than it has bytes.
pub proof fn fit_their_stream(tables: [Table], dictionary: Dictionary, stream: [u8]) {
  require stream.size <= Size.max_items(), are_filled(tables, stream, 0)
  require items_in(tables) == grammar.items_from(dictionary, stream, 0)
  claim tables.sum(each => each.size) <= stream.size

  have_few_slots(tables)
  if stream.size > 0 {
    delivery.no_byte_is_lost_or_repeated(dictionary, stream, 0)
    need_few_slots(items_in(tables), stream)
  }
}
