// Why the entries that are found ahead are the plain parser's.

part of table

// The slots before `end`, in which a group at `depth` is being read.
pub spec data Walk { table: Table, bytes: List<u8>, end: Int, depth: Int }

pub spec fn Walk.field(self, slot: Int) -> grammar.Field { @table.field_at(@bytes, slot) }

pub spec fn Walk.entries_from(self, first: Int) -> [List<grammar.Field>] {
  grammar.entries_in(@table.fields_in(@bytes, first, @end), @depth)
}

pub spec fn Walk.is_outside(self, slot: Int) -> Bool { slot >= @end or @field(slot).depth < @depth }

// Says that an entry may begin here, unless the group has ended.
pub spec fn Walk.can_start(self, first: Int) -> Bool {
  @table.are_fields(@bytes, first, @end)
    and (first >= min(@end, first_wide_slot) or may_follow(@depth - 1, @field(first)))
}

// Says that the slots `first..next` are one whole entry.
pub spec fn Walk.has_entry(self, first: Int, next: Int) -> Bool {
  first < next <= @end
    and @is_in_entry(first, next)
    and (next == @end or @field(next).ends_entry(@field(first).tag, @depth))
}

// Says that they're all in the entry that begins at `first`.
spec fn Walk.is_in_entry(self, first: Int, next: Int) -> Bool {
  (next == first or not @is_outside(first))
    and every slot in first + 1..next { not @field(slot).ends_entry(@field(first).tag, @depth) }
}

// Says that each bit of `lasts` in turn, counted from `base`, is the last slot of the next entry.
pub spec fn Walk.are_ahead(self, first: Int, base: Int, lasts: u64) -> Bool {
  opaque

  decreases lasts
  claim result or lasts != 0

  next = base + masks.first_set_bit(lasts) + 1
  lasts == 0
    or (@has_entry(first, next) and @are_ahead(next, base, masks.clear_first_set_bit(lasts)))
}

// Says that `entries_ahead` is right to return this.
pub spec fn Walk.finds(self, first: Int, base: Int, lasts: u64, limit: Int) -> Bool {
  @are_ahead(first, base, lasts)
    and (lasts != 0 or @is_outside(first))
    and (base == first or (lasts <= 1 and base >= first - 1))
    and first < limit <= @end
    and @is_outside(limit)
}

pub proof fn Walk.steps(self, first: Int, next: Int) {
  require @can_start(first), @has_entry(first, next)
  claim @entries_from(first) == [@table.fields_in(@bytes, first, next)] + @entries_from(next)
  claim @can_start(next) and @table.is_entry(@bytes, first, next, @depth)
}

// In a packed message, keys alone show where entries end.
proof fn Walk.compares_keys(self, first: Int) {
  require @can_start(first), first < min(@end, first_wide_slot)
  claim every slot in first..@end {
    key = @table.keys[slot]
    key >> tag_bits == @field(slot).depth
      and (key < @depth * (1 << tag_bits)) == @is_outside(slot)
      and (@is_outside(first)
        or (key == @table.keys[first]) == @field(slot).is_named(@field(first).tag, @depth))
  }
}

// `start` begins an entry. `last` is the group's last slot, or else the first that's out of sight.
proof fn Walk.reads_bits(self, base: Int, start: Int, last: Int, lasts: u64) {
  spec tag = @field(base).tag

  require base <= start, base <= last < @end, last >= base + lookahead or @is_outside(last + 1)
  require every slot in base..last + 1 { not @is_outside(slot) }
  require start > last or @field(start).tag == tag
  require every k in 0..lookahead {
    has_bit(lasts, k)
      == (start <= base + k <= last
        and (base + k == last or @field(base + k + 1).is_named(tag, @depth)))
  }

  decreases lasts

  claim @are_ahead(start, base, lasts)

  if lasts != 0 {
    next = base + masks.first_set_bit(lasts) + 1

    @reads_bits(base, next, last, masks.clear_first_set_bit(lasts))
  }
}
