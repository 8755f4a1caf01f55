// Checks a well-formed message against a feed's rules, in one pass over its fields.
//
// It reads them from the table, so packed and wide messages are judged by the same code.

import hint
import ./format { Tag }
import ./reasons { Reason }
import ./rulebook { Rulebook }
import ./table { Table, WideField, first_wide_slot, unpacked_at_depth }

// A message's bytes, and the slots of its fields.
internal data Parsed { bytes: [u8], body_start: Size, table: read Table, first: Size, end: Size }

inline fn Parsed.size(self) -> Size { @end - @first }

// Here and below, `i` counts from a message's first field.
inline fn Parsed.field(self, i: Size) -> WideField { @table.field(@bytes, @first + i) }

fn Parsed.start_of(self, i: Size) -> Size {
  if i == 0 { @body_start } else { @field(i - 1).value_end + 1 }
}

// An entry that's being read, or the top level. The next entry would begin with the tag `leader`.
// `group` is the place of its count's rule.
data Entry { number: Int, leader: u32, group: u32 }

// An entry that has ended without a required member.
data Lack { number: Int, group: Tag, tag: Tag }

// Each entry that a Checker sees gets a new number, and each ruled tag is stamped with that of the
// last entry that had it. So nothing has to be cleared between entries or messages. A group inside
// an entry can't overwrite that entry's stamps, since a dictionary gives them no tags in common.
internal type Checker { stamps: List<Int>, next_number: Size, outer: List<Entry> }

internal fn Checker.new() -> Checker { Checker { stamps: [], next_number: 1, outer: [] } }

// Takes `count` numbers that aren't in any stamp, and returns the first.
inline fn Checker.take_numbers(edit self, book: Rulebook, count: Size) -> Size {
  if @stamps.size != book.rules.size or @next_number > Size.max_items() {
    (@stamps, @next_number) = (List.filled(book.rules.size, 0), 1)
  }

  @next_number += count
  @next_number - count
}

// One message's check. An entry's number is `base` plus its first field's `i`, so that of the top
// level is `base`.
data Job { book: read Rulebook, message: Parsed, base: Size }

internal simd fn Checker.check(edit self, book: Rulebook, message: Parsed) fails Reason {
  job = Job { book, message, base: @take_numbers(book, message.size() + 1) }
  job.check_entries(edit @stamps, edit @outer)
  job.check_type(@stamps)
}

// Checks every rule but those of the message's type. `outer` is only scratch space.
inline fn Job.check_entries(self, edit stamps: [Int], edit outer: List<Entry>) fails Reason {
  var entry = Entry { number: @base, leader: u32.max_value(), group: 0 }
  var earliest: Lack? = none, i: Size = 0
  outer.clear()
  while i < @message.size() {
    i = @check_run(i, u32(outer.size), edit entry, edit stamps, edit earliest)
    depth = if i < @message.size() { @message.field(i).depth } else { 0 }
    if depth > outer.size {
      outer.push(entry)
      group = @book.place(@message.field(i - 1).tag)
      entry = Entry { number: @base + i, leader: @message.field(i).tag, group }
    }

    while outer.size > depth {
      @close(entry, @book.rules[entry.group].required, stamps, edit earliest)
      entry = outer.pop() else never
    }
  }

  lack = earliest else return
  fail :missing_member(lack.group, lack.tag, @message.start_of(lack.number - @base))
}

// Checks the fields from `from` on that are at this depth, and returns where they end. Most of the
// time goes here, so it's a function of its own, with all of the registers.
simd fn Job.check_run(
  self,
  from: Size,
  depth: u32,
  edit entry: Entry,
  edit stamps: [Int],
  edit earliest: Lack?,
) -> Size fails Reason {
  require stamps.size == @book.rules.size

  hint.no_inline()
  Parsed { bytes, table, first, end, .. } = @message
  if first >= first_wide_slot {
    fields = table.wide_fields(first, end)
    return @check_each(from, edit entry, edit stamps, edit earliest, i => {
      if fields[i].depth == depth { fields[i] } else { none }
    })
  }

  (keys, ends) = (table.keys[first..end], table.ends[first - 1..end])
  @check_each(from, edit entry, edit stamps, edit earliest, i => {
    unpacked_at_depth(bytes, keys[i], ends[i], ends[i + 1], depth)
  })
}

// Goes on until `field_at` gives none.
inline fn Job.check_each(
  self,
  from: Size,
  edit entry: Entry,
  edit stamps: [Int],
  edit earliest: Lack?,
  field_at: fn(Size) -> WideField?,
) -> Size fails Reason {
  required = @book.rules[entry.group].required[..]
  for i in from..@message.size() {
    field = field_at(i) else return i
    if field.tag == entry.leader and entry.number != @base + i {
      @close(entry, required, stamps, edit earliest)
      entry.number = @base + i
    }

    @check_field(i, field, entry.number, edit stamps)
  }

  @message.size()
}

// Checks a field of the entry with this number, and stamps its tag.
inline fn Job.check_field(self, i: Size, field: WideField, number: Int, edit stamps: [Int])
    fails Reason {
  place = @book.place(field.tag)
  if place == 0 { return }
  rule = @book.rules[place]
  if stamps[place] == number and rule.is_single {
    fail :repeated_field(rule.tag, @message.start_of(i))
  }

  stamps[place] = number
  if not rule.test.surely_passes(@message.bytes, field.value_start, field.value_end) {
    hint.cold_path()
    @check_form(i)
  }
}

simd fn Job.check_form(self, i: Size) fails Reason {
  hint.no_inline()
  field = @message.field(i)
  value = @message.bytes[field.value_start..field.value_end]
  @book.rules[@book.place(field.tag)].test.check(field.tag, @message.start_of(i), value)
}

// An entry ends after those inside it, so the first lack that's found may not be the earliest.
inline fn Job.close(self, entry: Entry, required: [u32], stamps: [Int], edit earliest: Lack?) {
  tag = @first_missing(required, entry.number, stamps) else return
  hint.cold_path()
  if earliest is some(other) and other.number < entry.number { return }
  earliest = Lack { number: entry.number, group: @book.rules[entry.group].tag, tag }
}

inline fn Job.check_type(self, stamps: [Int]) fails Reason {
  types = @book.types else return
  Parsed { bytes, table, first, end, .. } = @message
  value = table.find_value(bytes, first, end, types.tag, 0) else fail :missing_field(types.tag)
  listed = types.values.find(bytes[value.0..value.1]) else fail :unknown_type
  tag = @first_missing(types.required[listed], @base, stamps) else return
  fail :missing_field(tag)
}

// Returns the first of these places' tags that the entry with this number doesn't have.
inline fn Job.first_missing(self, required: [u32], number: Int, stamps: [Int]) -> Tag? {
  for place in required {
    if stamps[place] != number { return @book.rules[place].tag }
  }

  none
}
