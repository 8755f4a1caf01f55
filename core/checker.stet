// Checks a well-formed message against a feed's rules, in one pass over its fields.
//
// It reads them from the table, so packed and wide messages are judged by the same code.

import ./digits
import ./format { Tag }
import ./prices
import ./reasons { Reason }
import ./rulebook { Rule, Rulebook, Types }
import ./table { Table }

// A message's bytes, and the slots of its fields.
internal data Parsed { bytes: [u8], body_start: Size, table: read Table, first: Size, end: Size }

// Returns where a field starts in its message. Here and below, `i` counts from its first field.
fn Parsed.start_of(self, i: Size) -> Size {
  if i == 0 { @body_start } else { @table.field(@bytes, @first + i - 1).value_end + 1 }
}

// An entry that's being read, or the top level. The next entry would begin with the tag `leader`.
// `group` is the place of its count's rule.
data Entry { first: Size, leader: u32, group: u32 }

const top_level = Entry { first: 0, leader: u32.max_value(), group: 0 }

// An entry that has ended without a required member.
data Lack { entry: Entry, tag: Tag }

// Each entry that a Checker sees gets a new number, and each ruled tag is stamped with that of the
// last entry that had it. So nothing has to be cleared between entries or messages. A group inside
// an entry can't overwrite that entry's stamps, since a dictionary gives them no tags in common.
internal type Checker { stamps: List<Size>, next_number: Size, outer: List<Entry> }

internal fn Checker.new() -> Checker { Checker { stamps: [], next_number: 1, outer: [] } }

// Takes `count` numbers that aren't in any stamp, and returns the first.
inline fn Checker.take_numbers(edit self, book: Rulebook, count: Size) -> Size {
  if @stamps.size != book.rules.size or @next_number > Size.max_items() {
    (@stamps, @next_number) = (List.filled(book.rules.size, 0), 1)
  }

  @next_number += count
  @next_number - count
}

internal simd fn Checker.check(edit self, book: Rulebook, message: Parsed) fails Reason {
  size = message.end - message.first
  base = @take_numbers(book, size + 1)
  var entry = top_level, place: u32 = 0, earliest: Lack? = none
  @outer.clear()
  for i in 0..size {
    field = message.table.field(message.bytes, message.first + i)
    while field.depth < @outer.size {
      @close(book, base, entry, edit earliest)
      entry = @outer.pop() else never
    }

    if field.depth > @outer.size {
      @outer.push(entry)
      entry = Entry { first: i, leader: field.tag, group: place }
    } else if field.tag == entry.leader {
      @close(book, base, entry, edit earliest)
      entry.first = i
    }

    place = book.place(field.tag)
    rule = book.rules[place]
    if rule.is_single and @stamps[place] == base + entry.first {
      fail :repeated_field(rule.tag, message.start_of(i))
    }

    @stamps[place] = base + entry.first
    check_form(rule, message, i, field.value_start, field.value_end)
  }

  while @outer.pop() is some(around) {
    @close(book, base, entry, edit earliest)
    entry = around
  }

  if earliest is some(lack) {
    group = book.rules[lack.entry.group].tag
    fail :missing_member(group, lack.tag, message.start_of(lack.entry.first))
  }

  types = book.types else return
  required = types.required[type_of(message, types)]
  if @first_missing(book, required, base + top_level.first) is some(tag) {
    fail :missing_field(tag)
  }
}

inline fn type_of(message: Parsed, types: Types) -> Size fails Reason {
  (start, end) = message.table.find_value(message.bytes, message.first, message.end, types.tag, 0)
    else fail :missing_field(types.tag)
  types.values.find(message.bytes[start..end]) else fail :unknown_type
}

// An entry ends after those inside it, so the first lack that's found may not be the earliest.
inline fn Checker.close(self, book: Rulebook, base: Size, entry: Entry, edit earliest: Lack?) {
  tag = @first_missing(book, book.rules[entry.group].required, base + entry.first) else return
  if earliest is some(other) and other.entry.first < entry.first { return }
  earliest = Lack { entry, tag }
}

// Returns the first of these places' tags that the entry with this number doesn't have.
inline fn Checker.first_missing(self, book: Rulebook, required: [u32], number: Size) -> Tag? {
  for place in required {
    if @stamps[place] != number { return book.rules[place].tag }
  }

  none
}

// Checks a field's value, which is the bytes `start..end`.
inline fn check_form(rule: Rule, message: Parsed, i: Size, start: Size, end: Size) fails Reason {
  value = message.bytes[start..end]
  match rule.test {
    :anything => {}
    :price(places) => {
      _ = prices.scaled(value, places) catch why {
        fail :bad_price(rule.tag, message.start_of(i), why)
      }
    }
    :whole_number => {
      is_short = digits.count_in(message.bytes, start, end) is not none
      if not is_short and value.parse_digits(10) is none {
        fail :bad_number(rule.tag, message.start_of(i))
      }
    }
    :choice(values) => if values.find(value) is none {
      fail :unlisted_value(rule.tag, message.start_of(i))
    }
  }
}
