// Checks a well-formed message against a feed's rules, in one pass over its fields.
//
// It reads them from the table, so packed and wide messages are judged by the same code.

part proofs/checker

import ./format { Tag }
import ./reasons { Reason }
import ./rulebook { Rulebook }
import ./table { Table, WideField }
import ./proofs/plain/breaches
import ./proofs/plain/grammar
import ./proofs/plain/layers { are_layered }

// A message's bytes, and the slots of its fields.
internal data Parsed { bytes: [u8], body_start: Size, table: read Table, first: Size, end: Size }
  where first <= end

inline fn Parsed.size(self) -> Size { @end - @first }

// Here and below, `i` counts from a message's first field.
inline fn Parsed.field(self, i: Size) -> WideField {
  proved require @is_sound(), i < @end - @first
  claim result.plain() == @plain().fields[i] and result.plain().is_within(@bytes.size)

  @table.field(@bytes, @first + i)
}

fn Parsed.start_of(self, i: Size) -> Size {
  proved require @is_sound(), i < @end - @first
  claim result == @plain().start_of(i)

  if i == 0 { @body_start } else { @field(i - 1).value_end + 1 }
}

// An entry that's being read, or the top level. The next entry would begin with the tag `leader`.
// `group` is the id of its count's rule.
data Entry { number: Int, leader: u32, group: u32 }

// An entry that has ended without a required member.
data Lack { number: Int, group: Tag, tag: Tag }

// Each entry that a Checker sees gets a new number, and each ruled tag is stamped with that of the
// last entry that had it. So nothing has to be cleared between entries or messages. A group inside
// an entry can't overwrite that entry's stamps, since a dictionary gives them no tags in common.
internal type Checker { stamps: List<Int>, next_number: Size, outer: List<Entry> }
  claim every stamp in @stamps { stamp < @next_number }

internal fn Checker.new() -> Checker { Checker { stamps: [], next_number: 1, outer: [] } }

// Takes `count` numbers that aren't in any stamp, and returns the first.
inline fn Checker.take_numbers(edit self, book: Rulebook, count: Size) -> Size {
  proved require count <= Size.max_items()

  if @stamps.size != book.rules.size or @next_number > Size.max_items() {
    (@stamps, @next_number) = (List.filled(book.rules.size, 0), 1)
  }

  @next_number += count
  @next_number - count
}

// One message's check. An entry's number is `base` plus its first field's `i`, so that of the top
// level is `base`.
data Job { book: read Rulebook, message: Parsed, base: Size }

internal simd fn Checker.check(edit self, book: Rulebook, message: Parsed) fails Reason {
  spec breach = message.plain().breach(book.stated)

  proved require message.is_sound()
  claim if fails reason { breach == reason } else { breach is none }

  job = Job { book, message, base: @take_numbers(book, message.size() + 1) }
  job.check_entries(edit @stamps, edit @outer)
  job.check_type(@stamps)
}

// Checks every rule but those of the message's type. `outer` is only scratch space.
inline fn Job.check_entries(self, edit stamps: [Int], edit outer: List<Entry>) fails Reason {
  proved require @is_ready(),
    stamps.size == @book.rules.size,
    every stamp in stamps { stamp < @base }
  claim @can_use(stamps)
  claim if fails reason {
    @breach() == reason
  } else {
    @has_read(@fields().size, stamps) and @breach() == @message.plain().type_breach(@book.stated)
  }

  var entry = Entry { number: @base, leader: u32.max_value(), group: 0 }
  var earliest: Lack? = none, i: Size = 0
  outer.clear()
  while i < @message.size() {
    invariant @can_use(stamps) and @has_read(i, stamps)
    invariant @is_open(entry, outer.size, i) and @are_open(outer, i)
    invariant outer.size == (@fields().get(i)?.depth else 0) and outer.size <= u32.max_value()
    invariant @has_settled(i, entry, outer, earliest)
    decreases @fields().size - i

    i = @check_run(i, u32(outer.size), edit entry, edit stamps, edit earliest)
    depth = if i < @message.size() { @message.field(i).depth } else { 0 }
    if depth > outer.size {
      outer.push(entry)
      group = @book.rule_id(@message.field(i - 1).tag)
      entry = Entry { number: @base + i, leader: @message.field(i).tag, group }
    }

    while outer.size > depth {
      invariant @is_open(entry, outer.size, i) and @are_open(outer, i)
      invariant outer.size == depth or outer.size > depth and entry.number < @base + i
      invariant @has_settled(i, entry, outer, earliest)

      @close(entry, proof_only(i), @book.rules[entry.group].required, stamps, edit earliest)
      entry = outer.pop() else never
    }
  }

  proof @ends(stamps, earliest)
  lack = earliest else return
  fail :missing_member(lack.group, lack.tag, @message.start_of(lack.number - @base))
}

// Checks the fields from `from` on that are at this depth, and returns where they end.
simd fn Job.check_run(
  self,
  from: Size,
  depth: u32,
  edit entry: Entry,
  edit stamps: [Int],
  edit earliest: Lack?,
) -> Size fails Reason {
  require stamps.size == @book.rules.size
  proved require @can_run(from, depth, entry, stamps, earliest)
  claim @can_use(stamps)
  claim if fails reason { @breach() == reason }
  claim if succeeds {
    @is_run(from, result, depth)
      and @fields().get(result)?.depth != Int(depth)
      and @has_read(result, stamps)
      and @is_open(entry, depth, result)
      and entry.number < @base + result
      and @settles(from, result, (old entry, old earliest), entry, earliest)
  }

  required = @book.rules[entry.group].required[..]
  for i in from..@message.size() {
    invariant @can_use(stamps) and @has_read(i, stamps) and @is_run(from, i, depth)
    invariant @is_open(entry, depth, i) and entry.group == old entry.group

    // No entry that has ended in this run lacks a member and begins before `earliest`.
    invariant @settles(from, i, (old entry, old earliest), entry, earliest)

    field = @message.table.field_at_depth(@message.bytes, @message.first + i, depth) else return i
    if field.tag == entry.leader and entry.number != @base + i {
      // This field is in the open entry's group, so the plain judge begins an entry here too.
      proof breaches.stays_in_its_group(@fields(), entry.number - @base, i)
      @close(entry, proof_only(i), required, stamps, edit earliest)
      entry.number = @base + i
    }

    proof breaches.is_in_the_open_entry(@fields(), entry.number - @base, i)
    @check_field(i, field, entry.number, edit stamps)
  }

  @message.size()
}

// Checks a field of the entry with this number, and stamps its tag.
inline fn Job.check_field(self, i: Size, field: WideField, number: Int, edit stamps: [Int])
    fails Reason {
  proved require @is_ready(), @can_use(stamps), @has_read(i, stamps)
  proved require @fields().get(i) == field.plain(), field.plain().is_within(@message.bytes.size)
  proved require breaches.is_open(@fields(), number - @base, field.depth, i)
  proved require number == @base + breaches.entry_start(@fields(), i)
  claim @can_use(stamps)
  claim if fails reason { @breach() == reason } else { @has_read(i + 1, stamps) }

  proof {
    @book.has_the_rule_of(field.tag)
    @stops_at_a_field(i, stamps)
    unfold @message.plain().field_breach(@book.stated, i)
  }

  id = @book.rule_id(field.tag)
  if id == 0 { return }

  proof @reads_a_stamp(number - @base, field.depth, i, stamps, field.tag)
  rule = @book.rules[id]
  if stamps[id] == number and rule.is_single {
    fail :repeated_field(rule.tag, @message.start_of(i))
  }

  stamps[id] = number
  if not rule.test.surely_passes(@message.bytes, field.value_start, field.value_end) {
    @check_form(i)
  }
}

fn Job.check_form(self, i: Size) fails Reason {
  proved require @is_ready(), i < @fields().size

  spec plain = @message.plain()
  spec breach = if breaches.form_of(@book.stated.forms, plain.fields[i].tag) is some(form) {
    breaches.form_breach(form, plain.start_of(i), plain.value_of(plain.fields[i]))
  } else {
    none
  }

  claim if fails reason { breach == reason } else { breach is none }

  field = @message.field(i)
  value = @message.bytes[field.value_start..field.value_end]
  @book.rules[@book.rule_id(field.tag)].test.check(field.tag, @message.start_of(i), value)
}

// An entry ends after those inside it, so the first lack that's found may not be the earliest.
inline fn Job.close(
  self,
  entry: Entry,
  end: ProofOnly<Int>,
  required: [u32],
  stamps: [Int],
  edit earliest: Lack?,
) {
  spec first = entry.number - @base
  spec depth = @fields().get(first)?.depth else 0

  proved require @is_ready(), @has_read(end, stamps), @is_true(earliest)
  proved require depth > 0, first < end, @is_open(entry, depth, end)
  proved require end == @fields().size or @fields()[end].ends_entry(entry.leader, depth)
  proved require required == @book.rules[entry.group].required
  claim @is_true(earliest) and @is_settled(first, earliest)
  claim if old earliest is some(other) { earliest is some(lack) and lack.number <= other.number }

  spec count = @fields()[breaches.count_of(@fields(), first)]
  spec wanted = Wanted {
    tags: breaches.members_required(@book.stated.required, count.tag),
    depth,
    end,
  }

  proof @book.has_the_rule_of(count.tag)
  prove first + grammar.entry_size(@fields()[first..], depth) == end
  proof unfold @message.plain().entry_breach(@book.stated, first)
  tag = @first_missing(required, entry.number, stamps, proof_only(wanted)) else return
  if earliest is some(other) and other.number < entry.number { return }
  earliest = Lack { number: entry.number, group: @book.rules[entry.group].tag, tag }
}

inline fn Job.check_type(self, stamps: [Int]) fails Reason {
  spec breach = @message.plain().type_breach(@book.stated)

  proved require @is_ready(), @has_read(@fields().size, stamps)
  claim if fails reason { breach == reason } else { breach is none }

  proof @book.has_its_types()
  types = @book.types else return
  Parsed { bytes, table, first, end, .. } = @message
  value = table.find_value(bytes, first, end, types.tag, 0) else fail :missing_field(types.tag)
  listed = types.values.find(bytes[value.0..value.1]) else fail :unknown_type
  spec wanted = Wanted { tags: @book.stated.types[listed].required, depth: 0, end: @fields().size }
  tag = @first_missing(types.required[listed], @base, stamps, proof_only(wanted)) else return
  fail :missing_field(tag)
}

// Returns the first of these ids' tags that the entry with this number doesn't have.
inline fn Job.first_missing(
  self,
  required: [u32],
  number: Int,
  stamps: [Int],
  wanted: ProofOnly<Wanted>,
) -> Tag? {
  spec fields = @fields()
  spec first = number - @base

  proved require @is_ready(), @has_read(wanted.end, stamps), @book.lists(required, wanted.tags)
  proved require breaches.is_open(fields, first, wanted.depth, wanted.end)
  claim result == breaches.first_missing(wanted.tags, fields, first, wanted.end, wanted.depth)
  claim result is none or not required.is_empty()

  for k, id in required {
    proof @reads_a_stamp(first, wanted.depth, wanted.end, stamps, wanted.tags[k])
    if stamps[id] != number { return @book.rules[id].tag }
  }

  none
}
