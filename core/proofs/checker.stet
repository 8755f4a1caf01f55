// What a checker's stamps and entries stand for, once it has read the fields before `i`.

part of checker

internal spec fn Parsed.plain(self) -> breaches.Message {
  breaches.Message {
    bytes: @bytes,
    start: @body_start,
    fields: @table.fields_in(@bytes, @first, @end),
  }
}

internal spec fn Parsed.is_sound(self) -> Bool {
  @table.is_entry(@bytes, @first, @end, 0)
    and @end - @first < @bytes.size
    and are_layered(@plain().fields)
}

spec fn Job.fields(self) -> [grammar.Field] { @message.plain().fields }

spec fn Job.field_breach(self, i: Int) -> Reason? { @message.plain().field_breach(@book.stated, i) }

spec fn Job.entry_breach(self, i: Int) -> Reason? { @message.plain().entry_breach(@book.stated, i) }

spec fn Job.breach(self) -> Reason? { @message.plain().breach(@book.stated) }

spec fn Job.is_ready(self) -> Bool { @message.is_sound() and @base <= Size.max_items() }

// Says that no stamp has a later message's number.
spec fn Job.can_use(self, stamps: [Int]) -> Bool {
  stamps.size == @book.rules.size and every stamp in stamps { stamp <= @base + @fields().size }
}

// Says that no field so far breaks a rule, and that each tag's stamp is that of its last entry.
spec fn Job.has_read(self, i: Int, stamps: [Int]) -> Bool {
  opaque

  0 <= i <= @fields().size
    and (every k in 0..i { @field_breach(k) is none })
    and every tag: Tag { @is_stamped(tag, i, stamps) }
}

spec fn Job.is_stamped(self, tag: Tag, i: Int, stamps: [Int]) -> Bool {
  require 0 <= i <= @fields().size

  (id, last) = (@book.rule_id_of(tag), breaches.last_with(@fields(), tag, i))
  id == 0
    or stamps.get(id) is some(stamp)
      and if last < 0 {
        stamp < @base
      } else {
        stamp == @base + breaches.entry_start(@fields(), last)
      }
}

spec fn Job.is_open(self, entry: Entry, depth: Int, i: Int) -> Bool {
  (fields, first) = (@fields(), entry.number - @base)
  breaches.is_open(fields, first, depth, i)
    and if depth == 0 {
      entry.leader == u32.max_value()
    } else {
      entry.leader == fields[first].tag
        and fields.get(breaches.count_of(fields, first)) is some(count)
        and entry.group == @book.rule_id_of(count.tag)
    }
    and entry.group < @book.rules.size
}

spec fn Job.are_open(self, outer: [Entry], i: Int) -> Bool {
  opaque

  every depth, entry in outer { @is_open(entry, depth, i) and entry.number < @base + i }
}

// The tags that are required of an entry, which is at this depth and ends before the field `end`.
spec data Wanted { tags: List<Tag>, depth: Int, end: Int }

spec fn Job.is_true(self, earliest: Lack?) -> Bool {
  lack = earliest else return true
  first = lack.number - @base
  @entry_breach(first) == :missing_member(lack.group, lack.tag, @message.plain().start_of(first))
}

// Says that if an entry begins at `first` and lacks a member, it's no earlier than `earliest`.
spec fn Job.is_settled(self, first: Int, earliest: Lack?) -> Bool {
  @entry_breach(first) is none or earliest is some(lack) and lack.number <= @base + first
}

// Says that a run of fields `from..i` has settled each entry that ended in it.
spec fn Job.settles(
  self,
  from: Int,
  i: Int,
  before: (Entry, Lack?),
  entry: Entry,
  earliest: Lack?,
) -> Bool {
  @is_true(earliest) and every first in 0..i {
    if first >= from or @base + first == before.0.number or @is_settled(first, before.1) {
      @base + first == entry.number or @is_settled(first, earliest)
    }
  }
}

spec fn Job.can_run(
  self,
  from: Int,
  depth: Int,
  entry: Entry,
  stamps: [Int],
  earliest: Lack?,
) -> Bool {
  @is_ready()
    and @can_use(stamps)
    and @has_read(from, stamps)
    and @is_true(earliest)
    and @is_open(entry, depth, from)
    and @fields().get(from)?.depth == depth
}

spec fn Job.is_run(self, from: Int, i: Int, depth: Int) -> Bool {
  0 <= from <= i <= @fields().size and every k in from..i { @fields()[k].depth == depth }
}

// Says that every entry so far is settled, or else still open.
spec fn Job.has_settled(self, i: Int, entry: Entry, outer: [Entry], earliest: Lack?) -> Bool {
  i <= @fields().size and @is_true(earliest) and every first in 0..i {
    @is_settled(first, earliest)
      or entry.number == @base + first
      or outer.get(@fields()[first].depth) is some(around) and around.number == @base + first
  }
}

proof fn Job.reads_a_stamp(self, first: Int, depth: Int, i: Int, stamps: [Int], tag: Tag) {
  require @is_ready(), @has_read(i, stamps), breaches.is_open(@fields(), first, depth, i)
  require @book.rule_id_of(tag) != 0
  claim stamps.get(@book.rule_id_of(tag)) is some(stamp)
    and (stamp == @base + first) == breaches.has_own(@fields(), first, i, tag, depth)

  breaches.owns_the_last(@fields(), first, depth, i, tag)
}

proof fn Job.stops_at_a_field(self, i: Int, stamps: [Int]) {
  require @has_read(i, stamps), i < @fields().size
  claim @field_breach(i) is none or @breach() == @field_breach(i)
}

proof fn Job.ends(self, stamps: [Int], earliest: Lack?) {
  require @has_read(@fields().size, stamps), @is_true(earliest)
  require every first in 0..@fields().size { @is_settled(first, earliest) }
  claim @breach()
    == if earliest is some(lack) {
      @entry_breach(lack.number - @base)
    } else {
      @message.plain().type_breach(@book.stated)
    }
}
