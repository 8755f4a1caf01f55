// Why a body that the plain parser accepts is right. Each proof works back from its end.

part of delivery

// Says that the plain parser goes on from here to accept the body.
spec fn Body.comes_of(self, reading: Reading) -> Bool {
  1 <= reading.at <= @text.size <= Size.max_items()
    and @text[@text.size - 1] == @dictionary.separator
    and (every around in reading.outer { around.found > 0 })
    and rest_of(@dictionary, @text, reading) == :valid(@fields)
}

spec fn Body.next(self, reading: Reading) -> Reading {
  after_field(@dictionary, @text, reading) catch _ { reading }
}

proof fn Body.steps(self, reading: Reading) {
  require @comes_of(reading)
  decreases @text.size - reading.at
  claim reading.fields.is_prefix_of(@fields)
  claim if reading.at == @text.size {
    reading.fields == @fields and grammar.miscount(reading.level, reading.outer) is none
  } else {
    after_field(@dictionary, @text, reading) succeeds
      and @comes_of(@next(reading))
      and @next(reading).fields.is_prefix_of(@fields)
  }

  if reading.at < @text.size { @steps(@next(reading)) }
}

spec fn level_at(level: Level, outer: [Level], depth: Int) -> Level { outer.get(depth) else level }

spec fn first_tag(layout: Layout, scope: Int) -> Int {
  group = layout.groups.get(scope - 1) else return -1
  if group.members.is_empty() { -1 } else { group.members[0] }
}

// What a field does to the group that's open at `depth`.
proof fn nests_in(layout: Layout, tag: Tag, level: Level, outer: [Level], depth: Int) {
  spec before = level_at(level, outer, depth)

  require 0 <= depth <= outer.size
  decreases outer.size

  claim if grammar.nested(layout, tag, level, outer) returns after {
    if after.1.size < depth {
      before.found == before.stated
    } else if after.1.size > depth {
      after.1[depth] == before
    } else if layout.role(before.scope, tag) == :first_member {
      after.0 == Level { ..before, found: before.found.saturating_add(1) }
    } else {
      after.0 == before and before.found > 0
    }
  }

  claim if grammar.nested(layout, tag, level, outer) returns after { after.1.size <= outer.size }

  if outer.size > 0 {
    nests_in(
      layout,
      tag,
      outer[outer.size - 1],
      outer[..outer.size - 1],
      min(depth, outer.size - 1),
    )
  }
}

proof fn closes(level: Level, outer: [Level], depth: Int) {
  require 0 <= depth <= outer.size, grammar.miscount(level, outer) is none
  decreases outer.size
  claim level_at(level, outer, depth).found == level_at(level, outer, depth).stated

  if depth < outer.size {
    closes(outer[outer.size - 1], outer[..outer.size - 1], depth)
  }
}

// How many entries begin with `tag` from the field `i` on, before their group ends.
spec fn Body.entries_from(self, i: Int, tag: Int, depth: Int) -> Int {
  opaque

  decreases max(@fields.size - i, 0)
  claim result >= 0

  field = @fields.get(i) else return 0
  if field.depth < depth {
    0
  } else {
    Int(field.is_named(tag, depth)) + @entries_from(i + 1, tag, depth)
  }
}

spec fn Body.is_between_entries(self, i: Int, tag: Int, depth: Int) -> Bool {
  field = @fields.get(i) else return true
  field.ends_entry(tag, depth)
}

// Says that the entries which a group still needs come from the field `i` on.
spec fn Body.completes(self, i: Int, level: Level, depth: Int) -> Bool {
  tag = first_tag(@dictionary.layout, level.scope)
  level.found + @entries_from(i, tag, depth) == level.stated
    and (level.found > 0 or @is_between_entries(i, tag, depth))
}

proof fn Body.completes_a_group(self, reading: Reading, depth: Int) {
  spec (i, level) = (reading.fields.size, level_at(reading.level, reading.outer, depth))

  require @comes_of(reading), 1 <= depth <= reading.outer.size
  decreases @text.size - reading.at

  claim @completes(i, level, depth)

  @steps(reading)
  if reading.at == @text.size {
    closes(reading.level, reading.outer, depth)
  } else {
    (tag, _) = grammar.tag_at(@text, reading.at) catch _ { (0, 0) }
    next = @next(reading)
    nests_in(@dictionary.layout, tag, reading.level, reading.outer, depth)
    if @fields[i].depth >= depth { @completes_a_group(next, depth) }
  }
}

proof fn Body.counts_entries(self, i: Int, tag: Int, depth: Int) {
  require 0 <= i <= @fields.size, @is_between_entries(i, tag, depth)
  decreases @fields.size - i
  claim grammar.entries_in(@fields[i..], depth).size == @entries_from(i, tag, depth)

  if i < @fields.size and @fields[i].depth >= depth {
    size = grammar.entry_size(@fields[i..], depth)
    @counts_entries(i + size, tag, depth)
  }
}

proof fn Body.reads_a_right_field(self, reading: Reading) {
  spec (i, next) = (reading.fields.size, @next(reading))

  require @comes_of(reading), @start_of(i) == reading.at < @text.size

  claim @start_of(next.fields.size) == next.at and next.fields.size > i
  claim every k in i..next.fields.size { @is_written(k) and @is_counted(k) }

  @steps(reading)
  (tag, _) = grammar.tag_at(@text, reading.at) catch _ { (0, 0) }
  if @dictionary.layout.kind(tag) is :group_count(scope) {
    @completes_a_group(next, next.outer.size)
    @counts_entries(i + 1, first_tag(@dictionary.layout, scope), next.outer.size)
  }
}

proof fn Body.reads_right_fields(self, reading: Reading) {
  require @comes_of(reading), @start_of(reading.fields.size) == reading.at
  decreases @text.size - reading.at
  claim @is_right_from(reading.fields.size)

  if reading.at < @text.size {
    @reads_a_right_field(reading)
    @reads_right_fields(@next(reading))
  }
}

proof fn first_item_is_right(dictionary: Dictionary, stream: [u8], at: Int) {
  spec item = grammar.item_at(dictionary, stream, at)

  require 0 <= at < stream.size <= Size.max_items()

  claim is_right(dictionary, stream, item)

  if item.content is :message(bytes, fields)
      and grammar.frame_of(dictionary, stream[at..]) is :sound(start, end) {
    body = Body { dictionary, text: grammar.without_trailer(bytes), start, fields }
    body.reads_right_fields(Reading { at: start, level: nesting.top_level, outer: [], fields: [] })
  }
}
