// Why each step of a scanner is one of the plain parser's, though it only sees part of the stream.

part of scanner

// What a scanner has found in a table that starts at `offset`, and where it is.
spec data Stage { offset: Int, items: List<Item>, position: Int, damage: Damage? }

// Says that a pass has got to `at`, and that the table has the plain parser's items so far.
spec fn Scanner.has_reached(self, pass: Pass, at: Int, table: Table) -> Bool {
  0 <= pass.base <= pass.start.position <= pass.base + at
    and max(at, pass.stop) <= pass.bytes.size <= max_stream_size - pass.base
    and @has_window_for(pass, at)
    and table.is_valid()
    and table.offset == pass.start.offset <= pass.start.position
    and (@damage is not none or table.end() == pass.base + at)
    and pass.gets_to(table.items, at, @damage)
}

spec fn Scanner.has_window_for(self, pass: Pass, at: Int) -> Bool {
  @window.start <= at and @window.holds(pass.bytes, pass.dictionary.separator)
}

// Says that it has reached the start of an item, which has this frame.
spec fn Scanner.is_at_frame(self, pass: Pass, at: Int, table: Table, found: frame.Frame) -> Bool {
  @has_reached(pass, at, table)
    and @damage is none
    and at < pass.bytes.size
    and grammar.frame_of(pass.dictionary, pass.bytes[at..]) == found
}

// Says that its open rejection has to take the byte at this offset.
spec fn Scanner.is_rejecting(self, offset: Int) -> Bool {
  @damage is some(open) and open.min_end > offset
}

spec fn Damage.ended_at(self, end: Int) -> Item {
  Item { offset: @offset, end, content: :rejected(@reason) }
}

spec fn items_after(
  dictionary: Dictionary,
  stream: [u8],
  position: Int,
  damage: Damage?,
) -> [Item] {
  open = damage else return grammar.items_from(dictionary, stream, position)
  max_count = grammar.count_limit(dictionary, open.reason)
  end = grammar.damage_end(dictionary, stream, position, open.min_end, open.run_end, max_count)
    else stream.size
  [open.ended_at(end)] + grammar.items_from(dictionary, stream, end)
}

// Without moving, a scanner can only end one rejection and begin another.
spec fn steps_in_place(damage: Damage?, position: Int) -> Int {
  open = damage else return 1
  if open.min_end > position { 0 } else { 2 }
}

spec fn Pass.is_of(self, stream: [u8]) -> Bool {
  grammar.has_piece_from(
    stream,
    @bytes,
    @base,
    @start.position - @base - @dictionary.lookbehind(),
    @is_last,
  )
}

spec fn Pass.items_after(self, stream: [u8], at: Int, damage: Damage?) -> [Item] {
  items_after(@dictionary, stream, @base + at, damage)
}

// Says that what's been found and what's left add up to the same items as at the start.
spec fn Pass.adds_up(self, stream: [u8], items: [Item], at: Int, damage: Damage?) -> Bool {
  items + @items_after(stream, at, damage)
    == @start.items + items_after(@dictionary, stream, @start.position, @start.damage)
}

spec fn Pass.gets_to(self, items: [Item], at: Int, damage: Damage?) -> Bool {
  opaque

  (are_in(items, @bytes, @base) or not are_in(@start.items, @bytes, @base))
    and every stream: List<u8> {
      if @is_of(stream) { @adds_up(stream, items, at, damage) }
    }
}

spec fn Pass.search(self, at: Int, damage: Damage) -> recovery.Search {
  recovery.Search {
    dictionary: @dictionary,
    bytes: @bytes,
    from: at,
    min_end: damage.min_end - @base,
    run_end: damage.run_end - @base,
    max_count: grammar.count_limit(@dictionary, damage.reason),
    is_last: @is_last,
  }
}

// Says that this is the plain parser's reason, in any stream that ends with `bytes`.
spec fn is_unfinished_reason(
  dictionary: Dictionary,
  bytes: [u8],
  length: Count?,
  reason: Reason,
) -> Bool {
  every stream: List<u8> {
    every at: Size {
      if grammar.has_piece(stream, bytes, at, true) {
        end = grammar.damage_end(dictionary, stream, at, at + 1, at, dictionary.max_body_size)
        has_end = end is not none
        reason
          == if length is some(stated) and has_end { :wrong_length(stated) } else { :truncated }
      }
    }
  }
}

proof fn Pass.ends_damage(self, items: [Item], at: Int, damage: Damage, end: Int) {
  spec all = items + [damage.ended_at(@base + end)]

  require @start.position <= @base + at, @gets_to(items, at, damage)
  require 0 <= end <= @bytes.size
  require @search(at, damage).ends_at(end) or (@is_last and at == end == @bytes.size)

  claim @gets_to(all, end, none)
}

proof fn Pass.pauses(self, items: [Item], at: Int, damage: Damage, next: Int, later: Damage) {
  require @start.position <= @base + at,
    @gets_to(items, at, damage),
    later == Damage { ..damage, run_end: later.run_end }
  require @search(at, damage).passes(next, later.run_end - @base)
  claim @gets_to(items, next, later)
}

spec fn judged_item(dictionary: Dictionary, parsed: Item, start: Int) -> Item {
  Item { ..parsed, content: grammar.judged(dictionary, parsed.content, start) }
}

// The item that a sound frame has, before any rules are applied.
spec fn Pass.sound_item(self, at: Int, start: Int, end: Int) -> Item {
  next = grammar.after_line_end(@dictionary, @bytes, at + end + 7)
  message = @bytes.slice(at, next) else []
  content = grammar.content_of(@dictionary, message, start)
  Item { offset: @base + at, end: @base + next, content }
}

spec fn is_well_formed(item: Item, bytes: [u8]) -> Bool {
  :message(message, fields) = item.content else return true
  message == bytes and grammar.are_within(fields, bytes.size) and layers.are_layered(fields)
}

proof fn Pass.reads_a_sound_frame(self, items: [Item], at: Int, start: Size, end: Size) {
  spec item = judged_item(@dictionary, @sound_item(at, start, end), start)
  spec next = grammar.after_line_end(@dictionary, @bytes, at + end + 7)

  require 0 <= @start.position - @base <= at < @bytes.size <= 1 << 48
  require @gets_to(items, at, none)
  require grammar.frame_of(@dictionary, @bytes[at..]) == :sound(start, end)
  require line_ends.is_decided(@dictionary, @bytes, at + end + 7, @is_last)

  claim @gets_to(items + [item], next, none)
  claim is_well_formed(@sound_item(at, start, end), @bytes[at..next])
  claim @bytes[at..][..next - at] == @bytes[at..next]
  claim grammar.frame_size(@bytes[at..next]) == end + 7
  claim grammar.without_trailer(@bytes[at..next]) == @bytes[at..at + end]
  claim grammar.has_trailer(@bytes, at + end - 1, @dictionary.separator)

  unfold @gets_to(items, at, none)
  reading = grammar.Reading { at: start, level: nesting.top_level, outer: [], fields: [] }
  grammar.reads_within(@dictionary, grammar.without_trailer(@bytes[at..next]), reading)
  layers.a_body_is_layered(@dictionary, grammar.without_trailer(@bytes[at..next]), start)
  prove are_in([item], @bytes, @base)
  prove every stream: List<u8> {
    if @is_of(stream) { @adds_up(stream, items + [item], next, none) }
  } by {
    grammar.keeps_its_frame(@dictionary, @bytes[at..], stream[item.offset..])
    prove grammar.after_line_end(@dictionary, stream, item.offset + end + 7) == item.end
    prove stream[item.offset..item.end] == @bytes[at..next]
  }
}

proof fn Pass.reads_a_lone_trailer(self, items: [Item], at: Int, damage: Damage, size: Int) {
  spec all = items + [damage.ended_at(@base + at + size)]

  require 0 <= @start.position - @base <= at < at + size <= @bytes.size <= 1 << 48
  require @gets_to(items, at, none), damage.offset == @base + at
  require grammar.frame_of(@dictionary, @bytes[at..]) is :broken(reason, _)
    and damage.reason == reason
  require recovery.is_lone_trailer_size(@dictionary, @bytes, at, @is_last, size)

  claim @gets_to(all, at + size, none)

  prove every stream: List<u8> {
    if @is_of(stream) { @adds_up(stream, all, at + size, none) }
  } by {
    grammar.keeps_its_frame(@dictionary, @bytes[at..], stream[damage.offset..])
  }
}

proof fn Pass.begins_damage(self, items: [Item], at: Int, damage: Damage) {
  spec offset = @base + at

  require 0 <= @start.position - @base <= at < @bytes.size <= 1 << 48
  require @gets_to(items, at, none), damage.offset == damage.run_end == offset
  require match grammar.frame_of(@dictionary, @bytes[at..]) {
    :broken(reason, min_size) => {
      damage.reason == reason
        and damage.min_end == offset + min_size
        and recovery.is_lone_trailer_size(@dictionary, @bytes, at, @is_last, 0)
    }
    :incomplete(length) => {
      @is_last
        and damage.min_end == offset + 1
        and is_unfinished_reason(@dictionary, @bytes[at..], length, damage.reason)
    }
    :sound(_, _) => false
  }

  claim @gets_to(items, at, damage)

  prove every stream: List<u8> {
    if @is_of(stream) {
      @items_after(stream, at, damage) == @items_after(stream, at, none)
    }
  } by {
    grammar.keeps_its_frame(@dictionary, @bytes[at..], stream[offset..])
  }
}
