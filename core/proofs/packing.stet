// Why the packer's steps over tokens are the plain parser's steps over bytes.

part of packing

// A message that's being packed.
internal spec data Job {
  dictionary: Dictionary,
  bytes: List<u8>,
  window: Window,
  start: Int,
  body_start: Int,
  body_end: Int,
}

// Says that it has a header and a trailer, is small enough to pack, and is all in the window.
internal spec fn Job.is_ready(self) -> Bool {
  separator = @dictionary.separator
  @window.holds(@bytes, separator)
    and @window.start <= @start <= @body_start - 7
    and @body_start <= @body_end
    and @body_end + 7 <= min(min(@window.end, @bytes.size), @start + max_packed_size)
    and @bytes[@body_start - 1] == separator
    and grammar.has_trailer(@bytes, @body_end - 1, separator)
}

internal spec fn Job.text(self) -> [u8] { @bytes.slice(@start, @body_end) else [] }

internal spec fn Job.verdict(self) -> grammar.Verdict {
  grammar.body_of(@dictionary, @text(), @body_start - @start)
}

spec fn Job.first(self) -> Int { @window.token_of(@body_start - 1) }

spec fn Job.trailer(self) -> Int { @window.token_of(@body_end - 1) }

spec fn Job.tag(self, token: Int) -> u16 { @window.tags.get(token) else 0 }

// Where the separator before a token is in the message.
spec fn Job.cut(self, token: Int) -> u16 { (@window.cuts.get(token) else 0) -% u16.wrap(@start) }

// Says that a token is in the body, or is the trailer.
spec fn Job.is_token(self, token: Int) -> Bool {
  opaque

  at = @start + @cut(token)
  @body_start - 1 <= at < @body_end
    and @bytes.get(at) == @dictionary.separator
    and @window.token_of(at) == token
}

// The field that a token would be, if it had no raw bytes.
spec fn Job.field_at(self, token: Int, depth: Int) -> Field {
  (tag, start) = grammar.tag_at(@text(), @cut(token) + 1) catch _ { (0, 0) }
  Field { tag, depth, start, end: @cut(token + 1) }
}

spec fn Job.run_of(self, token: Int, depth: Int, size: Int) -> [Field] {
  claim result.size == max(size, 0)

  if size <= 0 {
    []
  } else {
    @run_of(token, depth, size - 1) + [@field_at(token + size - 1, depth)]
  }
}

// Says that only the outermost level is the top one, and that none has over `most` entries.
spec fn are_levels(dictionary: Dictionary, level: Level, outer: [Level], most: Int) -> Bool {
  is_level(dictionary, level, outer.size, most)
    and every depth, around in outer { is_level(dictionary, around, depth, most) }
}

spec fn is_level(dictionary: Dictionary, level: Level, depth: Int, most: Int) -> Bool {
  level.found <= most
    and if depth == 0 {
      level == nesting.top_level
    } else {
      1 <= level.scope <= dictionary.layout.groups.size
    }
}

// Says that the plain parser gets to this token, with these levels and fields.
spec fn Job.has_read(self, token: Int, level: Level, outer: [Level], fields: [Field]) -> Bool {
  @is_token(token)
    and fields.size <= min(token - @first(), @cut(token))
    and token <= @trailer()
    and outer.size <= last_depth(fields) + Int(level.found == 0)
    and are_levels(@dictionary, level, outer, fields.size + 1)
    and @verdict() == grammar.rest_of(@dictionary, @text(), Reading {
      at: @cut(token) + 1,
      level,
      outer,
      fields,
    })
}

spec fn last_depth(fields: [Field]) -> Int {
  if fields.is_empty() { 0 } else { fields[fields.size - 1].depth }
}

// The last field's end is left out of `ends`, since it's stored with the next row.
spec fn Job.has_stored(self, token: Int, keys: [u16], ends: [u16], fields: [Field]) -> Bool {
  packs(@text(), keys, ends + [@cut(token)], fields)
}

spec fn begins_with_long_member(dictionary: Dictionary, scope: Int, bytes: [u8]) -> Bool {
  tag = digits.leading(bytes)
  tag.size <= max_tag_digits
    and tag.value >= short_tag_limit
    and bytes.get(tag.size) == '='
    and dictionary.layout.kind(tag.value) == :plain
    and dictionary.layout.role(scope, tag.value) == :member
}

spec fn has_long_member(dictionary: Dictionary, scope: Int, message: [u8], at: Int) -> Bool {
  0 <= at <= message.size and begins_with_long_member(dictionary, scope, message[at..])
}

// Says why a run goes on over a token, and what its key is.
spec fn Job.is_passed(self, scope: Int, depth: u32, token: Int, key: u16, is_first: Bool) -> Bool {
  tag = @tag(token)
  is_first == @dictionary.begins_entry(scope, tag)
    and if @dictionary.passes(scope, tag) {
      key == tag | depth_bits(depth)
    } else {
      tag == no_tag
        and key == long_tag | depth_bits(depth)
        and 0 <= @start <= @bytes.size
        and has_long_member(@dictionary, scope, @bytes[@start..], @cut(token) + 1)
    }
}

proof fn stops_first(stops: u64, limit: Int) {
  require 0 <= limit < 64

  spec run = masks.first_set_bit(stops | (u64(1) << limit))

  claim run <= limit and (run == limit or has_bit(stops, run))
  claim every k in 0..run { not has_bit(stops, k) }
}

proof fn Job.finds_token(self, at: Int) {
  require @is_ready(), @body_start - 1 <= at < @body_end, @bytes[at] == @dictionary.separator

  spec token = @window.token_of(at)

  claim @is_token(token) and @cut(token) == at - @start and @first() <= token <= @trailer()
  claim @window.is_right_at(@bytes, @dictionary.separator, at)

  @window.counts_separators(@bytes, @dictionary.separator, @body_start - 1, at)
  @window.counts_separators(@bytes, @dictionary.separator, at, @body_end - 1)
}

proof fn Job.begins(self) {
  require @is_ready()
  claim @has_read(@first(), nesting.top_level, [], []) and @has_stored(@first(), [], [], [])
  claim @window.is_right_at(@bytes, @dictionary.separator, @body_start - 1)
  claim @window.is_right_at(@bytes, @dictionary.separator, @body_end - 1)
  claim @trailer() - @first() <= max_packed_size

  @window.counts_separators(@bytes, @dictionary.separator, @body_start - 1, @body_end - 1)
}

proof fn Job.reads_token(self, token: Int) {
  spec (text, cut, tag) = (@text(), @cut(token), @tag(token))

  require @is_ready(), @is_token(token)

  claim 0 <= token <= @trailer() and token + reach <= min(@window.tags.size, @window.cuts.size)
  claim tag < short_tag_limit and @body_start - @start <= cut + 1 <= text.size
  claim if token == @trailer() {
    tag == 10 and cut + 1 == text.size
  } else {
    @is_token(token + 1)
      and cut < @cut(token + 1) < text.size
      and grammar.next_separator(text, cut + 1, @dictionary.separator) == @cut(token + 1)
      and (tag == no_tag or grammar.tag_at(text, cut + 1) == (tag, cut + value_offset(tag)))
  }

  (at, separator) = (@start + cut, @dictionary.separator)
  @window.counts_separators(@bytes, separator, at, @body_end - 1)
  if token != @trailer() {
    next = grammar.next_separator(text, cut + 1, separator)
    prove every between in at + 1..@start + next { @bytes[between] != separator }

    @window.counts_separators(@bytes, separator, at, @start + next)
    if tag != no_tag { reads_a_tag(@bytes, @start, text, cut + 1) }
  }
}

// No separator is in a tag, so a field ends at the same place whether or not that's skipped.
proof fn Job.reads_value(self, token: Int) {
  spec (text, field) = (@text(), @field_at(token, 0))

  require @is_ready(), @is_token(token), token != @trailer()
  require grammar.tag_at(text, @cut(token) + 1) succeeds

  claim field.start <= field.end
    and grammar.next_separator(text, field.start, @dictionary.separator) == field.end

  @reads_token(token)
}

// Each token up to the trailer is real, and no run gets past that.
proof fn Job.stops_at_trailer(self, token: Int, scope: Int) {
  require @is_ready(), @is_token(token), 0 <= scope <= @dictionary.layout.groups.size
  decreases max(@trailer() - token, 0)
  claim @tag(@trailer()) == 10 and not @dictionary.passes(scope, 10)
  claim every later in token..@trailer() + 1 {
    @is_token(later) and @cut(later) < @body_end - @start
  }

  @reads_token(token)
  if token < @trailer() { @stops_at_trailer(token + 1, scope) }
}

spec fn has_separator_after(dictionary: Dictionary, message: [u8], cut: u16) -> Bool {
  cut < message.size and message[cut + 1..].has(dictionary.separator)
}

// Says that of each token that a run of long tags can get to.
spec fn are_before_a_separator(
  dictionary: Dictionary,
  message: [u8],
  tags: [u16],
  ends: [u16],
  stops: u64,
) -> Bool {
  opaque

  tags.size <= min(ends.size, reach) and every k in 0..tags.size {
    has_separator_after(dictionary, message, ends[k])
      or any j in 0..k { has_bit(stops, j) and tags[j] != no_tag }
  }
}

proof fn Job.stays_in_message(self, token: Int, tags: [u16], ends: [u16], stops: u64) {
  spec last = @trailer() - token

  require @is_ready(), @is_token(token), last >= 0, tags.size <= min(ends.size, reach)
  require every k in 0..tags.size { ends[k] == @cut(token + k) }
  require last >= tags.size or (has_bit(stops, last) and tags[last] != no_tag)

  claim are_before_a_separator(@dictionary, @bytes[@start..], tags, ends, stops)

  @stops_at_trailer(token, 0)
}

// `next` is the token after the field.
proof fn Job.stores(
  self,
  token: Int,
  keys: [u16],
  ends: [u16],
  fields: [Field],
  field: Field,
  next: Int,
) {
  require @has_stored(token, keys, ends, fields), field.end == @cut(next)
  require is_after(@text(), @cut(token), field), may_follow(last_depth(fields), field)
  claim @has_stored(
    next,
    keys + [u16(key_of(field.tag, field.depth))],
    ends + [@cut(token)],
    fields + [field],
  )
}

// A token that a run passes is a plain member, and the plain parser reads its tag.
proof fn Job.is_member(self, scope: Int, depth: u32, token: Int, key: u16, is_first: Bool) {
  spec (text, field, layout) = (@text(), @field_at(token, depth), @dictionary.layout)

  require @is_ready(), @is_token(token), 0 <= scope <= layout.groups.size, depth <= max_packed_depth
  require @is_passed(scope, depth, token, key, is_first)

  claim token < @trailer() and grammar.tag_at(text, @cut(token) + 1) succeeds
  claim is_after(text, @cut(token), field) and key == key_of(field.tag, depth)
  claim layout.kind(field.tag) == :plain
  claim layout.role(scope, field.tag) == if is_first { Role.first_member } else { Role.member }
  claim not is_first or field.tag < short_tag_limit

  @reads_token(token)
  @dictionary.sifts(scope, @tag(token))
  if @dictionary.passes(scope, @tag(token)) {
    has_key(@tag(token), depth)
  } else {
    at = @cut(token) + 1
    digits.ignores_later_bytes(text[at..], @bytes[@start..][at..])
  }
}

proof fn Job.passes_a_run(
  self,
  token: Int,
  level: Level,
  outer: [Level],
  fields: [Field],
  keys: [u16],
  ends: [u16],
  row_keys: [u16],
  row_ends: [u16],
  firsts: u64,
  run: Int,
) {
  spec depth = outer.size
  spec all = fields + @run_of(token, depth, run)

  require @is_ready(),
    depth <= max_packed_depth,
    0 <= run < min(reach, min(row_keys.size, row_ends.size) + 1)
  require @has_read(token, level, outer, fields), @has_stored(token, keys, ends, fields)
  require run == 0 or level.found > 0 or has_bit(firsts, 0)
  require every k in 0..run {
    row_ends[k] == @cut(token + k)
      and @is_passed(level.scope, u32(depth), token + k, row_keys[k], has_bit(firsts, k))
  }

  decreases run

  claim @has_read(
    token + run,
    Level { ..level, found: u32(level.found + bits_before(firsts, run)) },
    outer,
    all,
  )
  claim @has_stored(token + run, keys + row_keys[..run], ends + row_ends[..run], all)
  claim run == 0 or level.found + bits_before(firsts, run) > 0

  counts_a_bit(firsts, max(run - 1, 0))
  if run > 0 {
    (k, last) = (run - 1, token + run - 1)
    @passes_a_run(token, level, outer, fields, keys, ends, row_keys, row_ends, firsts, k)
    (done, field) = (fields + @run_of(token, depth, k), @field_at(last, depth))
    before = Level { ..level, found: u32(level.found + bits_before(firsts, k)) }
    after = Level { ..level, found: u32(level.found + bits_before(firsts, run)) }
    @is_member(level.scope, u32(depth), last, row_keys[k], has_bit(firsts, k))

    @reads_plainly(last, before, outer, done, after, outer)
  }
}

proof fn keeps_levels(dictionary: Dictionary, tag: Tag, level: Level, outer: [Level], most: Int) {
  require are_levels(dictionary, level, outer, most)
  decreases outer.size
  claim if grammar.nested(dictionary.layout, tag, level, outer) returns after {
    are_levels(dictionary, after.0, after.1, most + 1)
  }

  if outer.size > 0 {
    keeps_levels(dictionary, tag, outer[outer.size - 1], outer[..outer.size - 1], most)
  }
}

// Says that the plain parser reads this token's tag next, and puts it in `level`.
spec fn Job.is_nested(
  self,
  token: Int,
  last_level: Level,
  last_outer: [Level],
  fields: [Field],
  level: Level,
  outer: [Level],
) -> Bool {
  @is_ready()
    and @has_read(token, last_level, last_outer, fields)
    and token != @trailer()
    and grammar.tag_at(@text(), @cut(token) + 1) returns head
    and grammar.nested(@dictionary.layout, head.0, last_level, last_outer) returns after
    and after == (level, outer)
}

// The plain parser's step over a field that's plain, or counts a group.
proof fn Job.reads_plainly(
  self,
  token: Int,
  last_level: Level,
  last_outer: [Level],
  fields: [Field],
  level: Level,
  outer: [Level],
) {
  spec field = @field_at(token, outer.size)
  spec kind = @dictionary.layout.kind(field.tag)

  require @is_nested(token, last_level, last_outer, fields, level, outer)

  claim 2 <= field.start <= field.end < @body_end - @start
  claim kind != :plain or @has_read(token + 1, level, outer, fields + [field])
  claim if kind is :group_count(scope) and @count_at(field) is some(stated) {
    @has_read(
      token + 1,
      Level { scope, count_tag: field.tag, stated, found: 0 },
      outer + [level],
      fields + [field],
    )
  }

  reading = Reading { at: @cut(token) + 1, level: last_level, outer: last_outer, fields }
  @reads_token(token)
  @reads_value(token)
  keeps_levels(@dictionary, field.tag, last_level, last_outer, fields.size + 1)
  unfold grammar.rest_of(@dictionary, @text(), reading)
  unfold grammar.after_field(@dictionary, @text(), reading)
}

spec fn Job.count_at(self, field: Field) -> Count? {
  digits.count_of(@bytes.slice(@start + field.start, @start + field.end) else [])
}

// Its step over the count of a raw value that's `size` bytes long, and over that value.
proof fn Job.reads_a_raw_value(
  self,
  token: Int,
  last_level: Level,
  last_outer: [Level],
  fields: [Field],
  level: Level,
  outer: [Level],
  size: Count,
) {
  spec (count, tag) = (@field_at(token, outer.size), @tag(token + 1))
  spec end = @start + count.end + value_offset(tag) + size
  spec raw = Field { tag, depth: outer.size, start: end - @start - size, end: end - @start }

  require @is_nested(token, last_level, last_outer, fields, level, outer)
  require @dictionary.layout.kind(count.tag) == :raw_count(tag),
    not 8 <= tag <= 10,
    @count_at(count) == size
  require end < @body_end, @bytes[end] == @dictionary.separator

  claim @has_read(@window.token_of(end), level, outer, fields + [count] + [raw])
  claim @cut(@window.token_of(end)) == raw.end and @window.token_of(end) > token
  claim @window.is_right_at(@bytes, @dictionary.separator, end)

  reading = Reading { at: @cut(token) + 1, level: last_level, outer: last_outer, fields }
  @reads_token(token)
  @reads_token(token + 1)
  @reads_value(token)
  @finds_token(end)
  unfold @is_token(token + 1)
  @window.counts_separators(@bytes, @dictionary.separator, @start + count.end, end)
  keeps_levels(@dictionary, count.tag, last_level, last_outer, fields.size + 1)
  prove @text()[count.start..count.end] == @bytes[@start + count.start..@start + count.end]
  prove grammar.raw_value_at(@text(), count.end + 1, @dictionary.separator, tag, size) == raw.start
  prove fields + [count] + [raw] == (fields + [count]) + [raw]
  unfold grammar.rest_of(@dictionary, @text(), reading)
  unfold grammar.after_field(@dictionary, @text(), reading)
}

proof fn Job.ends(self, level: Level, outer: [Level], fields: [Field]) {
  require @is_ready(),
    @has_read(@trailer(), level, outer, fields),
    grammar.miscount(level, outer) is none
  claim @verdict() == :valid(fields) and @cut(@trailer()) == @text().size - 1

  @reads_token(@trailer())
}

proof fn Job.has_few_fields(self, keys: [u16], ends: [u16], fields: [Field]) {
  require @is_ready(), @verdict() == :valid(fields), packs(@text(), keys, ends, fields)
  claim fields.size <= max_field_count

  reading = Reading { at: @body_start - @start, level: nesting.top_level, outer: [], fields: [] }
  grammar.reads_within(@dictionary, @text(), reading)
  packs_few_fields(@text(), keys, ends, fields)
}
