// Checks a usual message's body from its tokens, and packs its fields into the table.
//
// A run of plain fields is checked and copied by vectors. Only the field that ends one, such as a
// count, is looked at alone. This gives no reasons: it leaves any body that it can't pack, valid or
// not, to body.stet.

part proofs/packing

import masks
import ./bit_positions { bits_before, counts_a_bit }
import ./dictionary { Dictionary, Role }
import ./digits
import ./format { Count, Tag, max_tag_digits }
import ./heading { is_packed_heading, max_field_count }
import ./nesting { Level }
import ./table {
  has_key, is_after, key_of, may_follow, max_packed_size, packs, packs_few_fields, Table,
  depth_bits, long_tag, max_packed_depth, short_tag_limit, spare_slots, value_offset, value_offsets,
}
import ./window { Window, no_tag, reach, reads_a_tag, short_tag }
import ./proofs/plain/grammar { Field, Reading }

// The top level seldom has a long run, so it's read one vector at a time.
const top_level_reach = 32

// Adds the message that's at `start`, and says whether it could. Its frame has to be sound, and all
// of it in the window. `outer` is only scratch space.
internal inline fn pack_message(
  dictionary: Dictionary,
  bytes: [u8],
  window: Window,
  start: Size,
  body_start: Size,
  body_end: Size,
  has_line_end: Bool,
  edit table: Table,
  edit outer: [Level; max_packed_depth],
) -> Bool {
  spec job = Job { dictionary, bytes, window, start, body_start, body_end }

  proved require job.is_ready()
  claim table.extends(old table) and table.others == old table.others
  claim if result {
    job.verdict() is :valid(fields)
      and table.has_packed(old table.size, job.text(), fields)
      and is_packed_heading(table.keys[old table.size], fields.size, has_line_end)
      and table.size == old table.size + 1 + fields.size
  } else {
    table.size == old table.size
  }

  proof job.begins()
  var token = window.token_after(body_start - 1)
  trailer = window.token_after(body_end - 1)
  table.make_room(1 + trailer - token + spare_slots)

  origin = u16.wrap(start)
  heading_slot = table.size

  // `slot` is the last one that's filled.
  var slot = heading_slot, level = nesting.top_level, depth: u32 = 0
  spec var fields = List<Field>()
  loop {
    invariant table.extends(old table)
      and table.others == old table.others
      and table.size == heading_slot
    invariant heading_slot + 1 + trailer - job.first() + spare_slots <= table.keys.size
    invariant depth <= max_packed_depth and slot == heading_slot + fields.size
    invariant job.has_read(token, level, outer[..depth], fields)
    invariant job.has_stored(
      token,
      table.keys[heading_slot + 1..slot + 1],
      table.ends[heading_slot..slot],
      fields,
    )
    decreases trailer - token

    spec (done_keys, done_ends) =
      (table.keys[heading_slot + 1..slot + 1], table.ends[heading_slot..slot])
    proof job.reads_token(token)
    tags = window.tags[token..token + reach]
    cuts = window.cuts[token..token + reach]
    edit keys = table.keys[slot + 1..slot + 1 + reach]
    edit ends = table.ends[slot..slot + reach]

    // A run stops two short of what's copied, so that the field after it has its end. The trailer
    // is never plain, so a run needs no test for the end of the body.
    (stops, firsts, limit) =
      copy_row(dictionary, level, depth, tags, cuts, origin, edit keys, edit ends) else return false
    proof job.stops_at_trailer(token, level.scope)
    var run = masks.first_set_bit(stops | (u64(1) << limit))
    proof stops_first(stops, limit)
    if token + run != trailer and tags[run] == no_tag {
      proof job.stays_in_message(token, tags[..limit], ends, stops)
      run = pass_long_tags(
        dictionary,
        level,
        bytes[start..],
        tags[..limit],
        ends,
        stops,
        depth,
        edit keys,
      ) else return false
    }

    prove run <= limit and token + run <= trailer
    prove every k in 0..run {
      ends[k] == job.cut(token + k)
        and job.is_passed(level.scope, depth, token + k, keys[k], has_bit(firsts, k))
    }

    proof job.passes_a_run(
      token,
      level,
      outer[..depth],
      fields,
      done_keys,
      done_ends,
      keys,
      ends,
      firsts,
      run,
    )
    proof unfold bits_before(firsts, run)
    spec fields = fields + job.run_of(token, depth, run)
    level.found += u32((firsts & ((u64(1) << run) - 1)).count_ones())
    token += run
    slot += run
    prove job.has_read(token, level, outer[..depth], fields) and ends[run] == job.cut(token)
    proof job.reads_token(token)
    if token == trailer or run == limit {
      prove table.keys[heading_slot + 1..slot + 1] == done_keys + keys[..run]
      prove table.ends[heading_slot..slot] == done_ends + ends[..run]
    }

    if token == trailer { break }
    if run == limit { continue }

    spec (last_level, last_outer, last_keys) = (level, outer[..depth], done_keys + keys[..run])
    spec (last_fields, last_ends) = (fields, done_ends + ends[..run])
    tag = tags[run]
    prove tag != no_tag
    if not nest_field(dictionary, tag, outer, edit level, edit depth) { return false }
    keys[run] = tag | depth_bits(depth)
    proof has_key(tag, depth)
    prove keys[run] == key_of(tag, depth) and ends[run + 1] == job.cut(token + 1)
    (value_start, value_end) = (start + ends[run] + value_offsets[tag], start + ends[run + 1])
    prove value_offsets[tag] == value_offset(tag)
    proof job.reads_plainly(token, last_level, last_outer, fields, level, outer[..depth])
    proof job.stores(token, last_keys, last_ends, fields, job.field_at(token, depth), token + 1)
    spec fields = fields + [job.field_at(token, depth)]
    token += 1
    slot += 1

    kind = dictionary.kind(tag)
    if kind is :group_count(scope) {
      stated = digits.count_in(bytes, value_start, value_end) else return false
      if depth == max_packed_depth { return false }
      spec around = outer[..depth] + [level]
      outer[depth] = level
      depth += 1
      level = Level { scope, count_tag: tag, stated, found: 0 }
      prove outer[..depth] == around
    } else if kind is :raw_count(value_tag) {
      size = digits.count_in(bytes, value_start, value_end) else return false
      end = value_end + value_offset(value_tag) + size
      proof job.reads_token(token)
      if window.tags[token] != value_tag { return false }
      if end >= body_end or bytes[end] != dictionary.separator { return false }
      spec raw = Field { ..job.field_at(token, depth), end: end - start }
      proof job.reads_a_raw_value(
        token - 1,
        last_level,
        last_outer,
        last_fields,
        level,
        outer[..depth],
        size,
      )
      proof job.stores(
        token,
        last_keys + [keys[run]],
        last_ends + [ends[run]],
        fields,
        raw,
        window.token_of(end),
      )
      spec fields = fields + [raw]
      proof has_key(window.tags[token], depth)
      keys[run + 1] = window.tags[token] | depth_bits(depth)
      slot += 1
      token = window.token_after(end)
      prove table.keys[heading_slot + 1..slot + 1] == last_keys + [keys[run]] + [keys[run + 1]]
      prove table.ends[heading_slot..slot] == last_ends + [ends[run]] + [ends[run + 1]]
    } else if kind is not :plain {
      return false
    }

    if kind is not :raw_count(_) {
      prove table.keys[heading_slot + 1..slot + 1] == last_keys + [keys[run]]
      prove table.ends[heading_slot..slot] == last_ends + [ends[run]]
    }
  }

  spec (last_level, last_outer) = (level, outer[..depth])
  while depth > 0 {
    invariant are_levels(dictionary, level, outer[..depth], fields.size + 1)
      and depth <= max_packed_depth
    invariant grammar.miscount(level, outer[..depth]) == grammar.miscount(last_level, last_outer)

    if not close_group(outer, edit level, edit depth) { return false }
  }

  proof job.ends(last_level, last_outer, fields)
  prove table.ends[heading_slot..slot + 1] == table.ends[heading_slot..slot] + [job.cut(trailer)]
  spec done_keys = table.keys[heading_slot + 1..slot + 1]
  proof job.has_few_fields(done_keys, table.ends[heading_slot..slot + 1], fields)
  spec stored = table.keys
  table.add_packed(slot - heading_slot, has_line_end)
  prove every at in heading_slot + 1..slot + 1 { table.keys[at] == stored[at] }
  prove table.keys[heading_slot + 1..slot + 1] == done_keys
  true
}

// Copies a row of tokens as if they were all plain members. Returns a bit for each that may not be,
// one for each that begins an entry, and how long a run may be. Returns none if it sees a fault.
inline fn copy_row(
  dictionary: Dictionary,
  level: Level,
  depth: u32,
  tags: [u16],
  cuts: [u16],
  origin: u16,
  edit keys: [u16],
  edit ends: [u16],
) -> (u64, u64, Int)? {
  require tags.size == reach, cuts.size == reach, keys.size == reach, ends.size == reach
  proved require level.scope <= dictionary.members.size, (level.scope == 0) == (depth == 0)
  claim if result is some((stops, firsts, limit)) {
    0 < limit <= reach - 2
      and (depth == 0 or level.found > 0 or has_bit(firsts, 0) or has_bit(stops, 0))
      and every k in 0..limit + 2 {
        keys[k] == tags[k] | depth_bits(depth)
          and ends[k] == cuts[k] -% origin
          and has_bit(stops, k) == not dictionary.passes(level.scope, tags[k])
          and has_bit(firsts, k) == dictionary.begins_entry(level.scope, tags[k])
      }
  }

  if depth == 0 {
    for k in 0..top_level_reach { keys[k] = tags[k] }
    for k in 0..top_level_reach { ends[k] = cuts[k] -% origin }
    return (dictionary.named.among(tags[..top_level_reach]), 0, top_level_reach - 2)
  }

  for k in 0..reach { keys[k] = tags[k] | depth_bits(depth) }
  for k in 0..reach { ends[k] = cuts[k] -% origin }
  members = dictionary.members[level.scope - 1]
  (stops, firsts) = (members.others(tags), members.firsts(tags))

  // A group can't begin with a member that isn't its first.
  if u64(level.found) | ((firsts | stops) & 1) == 0 { return none }
  (stops, firsts, reach - 2)
}

// Carries a run on over the long tags that stop it, and returns its size. Returns none if the
// message can't be packed.
fn pass_long_tags(
  dictionary: Dictionary,
  level: Level,
  message: [u8],
  tags: [u16],
  ends: [u16],
  stops: u64,
  depth: u32,
  edit keys: [u16],
) -> Size? {
  proved require level.scope <= dictionary.layout.groups.size, tags.size < reach
  proved require ends.size == reach, keys.size == reach
  proved require are_before_a_separator(dictionary, message, tags, ends, stops)
  claim if result is some(run) { run <= tags.size }
  claim if result is some(run) { run == tags.size or tags[run] != no_tag }
  claim if result is some(run) {
    (run == 0 or level.found > 0 or not has_bit(stops, 0)) and every k in 0..reach {
      if k < run and has_bit(stops, k) {
        tags[k] == no_tag
          and keys[k] == long_tag | depth_bits(depth)
          and has_long_member(dictionary, level.scope, message, ends[k] + 1)
      } else {
        keys[k] == old keys[k]
      }
    }
  }

  var rest = stops
  spec var from = 0
  loop {
    invariant 0 <= from <= tags.size and (from == 0 or level.found > 0 or not has_bit(stops, 0))
    invariant every k in 0..reach { has_bit(rest, k) == (k >= from and has_bit(stops, k)) }
    invariant every k in 0..reach {
      if k < from and has_bit(stops, k) {
        tags[k] == no_tag
          and keys[k] == long_tag | depth_bits(depth)
          and has_long_member(dictionary, level.scope, message, ends[k] + 1)
      } else {
        keys[k] == old keys[k]
      }
    }

    decreases tags.size - from

    run = min(masks.first_set_bit(rest), tags.size)
    if run == tags.size or tags[run] != no_tag { return run }
    if run == 0 and level.found == 0 { return none }
    proof unfold are_before_a_separator(dictionary, message, tags, ends, stops)
    if not is_long_member(dictionary, level.scope, message[Int(ends[run]) + 1..]) { return none }
    keys[run] = long_tag | depth_bits(depth)
    rest = masks.clear_first_set_bit(rest)
    spec from = run + 1
  }
}

// Says whether `bytes` begins with a plain member that has a long tag, and doesn't begin an entry.
inline fn is_long_member(dictionary: Dictionary, scope: Size, bytes: [u8]) -> Bool {
  proved require scope <= dictionary.layout.groups.size, bytes.has(dictionary.separator)
  claim if result { begins_with_long_member(dictionary, scope, bytes) }

  tag = digits.leading_number(bytes)
  tag.size <= max_tag_digits
    and tag.value >= short_tag_limit
    and bytes[tag.size] == '='
    and dictionary.steps_in(scope)[dictionary.column(tag.value)] == 0
}

// Closes the groups that a field ends, and counts the entry that it begins, if it does. Returns
// false if that shows a fault.
inline fn nest_field(
  dictionary: Dictionary,
  tag: u16,
  outer: [Level],
  edit level: Level,
  edit depth: u32,
) -> Bool {
  spec plain = grammar.nested(dictionary.layout, tag, old level, outer[..old depth])

  proved require depth <= outer.size, are_levels(dictionary, level, outer[..depth], max_packed_size)
  claim depth <= old depth
  claim if result { plain == (level, outer[..depth]) }

  loop {
    spec rest = grammar.nested(dictionary.layout, tag, level, outer[..depth])

    invariant if rest succeeds { plain == rest }
    decreases depth

    role = dictionary.role(level.scope, tag)
    if role is not :stranger {
      level.found += u32(role is :first_member)
      return level.found > 0
    }

    if depth == 0 or not close_group(outer, edit level, edit depth) { return false }
  }
}

// Says whether the group's count was right.
inline fn close_group(outer: [Level], edit level: Level, edit depth: u32) -> Bool {
  require depth > 0

  is_right = level.found == level.stated
  depth -= 1
  level = outer[depth]
  is_right
}
