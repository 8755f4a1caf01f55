// Checks a usual message's body from its tokens, and packs its fields into the table.
//
// A run of plain fields is checked and copied by vectors. Only the field that ends one, such as a
// count, is looked at alone. This gives no reasons: it leaves any body that it can't pack, valid or
// not, to body.stet.

import masks
import ./dictionary { Dictionary }
import ./digits
import ./format { max_tag_digits }
import ./nesting { Level }
import ./table {
  Table, depth_bits, long_tag, max_packed_depth, short_tag_limit, spare_slots, value_offset,
  value_offsets,
}
import ./window { Window, no_tag, reach }

// The top level seldom has a long run, so it's read one vector at a time.
const top_level_reach = 32

// Adds the message that's at `start`, and says whether it could. Its frame has to be sound, and all
// of it in the window. `outer` is only scratch space.
internal inline fn pack_message(
  dictionary: Dictionary,
  bytes: [u8],
  window: Window,
  start: Size,
  body_start: Size,
  body_end: Size,
  edit table: Table,
  edit outer: [Level; max_packed_depth],
) -> Bool {
  var token = window.token_after(body_start - 1)
  trailer = window.token_after(body_end - 1)
  table.make_room(1 + trailer - token + spare_slots)

  origin = u16.wrap(start)
  heading = table.size

  // `slot` is the last one that's filled.
  var slot = heading, level = nesting.top_level, depth: u32 = 0
  loop {
    tags = window.tags[token..token + reach]
    cuts = window.cuts[token..token + reach]
    edit keys = table.keys[slot + 1..slot + 1 + reach]
    edit ends = table.ends[slot..slot + reach]

    // A run stops two short of what's copied, so that the field after it has its end. The trailer
    // is never plain, so a run needs no test for the end of the body.
    var stops: u64 = 0, firsts: u64 = 0, limit = 0
    if depth == 0 {
      for k in 0..top_level_reach { keys[k] = tags[k] }
      for k in 0..top_level_reach { ends[k] = cuts[k] -% origin }
      (stops, limit) = (dictionary.named.among(tags[..top_level_reach]), top_level_reach - 2)
    } else {
      for k in 0..reach { keys[k] = tags[k] | depth_bits(depth) }
      for k in 0..reach { ends[k] = cuts[k] -% origin }
      members = dictionary.members[level.scope - 1]
      (stops, firsts, limit) = (members.others(tags), members.firsts(tags), reach - 2)

      // A group can't begin with a member that isn't its first.
      if u64(level.found) | ((firsts | stops) & 1) == 0 { return false }
    }

    var run = masks.first_set_bit(stops | (u64(1) << limit))
    if token + run != trailer and tags[run] == no_tag {
      run = pass_long_tags(
        dictionary,
        level,
        bytes[start..],
        tags[..limit],
        ends,
        stops,
        depth,
        edit keys,
      ) else return false
    }

    level.found += u32((firsts & ((u64(1) << run) - 1)).count_ones())
    token += run
    slot += run
    if token == trailer { break }
    if run == limit { continue }

    tag = tags[run]
    if not place_field(dictionary, tag, outer, edit level, edit depth) { return false }
    keys[run] = tag | depth_bits(depth)
    (value_start, value_end) = (start + ends[run] + value_offsets[tag], start + ends[run + 1])
    token += 1
    slot += 1

    kind = dictionary.kind(tag)
    if kind is :group_count(scope) {
      stated = digits.count_in(bytes, value_start, value_end) else return false
      if depth == max_packed_depth { return false }
      outer[depth] = level
      depth += 1
      level = Level { scope, count_tag: tag, stated, found: 0 }
    } else if kind is :raw_count(value_tag) {
      size = digits.count_in(bytes, value_start, value_end) else return false
      end = value_end + value_offset(value_tag) + size
      if window.tags[token] != value_tag { return false }
      if end >= body_end or bytes[end] != dictionary.separator { return false }
      keys[run + 1] = window.tags[token] | depth_bits(depth)
      slot += 1
      token = window.token_after(end)
    } else if kind is not :plain {
      return false
    }
  }

  while depth > 0 {
    if not close_group(outer, edit level, edit depth) { return false }
  }

  table.keys[heading] = u16(slot - heading)
  table.size = slot + 1
  true
}

// Carries a run on over the long tags that stop it, and returns its size. Returns none if the
// message can't be packed.
fn pass_long_tags(
  dictionary: Dictionary,
  level: Level,
  message: [u8],
  tags: [u16],
  ends: [u16],
  stops: u64,
  depth: u32,
  edit keys: [u16],
) -> Size? {
  claim if result is some(run) { run <= tags.size }

  var rest = stops
  loop {
    run = min(masks.first_set_bit(rest), tags.size)
    if run == tags.size or tags[run] != no_tag { return run }
    if run == 0 and level.found == 0 { return none }
    if not is_long_member(dictionary, level.scope, message[Int(ends[run]) + 1..]) { return none }
    keys[run] = long_tag | depth_bits(depth)
    rest = masks.clear_first_set_bit(rest)
  }
}

// Says whether `bytes` begins with a plain member that has a long tag, and doesn't begin an entry.
inline fn is_long_member(dictionary: Dictionary, scope: Size, bytes: [u8]) -> Bool {
  tag = digits.leading_number(bytes)
  tag.size <= max_tag_digits
    and tag.value >= short_tag_limit
    and bytes[tag.size] == '='
    and dictionary.steps_in(scope)[dictionary.column(tag.value)] == 0
}

// Closes the groups that a field ends, and counts the entry that it begins, if it does. Returns
// false if that shows a fault.
inline fn place_field(
  dictionary: Dictionary,
  tag: u16,
  outer: [Level],
  edit level: Level,
  edit depth: u32,
) -> Bool {
  loop {
    decreases depth

    role = dictionary.role(level.scope, tag)
    if role is not :stranger {
      level.found += u32(role is :first_member)
      return level.found > 0
    }

    if depth == 0 or not close_group(outer, edit level, edit depth) { return false }
  }
}

// Says whether the group's count was right.
inline fn close_group(outer: [Level], edit level: Level, edit depth: u32) -> Bool {
  require depth > 0

  is_right = level.found == level.stated
  depth -= 1
  level = outer[depth]
  is_right
}
