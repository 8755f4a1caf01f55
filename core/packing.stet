// Checks a usual message's body from its tokens, and packs its fields into the table.
//
// A run of plain fields is checked and copied by vectors. Only the field that ends one, such as a
// count, is looked at alone. This gives no reasons: it leaves any body that it can't pack, valid or
// not, to body.stet.

import masks
import ./dictionary { Dictionary }
import ./digits
import ./nesting { Level }
import ./table { Table, depth_unit, max_packed_depth, spare_slots, value_offset }
import ./window { Window, reach }

// Adds the message that's at `start`, and says whether it could. Its frame has to be sound, and all
// of it in the window.
internal inline fn pack_message(
  dictionary: Dictionary,
  bytes: [u8],
  window: Window,
  start: Size,
  body_start: Size,
  body_end: Size,
  edit table: Table,
  edit outer: [Level; max_packed_depth],
) -> Bool {
  var token = window.token_after(body_start - 1)
  trailer = window.token_after(body_end - 1)
  table.make_room(1 + trailer - token + spare_slots)

  origin = u16.wrap(start)
  heading = table.size
  var slot = heading, level = nesting.top_level, depth: Size = 0
  loop {
    tags = window.tags[token..token + reach]
    cuts = window.cuts[token..token + reach]
    edit keys = table.keys[slot + 1..slot + 1 + reach]
    edit ends = table.ends[slot..slot + reach]
    var run = 0
    if depth == 0 {
      for k in 0..32 { keys[k] = tags[k] }
      for k in 0..32 { ends[k] = cuts[k] -% origin }
      run = (dictionary.named.among(tags[..32]) | 1 << 30).trailing_zeros()
    } else {
      for k in 0..reach { keys[k] = tags[k] | u16.wrap(depth * depth_unit) }
      for k in 0..reach { ends[k] = cuts[k] -% origin }
      members = dictionary.members[level.scope - 1]
      others = members.others(tags)
      run = masks.first_set_bit(others | 1 << 62)
      firsts = members.firsts(tags) & ((u64(1) << run) - 1)
      if (u64(level.found) | ((firsts | others) & 1)) == 0 { return false }
      level.found += u32(firsts.count_ones())
    }

    token += run
    slot += run
    if token == trailer { break }

    tag = tags[run]
    loop {
      role = dictionary.role(level.scope, tag)
      if role is not :stranger {
        level.found += u32(role is :first_member)
        if level.found == 0 { return false }
        break
      }

      if level.found != level.stated or depth == 0 { return false }
      depth -= 1
      level = outer[depth]
    }

    keys[run] = tag | u16.wrap(depth * depth_unit)
    value_start = start + ends[run] + value_offset(tag)
    value_end = start + ends[run + 1]
    token += 1
    slot += 1
    kind = dictionary.kind(tag)
    if kind is :group_count(scope) {
      stated = digits.count_in(bytes, value_start, value_end) else return false
      if depth == max_packed_depth { return false }
      outer[depth] = level
      depth += 1
      level = Level { scope, count_tag: 0, stated, found: 0 }
    } else if kind is :raw_count(value_tag) {
      size = digits.count_in(bytes, value_start, value_end) else return false
      end = value_end + value_offset(value_tag) + size
      if window.tags[token] != value_tag { return false }
      if end >= body_end or bytes[end] != dictionary.separator { return false }
      table.keys[slot + 1] = window.tags[token] | u16.wrap(depth * depth_unit)
      slot += 1
      token = window.token_after(end)
    } else if kind is not :plain {
      return false
    }
  }

  while depth > 0 {
    if level.found != level.stated { return false }
    depth -= 1
    level = outer[depth]
  }

  table.keys[heading] = u16(slot - heading)
  table.size = slot + 1
  true
}
