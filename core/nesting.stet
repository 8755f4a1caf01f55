// Follows the groups that a body opens and closes, and checks their counts.

import ./dictionary { Dictionary }
import ./format { Count, Tag }
import ./reasons { Reason }

// A group that's being read, or the top level, which counts as a group of one entry.
pub data Level { scope: Size, count_tag: Tag, stated: Count, found: u32 }

pub const top_level = Level { scope: 0, count_tag: 0, stated: 1, found: 1 }

// In each of these, `level` is the innermost, and `outer` has those around it. They're kept apart
// so that `level` can stay in registers.

// Closes the groups that a field ends, and counts the entry that it begins, if it does.
internal inline fn place_field(
  dictionary: Dictionary,
  tag: Tag,
  edit level: Level,
  edit outer: List<Level>,
) fails Reason {
  loop {
    decreases outer.size

    match dictionary.role(level.scope, tag) {
      :first_member => level.found += 1
      :member => if level.found == 0 { fail :bad_entry_start(level.count_tag, tag) }
      :stranger => {
        check_count(level)
        level = outer.pop() else fail :outside_its_group(tag)
        continue
      }
    }

    return
  }
}

pub inline fn open(group: Level, edit level: Level, edit outer: List<Level>) {
  outer.push(level)
  level = group
}

// Closes the groups that are open at the end of a body.
pub inline fn close_all(level: Level, outer: [Level]) fails Reason {
  check_count(level)
  for around in reverse outer { check_count(around) }
}

inline fn check_count(level: Level) fails Reason {
  if level.found != level.stated {
    fail :wrong_group_count(level.count_tag, level.stated, level.found)
  }
}
