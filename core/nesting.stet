// Follows the groups that a body opens and closes, and checks their counts.

import ./dictionary { Dictionary }
import ./format { Count, Tag }
import ./reasons { Reason }
import ./proofs/plain/grammar { miscount, nested }

// A group that's being read, or the top level, which counts as a group of one entry.
pub data Level { scope: Size, count_tag: Tag, stated: Count, found: u32 }

pub const top_level = Level { scope: 0, count_tag: 0, stated: 1, found: 1 }

// Says that each open level's scope is one of the dictionary's.
pub spec fn are_known(dictionary: Dictionary, level: Level, outer: [Level]) -> Bool {
  level.scope <= dictionary.layout.groups.size
    and every around in outer { around.scope <= dictionary.layout.groups.size }
}

pub spec fn have_at_most(level: Level, outer: [Level], entries: Int) -> Bool {
  level.found <= entries and every around in outer { around.found <= entries }
}

// In each of these, `level` is the innermost, and `outer` has those around it. They're kept apart
// so that `level` can stay in registers.

// Closes the groups that a field ends, and counts the entry that it begins, if it does.
internal inline fn nest_field(
  dictionary: Dictionary,
  tag: Tag,
  edit level: Level,
  edit outer: List<Level>,
) fails Reason {
  spec plain = nested(dictionary.layout, tag, old level, old outer)

  proved require are_known(dictionary, level, outer),
    have_at_most(level, outer, u32.max_value() - 1)
  claim outer.is_prefix_of(old outer)
  claim level.found <= ((old outer).get(outer.size) else old level).found + 1
  claim if succeeds {
    plain == (level, outer) and are_known(dictionary, level, outer)
  }

  claim if fails reason { plain fails reason }

  loop {
    spec rest = nested(dictionary.layout, tag, level, outer)

    invariant are_known(dictionary, level, outer)
    invariant outer.is_prefix_of(old outer)
      and level == ((old outer).get(outer.size) else old level)
    invariant if rest succeeds { plain == rest }
    invariant if rest fails reason { plain fails reason }
    decreases outer.size

    match dictionary.role(level.scope, tag) {
      :first_member => level.found += 1
      :member => if level.found == 0 { fail :bad_entry_start(level.count_tag, tag) }
      :stranger => {
        check_count(level)
        level = outer.pop() else fail :outside_its_group(tag)
        continue
      }
    }

    return
  }
}

pub inline fn open(group: Level, edit level: Level, edit outer: List<Level>) {
  outer.push(level)
  level = group
}

// Closes the groups that are open at the end of a body.
pub inline fn close_all(level: Level, outer: [Level]) fails Reason {
  claim if succeeds { miscount(level, outer) is none }
  claim if fails reason { miscount(level, outer) == reason }

  check_count(level)
  for i, around in reverse outer {
    invariant miscount(level, outer)
      == if i == 0 { none } else { miscount(outer[i - 1], outer[..i - 1]) }

    check_count(around)
  }
}

inline fn check_count(level: Level) fails Reason {
  if level.found != level.stated {
    fail :wrong_group_count(level.count_tag, level.stated, level.found)
  }
}
