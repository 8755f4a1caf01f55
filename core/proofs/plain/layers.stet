// Proves that an entry never has a tag in common with a group inside it. The checker's stamps rely
// on that. A dictionary is refused otherwise, and the plain parser keeps each field in its group.

import ../../dictionary { Dictionary, Group }
import ../../format { Tag }
import ../../nesting { Level }
import ./grammar { Layout, Field, Reading, after_field, rest_of }

// Says that a tag is this many groups inside one whose count is among `tags`.
pub spec fn is_inside(groups: [Group], tag: Tag, tags: [Tag], levels: Int) -> Bool {
  opaque

  decreases max(levels, 0)

  if levels <= 0 { return tags.has(tag) }
  any group in groups {
    group.members.has(tag) and is_inside(groups, group.count, tags, levels - 1)
  }
}

pub spec fn has_its_own_members(groups: [Group], group: Group) -> Bool {
  opaque

  every tag in group.members {
    every levels: Size { not is_inside(groups, tag, group.members, levels + 1) }
  }
}

// Says that a set has the members of each group whose count is in it, or among `tags`.
spec fn covers(groups: [Group], tags: [Tag], inside: Set<Tag>) -> Bool {
  every group in groups {
    if tags.has(group.count) or inside.has(group.count) {
      every member in group.members { inside.has(member) }
    }
  }
}

pub proof fn keeps_its_members(groups: [Group], group: Group, deeper: Set<Tag>) {
  require covers(groups, group.members, deeper), every tag in group.members { not deeper.has(tag) }
  claim has_its_own_members(groups, group)

  prove every tag in group.members {
    every levels: Size { not is_inside(groups, tag, group.members, levels + 1) }
  } by {
    stays_in(groups, tag, group.members, levels + 1, deeper)
  }
}

proof fn stays_in(groups: [Group], tag: Tag, tags: [Tag], levels: Int, inside: Set<Tag>) {
  require levels > 0, covers(groups, tags, inside)
  decreases levels
  claim if is_inside(groups, tag, tags, levels) { inside.has(tag) }

  if levels > 1 {
    prove every group in groups {
      if is_inside(groups, group.count, tags, levels - 1) { inside.has(group.count) }
    } by {
      stays_in(groups, group.count, tags, levels - 1, inside)
    }
  }
}

// Says that the fields go down a level at a time, and that no tag comes again deeper in its group.
pub spec fn are_layered(fields: [Field]) -> Bool {
  opaque

  (every i, field in fields {
    0 <= field.depth <= if i == 0 { 0 } else { fields[i - 1].depth + 1 }
  })
    and every j in 0..fields.size {
      every i in 0..j {
        if fields[i].tag == fields[j].tag and fields[i].depth < fields[j].depth {
          is_closed(fields, i, j)
        }
      }
    }
}

// Says that the group of the field `i` ends before the field `end`.
pub spec fn is_closed(fields: [Field], i: Int, end: Int) -> Bool {
  require 0 <= i <= end <= fields.size

  any k in i..end { fields[k].depth < fields[i].depth }
}

pub proof fn a_body_is_layered(dictionary: Dictionary, text: [u8], start: Size) {
  require text.size <= Size.max_items()
  claim if grammar.body_of(dictionary, text, start) is :valid(fields) { are_layered(fields) }

  reads_in_layers(dictionary, text, Reading {
    at: start,
    level: nesting.top_level,
    outer: [],
    fields: [],
  })
}

// A raw value belongs wherever its count does.
spec fn belongs(layout: Layout, scope: Int, tag: Int) -> Bool {
  listed = if layout.raws.find_where(raw => raw.value == tag) is some(i) {
    layout.raws[i].count
  } else {
    tag
  }

  Tag.of(listed) is some(known) and layout.role(scope, known) != :stranger
}

// Says that the first scope is the top level, and that each has the count of the next.
spec fn are_chained(layout: Layout, scopes: [Int]) -> Bool {
  scopes.first() == 0 and every depth in 1..scopes.size {
    layout.groups.get(scopes[depth] - 1) is some(group)
      and layout.role(scopes[depth - 1], group.count) != :stranger
  }
}

spec fn scopes_of(level: Level, outer: [Level]) -> [Int] {
  (outer + [level]).map(it => Int(it.scope))
}

// Says that each field whose group is still open belongs to the scope at its depth.
spec fn fit(layout: Layout, scopes: [Int], fields: [Field]) -> Bool {
  opaque

  are_chained(layout, scopes)
    and are_layered(fields)
    and scopes.size <= (if fields.is_empty() { 1 } else { fields[fields.size - 1].depth + 2 })
    and every i, field in fields {
      is_closed(fields, i, fields.size)
        or scopes.get(field.depth) is some(scope) and belongs(layout, scope, field.tag)
    }
}

proof fn goes_up_the_chain(layout: Layout, scopes: [Int], outer: Int, inner: Int, tag: Tag) {
  require are_chained(layout, scopes), 1 <= outer <= inner < scopes.size
  require layout.role(scopes[inner], tag) != :stranger
  decreases inner
  claim is_inside(layout.groups, tag, layout.groups[scopes[outer] - 1].members, inner - outer)

  if inner > outer {
    goes_up_the_chain(layout, scopes, outer, inner - 1, layout.groups[scopes[inner] - 1].count)
  }
}

proof fn has_one_depth(layout: Layout, scopes: [Int], outer: Size, inner: Size, tag: Tag) {
  require layout.has_layers(), are_chained(layout, scopes), outer < inner < scopes.size
  claim layout.role(scopes[outer], tag) == :stranger or layout.role(scopes[inner], tag) == :stranger

  if outer > 0 and layout.role(scopes[inner], tag) != :stranger {
    goes_up_the_chain(layout, scopes, outer, inner, tag)
  }
}

proof fn adds_a_field(layout: Layout, scopes: [Int], fields: [Field], field: Field) {
  require layout.has_layers(), fit(layout, scopes, fields), field.depth <= Size.max_items()
  require scopes.get(field.depth) is some(scope) and belongs(layout, scope, field.tag)
  claim fit(layout, scopes[..field.depth + 1], fields + [field])

  prove every depth in 0..field.depth {
    every tag: Tag {
      layout.role(scopes[depth], tag) == :stranger
        or layout.role(scopes[field.depth], tag) == :stranger
    }
  } by {
    has_one_depth(layout, scopes, depth, field.depth, tag)
  }
}

proof fn finds_a_scope(layout: Layout, tag: Tag, level: Level, outer: [Level]) {
  decreases outer.size
  claim if grammar.nested(layout, tag, level, outer) returns after {
    scopes_of(after.0, after.1).is_prefix_of(scopes_of(level, outer))
      and layout.role(after.0.scope, tag) != :stranger
  }

  if outer.size > 0 {
    finds_a_scope(layout, tag, outer[outer.size - 1], outer[..outer.size - 1])
  }
}

spec fn is_in_order(layout: Layout, reading: Reading) -> Bool {
  reading.outer.size <= reading.at
    and fit(layout, scopes_of(reading.level, reading.outer), reading.fields)
}

proof fn reads_a_field(dictionary: Dictionary, text: [u8], reading: Reading, next: Reading) {
  spec layout = dictionary.layout

  require is_in_order(layout, reading), text.size <= Size.max_items()
  require after_field(dictionary, text, reading) returns after and after == next

  claim is_in_order(layout, next)

  unfold after_field(dictionary, text, reading)
  (tag, _) = grammar.tag_at(text, reading.at) catch _ { (0, 0) }
  (scopes, field) = (scopes_of(reading.level, reading.outer), next.fields[reading.fields.size])
  finds_a_scope(layout, tag, reading.level, reading.outer)
  adds_a_field(layout, scopes, reading.fields, field)
  kept = scopes[..field.depth + 1]
  if layout.kind(tag) is :group_count(scope) {
    prove scopes_of(next.level, next.outer) == kept + [scope]
    prove fit(layout, kept + [scope], reading.fields + [field])
  } else {
    prove scopes_of(next.level, next.outer) == kept
  }

  if layout.kind(tag) is :raw_count(_) {
    adds_a_field(layout, kept, reading.fields + [field], next.fields[next.fields.size - 1])
  }
}

proof fn reads_in_layers(dictionary: Dictionary, text: [u8], reading: Reading) {
  require is_in_order(dictionary.layout, reading), text.size <= Size.max_items()
  decreases max(text.size - reading.at, 0)
  claim if rest_of(dictionary, text, reading) is :valid(fields) { are_layered(fields) }

  if reading.at < text.size and after_field(dictionary, text, reading) returns next {
    reads_a_field(dictionary, text, reading, next)
    reads_in_layers(dictionary, text, next)
  }
}
