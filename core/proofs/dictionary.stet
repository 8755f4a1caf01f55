// Why a dictionary's tables say what its description does.

part of dictionary

spec fn column_in(columns: [u32], tag: Int) -> Int {
  columns.get(min(tag, columns.size - 1)) else 0
}

spec fn has_kinds(columns: [u32], kinds: [Kind], layout: Layout) -> Bool {
  opaque

  every tag: Tag { kinds.get(column_in(columns, tag)) == layout.kind(tag) }
}

spec fn has_roles(columns: [u32], width: Int, roles: [Role], layout: Layout) -> Bool {
  opaque

  roles.size == (layout.groups.size + 1) * width and every scope in 0..layout.groups.size + 1 {
    every tag: Tag {
      roles.get(scope * width + column_in(columns, tag)) == layout.role(scope, tag)
    }
  }
}

spec fn has_steps(kinds: [Kind], roles: [Role], steps: [Step]) -> Bool {
  opaque

  kinds.size > 0
    and steps.size == roles.size
    and every i in 0..steps.size { steps[i] == step_of(kinds[i % kinds.size], roles[i]) }
}

// A short tag that gets past a sieve is a plain member of its scope.
spec fn has_sieves(named: Named, members: [Members], layout: Layout) -> Bool {
  opaque

  every tag in 0..short_tag_limit {
    is_plain = layout.kind(tag) == :plain
    (named.has(u16(tag)) or is_plain and layout.role(0, tag) == :member)
      and every i, sieve in members {
        role = layout.role(i + 1, tag)
        (not sieve.has(u16(tag)) or is_plain and role != :stranger)
          and sieve.is_first(u16(tag)) == (role == :first_member)
          and not (sieve.is_first(u16(tag)) and format.is_framing_tag(tag))
      }
  }
}

// Only column 0 is shared.
spec fn are_distinct(columns: [u32]) -> Bool {
  every a in 0..columns.size {
    every b in 0..columns.size { a == b or columns[a] != columns[b] or columns[a] == 0 }
  }
}

spec fn has_columns(columns: [u32], kinds: [Kind], kind_by_tag: Map<Tag, Kind>) -> Bool {
  columns.size >= 1
    and columns[columns.size - 1] == 0
    and are_distinct(columns)
    and (every column in columns { column < kinds.size })
    and every tag: Tag {
      kind_by_tag.has(tag) == (column_in(columns, tag) != 0)
        and kinds.get(column_in(columns, tag)) == (kind_by_tag.get(tag) else :plain)
    }
}

spec fn has_own_columns(members: [Tag], columns: [u32]) -> Bool {
  every k in 0..members.size {
    members[k] < columns.size and columns[members[k]] != 0 and (k == 0 or members[k] != members[0])
  }
}

spec fn is_top_row(columns: [u32], row: [Role], groups: [Group]) -> Bool {
  every tag: Tag {
    is_taken = any group in groups { group.members.has(tag) }
    row.get(column_in(columns, tag)) == if is_taken { Role.stranger } else { Role.member }
  }
}

spec fn is_row(columns: [u32], roles: [Role], start: Int, members: [Tag]) -> Bool {
  every tag: Tag {
    roles.get(start + column_in(columns, tag))
      == if not members.has(tag) {
        Role.stranger
      } else if members[0] == tag {
        Role.first_member
      } else {
        Role.member
      }
  }
}

spec fn has_rows(columns: [u32], width: Int, roles: [Role], groups: [Group]) -> Bool {
  0 <= width <= roles.size
    and roles.size == (groups.size + 1) * width
    and is_top_row(columns, roles[..width], groups)
    and every scope in 1..groups.size + 1 {
      is_row(columns, roles, scope * width, groups[scope - 1].members)
    }
}

// Says that the map has the frame's tags, and those of the first few groups and raw fields. Any
// others that it has are plain.
spec fn has_definitions(
  kinds: Map<Tag, Kind>,
  groups: [Group],
  raws: [Raw],
  group_count: Int,
  raw_count: Int,
) -> Bool {
  group_count <= groups.size
    and raw_count <= raws.size
    and kinds.get(8) == :framing
    and kinds.get(9) == :framing
    and kinds.get(10) == :framing
    and (every i in 0..group_count {
      kinds.get(groups[i].count) is some(:group_count(scope)) and scope == i + 1
    })
    and (every i in 0..raw_count {
      kinds.get(raws[i].count) == :raw_count(raws[i].value)
        and kinds.get(raws[i].value) == :raw_value
    })
    and every tag: Tag {
      (kinds.get(tag) else :plain) == :plain
        or 8 <= tag <= 10
        or (any i in 0..group_count { groups[i].count == tag })
        or any i in 0..raw_count { raws[i].count == tag or raws[i].value == tag }
    }
}

// Says that a group has members, which are all in the map, and that its first can begin an entry.
spec fn is_listed(members: [Tag], kinds: Map<Tag, Kind>) -> Bool {
  members.size > 0 and kinds.get(members[0]) != :raw_value and every k in 0..members.size {
    kinds.has(members[k])
      and not format.is_framing_tag(members[k])
      and (k == 0 or members[k] != members[0])
  }
}

proof fn tables_are_right(
  layout: Layout,
  kind_by_tag: Map<Tag, Kind>,
  columns: [u32],
  kinds: [Kind],
  roles: [Role],
  named: Named,
  members: [Members],
) {
  spec groups = layout.groups

  require has_definitions(kind_by_tag, groups, layout.raws, groups.size, layout.raws.size)
  require has_rows(columns, kinds.size, roles, groups)
  require every group in groups { is_listed(group.members, kind_by_tag) }
  require has_columns(columns, kinds, kind_by_tag)
  require every tag in 0..short_tag_limit { named.has(u16(tag)) or not kind_by_tag.has(tag) }
  require members.size == groups.size,
    every i, sieve in members {
      every tag in 0..short_tag_limit {
        (not sieve.has(u16(tag))
            or groups[i].members.has(tag) and kinds[column_in(columns, tag)] == :plain)
          and sieve.is_first(u16(tag)) == (tag == groups[i].members[0])
      }
    }

  claim has_kinds(columns, kinds, layout)
  claim has_roles(columns, kinds.size, roles, layout)
  claim has_sieves(named, members, layout)
  claim layout.has_distinct_raw_values()
}
