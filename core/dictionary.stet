// Checks a description of a feed, and turns it into tables that take two loads to look a field up.

import ./format { Count, Tag }
import ./sieves { Members, Named }

// A field that counts entries, and the tags that an entry may hold. The first member begins each
// entry. To nest a group, list its count as a member.
pub data Group { count: Tag, members: List<Tag> }

// A field that counts raw bytes, and the field after it that holds them. Both belong to any group
// that lists `count` as a member.
pub data Raw { count: Tag, value: Tag }

pub type DictionaryError =
  | bad_separator
  | separator_in_version
  | framing_tag(Tag)
  | two_meanings(Tag)
  | empty_group(Tag)
  | repeated_member(Tag)
  | raw_value_first(Tag)
  | group_in_itself(Tag)
  | member_at_two_depths(Tag)

pub DictionaryError is Shown {
  fn text(self) -> Text {
    match self {
      :bad_separator => "the separator can't be a digit or an equals sign"
      :separator_in_version => "the version can't contain the separator"
      :framing_tag(tag) => "tag {tag} is reserved for a message's frame"
      :two_meanings(tag) => "tag {tag} is given two meanings"
      :empty_group(tag) => "group {tag} has no members"
      :repeated_member(tag) => "tag {tag} is listed twice in one group"
      :raw_value_first(tag) => "raw field {tag} can't begin an entry, since its count comes first"
      :group_in_itself(tag) => "group {tag} contains itself"
      :member_at_two_depths(tag) => "tag {tag} is in a group, and also in a group inside it"
    }
  }
}

// What a tag means wherever it occurs. A scope is 0 for the top level of a message, and otherwise
// one more than a group's position in the dictionary.
internal type Kind = plain | framing | group_count(scope: Size) | raw_count(value: Tag) | raw_value

// What a tag is to one scope.
internal type Role = member | first_member | stranger

// A tag's kind and role in one byte, for the parser's loop. For a plain member of the scope, it's
// how many entries the field begins, 0 or 1. For anything else, it's `special`.
internal type Step = u8
internal const special: Step = 2

table step_of(kind: Kind, role: Role) -> Step {
  :plain | :member       => 0
  :plain | :first_member => 1
  _      | _             => special
}

pub type Dictionary {
  pub readonly separator: u8,
  pub readonly max_body_size: Count,

  // The bytes that every message begins with, up to its length's digits.
  internal readonly marker: List<u8>,

  // Each tag's column in the tables below. Those that the dictionary doesn't name share column 0,
  // and the last item stands for all of the tags that are too high to have one.
  columns: List<u32>,
  kinds: List<Kind>,

  // Each of these has a row for each scope.
  roles: List<Role>,
  steps: List<Step>,

  // These pass over plain fields by vectors, at the top level and in each group.
  internal readonly named: Named,
  internal readonly members: List<Members>,
} where columns.size >= 1
  claim not @separator.is_digit() and @separator != '='

// A message whose length is over `max_body_size` is rejected without waiting for its body.
pub fn Dictionary.new(
  groups: [Group] = [],
  raws: [Raw] = [],
  version: Str = "TW1",
  separator: u8 = 1,
  max_body_size: Count = format.max_count,
) -> Dictionary fails DictionaryError {
  if separator.is_digit() or separator == '=' { fail :bad_separator }
  if version.bytes.has(separator) { fail :separator_in_version }
  kind_by_tag = kinds_of(groups, raws)
  check_nesting(groups)

  var columns = List<u32>(), kinds: List<Kind> = [:plain]
  for tag, kind in kind_by_tag {
    columns.grow_to(tag + 1, 0)
    columns[tag] = u32(kinds.size)
    kinds.push(kind)
  }

  // The top level has every tag that no group has.
  var roles = List.filled(kinds.size, Role.member)
  for group in groups {
    row = roles.size
    roles.grow_by(kinds.size, :stranger)
    for i, tag in group.members {
      roles[columns[tag]] = :stranger
      roles[row + columns[tag]] = if i == 0 { :first_member } else { :member }
    }
  }

  columns.push(0)
  steps = List.filled_by(roles.size, i => step_of(kinds[i % kinds.size], roles[i]))
  marker = concat(["8={version}", [separator], "9="])
  named = Named(kind_by_tag.keys())
  members = groups.map(group => {
    Members(group.members.filter(tag => kinds[columns[tag]] is :plain), group.members[0])
  })

  Dictionary { separator, max_body_size, marker, columns, kinds, roles, steps, named, members }
}

internal fn Dictionary.kind(self, tag: Tag) -> Kind { @kinds[@column(tag)] }

internal fn Dictionary.role(self, scope: Size, tag: Tag) -> Role {
  @roles[scope * @kinds.size + @column(tag)]
}

internal inline fn Dictionary.steps_in(self, scope: Size) -> [Step] {
  @steps[scope * @kinds.size..]
}

internal inline fn Dictionary.column(self, tag: Size) -> u32 {
  @columns[min(tag, @columns.size - 1)]
}

// Returns the kind of every tag that the format or the dictionary names.
fn kinds_of(groups: [Group], raws: [Raw]) -> Map<Tag, Kind> fails DictionaryError {
  var kinds = Map<Tag, Kind>()
  for tag in format.version_tag..=format.checksum_tag { kinds[tag] = :framing }
  for i, group in groups { define(edit kinds, group.count, :group_count(i + 1)) }
  for raw in raws {
    define(edit kinds, raw.count, :raw_count(raw.value))
    define(edit kinds, raw.value, :raw_value)
  }

  for group in groups {
    first = group.members.first() else fail :empty_group(group.count)
    if kinds.get(first) is some(:raw_value) { fail :raw_value_first(first) }
    var seen = Set<Tag>()
    for tag in group.members {
      if seen.has(tag) { fail :repeated_member(tag) }
      if format.is_framing_tag(tag) { fail :framing_tag(tag) }
      seen.add(tag)
      if not kinds.has(tag) { kinds[tag] = :plain }
    }
  }

  kinds
}

fn define(edit kinds: Map<Tag, Kind>, tag: Tag, kind: Kind) fails DictionaryError {
  if format.is_framing_tag(tag) { fail :framing_tag(tag) }
  if kinds.has(tag) { fail :two_meanings(tag) }
  kinds[tag] = kind
}

// If a tag were in a group and in one inside it, there'd be no telling which of the two a field
// belongs to. Groups that are side by side may share tags, since each begins with its own count.
fn check_nesting(groups: [Group]) fails DictionaryError {
  members_of = Map.of(groups, group => (group.count, group.members))
  for group in groups {
    if tags_inside(members_of, [group.count]).has(group.count) {
      fail :group_in_itself(group.count)
    }
  }

  for group in groups {
    deeper = tags_inside(members_of, group.members)
    for tag in group.members {
      if deeper.has(tag) { fail :member_at_two_depths(tag) }
    }
  }
}

// Returns the members, at any depth, of the groups whose counts are among `tags`.
fn tags_inside(members_of: Map<Tag, List<Tag>>, tags: [Tag]) -> Set<Tag> {
  var inside = Set<Tag>(), waiting = copy tags
  while waiting.pop() is some(tag) {
    members = members_of.get(tag) else continue
    for member in members {
      if inside.has(member) { continue }
      inside.add(member)
      waiting.push(member)
    }
  }

  inside
}
