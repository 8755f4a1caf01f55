// Checks a description of a feed, and turns it into tables that take two loads to look a field up.

part proofs/dictionary

import ./format { Count, Tag }
import ./rulebook { Rulebook }
import ./rules { RuleError, Rules }
import ./sieves { Members, Named }
import ./table { short_tag_limit }
import ./proofs/plain/grammar { Layout }
import ./proofs/plain/layers { has_its_own_members }

// A field that counts entries, and the tags that an entry may hold. The first member begins each
// entry. To nest a group, list its count as a member.
pub data Group { count: Tag, members: List<Tag> }

// A field that counts raw bytes, and the field after it that holds them. Both belong to any group
// that lists `count` as a member. A group may list `value` too, but not alone.
pub data Raw { count: Tag, value: Tag }

pub type DictionaryError =
  | bad_separator
  | version_too_long
  | separator_in_version
  | framing_tag(Tag)
  | two_meanings(Tag)
  | empty_group(Tag)
  | repeated_member(Tag)
  | raw_value_first(Tag)
  | raw_value_without_count(Tag)
  | group_in_itself(Tag)
  | member_at_two_depths(Tag)

pub DictionaryError is Shown {
  fn text(self) -> Text {
    match self {
      :bad_separator => "the separator can't be a digit or an equals sign"
      :version_too_long => "the version can't be over 2 GiB"
      :separator_in_version => "the version can't contain the separator"
      :framing_tag(tag) => "tag {tag} is reserved for a message's frame"
      :two_meanings(tag) => "tag {tag} is given two meanings"
      :empty_group(tag) => "group {tag} has no members"
      :repeated_member(tag) => "tag {tag} is listed twice in one group"
      :raw_value_first(tag) => "raw field {tag} can't begin an entry, since its count comes first"
      :raw_value_without_count(tag) => "raw field {tag} is in a group that doesn't list its count"
      :group_in_itself(tag) => "group {tag} contains itself"
      :member_at_two_depths(tag) => "tag {tag} is in a group, and also in a group inside it"
    }
  }
}

// What a tag means wherever it occurs. A scope is 0 for the top level of a message, and otherwise
// one more than a group's position in the dictionary.
internal type Kind = plain | framing | group_count(scope: Size) | raw_count(value: Tag) | raw_value

// What a tag is to one scope.
internal type Role = member | first_member | stranger

// A tag's kind and role in one byte, for the parser's loop. For a plain member of the scope, it's
// how many entries the field begins, 0 or 1. For anything else, it's `special`.
internal type Step = u8
internal const special: Step = 2

table step_of(kind: Kind, role: Role) -> Step {
  :plain | :member       => 0
  :plain | :first_member => 1
  _      | _             => special
}

pub type Dictionary {
  pub readonly separator: u8,
  pub readonly max_body_size: Count,
  pub readonly has_line_ends: Bool,

  // The bytes that every message begins with, up to its length's digits.
  internal readonly marker: List<u8>,

  // The description that the tables were made from.
  internal readonly layout: ProofOnly<Layout>,
  raws: List<Raw>,

  // Each tag's column in the tables below. Those that the dictionary doesn't name share column 0,
  // and the last item stands for all of the tags that are too high to have one.
  columns: List<u32>,
  kinds: List<Kind>,

  // Each of these has a row for each scope.
  roles: List<Role>,
  steps: List<Step>,

  // These pass over plain fields by vectors, at the top level and in each group.
  internal readonly named: Named,
  internal readonly members: List<Members>,

  internal readonly rulebook: Rulebook,
} where columns.size >= 1
  claim not @separator.is_digit() and @separator != '='
  claim 5 <= @marker.size <= format.max_version_size + 5
  claim @marker[0] == '8' and @marker[1] == '='
  claim @marker[@marker.size - 2] == '9' and @marker[@marker.size - 1] == '='
  claim every i in 0..@marker.size { (@marker[i] == @separator) == (i == @marker.size - 3) }
  claim @members.size == @layout.groups.size
  claim every raw in @layout.raws { not format.is_framing_tag(raw.value) }
  claim @layout.has_distinct_raw_values() and @layout.has_layers()
  claim has_kinds(@columns, @kinds, @layout)
  claim has_roles(@columns, @kinds.size, @roles, @layout)
  claim has_steps(@kinds, @roles, @steps)
  claim has_sieves(@named, @members, @layout)

// A message whose length is over `max_body_size` is rejected without waiting for its body. In the
// rejection of one whose length is within it, a raw count that's over it is ignored.
//
// With `has_line_ends`, a message or a rejection that ends with a trailer also takes one LF or
// CR LF that comes right after it.
pub fn Dictionary.new(
  groups: [Group] = [],
  raws: [Raw] = [],
  version: Str = "TW1",
  separator: u8 = 1,
  max_body_size: Count = format.max_count,
  has_line_ends: Bool = false,
) -> Dictionary fails DictionaryError {
  claim if succeeds {
    result.layout == Layout { groups, raws }
      and result.separator == separator
      and result.max_body_size == max_body_size
      and result.has_line_ends == has_line_ends
      and result.marker == "8=".bytes + version.bytes + [separator] + "9=".bytes
      and result.rulebook.stated.is_empty()
  }

  claim never panics
  claim terminates

  if separator.is_digit() or separator == '=' { fail :bad_separator }
  if version.size > format.max_version_size { fail :version_too_long }
  if version.bytes.has(separator) { fail :separator_in_version }
  kind_by_tag = kinds_of(groups, raws)
  check_nesting(groups)
  check_raw_members(groups, raws)

  (columns, kinds) = columns_of(kind_by_tag)
  roles = roles_of(groups, columns, kinds.size)
  named = Named(kind_by_tag.keys())
  members = groups.map(group => {
    Members(group.members.filter(tag => kinds[columns[tag]] is :plain), group.members[0])
  })

  proof tables_are_right(
    Layout { groups, raws },
    kind_by_tag,
    columns,
    kinds,
    roles,
    named,
    members,
  )
  Dictionary {
    separator,
    max_body_size,
    has_line_ends,
    marker: concat(["8={version}", [separator], "9="]),
    layout: proof_only(Layout { groups, raws }),
    raws,
    columns,
    kinds,
    roles,
    steps: steps_of(kinds, roles),
    named,
    members,
    rulebook: Rulebook(Rules {}),
  }
}

// Returns a dictionary that also rejects a message which breaks one of these rules. They replace
// any that this one has.
pub fn Dictionary.with_rules(take self, rules: Rules) -> Dictionary fails RuleError {
  claim if succeeds {
    identical(result.rulebook.stated, rules)
      and result.has_format_of(old self)
      and result.has_line_ends == old @has_line_ends
  }

  claim never panics
  claim terminates

  rules.check(self)
  @rulebook = Rulebook(rules)
  self
}

internal spec fn Dictionary.has_format_of(self, other: Dictionary) -> Bool {
  @layout == other.layout
    and @separator == other.separator
    and @marker == other.marker
    and @max_body_size == other.max_body_size
}

// How many of the bytes before an item it takes to read that item. See
// `recovery.lone_trailer_size`.
internal inline fn Dictionary.lookbehind(self) -> Size {
  if @has_line_ends and @separator == '\n' { 2 } else { 0 }
}

internal fn Dictionary.kind(self, tag: Tag) -> Kind {
  claim result == @layout.kind(tag)
  claim if result is :raw_count(value) { not format.is_framing_tag(value) }

  @kinds[@column(tag)]
}

internal fn Dictionary.role(self, scope: Size, tag: Tag) -> Role {
  proved require scope <= @layout.groups.size
  claim result == @layout.role(scope, tag)

  @roles[scope * @kinds.size + @column(tag)]
}

// A raw value is a member wherever its count is.
internal fn Dictionary.has_member(self, scope: Size, tag: Tag) -> Bool {
  proved require scope <= @layout.groups.size

  @role(scope, @raws.first_where(raw => raw.value == tag)?.count else tag) is not :stranger
}

internal inline fn Dictionary.steps_in(self, scope: Size) -> [Step] {
  proved require scope <= @layout.groups.size
  claim @has_steps_in(scope, result)

  @steps[scope * @kinds.size..]
}

// Says that each tag's column of `steps` has its step in this scope.
internal spec fn Dictionary.has_steps_in(self, scope: Int, steps: [Step]) -> Bool {
  every tag: Tag {
    steps.get(column_in(@columns, tag)) == step_of(@layout.kind(tag), @layout.role(scope, tag))
  }
}

// These two are what a scope's sieves say of a tag.
internal spec fn Dictionary.passes(self, scope: Int, tag: u16) -> Bool {
  if @members.get(scope - 1) is some(sieve) { sieve.has(tag) } else { not @named.has(tag) }
}

internal spec fn Dictionary.begins_entry(self, scope: Int, tag: u16) -> Bool {
  @members.get(scope - 1) is some(sieve) and sieve.is_first(tag)
}

internal proof fn Dictionary.sifts(self, scope: Int, tag: u16) {
  require 0 <= scope <= @layout.groups.size, tag < short_tag_limit
  claim if @passes(scope, tag) {
    @layout.kind(tag) == :plain and @layout.role(scope, tag) != :stranger
  }

  claim @begins_entry(scope, tag) == (@layout.role(scope, tag) == :first_member)
  claim not (@begins_entry(scope, tag) and format.is_framing_tag(tag))
}

internal inline fn Dictionary.column(self, tag: Size) -> u32 {
  @columns[min(tag, @columns.size - 1)]
}

// Gives each of the map's tags a column of its own. Returns those, and each column's kind.
fn columns_of(kind_by_tag: Map<Tag, Kind>) -> (List<u32>, List<Kind>) {
  claim has_columns(result.0, result.1, kind_by_tag)

  var columns = List<u32>(), kinds: List<Kind> = [:plain]
  for tag, kind in kind_by_tag {
    invariant every column in columns { column < kinds.size }
    invariant every other: Tag {
      if kind_by_tag.has(other) and not _rest.has(other) {
        other < columns.size and columns[other] != 0 and kinds[columns[other]] == kind_by_tag[other]
      } else {
        other >= columns.size or columns[other] == 0
      }
    }

    columns.grow_to(tag + 1, 0)
    columns[tag] = u32(kinds.size)
    kinds.push(kind)
  }

  columns.push(0)
  (columns, kinds)
}

// Returns a row of `width` roles for each scope. The top level has every tag that no group has.
fn roles_of(groups: [Group], columns: [u32], width: Size) -> List<Role> {
  proved require columns.size >= 1, columns[columns.size - 1] == 0, are_distinct(columns)
  proved require every column in columns { column < width }
  proved require every group in groups { has_own_columns(group.members, columns) }
  claim has_rows(columns, width, result, groups)

  var roles = List.filled(width, Role.member)
  for g, group in groups {
    // The rows so far are those of a dictionary that has just the earlier groups.
    invariant has_rows(columns, width, roles, groups[..g])

    spec before = roles
    row = roles.size
    roles.grow_by(width, :stranger)
    for i, tag in group.members {
      invariant roles.size == row + width and every at in width..row { roles[at] == before[at] }
      invariant every other: Tag {
        column = column_in(columns, other)
        is_done = any k in 0..i { group.members[k] == other }
        roles[column] == (if is_done { :stranger } else { before[column] })
          and roles[row + column]
            == if not is_done {
              :stranger
            } else if group.members[0] == other {
              :first_member
            } else {
              :member
            }
      }

      roles[columns[tag]] = :stranger
      roles[row + columns[tag]] = if i == 0 { :first_member } else { :member }
    }
  }

  roles
}

fn steps_of(kinds: [Kind], roles: [Role]) -> List<Step> {
  require kinds.size > 0
  claim has_steps(kinds, roles, result)

  List.filled_by(roles.size, i => step_of(kinds[i % kinds.size], roles[i]))
}

// Returns the kind of every tag that the format or the dictionary names.
fn kinds_of(groups: [Group], raws: [Raw]) -> Map<Tag, Kind> fails DictionaryError {
  claim if succeeds {
    has_definitions(result, groups, raws, groups.size, raws.size)
      and raws.all_distinct(raw => raw.value)
      and every group in groups { is_listed(group.members, result) }
  }

  var kinds = Map<Tag, Kind>()
  for tag in format.version_tag..=format.checksum_tag { kinds[tag] = :framing }
  for i, group in groups {
    invariant has_definitions(kinds, groups, raws, i, 0)

    define(edit kinds, group.count, :group_count(i + 1))
  }

  for i, raw in raws {
    invariant has_definitions(kinds, groups, raws, groups.size, i)
    invariant raws[..i].all_distinct(earlier => earlier.value)

    define(edit kinds, raw.count, :raw_count(raw.value))
    define(edit kinds, raw.value, :raw_value)
  }

  for g, group in groups {
    invariant has_definitions(kinds, groups, raws, groups.size, raws.size)
    invariant every done in groups[..g] { is_listed(done.members, kinds) }

    first = group.members.first() else fail :empty_group(group.count)
    if kinds.get(first) is some(:raw_value) { fail :raw_value_first(first) }
    var seen = Set<Tag>()
    for i, tag in group.members {
      invariant has_definitions(kinds, groups, raws, groups.size, raws.size)
      invariant every done in groups[..g] { is_listed(done.members, kinds) }
      invariant (i == 0 or seen.has(first)) and every k in 0..i {
        kinds.has(group.members[k])
          and not format.is_framing_tag(group.members[k])
          and (k == 0 or group.members[k] != first)
      }

      if seen.has(tag) { fail :repeated_member(tag) }
      if format.is_framing_tag(tag) { fail :framing_tag(tag) }
      seen.add(tag)
      if not kinds.has(tag) { kinds[tag] = :plain }
    }
  }

  kinds
}

fn define(edit kinds: Map<Tag, Kind>, tag: Tag, kind: Kind) fails DictionaryError {
  if format.is_framing_tag(tag) { fail :framing_tag(tag) }
  if kinds.has(tag) { fail :two_meanings(tag) }
  kinds[tag] = kind
}

// A raw value is read where its count is, so one that's listed alone would be outside its entry.
fn check_raw_members(groups: [Group], raws: [Raw]) fails DictionaryError {
  for group in groups {
    for raw in raws {
      if group.members.has(raw.value) and not group.members.has(raw.count) {
        fail :raw_value_without_count(raw.value)
      }
    }
  }
}

// If a tag were in a group and in one inside it, there'd be no telling which of the two a field
// belongs to. Groups that are side by side may share tags, since each begins with its own count.
fn check_nesting(groups: [Group]) fails DictionaryError {
  proved require groups.all_distinct(group => group.count)
  claim if succeeds {
    every group in groups { has_its_own_members(groups, group) }
  }

  members_of = Map.of(groups, group => (group.count, group.members))
  for group in groups {
    if tags_inside(members_of, [group.count]).has(group.count) {
      fail :group_in_itself(group.count)
    }
  }

  for group in groups {
    deeper = tags_inside(members_of, group.members)
    for tag in group.members {
      if deeper.has(tag) { fail :member_at_two_depths(tag) }
    }

    proof layers.keeps_its_members(groups, group, deeper)
  }
}

// Returns the members, at any depth, of the groups whose counts are among `tags`.
fn tags_inside(members_of: Map<Tag, List<Tag>>, tags: [Tag]) -> Set<Tag> {
  claim every count, members in members_of {
    if tags.has(count) or result.has(count) {
      every member in members { result.has(member) }
    }
  }

  var inside = Set<Tag>(), unopened = Set.of(members_of.keys()), waiting = copy tags
  while waiting.pop() is some(tag) {
    invariant every count, members in members_of {
      if unopened.has(count) {
        waiting.has(count) or not (tags.has(count) or inside.has(count))
      } else {
        every member in members { inside.has(member) }
      }
    }

    decreases (unopened.size, waiting.size)

    members = members_of.get(tag) else continue
    if not unopened.swap_remove(tag) { continue }
    inside.extend(members)
    waiting.extend(members)
  }

  inside
}
