// What a caller says that a feed's messages must hold, and which of those rules are refused.

import ./dictionary { Dictionary }
import ./format { Tag }
import ./prices { Places }

pub data Rules {
  forms: List<Form> = [],

  // Each of these may occur once at the top level, or once in each entry.
  singles: List<Tag> = [],
  required: List<Required> = [],

  // The first field with this tag says which of the types a message is.
  type_tag: Tag? = none,
  types: List<MessageType> = [],
}

// What a tag's value has to be, wherever it occurs.
pub type Form =
  | price(tag: Tag, places: Places)
  | whole_number(tag: Tag)
  | choice(tag: Tag, values: List<List<u8>>)

internal fn Form.tag(self) -> Tag {
  match self {
    :price(tag, _) | :whole_number(tag) | :choice(tag, _) => tag
  }
}

// The members that each entry needs among its own fields. `group` is the tag of the group's count.
pub data Required { group: Tag, members: List<Tag> }

// A value of the type tag, and the tags that such a message needs at its top level.
pub data MessageType { value: List<u8>, required: List<Tag> = [] }

pub type RuleError =
  | rule_about_frame(Tag)
  | two_forms(Tag)
  | empty_choice(Tag)
  | count_or_raw_value(Tag)
  | separator_in_value(tag: Tag, value: List<u8>)
  | not_a_group(Tag)
  | not_a_member(group: Tag, tag: Tag)
  | in_a_group(Tag)
  | repeated_type(List<u8>)
  | type_tag_without_types(Tag)
  | type_without_type_tag(List<u8>)

pub RuleError is Shown {
  fn text(self) -> Text {
    match self {
      :rule_about_frame(tag) => "tag {tag} is reserved for a message's frame"
      :two_forms(tag) => "tag {tag} is given two forms"
      :empty_choice(tag) => "tag {tag} is a choice with no values"
      :count_or_raw_value(tag) =>
        "tag {tag} is a count or a raw value, so it can't have a form or be the type tag"
      :separator_in_value(tag, value) =>
        "the value {quoted(value)} of tag {tag} contains the separator"
      :not_a_group(tag) => "tag {tag} is given required members, but doesn't count a group"
      :not_a_member(group, tag) => "group {group} requires tag {tag}, which isn't its member"
      :in_a_group(tag) =>
        "tag {tag} is in a group, so it can't be the type tag or required by a type"
      :repeated_type(value) => "type {quoted(value)} is listed twice"
      :type_tag_without_types(tag) => "type tag {tag} has no types"
      :type_without_type_tag(value) => "type {quoted(value)} is listed, but there's no type tag"
    }
  }
}

fn quoted(value: [u8]) -> Text { "\"{value.utf8_lossy()}\"" }

internal spec fn Rules.is_empty(self) -> Bool {
  @forms.is_empty() and @singles.is_empty() and @required.is_empty() and @type_tag is none
}

// No tag has two forms, and no type is listed twice.
internal spec fn Rules.is_unambiguous(self) -> Bool {
  opaque

  have_distinct_tags(@forms) and have_distinct_values(@types)
}

internal spec fn have_distinct_tags(forms: [Form]) -> Bool {
  every i in 0..forms.size {
    every k in 0..i { forms[k].tag() != forms[i].tag() }
  }
}

internal spec fn have_distinct_values(types: [MessageType]) -> Bool {
  every i in 0..types.size {
    every k in 0..i { types[k].value != types[i].value }
  }
}

internal fn Rules.check(self, dictionary: Dictionary) fails RuleError {
  claim if succeeds { @is_unambiguous() }

  check_forms(@forms, dictionary)
  for tag in @singles { check_in_body(tag) }
  for required in @required { check_required(required, dictionary) }
  if @type_tag is some(tag) {
    check_types(tag, @types, dictionary)
  } else if @types.first() is some(listed) {
    fail :type_without_type_tag(listed.value)
  }
}

fn check_forms(forms: [Form], dictionary: Dictionary) fails RuleError {
  claim if succeeds { have_distinct_tags(forms) }

  var seen = Set<Tag>()
  for i, form in forms {
    invariant have_distinct_tags(forms[..i]) and every k in 0..i { seen.has(forms[k].tag()) }

    tag = form.tag()
    check_plain(tag, dictionary)
    if seen.has(tag) { fail :two_forms(tag) }
    seen.add(tag)

    :choice(_, values) = form else continue
    if values.is_empty() { fail :empty_choice(tag) }
    for value in values { check_value(tag, value, dictionary) }
  }
}

fn check_required(required: Required, dictionary: Dictionary) fails RuleError {
  check_in_body(required.group)
  :group_count(scope) = dictionary.kind(required.group) else fail :not_a_group(required.group)
  for tag in required.members {
    check_in_body(tag)
    if not dictionary.has_member(scope, tag) { fail :not_a_member(required.group, tag) }
  }
}

fn check_types(type_tag: Tag, types: [MessageType], dictionary: Dictionary) fails RuleError {
  claim if succeeds { have_distinct_values(types) }

  check_plain(type_tag, dictionary)
  check_top_level(type_tag, dictionary)
  if types.is_empty() { fail :type_tag_without_types(type_tag) }

  var seen = Set<List<u8>>()
  for i, listed in types {
    invariant have_distinct_values(types[..i]) and every k in 0..i { seen.has(types[k].value) }

    check_value(type_tag, listed.value, dictionary)
    if seen.has(listed.value) { fail :repeated_type(listed.value) }
    seen.add(listed.value)
    for tag in listed.required { check_top_level(tag, dictionary) }
  }
}

fn check_top_level(tag: Tag, dictionary: Dictionary) fails RuleError {
  check_in_body(tag)
  if not dictionary.has_member(0, tag) { fail :in_a_group(tag) }
}

fn check_in_body(tag: Tag) fails RuleError {
  if format.is_framing_tag(tag) { fail :rule_about_frame(tag) }
}

fn check_plain(tag: Tag, dictionary: Dictionary) fails RuleError {
  check_in_body(tag)
  if dictionary.kind(tag) is not :plain { fail :count_or_raw_value(tag) }
}

fn check_value(tag: Tag, value: [u8], dictionary: Dictionary) fails RuleError {
  if value.has(dictionary.separator) { fail :separator_in_value(tag, value) }
}
