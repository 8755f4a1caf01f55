// A feed's rules as a plain judge of the plain parser's fields. It's only for proofs.
//
// The real code claims to give its answers. Keep the two apart, as with grammar.stet.

part breaches_lemmas

import ../../format { Tag }
import ../../prices
import ../../reasons { Reason }
import ../../rules { Form, Required, Rules }
import ./grammar { Field }
import ./layers { are_layered }

// A message that the plain parser accepts, whose body begins at `start`.
pub spec data Message { bytes: List<u8>, start: Int, fields: List<Field> }

// Returns the reason that the rules reject it for, or none if it keeps them.
pub spec fn Message.breach(self, rules: Rules) -> Reason? {
  opaque

  claim result is none or not rules.is_empty()

  all = range_list(0, @fields.size)
  if all.find_where(i => @field_breach(rules, i) is not none) is some(i) {
    return @field_breach(rules, i)
  }

  if all.find_where(i => @entry_breach(rules, i) is not none) is some(i) {
    return @entry_breach(rules, i)
  }

  @type_breach(rules)
}

pub spec fn Message.field_breach(self, rules: Rules, i: Int) -> Reason? {
  opaque

  field = try @fields.get(i)
  tag = try Tag.of(field.tag)
  if rules.singles.has(tag) and has_own(@fields, entry_start(@fields, i), i, tag, field.depth) {
    return :repeated_field(tag, @start_of(i))
  }

  form_breach(try form_of(rules.forms, tag), @start_of(i), @value_of(field))
}

// Judges the entry that the field `i` begins, if it begins one.
pub spec fn Message.entry_breach(self, rules: Rules, i: Int) -> Reason? {
  opaque

  claim result is none or begins_entry(@fields, i)

  if not begins_entry(@fields, i) { return none }
  group = try Tag.of((try @fields.get(count_of(@fields, i))).tag)
  depth = @fields[i].depth
  end = i + grammar.entry_size(@fields[i..], depth)
  tag = try first_missing(members_required(rules.required, group), @fields, i, end, depth)
  :missing_member(group, tag, @start_of(i))
}

pub spec fn Message.type_breach(self, rules: Rules) -> Reason? {
  opaque

  tag = try rules.type_tag
  field = @fields.get(grammar.first_with(@fields, tag, 0)) else return :missing_field(tag)
  i = rules.types.find_where(listed => listed.value == @value_of(field)) else return :unknown_type
  :missing_field(try first_missing(rules.types[i].required, @fields, 0, @fields.size, 0))
}

pub spec fn Message.start_of(self, i: Int) -> Size {
  Size.of(if @fields.get(i - 1) is some(before) { before.end + 1 } else { @start }) else 0
}

pub spec fn Message.value_of(self, field: Field) -> [u8] {
  @bytes.slice(field.start, field.end) else []
}

// Returns the field that counts the group which the field `i` is in, or -1 at the top level.
pub spec fn count_of(fields: [Field], i: Int) -> Int {
  opaque

  require 0 <= i < fields.size
  claim -1 <= result < i and (result == -1 or fields[result].depth < fields[i].depth)
  claim every k in result + 1..i { fields[k].depth >= fields[i].depth }

  fields[..i].find_last_where(field => field.depth < fields[i].depth) else -1
}

// Each of a group's entries begins with the tag that follows its count.
pub spec fn begins_entry(fields: [Field], i: Int) -> Bool {
  fields.get(i) is some(field)
    and field.depth > 0
    and field.tag == fields[count_of(fields, i) + 1].tag
}

// Returns the first field of the entry whose own field `i` is, or 0 at the top level.
pub spec fn entry_start(fields: [Field], i: Int) -> Int {
  opaque

  require 0 <= i < fields.size
  claim 0 <= result <= i and (result == 0 or begins_entry_beside(fields, result, i))
  claim every k in result + 1..i + 1 { not begins_entry_beside(fields, k, i) }

  range_list(0, i + 1).find_last_where(k => begins_entry_beside(fields, k, i)) else 0
}

pub spec fn begins_entry_beside(fields: [Field], k: Int, i: Int) -> Bool {
  begins_entry(fields, k) and fields.get(i)?.depth == fields[k].depth
}

// Says that one of the fields `first..end` has this tag, and isn't in a deeper group.
pub spec fn has_own(fields: [Field], first: Int, end: Int, tag: Int, depth: Int) -> Bool {
  opaque

  any k in max(first, 0)..min(end, fields.size) { fields[k].is_named(tag, depth) }
}

pub spec fn first_missing(
  required: [Tag],
  fields: [Field],
  first: Int,
  end: Int,
  depth: Int,
) -> Tag? {
  opaque

  required[try required.find_where(tag => not has_own(fields, first, end, tag, depth))]
}

pub spec fn form_of(forms: [Form], tag: Int) -> Form? {
  claim if result is some(form) {
    form.tag() == tag and any listed in forms { identical(listed, form) }
  }

  last = try forms.last()
  if last.tag() == tag { last } else { form_of(forms[..forms.size - 1], tag) }
}

pub spec fn members_required(required: [Required], group: Int) -> [Tag] {
  claim every tag in result {
    any listed in required { listed.group == group and listed.members.has(tag) }
  }

  last = required.last() else return []
  earlier = members_required(required[..required.size - 1], group)
  if last.group == group { earlier + last.members } else { earlier }
}

pub spec fn form_breach(form: Form, at: Size, value: [u8]) -> Reason? {
  opaque

  match form {
    :price(tag, places) => :bad_price(tag, at, try prices.refusal(value, places))
    :whole_number(tag) => if is_whole_number(value) { none } else { :bad_number(tag, at) }
    :choice(tag, values) => if values.has(value) { none } else { :unlisted_value(tag, at) }
  }
}

pub spec fn is_whole_number(value: [u8]) -> Bool {
  value.size > 0
    and (every byte in value { byte.is_digit() })
    and value_of_digits(value, 10) < 2.power(63)
}
