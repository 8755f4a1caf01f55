// Proves NOTES.md's rules 9 and 10 of the plain parser and judge, and so of the code that agrees
// with them. They're stated as a caller sees them, and not as breaches.stet works them out.

part rules_kept_lemmas

import ../../dictionary { Dictionary }
import ../../format { Count, Tag }
import ../../nesting
import ../../prices
import ../../reasons { Reason }
import ../../rules { Form, Required, Rules, have_distinct_tags }
import ../plain/breaches { Message, begins_entry, is_open }
import ../plain/grammar { Field, Item, Reading, entries_in, first_with, items_from }
import ../plain/layers { are_layered }

pub proof fn every_message_keeps_the_rules(dictionary: Dictionary, stream: [u8], at: Int) {
  require 0 <= at <= stream.size <= Size.max_items()
  decreases stream.size - at
  claim every item in items_from(dictionary, stream, at) {
    if item.content is :message(bytes, fields) { keeps(dictionary.rulebook.stated, bytes, fields) }
  }

  if at < stream.size {
    first_item_keeps_the_rules(dictionary, stream, at)
    every_message_keeps_the_rules(dictionary, stream, grammar.item_at(dictionary, stream, at).end)
  }
}

pub proof fn rules_only_reject_whole_messages(
  bare: Dictionary,
  ruled: Dictionary,
  stream: [u8],
  at: Int,
) {
  spec before = items_from(bare, stream, at)
  spec after = items_from(ruled, stream, at)

  require bare.rulebook.stated.is_empty(), ruled.has_format_of(bare)
  require ruled.has_line_ends == bare.has_line_ends
  require 0 <= at <= stream.size <= Size.max_items()
  decreases stream.size - at

  claim after.size == before.size and every i, item in before {
    after[i] == item or is_fairly_rejected(ruled.rulebook.stated, item, after[i])
  }

  if at < stream.size {
    first_item_is_judged_fairly(bare, ruled, stream, at)
    rules_only_reject_whole_messages(bare, ruled, stream, grammar.item_at(bare, stream, at).end)
  }
}

spec fn keeps(rules: Rules, bytes: [u8], fields: [Field]) -> Bool {
  opaque

  keeps_its_forms(rules, bytes, fields)
    and has_a_type(rules, bytes, fields)
    and every levels: Size { is_complete(rules, fields, 0, levels) }
}

spec fn value_in(bytes: [u8], field: Field) -> [u8] { bytes.slice(field.start, field.end) else [] }

spec fn keeps_its_forms(rules: Rules, bytes: [u8], fields: [Field]) -> Bool {
  every field in fields {
    every form in rules.forms {
      form.tag() != field.tag or fits(form, value_in(bytes, field))
    }
  }
}

// `Field.scaled` claims that it gives the exact value of a price that has no refusal.
spec fn fits(form: Form, value: [u8]) -> Bool {
  match form {
    :price(_, places) => prices.refusal(value, places) is none
    :whole_number(_) => breaches.is_whole_number(value)
    :choice(_, values) => values.has(value)
  }
}

// Says that `get` finds each of these tags.
spec fn finds_all(fields: [Field], depth: Int, tags: [Tag]) -> Bool {
  every tag in tags { first_with(fields, tag, depth) < fields.size }
}

spec fn has_a_type(rules: Rules, bytes: [u8], fields: [Field]) -> Bool {
  tag = rules.type_tag else return true
  field = fields.get(first_with(fields, tag, 0)) else return false
  any listed in rules.types {
    listed.value == value_in(bytes, field) and finds_all(fields, 0, listed.required)
  }
}

// Says that a message or an entry repeats no single tag. The same goes for the entries of each of
// its groups, this many levels down, which also have their required members.
spec fn is_complete(rules: Rules, fields: [Field], depth: Int, levels: Int) -> Bool {
  opaque

  decreases max(levels, 0)

  has_no_repeats(rules, fields, depth)
    and (levels <= 0 or every i, count in fields {
      count.depth != depth or every entry in entries_in(fields[i + 1..], depth + 1) {
        has_its_members(rules, count.tag, entry, depth + 1)
          and is_complete(rules, entry, depth + 1, levels - 1)
      }
    })
}

spec fn has_no_repeats(rules: Rules, fields: [Field], depth: Int) -> Bool {
  opaque

  every tag in rules.singles {
    every i, field in fields {
      not field.is_named(tag, depth) or i == first_with(fields, tag, depth)
    }
  }
}

spec fn has_its_members(rules: Rules, group: Int, entry: [Field], depth: Int) -> Bool {
  opaque

  every required in rules.required {
    required.group != group or finds_all(entry, depth, required.members)
  }
}

spec fn is_fairly_rejected(rules: Rules, before: Item, after: Item) -> Bool {
  opaque

  (before.offset, before.end) == (after.offset, after.end)
    and before.content is :message(bytes, fields)
    and after.content is :rejected(reason)
    and any start in 0..bytes.size { is_true(rules, Message { bytes, start, fields }, reason) }
}

spec fn is_true(rules: Rules, message: Message, reason: Reason) -> Bool {
  opaque

  is_true_of_its_type(rules, message, reason)
    or any i in 0..message.fields.size { is_true_at(rules, message, i, reason) }
}

// Says that a reason names the field `i`, or the entry that it begins, and a rule which that
// breaks.
spec fn is_true_at(rules: Rules, message: Message, i: Int, reason: Reason) -> Bool {
  opaque

  fields = message.fields
  field = fields.get(i) else return false
  (value, start) = (value_in(message.bytes, field), message.start_of(i))
  match reason {
    :bad_price(tag, at, why) => tag == field.tag and at == start and any form in rules.forms {
      form.tag() == tag and form is :price(_, places) and prices.refusal(value, places) == why
    }
    :bad_number(tag, at) => tag == field.tag and at == start and any form in rules.forms {
      form.tag() == tag and form is :whole_number(_) and not fits(form, value)
    }
    :unlisted_value(tag, at) => tag == field.tag and at == start and any form in rules.forms {
      form.tag() == tag and form is :choice(_, _) and not fits(form, value)
    }
    :repeated_field(tag, at) =>
      tag == field.tag and at == start and rules.singles.has(tag) and is_a_repeat(fields, i)
    :missing_member(group, tag, at) => {
      entry = fields[i..i + grammar.entry_size(fields[i..], field.depth)]
      at == start
        and begins_entry(fields, i)
        and fields.get(breaches.count_of(fields, i))?.tag == Int(group)
        and first_with(entry, tag, field.depth) == entry.size
        and any required in rules.required { required.group == group and required.members.has(tag) }
    }
    else => false
  }
}

// Says that an earlier field has the same tag and depth, and that no entry has ended since.
spec fn is_a_repeat(fields: [Field], i: Int) -> Bool {
  field = fields.get(i) else return false
  any earlier in 0..i {
    fields[earlier].is_named(field.tag, field.depth) and every k in earlier + 1..i + 1 {
      fields[k].depth > field.depth
        or fields[k].depth == field.depth and not begins_entry(fields, k)
    }
  }
}

spec fn is_true_of_its_type(rules: Rules, message: Message, reason: Reason) -> Bool {
  opaque

  type_tag = rules.type_tag else return false
  field = message.fields.get(first_with(message.fields, type_tag, 0))
    else return reason == :missing_field(type_tag)
  value = value_in(message.bytes, field)
  match reason {
    :unknown_type => every listed in rules.types { listed.value != value }
    :missing_field(tag) => first_with(message.fields, tag, 0) == message.fields.size
      and any listed in rules.types { listed.value == value and listed.required.has(tag) }
    else => false
  }
}
