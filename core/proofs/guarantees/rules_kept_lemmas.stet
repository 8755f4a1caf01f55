// Why a message with no breach keeps the rules, and why the rules change nothing else.

part of rules_kept

spec fn is_accepted(rules: Rules, message: Message) -> Bool {
  rules.is_unambiguous()
    and are_layered(message.fields)
    and grammar.are_within(message.fields, message.bytes.size)
    and message.breach(rules) is none
}

proof fn has_no_breach_at(rules: Rules, message: Message, i: Int) {
  require message.breach(rules) is none, 0 <= i < message.fields.size
  claim message.field_breach(rules, i) is none and message.entry_breach(rules, i) is none
}

proof fn is_the_only_form(forms: [Form], i: Int) {
  require have_distinct_tags(forms), 0 <= i < forms.size
  decreases forms.size
  claim breaches.form_of(forms, forms[i].tag()) is some(form) and identical(form, forms[i])

  if i < forms.size - 1 { is_the_only_form(forms[..forms.size - 1], i) }
}

proof fn has_good_values(rules: Rules, message: Message) {
  require is_accepted(rules, message)
  claim keeps_its_forms(rules, message.bytes, message.fields)

  prove every i, field in message.fields {
    every k, form in rules.forms {
      form.tag() != field.tag or fits(form, value_in(message.bytes, field))
    }
  } by {
    has_no_breach_at(rules, message, i)
    is_the_only_form(rules.forms, k)
  }
}

proof fn finds_its_own(fields: [Field], first: Int, end: Int, depth: Int, tags: [Tag]) {
  require 0 <= first <= end <= fields.size,
    breaches.first_missing(tags, fields, first, end, depth) is none
  claim finds_all(fields[first..end], depth, tags)
}

proof fn joins_every_list(lists: [Required], group: Int) {
  decreases lists.size
  claim every required in lists {
    required.group != group
      or every tag in required.members { breaches.members_required(lists, group).has(tag) }
  }

  if lists.size > 0 { joins_every_list(lists[..lists.size - 1], group) }
}

// Says that `first..end` is all of an entry, or of the message.
spec fn is_whole(fields: [Field], first: Int, end: Int, depth: Int) -> Bool {
  is_open(fields, first, depth, end) and (end == fields.size or fields[end].depth <= depth)
}

proof fn repeats_nothing(rules: Rules, message: Message, first: Int, end: Int, depth: Int) {
  require is_accepted(rules, message), is_whole(message.fields, first, end, depth)
  claim has_no_repeats(rules, message.fields[first..end], depth)

  own = message.fields[first..end]
  prove every tag in rules.singles {
    every i, field in own {
      if field.is_named(tag, depth) { i == first_with(own, tag, depth) }
    }
  } by {
    has_no_breach_at(rules, message, first + i)
  }
}

proof fn lacks_nothing(rules: Rules, message: Message, count: Int, first: Int) {
  spec fields = message.fields

  require is_accepted(rules, message), breaches.begins_entry(fields, first)
  require 0 <= count == breaches.count_of(fields, first)

  spec depth = fields[first].depth
  spec end = first + grammar.entry_size(fields[first..], depth)

  claim has_its_members(rules, fields[count].tag, fields[first..end], depth)

  joins_every_list(rules.required, fields[count].tag)
  finds_its_own(
    fields,
    first,
    end,
    depth,
    breaches.members_required(rules.required, fields[count].tag),
  )
}

spec fn are_all_complete(rules: Rules, fields: [Field], depth: Int, levels: Int) -> Bool {
  opaque

  every first in 0..fields.size {
    every end in first..fields.size + 1 {
      if is_whole(fields, first, end, depth) {
        is_complete(rules, fields[first..end], depth, levels)
      }
    }
  }
}

// Covers a group's entries from the one at `first` on. The entry around them ends at `end`.
proof fn has_complete_entries(
  rules: Rules,
  message: Message,
  count: Int,
  first: Int,
  end: Int,
  levels: Int,
) {
  spec fields = message.fields

  require is_accepted(rules, message), 0 <= count < first <= end <= fields.size

  spec depth = fields[count].depth + 1

  require are_all_complete(rules, fields, depth, levels),
    end == fields.size or fields[end].depth < depth
  require every k in count + 1..first { fields[k].depth >= depth }
  require first == end or fields[first].ends_entry(fields[count + 1].tag, depth)
  decreases end - first

  claim every entry in entries_in(fields[first..end], depth) {
    has_its_members(rules, fields[count].tag, entry, depth)
      and is_complete(rules, entry, depth, levels)
  }

  if first < end and fields[first].depth >= depth {
    next = first + grammar.entry_size(fields[first..], depth)
    prove is_whole(fields, first, next, depth)
    lacks_nothing(rules, message, count, first)
    has_complete_entries(rules, message, count, next, end, levels)
  }
}

proof fn is_complete_inside(
  rules: Rules,
  message: Message,
  first: Int,
  end: Int,
  depth: Int,
  levels: Int,
) {
  spec fields = message.fields

  require is_accepted(rules, message), is_whole(fields, first, end, depth), levels >= 0
  decreases levels

  claim is_complete(rules, fields[first..end], depth, levels)

  repeats_nothing(rules, message, first, end, depth)
  if levels == 0 { return }
  prove every a in 0..fields.size {
    every b in a..fields.size + 1 {
      if is_whole(fields, a, b, depth + 1) {
        is_complete(rules, fields[a..b], depth + 1, levels - 1)
      }
    }
  } by {
    is_complete_inside(rules, message, a, b, depth + 1, levels - 1)
  }

  own = fields[first..end]
  prove every i, count in own {
    if count.depth == depth {
      every entry in entries_in(own[i + 1..], depth + 1) {
        has_its_members(rules, count.tag, entry, depth + 1)
          and is_complete(rules, entry, depth + 1, levels - 1)
      }
    }
  } by {
    has_complete_entries(rules, message, first + i, first + i + 1, end, levels - 1)
  }
}

proof fn keeps_them_all(rules: Rules, message: Message) {
  require is_accepted(rules, message)
  claim keeps(rules, message.bytes, message.fields)

  has_good_values(rules, message)
  prove every levels: Size { is_complete(rules, message.fields, 0, levels) } by {
    is_complete_inside(rules, message, 0, message.fields.size, 0, levels)
  }
}

proof fn first_item_keeps_the_rules(dictionary: Dictionary, stream: [u8], at: Int) {
  spec item = grammar.item_at(dictionary, stream, at)

  require 0 <= at < stream.size <= Size.max_items()

  claim if item.content is :message(bytes, fields) {
    keeps(dictionary.rulebook.stated, bytes, fields)
  }

  if item.content is :message(bytes, fields)
      and grammar.frame_of(dictionary, stream[at..]) is :sound(start, _) {
    text = grammar.without_trailer(bytes)
    grammar.reads_within(dictionary, text, Reading {
      at: start,
      level: nesting.top_level,
      outer: [],
      fields: [],
    })

    layers.a_body_is_layered(dictionary, text, start)
    keeps_them_all(dictionary.rulebook.stated, Message { bytes, start, fields })
  }
}

proof fn gives_true_reasons_at(rules: Rules, message: Message, i: Int) {
  require are_layered(message.fields), 0 <= i < message.fields.size
  claim if message.field_breach(rules, i) is some(reason) { is_true_at(rules, message, i, reason) }
  claim if message.entry_breach(rules, i) is some(reason) { is_true_at(rules, message, i, reason) }

  breaches.has_an_entry(message.fields, i)
}

proof fn gives_a_true_reason(rules: Rules, message: Message) {
  require are_layered(message.fields)
  claim if message.breach(rules) is some(reason) { is_true(rules, message, reason) }

  reason = message.breach(rules) else return
  prove every i in 0..message.fields.size {
    if message.field_breach(rules, i) == reason or message.entry_breach(rules, i) == reason {
      is_true_at(rules, message, i, reason)
    }
  } by {
    gives_true_reasons_at(rules, message, i)
  }
}

proof fn recovers_alike(
  a: Dictionary,
  b: Dictionary,
  stream: [u8],
  at: Int,
  min_end: Int,
  covered: Int,
  max_count: Count,
) {
  require a.has_format_of(b), a.has_line_ends == b.has_line_ends
  decreases max(stream.size - at, 0)
  claim grammar.damage_end(a, stream, at, min_end, covered, max_count)
    == grammar.damage_end(b, stream, at, min_end, covered, max_count)

  run_end = grammar.counted_run_end(a, stream, at, max_count)
  if at < stream.size {
    recovers_alike(a, b, stream, at + 1, min_end, max(covered, run_end else covered), max_count)
  }
}

proof fn first_item_is_judged_fairly(bare: Dictionary, ruled: Dictionary, stream: [u8], at: Int) {
  spec before = grammar.item_at(bare, stream, at)
  spec after = grammar.item_at(ruled, stream, at)

  require bare.rulebook.stated.is_empty(), ruled.has_format_of(bare)
  require ruled.has_line_ends == bare.has_line_ends
  require 0 <= at < stream.size <= Size.max_items()

  claim after.end == before.end
  claim after == before or is_fairly_rejected(ruled.rulebook.stated, before, after)

  found = grammar.frame_of(bare, stream[at..])
  match found {
    :sound(start, _) => {
      text = grammar.without_trailer(stream[at..before.end])
      layers.a_body_is_layered(bare, text, start)
      if before.content is :message(bytes, fields) {
        gives_a_true_reason(ruled.rulebook.stated, Message { bytes, start, fields })
      }
    }
    :broken(reason, size) =>
      recovers_alike(ruled, bare, stream, at, at + size, at, grammar.count_limit(bare, reason))
    :incomplete(_) => recovers_alike(ruled, bare, stream, at, at + 1, at, bare.max_body_size)
  }
}
