// Turns a feed's rules into tables, so that checking a field costs the same however many there are.

part proofs/rulebook

import ./format { Tag }
import ./forms { Test, Values }
import ./rules { Form, Required, Rules, have_distinct_values }
import ./proofs/plain/breaches { form_of, members_required }

// All that the rules say about one tag. If it counts a group, each entry needs the tags that have
// the ids in `required`.
internal data Rule {
  tag: Tag,
  test: Test = :anything,
  is_single: Bool = false,
  required: List<u32> = [],
}

// `required` has the ids of each type's tags, in the order of `values`.
internal data Types { tag: Tag, values: Values, required: List<List<u32>> }

internal type Rulebook {
  internal readonly stated: ProofOnly<Rules>,

  // Each tag's id, which is its index in `rules`. Those that no rule names share id 0.
  ids: List<u32>,
  internal readonly rules: List<Rule>,
  internal readonly types: Box<Types>?,
}
  claim @rules.size > 0 and @stated.is_unambiguous()
  claim has_rules(@ids, @rules, @stated) and has_types(@ids, @types, @stated)
  claim @stated.is_empty() or not @ids.is_empty()

internal fn Rulebook.new(stated: Rules) -> Rulebook {
  proved require stated.is_unambiguous()
  claim identical(result.stated, stated)

  (ids, tags) = ids_of(named_tags(stated))
  var rules = tags.map(tag => Rule { tag })
  add_forms(stated.forms, ids, edit rules)
  add_singles(stated.singles, ids, edit rules)
  add_required(stated.required, ids, edit rules)
  Rulebook { stated: proof_only(stated), types: types_of(stated, ids), ids, rules }
}

internal inline fn Rulebook.is_empty(self) -> Bool { @ids.is_empty() }

internal inline fn Rulebook.rule_id(self, tag: Size) -> u32 { @ids.get(tag) else 0 }

fn named_tags(stated: Rules) -> Set<Tag> {
  claim every form in stated.forms { result.has(form.tag()) }
  claim every tag in stated.singles { result.has(tag) }
  claim every it in stated.required { result.has(it.group) and has_all(result, it.members) }
  claim if stated.type_tag is some(tag) { result.has(tag) }
  claim every listed in stated.types { has_all(result, listed.required) }

  var tags = Set.of(stated.singles)
  for form in stated.forms { tags.add(form.tag()) }
  for required in stated.required {
    tags.add(required.group)
    tags.extend(required.members)
  }

  if stated.type_tag is some(tag) { tags.add(tag) }
  for listed in stated.types { tags.extend(listed.required) }
  tags
}

// Gives each of the tags an id of its own. Returns those, and each id's tag.
fn ids_of(named: Set<Tag>) -> (List<u32>, List<Tag>) {
  claim are_paired(result.0, result.1)
  claim every tag: Tag { named.has(tag) == (id_in(result.0, tag) != 0) }

  var ids = List<u32>(), tags: List<Tag> = [0]
  for tag in named {
    ids.grow_to(tag + 1, 0)
    ids[tag] = u32(tags.size)
    tags.push(tag)
  }

  (ids, tags)
}

fn add_forms(stated: [Form], ids: [u32], edit rules: [Rule]) {
  proved require are_at_their_ids(ids, rules), every it in stated { id_in(ids, it.tag()) != 0 }
  claim has_forms(rules, old rules, stated)

  for form in stated { rules[ids[form.tag()]].test = Test(form) }
}

fn add_singles(stated: [Tag], ids: [u32], edit rules: [Rule]) {
  proved require are_at_their_ids(ids, rules), have_ids(ids, stated)
  claim has_singles(rules, old rules, stated)

  for tag in stated { rules[ids[tag]].is_single = true }
}

fn add_required(stated: [Required], ids: [u32], edit rules: [Rule]) {
  proved require are_at_their_ids(ids, rules)
  proved require every it in stated { id_in(ids, it.group) != 0 and have_ids(ids, it.members) }

  claim has_required(ids, rules, old rules, stated)

  for required in stated {
    rules[ids[required.group]].required.append(ids_in(ids, required.members))
  }
}

fn types_of(stated: Rules, ids: [u32]) -> Box<Types>? {
  proved require every listed in stated.types { have_ids(ids, listed.required) }
  claim has_types(ids, result, stated)

  Box.of(Types {
    tag: try stated.type_tag,
    values: Values(stated.types.map(listed => listed.value)),
    required: stated.types.map(listed => ids_in(ids, listed.required)),
  })
}

fn ids_in(ids: [u32], tags: [Tag]) -> List<u32> {
  proved require have_ids(ids, tags)
  claim are_ids_of(ids, result, tags)

  tags.map(tag => ids[tag])
}
