// Turns a feed's rules into tables, so that checking a field costs the same however many there are.

part proofs/rulebook

import ./format { Tag }
import ./forms { Test, Values }
import ./rules { Form, Required, Rules, have_distinct_values }
import ./proofs/plain/breaches { form_of, members_required }

// All that the rules say about one tag. If it counts a group, each entry needs the tags that have
// the places in `required`.
internal data Rule {
  tag: Tag,
  test: Test = :anything,
  is_single: Bool = false,
  required: List<u32> = [],
}

// `required` has the places of each type's tags, in the order of `values`.
internal data Types { tag: Tag, values: Values, required: List<List<u32>> }

internal type Rulebook {
  internal readonly stated: ProofOnly<Rules>,

  // Each tag's place in `rules`. Those that no rule names share place 0.
  places: List<u32>,
  internal readonly rules: List<Rule>,
  internal readonly types: Box<Types>?,
}
  claim @rules.size > 0 and @stated.is_unambiguous()
  claim has_rules(@places, @rules, @stated) and has_types(@places, @types, @stated)
  claim @stated.is_empty() or not @places.is_empty()

internal fn Rulebook.new(stated: Rules) -> Rulebook {
  proved require stated.is_unambiguous()
  claim identical(result.stated, stated)

  (places, tags) = places_of(named_tags(stated))
  var rules = tags.map(tag => Rule { tag })
  add_forms(stated.forms, places, edit rules)
  add_singles(stated.singles, places, edit rules)
  add_required(stated.required, places, edit rules)
  Rulebook { stated: proof_only(stated), types: types_of(stated, places), places, rules }
}

internal inline fn Rulebook.is_empty(self) -> Bool { @places.is_empty() }

internal inline fn Rulebook.place(self, tag: Size) -> u32 { @places.get(tag) else 0 }

fn named_tags(stated: Rules) -> Set<Tag> {
  claim every form in stated.forms { result.has(form.tag()) }
  claim every tag in stated.singles { result.has(tag) }
  claim every it in stated.required { result.has(it.group) and has_all(result, it.members) }
  claim if stated.type_tag is some(tag) { result.has(tag) }
  claim every listed in stated.types { has_all(result, listed.required) }

  var tags = Set.of(stated.singles)
  for form in stated.forms { tags.add(form.tag()) }
  for required in stated.required {
    tags.add(required.group)
    tags.extend(required.members)
  }

  if stated.type_tag is some(tag) { tags.add(tag) }
  for listed in stated.types { tags.extend(listed.required) }
  tags
}

// Gives each of the tags a place of its own. Returns those, and each place's tag.
fn places_of(named: Set<Tag>) -> (List<u32>, List<Tag>) {
  claim are_paired(result.0, result.1)
  claim every tag: Tag { named.has(tag) == (place_in(result.0, tag) != 0) }

  var places = List<u32>(), tags: List<Tag> = [0]
  for tag in named {
    places.grow_to(tag + 1, 0)
    places[tag] = u32(tags.size)
    tags.push(tag)
  }

  (places, tags)
}

fn add_forms(stated: [Form], places: [u32], edit rules: [Rule]) {
  proved require are_in_place(places, rules), every it in stated { place_in(places, it.tag()) != 0 }
  claim has_forms(rules, old rules, stated)

  for form in stated { rules[places[form.tag()]].test = Test(form) }
}

fn add_singles(stated: [Tag], places: [u32], edit rules: [Rule]) {
  proved require are_in_place(places, rules), have_places(places, stated)
  claim has_singles(rules, old rules, stated)

  for tag in stated { rules[places[tag]].is_single = true }
}

fn add_required(stated: [Required], places: [u32], edit rules: [Rule]) {
  proved require are_in_place(places, rules)
  proved require every it in stated {
    place_in(places, it.group) != 0 and have_places(places, it.members)
  }

  claim has_required(places, rules, old rules, stated)

  for required in stated {
    rules[places[required.group]].required.append(places_in(places, required.members))
  }
}

fn types_of(stated: Rules, places: [u32]) -> Box<Types>? {
  proved require every listed in stated.types { have_places(places, listed.required) }
  claim has_types(places, result, stated)

  Box.of(Types {
    tag: try stated.type_tag,
    values: Values(stated.types.map(listed => listed.value)),
    required: stated.types.map(listed => places_in(places, listed.required)),
  })
}

fn places_in(places: [u32], tags: [Tag]) -> List<u32> {
  proved require have_places(places, tags)
  claim are_places_of(places, result, tags)

  tags.map(tag => places[tag])
}
