// Why a rulebook's tables say what its rules do.

part of rulebook

spec fn place_in(places: [u32], tag: Int) -> Int { places.get(tag) else 0 }

spec fn has_all(set: Set<Tag>, tags: [Tag]) -> Bool {
  every tag in tags { set.has(tag) }
}

spec fn have_places(places: [u32], tags: [Tag]) -> Bool {
  every tag in tags { place_in(places, tag) != 0 }
}

spec fn are_places_of(places: [u32], listed: [u32], tags: [Tag]) -> Bool {
  listed.size == tags.size
    and every k, tag in tags { listed[k] == place_in(places, tag) and listed[k] != 0 }
}

spec fn are_paired(places: [u32], tags: [Tag]) -> Bool {
  tags.size > 0
    and (every place in 1..tags.size { place_in(places, tags[place]) == place })
    and every tag, place in places { place == 0 or place < tags.size and tags[place] == tag }
}

spec fn are_in_place(places: [u32], rules: [Rule]) -> Bool {
  are_paired(places, rules.map(rule => rule.tag))
}

// Each of these three says that one kind of rule has been added, and that nothing else has changed.

spec fn has_forms(rules: [Rule], before: [Rule], stated: [Form]) -> Bool {
  rules.size == before.size and every place, rule in rules {
    identical(before[place], Rule { ..rule, test: before[place].test })
      and if place > 0 and form_of(stated, rule.tag) is some(form) {
        rule.test.is_of(form)
      } else {
        identical(rule.test, before[place].test)
      }
  }
}

spec fn has_singles(rules: [Rule], before: [Rule], stated: [Tag]) -> Bool {
  rules.size == before.size and every place, rule in before {
    is_single = rule.is_single or place > 0 and stated.has(rule.tag)
    identical(rules[place], Rule { ..rule, is_single })
  }
}

spec fn has_required(places: [u32], rules: [Rule], before: [Rule], stated: [Required]) -> Bool {
  rules.size == before.size and every place, rule in rules {
    tags = if place > 0 { members_required(stated, rule.tag) } else { [] }
    identical(before[place], Rule { ..rule, required: before[place].required })
      and (are_places_of(places, rule.required, tags) or not before[place].required.is_empty())
  }
}

spec fn is_rule_of(places: [u32], rules: [Rule], stated: Rules, tag: Tag) -> Bool {
  place = place_in(places, tag)
  rule = rules.get(place) else return false
  (if place == 0 { rule.test is :anything and not rule.is_single } else { rule.tag == tag })
    and rule.test.is_of(form_of(stated.forms, tag))
    and rule.is_single == stated.singles.has(tag)
    and are_places_of(places, rule.required, members_required(stated.required, tag))
}

spec fn has_rules(places: [u32], rules: [Rule], stated: Rules) -> Bool {
  opaque

  rules.size > 0
    and rules[0].required.is_empty()
    and every tag: Tag { is_rule_of(places, rules, stated, tag) }
}

spec fn has_types(places: [u32], found: Box<Types>?, stated: Rules) -> Bool {
  opaque

  are_types_of(places, found, stated)
}

spec fn are_types_of(places: [u32], found: Box<Types>?, stated: Rules) -> Bool {
  types = found else return stated.type_tag is none
  stated.type_tag == types.tag
    and types.values.listed.size == types.required.size == stated.types.size
    and every i, listed in stated.types {
      types.values.listed[i] == listed.value
        and are_places_of(places, types.required[i], listed.required)
    }
}

internal spec fn Rulebook.place_of(self, tag: Int) -> Int { place_in(@places, tag) }

internal spec fn Rulebook.lists(self, places: [u32], tags: [Tag]) -> Bool {
  are_places_of(@places, places, tags)
}

internal proof fn Rulebook.has_the_rule_of(self, tag: Tag) {
  claim is_rule_of(@places, @rules, @stated, tag) and @rules[0].required.is_empty()
}

internal proof fn Rulebook.has_its_types(self) {
  claim are_types_of(@places, @types, @stated) and have_distinct_values(@stated.types)
}
