// Why a rulebook's tables say what its rules do.

part of rulebook

spec fn id_in(ids: [u32], tag: Int) -> Int { ids.get(tag) else 0 }

spec fn has_all(set: Set<Tag>, tags: [Tag]) -> Bool {
  every tag in tags { set.has(tag) }
}

spec fn have_ids(ids: [u32], tags: [Tag]) -> Bool {
  every tag in tags { id_in(ids, tag) != 0 }
}

spec fn are_ids_of(ids: [u32], listed: [u32], tags: [Tag]) -> Bool {
  listed.size == tags.size
    and every k, tag in tags { listed[k] == id_in(ids, tag) and listed[k] != 0 }
}

spec fn are_paired(ids: [u32], tags: [Tag]) -> Bool {
  tags.size > 0
    and (every id in 1..tags.size { id_in(ids, tags[id]) == id })
    and every tag, id in ids { id == 0 or id < tags.size and tags[id] == tag }
}

spec fn are_at_their_ids(ids: [u32], rules: [Rule]) -> Bool {
  are_paired(ids, rules.map(rule => rule.tag))
}

// Each of these three says that one kind of rule has been added, and that nothing else has changed.

spec fn has_forms(rules: [Rule], before: [Rule], stated: [Form]) -> Bool {
  rules.size == before.size and every id, rule in rules {
    identical(before[id], Rule { ..rule, test: before[id].test })
      and if id > 0 and form_of(stated, rule.tag) is some(form) {
        rule.test.is_of(form)
      } else {
        identical(rule.test, before[id].test)
      }
  }
}

spec fn has_singles(rules: [Rule], before: [Rule], stated: [Tag]) -> Bool {
  rules.size == before.size and every id, rule in before {
    is_single = rule.is_single or id > 0 and stated.has(rule.tag)
    identical(rules[id], Rule { ..rule, is_single })
  }
}

spec fn has_required(ids: [u32], rules: [Rule], before: [Rule], stated: [Required]) -> Bool {
  rules.size == before.size and every id, rule in rules {
    tags = if id > 0 { members_required(stated, rule.tag) } else { [] }
    identical(before[id], Rule { ..rule, required: before[id].required })
      and (are_ids_of(ids, rule.required, tags) or not before[id].required.is_empty())
  }
}

spec fn is_rule_of(ids: [u32], rules: [Rule], stated: Rules, tag: Tag) -> Bool {
  id = id_in(ids, tag)
  rule = rules.get(id) else return false
  (if id == 0 { rule.test is :anything and not rule.is_single } else { rule.tag == tag })
    and rule.test.is_of(form_of(stated.forms, tag))
    and rule.is_single == stated.singles.has(tag)
    and are_ids_of(ids, rule.required, members_required(stated.required, tag))
}

spec fn has_rules(ids: [u32], rules: [Rule], stated: Rules) -> Bool {
  opaque

  rules.size > 0
    and rules[0].required.is_empty()
    and every tag: Tag { is_rule_of(ids, rules, stated, tag) }
}

spec fn has_types(ids: [u32], found: Box<Types>?, stated: Rules) -> Bool {
  opaque

  are_types_of(ids, found, stated)
}

spec fn are_types_of(ids: [u32], found: Box<Types>?, stated: Rules) -> Bool {
  types = found else return stated.type_tag is none
  stated.type_tag == types.tag
    and types.values.listed.size == types.required.size == stated.types.size
    and every i, listed in stated.types {
      types.values.listed[i] == listed.value and are_ids_of(ids, types.required[i], listed.required)
    }
}

internal spec fn Rulebook.rule_id_of(self, tag: Int) -> Int { id_in(@ids, tag) }

internal spec fn Rulebook.lists(self, ids: [u32], tags: [Tag]) -> Bool {
  are_ids_of(@ids, ids, tags)
}

internal proof fn Rulebook.has_the_rule_of(self, tag: Tag) {
  claim is_rule_of(@ids, @rules, @stated, tag) and @rules[0].required.is_empty()
}

internal proof fn Rulebook.has_its_types(self) {
  claim are_types_of(@ids, @types, @stated) and have_distinct_values(@stated.types)
}
