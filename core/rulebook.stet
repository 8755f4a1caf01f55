// Turns a feed's rules into tables, so that checking a field costs the same however many there are.

import ./feed_rules { Rules }
import ./format { Tag }
import ./forms { Test, Values }

// All that the rules say about one tag. If it counts a group, each entry needs the tags that have
// the places in `required`.
internal data Rule {
  tag: Tag,
  test: Test = :anything,
  is_single: Bool = false,
  required: List<u32> = [],
}

// `required` has the places of each type's tags, in the order of `values`.
internal data Types { tag: Tag, values: Values, required: List<List<u32>> }

internal type Rulebook {
  // Each tag's place in `rules`. Those that no rule names share place 0.
  places: List<u32>,
  internal readonly rules: List<Rule>,
  internal readonly types: Types?,
}

internal fn Rulebook.new(stated: Rules) -> Rulebook {
  var book = Rulebook { places: [], rules: [Rule { tag: 0 }], types: none }
  for form in stated.forms {
    place = book.add(form.tag())
    book.rules[place].test = Test(form)
  }

  for tag in stated.singles {
    place = book.add(tag)
    book.rules[place].is_single = true
  }

  for required in stated.required {
    members = book.add_all(required.members)
    place = book.add(required.group)
    book.rules[place].required.append(members)
  }

  if stated.type_tag is some(tag) {
    var required = List<List<u32>>()
    for listed in stated.types { required.push(book.add_all(listed.required)) }
    book.types = Types { tag, values: Values(stated.types.map(listed => listed.value)), required }
  }

  book
}

// Gives a tag a place of its own if it has none, and returns its place.
fn Rulebook.add(edit self, tag: Tag) -> u32 {
  @places.grow_to(tag + 1, 0)
  if @places[tag] == 0 {
    @places[tag] = u32(@rules.size)
    @rules.push(Rule { tag })
  }

  @places[tag]
}

fn Rulebook.add_all(edit self, tags: [Tag]) -> List<u32> {
  var places = List<u32>()
  for tag in tags { places.push(@add(tag)) }
  places
}

internal inline fn Rulebook.is_empty(self) -> Bool { @places.is_empty() }

internal inline fn Rulebook.place(self, tag: Size) -> u32 { @places.get(tag) else 0 }
