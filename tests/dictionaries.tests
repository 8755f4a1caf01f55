// Tries dictionaries other than the samples'.

import random { Rng }
import tagwire { Dictionary, Group, Index, Raw, Tag }
import ./helpers/messages { framed }
import ./helpers/reading { copied }
import ./plain { Dialect }
import ./helpers/samples

test "a group that lists a raw value has to list its count" {
  alone = Group { count: 268, members: [269, 96] }
  expect Dictionary([alone], samples.raws) fails :raw_value_without_count(96)
  members = each<List<Tag>>([269, 95], [269, 95, 96], [269, 96, 95], [95, 96])
  expect Dictionary([Group { count: 268, members }], samples.raws) succeeds
}

test "a refused dictionary says what's wrong in words" {
  expect Dictionary([Group { count: 1, members: [2, 1] }]) fails error
    and "{error}" == "group 1 contains itself"
}

// There are few, so that groups often nest and share members.
const tags: List<Tag> = [0, 1, 2, 33, 444, 5555, 9999, 10_000, 66_666]

fn any_accepted(edit rng: Rng) -> (Dialect, Dictionary) {
  loop {
    var drawn = copy tags
    rng.shuffle(edit drawn)
    raws = [Raw { count: drawn[0], value: drawn[1] }]
    groups = drawn[2..rng.between(3, 5)].map(count => {
      Group { count, members: List.filled_by(rng.between(1, 3), _ => tags[rng.below(tags.size)]) }
    })

    dictionary = Dictionary(groups, raws, separator: '|') catch _ { continue }
    return (
      Dialect { groups, raws, version: "TW1", separator: '|', max_body: 99_999_999 },
      dictionary,
    )
  }
}

test "in any dictionary that's accepted, a group's member is never the message's own" (seed: u64) {
  var rng = random.new(seed), stream = ""
  (dialect, dictionary) = any_accepted(edit rng)
  for _ in 0..300 {
    // A value of 1 is a right count for a raw field, and often for a group.
    fields = List.filled_by(rng.between(1, 5), _ => "{tags[rng.below(tags.size)]}=1|")
    stream.add(framed(fields.join("")))
  }

  index = Index(dictionary, stream)
  expect index.items().map(copied) == plain.parse(dialect, stream)
  for item in index.items() {
    :message(message) = item else continue
    for group in dialect.groups { expect group.members.all(tag => message.get(tag) is none) }
  }
}
