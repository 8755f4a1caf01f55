// Tries dictionaries other than the samples'.

import tagwire { Dictionary, Group, Tag }
import ./samples

test "a group that lists a raw value has to list its count" {
  expect Dictionary([Group { count: 268, members: [269, 96] }], samples.raws) fails _
  members = each<List<Tag>>([269, 95], [269, 95, 96], [269, 96, 95], [95, 96])
  expect Dictionary([Group { count: 268, members }], samples.raws) succeeds
}
