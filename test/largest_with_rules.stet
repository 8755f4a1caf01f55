// Runs the largest and deepest bodies through a dictionary that has many rules.

import tagwire { Dictionary, Group, MessageType, Required, Rules, Tag }
import ../tests/helpers/messages { framed }
import ../tests/helpers/totals { Totals, check_totals, max_body }

const depth = 1000

// Each group's entry begins with the next group, and then has a tag that's single and required.
// This would take hours if a field cost more for its depth, for those before it, or for each rule.
fn main() {
  counts: List<Tag> = List.filled_by(depth, level => 1000 + level)
  many: List<Tag> = List.filled_by(100_000, i => 100_000 + i)
  groups = counts.map(count => Group { count, members: [count + 1, count + 5000] })
  dictionary = Dictionary(groups, separator: '|').with_rules(Rules {
    forms: [:price(31, 2), :whole_number(34), :choice(1, many.map(tag => "{tag}".into_bytes()))],
    singles: many + groups.map(group => group.members[1]),
    required: groups.map(group => Required { group: group.count, members: group.members }),
    type_tag: 35,
    types: [MessageType { value: "0" }, MessageType { value: "X", required: many }],
  })

  opening = counts[..depth - 1].map(count => "{count}=1|").join("")
  closing = counts[..depth - 1].reversed().map(count => "{count + 5000}=|").join("")
  innermost = groups[depth - 1]
  entry = innermost.members.map(tag => "{tag}=|").join("")
  entries = 8_300_000
  for (title, body) in [
    ("deep entries", "{opening}{innermost.count}={entries}|{entry.repeat(entries)}{closing}35=0|"),
    ("many tags", "{many.map(tag => "{tag}=|").join("")}{"1=199999|".repeat(11_000_000)}35=X|"),
    ("most fields", "{"2=|".repeat((max_body - 5) / 3)}35=0|"),
    ("long price", "31=1.{"0".repeat(max_body - 11)}|35=0|"),
    ("long number", "34={"0".repeat(max_body - 9)}|35=0|"),
  ] {
    check_totals(dictionary, "{title}, with rules", framed(body), Totals {
      messages: 1,
      fields: body.count("|"),
    })

    broken = framed("{body[..body.size - 2]}Z|")
    check_totals(dictionary, "{title}, of no type", broken, Totals { rejected_bytes: broken.size })
  }
}
