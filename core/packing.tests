import ./dictionary { Group, Raw }
import ./scanner { Scanner }
import ../tests/helpers/messages { framed }

fn is_packed(body: Str) -> Bool {
  groups = [
    Group { count: 1, members: [21, 31, 2, 50_001] },
    Group { count: 2, members: [22, 3] },
    Group { count: 3, members: [23, 4] },
    Group { count: 4, members: [24] },
    Group { count: 5, members: [50_005] },
    Group { count: 50_006, members: [26] },
  ]

  raws = [
    Raw { count: 95, value: 96 },
    Raw { count: 97, value: 50_097 },
    Raw { count: 50_098, value: 99 },
  ]

  dictionary = Dictionary(groups, raws, separator: '|')
  message = framed(body)
  var scanner = Scanner(), table = Table {}
  scanner.scan(dictionary, message, 0, message.size, is_last: true, edit table)
  expect table.others is [] | [:wide(_, _, _)]
  table.others.is_empty()
}

test "usual messages are packed, and don't need the general parser" {
  expect is_packed(
    each(
      "",
      "35=A|9999=|0=x|",
      "1=2|21=a|31=b|21=c|55=d|",
      "1=1|21=a|2=1|22=b|3=1|23=c|31=d|",
      "95=5|96=|1=a||7=b|",
      "777777=a|1=2|21=a|50001=b|21=c|",
      "1=1|21=a|7=b|70000=c|",
    )
  )

  expect is_packed("{"7=|".repeat(100)}1=100|{"21=a|".repeat(100)}")
  expect is_packed("7={"x".repeat(65_511)}|")
}

test "other valid messages have wide fields" {
  expect not is_packed(each("07=a|", "5=1|50005=a|", "1=1|21=a|2=1|22=b|3=1|23=c|4=1|24=d|"))
  expect not is_packed("7={"x".repeat(65_512)}|")
}

test "a long tag isn't packed on a count, a raw value or the field after a group" {
  expect not is_packed(each("50006=0|", "50098=1|99=a|", "97=1|50097=a|"))
  expect not is_packed(each("1=1|21=a|70000=b|", "1=0|70000=b|", "1=1|21=a|2=1|22=b|50001=c|"))
}
