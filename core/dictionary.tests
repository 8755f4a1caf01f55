fn group(count: Tag, take members: List<Tag>) -> Group { Group { count, members } }

test "a tag has the kind that it was given" {
  dictionary = Dictionary([group(268, [269, 270])], [Raw { count: 95, value: 999_999 }])
  expect dictionary.kind(268) == :group_count(1)
  expect dictionary.kind(95) == :raw_count(999_999)
  expect dictionary.kind(999_999) == :raw_value
  expect dictionary.kind(each(8, 9, 10)) == :framing
  expect dictionary.kind(each(0, 7, 11, 269, 999_998)) == :plain
}

test "groups may share a member, which the top level then doesn't have" {
  dictionary = Dictionary([group(100, [1, 2]), group(200, [2, 3])])
  roles = [0, 1, 2].map(scope => [1, 2, 3, 5000].map(tag => dictionary.role(scope, tag)))
  expect roles[0] == [:stranger, :stranger, :stranger, :member]
  expect roles[1] == [:first_member, :member, :stranger, :stranger]
  expect roles[2] == [:stranger, :first_member, :member, :stranger]
}

test "the marker has the version and the separator" {
  expect Dictionary(version: "X.2", separator: '|').marker == "8=X.2|9=".bytes
}

test "a dictionary that could be read in two ways is refused" {
  expect Dictionary(separator: each('0', '9', '=')) fails :bad_separator
  expect Dictionary(version: "a|b", separator: '|') fails :separator_in_version
  expect Dictionary([group(10, [1])]) fails :framing_tag(10)
  expect Dictionary([group(1, [9])]) fails :framing_tag(9)
  expect Dictionary(raws: [Raw { count: 1, value: 8 }]) fails :framing_tag(8)
  expect Dictionary(raws: [Raw { count: 1, value: 1 }]) fails :two_meanings(1)
  expect Dictionary([group(1, [2]), group(1, [3])]) fails :two_meanings(1)
  expect Dictionary([group(1, [2])], [Raw { count: 1, value: 3 }]) fails :two_meanings(1)
  expect Dictionary([group(1, [])]) fails :empty_group(1)
  expect Dictionary([group(1, [2, 3, 2])]) fails :repeated_member(2)
  expect Dictionary([group(1, [3, 2])], [Raw { count: 2, value: 3 }]) fails :raw_value_first(3)
}

test "a group can't contain itself, however deep" {
  expect Dictionary([group(1, [2, 1])]) fails :group_in_itself(1)
  expect Dictionary([
    group(4, [1]),
    group(1, [2]),
    group(2, [3]),
    group(3, [5, 1]),
  ]) fails :group_in_itself(1)
  expect Dictionary([group(1, [2, 3]), group(2, [4]), group(3, [4]), group(4, [5])]) succeeds
}

test "a tag can't be both in a group and deeper inside it" {
  expect Dictionary([
    group(1, [5, 2]),
    group(2, [3]),
    group(3, [6, 5]),
  ]) fails :member_at_two_depths(5)
}
