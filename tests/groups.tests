import tagwire { Dictionary, Field, Group, Index, Message, Reason }
import ./helpers/messages { framed }
import ./helpers/samples { dictionary }

fn only_message(index: Index) -> Message {
  if index.items().list() is [:message(message)] { message } else { panic("it was rejected") }
}

fn text_of(field: Field?) -> Text { field?.value.utf8_lossy() else "-" }

test "entries are found at each depth, and a lookup stays at its own" {
  parties = "453=2|448=a|802=1|354=6|999999=|448=x|452=7|448=b|"
  stream = framed("55=A|100=2|270=1|{parties}271=5|270=2|200=1|270=3|272=z|58=end|")
  index = Index(dictionary(), stream)
  message = only_message(index)

  expect text_of(message.get(58)) == "end" and text_of(message.get(270)) == "-"
  expect message.entries(100).map(bid => text_of(bid.get(270)) + text_of(bid.get(271)))
    == ["15", "2-"]
  expect message.entries(200).map(ask => ask.fields().map(field => field.tag)) == [[270, 272]]
  expect message.entries(each(453, 55, 58, 7)).count() == 0

  bid = try message.entries(100).first()
  expect bid.get(448) is none
  expect bid.entries(453).map(party => text_of(party.get(448)) + text_of(party.get(452)))
    == ["a7", "b-"]
  expect bid.fields().map(field => field.depth) == [1, 1, 2, 2, 3, 3, 2, 2, 1]

  party = try bid.entries(453).first()
  expect party.entries(802).map(note => text_of(note.get(999_999))) == ["|448=x"]
}

test "a group that occurs twice is looked up as the first" {
  quotes = Dictionary([Group { count: 268, members: [269, 270] }], separator: '|')
  index = Index(quotes, "8=TW1|9=30|268=1|269=a|268=2|269=b|269=c|10=107|")
  message = only_message(index)
  expect message.fields().count() == 5
  expect message.entries(268).map(quote => text_of(quote.get(269))) == ["a"]
}

fn reason_for(body: Str) -> Reason? {
  stream = framed(body)
  index = Index(dictionary(), stream)
  if index.items().list() is [:rejected(rejection)] { rejection.reason } else { none }
}

test reason_for {
  "100=0|"                         => none
  "100=0|200=00|55=A|"             => none
  "100=1|270=1|100=1|270=2|"       => none
  "100=1|"                         => :wrong_group_count(100, 1, 0)
  "100=0|270=1|"                   => :wrong_group_count(100, 0, 1)
  "100=2|270=1|55=A|270=2|"        => :wrong_group_count(100, 2, 1)
  "100=1|270=1|270=2|55=A|"        => :wrong_group_count(100, 1, 2)
  "100=99999999|270=1|"            => :wrong_group_count(100, 99_999_999, 1)
  "100=2|270=1|453=2|448=a|270=2|" => :wrong_group_count(453, 2, 1)
  "100=2|270=1|453=1|448=a|"       => :wrong_group_count(100, 2, 1)
  "100=1|271=5|270=1|"             => :bad_entry_start(100, 271)
  "100=0|271=5|"                   => :bad_entry_start(100, 271)
  "100=1|270=1|55=A|270=2|"        => :outside_its_group(270)
  "100=1|270=1|272=z|"             => :outside_its_group(272)
  "453=0|"                         => :outside_its_group(453)
  "100=-1|"                        => :bad_count(100)
  "100=|"                          => :bad_count(100)
}

test "what looks like a field inside a raw value doesn't begin an entry or end a group" {
  note = "|270=9|55=B|354=1|"
  stream = framed("100=1|270=1|453=1|448=a|802=1|354={note.size}|999999={note}|271=5|55=A|")
  index = Index(dictionary(), stream)
  message = only_message(index)
  expect text_of(message.get(55)) == "A"
  expect message.entries(100).map(bid => text_of(bid.get(271))) == ["5"]
  party = try (try message.entries(100).first()).entries(453).first()
  expect party.entries(802).map(entry => entry.fields().map(f => f.tag)) == [[354, 999_999]]
}

test "a rejected message leaves no group open for the next" {
  stream = framed("100=1|270=1|453=1|x|") + framed("55=A|")
  index = Index(dictionary(), stream)
  expect index.items().list() is [:rejected(_), :message(next)] and next.get(55) is not none
}
