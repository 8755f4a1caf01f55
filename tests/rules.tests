// The owner's cases for a dictionary's rules, and others at their edges.

import tagwire { Dictionary, Form, Group, Index, MessageType, Raw, Reason, Required, Rules, Tag }
import ./helpers/reading { copied }
import ./plain
import ./plain_rules
import ./helpers/messages { framed, raw }
import ./helpers/samples

const groups = [
  Group { count: 268, members: [269, 270, 271, 453] },
  Group { count: 453, members: [448, 452] },
]

const raws = [Raw { count: 95, value: 96 }]

const rules = Rules {
  forms: [
    :price(270, 2),
    :price(31, 2),
    :whole_number(34),
    :whole_number(271),
    :choice(269, ["0", "1"]),
  ],
  singles: [55, 268, 270],
  required: [Required { group: 268, members: [270, 271] }, Required { group: 453, members: [452] }],
  type_tag: 35,
  types: [
    MessageType { value: "X", required: [34, 55, 268] },
    MessageType { value: "T", required: [34, 55, 31] },
    MessageType { value: "0" },
  ],
}

fn without_rules() -> Dictionary { Dictionary(groups, raws, separator: '|') }

fn ruled(stated: Rules) -> Dictionary { without_rules().with_rules(stated) }

// Returns none if the message is delivered. Either way, it has to be exactly one item.
fn reason_by(dictionary: Dictionary, body: Str) -> Reason? {
  message = framed(body)
  items = Index(dictionary, message).items().map(copied)
  expect items.map(item => (item.offset, item.size)) == [(0, message.size)]
  if items[0].verdict is :rejected(found) { found } else { none }
}

fn spelled_out(body: Str) -> Text { body.replace("H", "35=X|34=7|55=A|") }

fn reason(body: Str) -> Reason? { reason_by(ruled(rules), spelled_out(body)) }

test "a message that keeps the rules is delivered" {
  expect framed(spelled_out("H268=0|")) == "8=TW1|9=21|35=X|34=7|55=A|268=0|10=223|"
  expect reason("H268=2|269=0|270=1.5|271=10|269=1|271=007|270=-1.2500|") is none
  expect reason(each("H268=0|", "35=T|34=7|55=|31=2|", "35=0|58=a|58=b|35=Z|")) is none
}

test "a bad price rejects just its message, and only if it has a form" {
  bad = framed(spelled_out("H268=2|269=0|270=1.5|271=10|269=1|270=1.505|271=5|"))
  stream = bad + framed(spelled_out("H268=0|"))
  before = Index(without_rules(), stream).items().map(copied)
  expect before.map(item => (item.offset, item.verdict is :valid(_))) == [(0, true), (82, true)]
  expect Index(ruled(Rules {}), stream).items().map(copied) == before

  after = Index(ruled(rules), stream).items().map(copied)
  expect (after[0].offset, after[0].size) == (0, 82)
  expect after[0].verdict == :rejected(:bad_price(270, 59, :too_precise))
  expect after[1..] == before[1..]
}

test "a price is refused as reading it would be" {
  expect reason("35=0|31=1|031=|") == :bad_price(31, 21, :not_a_number)
  expect reason("35=0|31=92233720368547758.08|") == :bad_price(31, 16, :too_large)
  expect reason("35=0|31=92233720368547758.07|") is none
}

test "a whole number is only digits, up to 2^63 - 1" {
  value = each("7.0", "-7", "9223372036854775808", "+7", "7.", "-0", " 7", "1_000")
  expect reason("35=0|34={value}|") == :bad_number(34, 16)
  expect reason("34=|35=0|") == :bad_number(34, 10)
  expect reason("35=0|34=0009223372036854775807|") is none
}

test "a choice is matched byte for byte" {
  expect reason("H268=1|269={each("00", "", "2")}|270=1|271=1|") == :unlisted_value(269, 32)

  dictionary = ruled(Rules { forms: [:choice(0, ["", "bid", "é", "bid"])] })
  expect reason_by(dictionary, "0=|0=bid|0=é|1=x|") is none
  expect reason_by(dictionary, "0={each("BID", "bi", "bids", "e")}|") == :unlisted_value(0, 10)
}

test "a single tag occurs once at the top level, or once in each entry" {
  expect reason("H268=1|269=0|270=1|453=1|448=F|452=1|270=x|271=1|") == :repeated_field(270, 62)
  expect reason("H268=0|268=0|") == :repeated_field(268, 32)
  expect reason("H268=1|269=0|270=1|271=1|55=|") == :repeated_field(55, 50)
}

test "a raw value can be single, and so can an entry's first member" {
  dictionary = ruled(Rules { singles: [96, 269, 448] })
  expect reason_by(dictionary, raw("a") + raw("b")) == :repeated_field(96, 26)
  expect reason_by(dictionary, raw("|96=a")) is none
  expect reason_by(dictionary, "268=2|269=|453=2|448=|448=|269=|268=1|269=|") is none
}

test "the earliest field that's repeated or breaks its form decides" {
  expect reason("H31=x|55=B|") == :bad_price(31, 26, :not_a_number)
  expect reason("H55=B|31=x|") == :repeated_field(55, 26)
}

test "the earliest-starting entry that lacks a member decides, after any bad field" {
  body = "H268=2|269=0|270=1|453=1|448=F|269=1|270=2|271=5|"
  expect reason(body) == :missing_member(268, 271, 32)
  expect reason(body.replace("448=F|", "448=F|271=1|")) == :missing_member(453, 452, 50)
  expect reason(body.replace("271=5", "271=x")) == :bad_number(271, 68)
}

test "of several missing members, the first that's listed is given" {
  required = [Required { group: 268, members: [453, 453] }, Required { group: 268, members: [270] }]
  dictionary = ruled(Rules { required })
  expect reason_by(dictionary, "268=1|269=|") == :missing_member(268, 453, 17)
  expect reason_by(dictionary, "268=0|268=1|269=|453=0|") == :missing_member(268, 270, 23)
  expect reason_by(dictionary, "268=1|269=|453=0|270=|") is none
}

fn with_raw_member() -> Dictionary {
  Dictionary([Group { count: 1, members: [2, 95] }], samples.raws, separator: '|')
}

test "a raw value is a member if its count is" {
  dictionary = with_raw_member().with_rules(requiring(1, [96]))
  expect reason_by(dictionary, "1=1|2=|{raw("")}") is none
  expect reason_by(dictionary, "1=2|2=|{raw("")}2=|") == :missing_member(1, 96, 27)
}

test "a message needs a listed type, and the tags that its type requires" {
  expect reason("") == :missing_field(35)
  expect reason(each("35=Z|", "35=|", "35=XX|", "35=Z|35=0|")) == :unknown_type
  expect reason("31=2|35=T|") == :missing_field(34)
  expect reason("268=0|55=|34=0|35=X|") is none
}

test "a message's type is judged last" {
  expect reason("35=Z|31=x|") == :bad_price(31, 16, :not_a_number)
  expect reason("35=Z|268=1|269=0|") == :missing_member(268, 270, 22)
}

test "a fault in the format comes first, wherever it is" {
  expect reason("H268=2|269=0|270=x|271=1|") == :wrong_group_count(268, 2, 1)
}

test "bytes in a raw value neither meet nor break a rule" {
  expect reason("35=T|34=7|55=A|{raw("a|31=2")}") == :missing_field(31)
  expect reason(raw("a|35=0")) == :missing_field(35)
  expect reason("35=0|{raw("a|31=x")}") is none
}

test "swapping two neighboring bytes gives the plain judge's items" {
  message = framed(spelled_out("H268=2|269=0|270=1.5|271=10|453=1|448=F|452=1|269=1|271=7|270=2|"))
  dialect = plain.Dialect { groups, raws, version: "TW1", separator: '|', max_body: 99_999_999 }
  var swapped = copy message.bytes
  at = each(1..message.size)
  swapped.swap(at - 1, at)
  expect Index(ruled(rules), swapped).items().map(copied)
    == plain_rules.parse(dialect, rules, swapped)
}

fn with_form(form: Form) -> Dictionary { ruled(Rules { forms: [form] }) }

test "a form that's ambiguous or can't be kept is refused" {
  second = each<Form>(:whole_number(270), :price(270, 2))
  expect ruled(Rules { ..rules, forms: rules.forms + [second] }) fails :two_forms(270)
  expect with_form(:whole_number(9)) fails :rule_about_frame(9)
  expect with_form(:whole_number(268)) fails :count_or_raw_value(268)
  expect with_form(:whole_number(95)) fails :count_or_raw_value(95)
  expect with_form(:price(96, 2)) fails :count_or_raw_value(96)
  expect with_form(:choice(269, [])) fails :empty_choice(269)
  expect refusal(Rules { forms: [:choice(269, ["0", "1", "a|b"])] })
    == `the value "a|b" of tag 269 contains the separator`
}

test "a tag of the frame can't be single" {
  expect ruled(Rules { ..rules, singles: rules.singles + [10] }) fails :rule_about_frame(10)
}

fn requiring(group: Tag, take members: List<Tag>) -> Rules {
  Rules { required: [Required { group, members }] }
}

test "a required member has to be its group's own" {
  expect ruled(requiring(268, [270, 271, 448])) fails :not_a_member(268, 448)
  expect ruled(requiring(268, [268])) fails :not_a_member(268, 268)
  expect ruled(requiring(453, [96])) fails :not_a_member(453, 96)
  expect ruled(requiring(95, [])) fails :not_a_group(95)
  expect ruled(each(requiring(8, []), requiring(268, [8]))) fails :rule_about_frame(8)
  expect refusal(requiring(268, [55])) == "group 268 requires tag 55, which isn't its member"
}

fn with_type(value: Str, take required: List<Tag>) -> Rules {
  Rules { type_tag: 35, types: [rules.types[0], MessageType { value: value.bytes, required }] }
}

test "types that are ambiguous or can't be kept are refused" {
  expect ruled(with_type("T", [34, 55, 31, 270])) fails :in_a_group(270)
  expect ruled(with_type("T", [10])) fails :rule_about_frame(10)
  expect ruled(with_type("T", [95, 96, 268])) succeeds
  expect with_raw_member().with_rules(with_type("T", [96])) fails :in_a_group(96)
  expect refusal(with_type("X", [])) == `type "X" is listed twice`
  expect refusal(with_type("|", [])) == `the value "|" of tag 35 contains the separator`
}

test "types need a type tag, which is a plain field of the top level" {
  expect ruled(Rules { ..rules, type_tag: 8 }) fails :rule_about_frame(8)
  expect ruled(Rules { ..rules, type_tag: 448 }) fails :in_a_group(448)
  expect ruled(Rules { ..rules, type_tag: each(95, 96, 268) }) fails :count_or_raw_value(_)
  expect ruled(Rules { type_tag: 35 }) fails :type_tag_without_types(35)
  expect refusal(Rules { types: rules.types }) == `type "X" is listed, but there's no type tag`
}

test "new rules replace a dictionary's old ones" {
  expect reason_by(ruled(rules).with_rules(Rules {}), "31=x|") is none
}

fn refusal(stated: Rules) -> Text {
  _ = ruled(stated) catch error { return "{error}" }
  "accepted"
}

fn words(found: Reason) -> Text { "{found}" }

test words {
  :bad_price(31, 16, :not_a_number) => "in field 31 at byte 16, the price isn't a decimal number"
  :bad_number(34, 16)               => "field 34 at byte 16 isn't a whole number from 0 to 2^63 - 1"
  :unlisted_value(269, 32)          => "field 269 at byte 32 has a value that isn't listed"
  :repeated_field(55, 26)           => "field 55 may only occur once, but is repeated at byte 26"
  :missing_member(268, 271, 32)     => "group 268's entry at byte 32 has no field 271"
  :unknown_type                     => "the message's type isn't listed"
  :missing_field(34)                => "the message has no field 34"
}
