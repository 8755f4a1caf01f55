import ./dictionary { Raw }

// Reads a body that has a trailer after it but no header, and lists its fields.
fn fields(body: Str) -> Text {
  dictionary = Dictionary(raws: [Raw { count: 95, value: 96 }], separator: '|')
  text = "{body}10=000|"
  var slots = List<Slot>(), outer = List<Level>()
  read_body(dictionary, text, 0, body.size, edit slots, edit outer)
  slots.map(slot => "{slot.tag}<{text[slot.start..slot.end]}>").join(" ")
}

test fields {
  ""                             => ""
  "1=a|"                         => "1<a>"
  "35=D|999999=x y|0=z|"         => "35<D> 999999<x y> 0<z>"
  "58=|0044=a=b=1|7===|"         => "58<> 44<a=b=1> 7<==>"
  "1=12345678901234|2=b|"        => "1<12345678901234> 2<b>"
  "95=3|96=a|b|1=c|"             => "95<3> 96<a|b> 1<c>"
  "95=0|96=|"                    => "95<0> 96<>"
  "95=003|096=||||"              => "95<003> 96<|||>"
  "95=9|96=|10=000|x|95=1|96=||" => "95<9> 96<|10=000|x> 95<1> 96<|>"
}

test "a malformed field is named by where it starts" {
  expect fields("|") fails :bad_tag(0)
  expect fields("1=a|=b|") fails :bad_tag(4)
  expect fields("1=a|x1=b|") fails :bad_tag(4)
  expect fields("1=a|1234567=b|") fails :bad_tag(4)
  expect fields("1=a|12|3=b|") fails :missing_equals(4)
  expect fields("1=a|123456x=b|") fails :missing_equals(4)
  expect fields("1=a|10=000|") fails :framing_tag_in_body(10)
}

test "a raw field has to match its count" {
  expect fields("95={each("", "x", "-1", "1x", "000000001")}|96=a|") fails :bad_count(95)
  expect fields("95=1|{each("", "1=a|", "96|", "0000096=a|")}") fails :missing_raw_value(96)
  expect fields("96=a|") fails :uncounted_raw_value(96)
  expect fields("95=1|96=a|96=a|") fails :uncounted_raw_value(96)

  // A count of 9 would end at the trailer's separator.
  size = each(0, 1, 3, 9, 99_999_999)
  expect fields("95={size}|96=ab|") fails Reason.wrong_raw_count(96, _)
}

test "a field is read alike wherever it falls in a window" {
  filler = "x".repeat(each(0..140))
  expect fields("1={filler}|123456=ab|2=|") == "1<{filler}> 123456<ab> 2<>"
  expect fields("1={filler}|95=2|96=|||2=b|") == "1<{filler}> 95<2> 96<||> 2<b>"
  expect fields("1={filler}|1234567=ab|") fails :bad_tag(at) and at == filler.size + 3
  expect fields("1={filler}|123456|") fails :missing_equals(at) and at == filler.size + 3
}
