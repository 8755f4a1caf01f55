import ./dictionary { Raw }
import ./index { Index }
import ./window
import ../tests/helpers/messages { framed_bytes }

// Lists a body's fields, or fails with a reason whose positions count from the body's start.
fn fields(body: [u8]) -> Text fails Reason {
  dictionary = Dictionary(raws: [Raw { count: 95, value: 96 }], separator: '|') catch _ { never }
  bytes = framed_bytes(body)
  body_start = bytes.size - trailer_size - body.size
  index = Index(dictionary, bytes)
  match index.items().first() else panic("there's no item") {
    :message(it) => it.fields().map(field => "{field.tag}<{field.value.utf8_lossy()}>").join(" ")
    :rejected(it) => fail match it.reason {
      :bad_tag(at) => Reason.bad_tag(at - body_start)
      :missing_equals(at) => Reason.missing_equals(at - body_start)
      else => it.reason
    }
  }
}

test fields {
  ""                             => ""
  "1=a|"                         => "1<a>"
  "35=D|999999=x y|0=z|"         => "35<D> 999999<x y> 0<z>"
  "58=|0044=a=b=1|7===|"         => "58<> 44<a=b=1> 7<==>"
  "1=12345678901234|2=b|"        => "1<12345678901234> 2<b>"
  "95=3|96=a|b|1=c|"             => "95<3> 96<a|b> 1<c>"
  "95=0|96=|"                    => "95<0> 96<>"
  "95=003|096=||||"              => "95<003> 96<|||>"
  "95=9|96=|10=000|x|95=1|96=||" => "95<9> 96<|10=000|x> 95<1> 96<|>"
}

test "a malformed field is named by where it starts" {
  expect fields("|") fails :bad_tag(0)
  expect fields("1=a|=b|") fails :bad_tag(4)
  expect fields("1=a|x1=b|") fails :bad_tag(4)
  expect fields("1=a|1234567=b|") fails :bad_tag(4)
  expect fields("1=a|12|3=b|") fails :missing_equals(4)
  expect fields("1=a|123456x=b|") fails :missing_equals(4)
  expect fields("1=a|10=000|") fails :framing_tag_in_body(10)
}

test "a raw field has to match its count" {
  expect fields("95={each("", "x", "-1", "1x", "000000001")}|96=a|") fails :bad_count(95)
  expect fields("95=1|{each("", "1=a|", "96|", "0000096=a|")}") fails :missing_raw_value(96)
  expect fields("96=a|") fails :uncounted_raw_value(96)
  expect fields("95=1|96=a|96=a|") fails :uncounted_raw_value(96)

  // A count of 9 would end at the trailer's separator.
  size = each(0, 1, 3, 9, 99_999_999)
  expect fields("95={size}|96=ab|") fails Reason.wrong_raw_count(96, _)
}

test "a field is read alike wherever it falls in a block" {
  filler = "x".repeat(each(0..140))
  expect fields("1={filler}|123456=ab|2=|") == "1<{filler}> 123456<ab> 2<>"
  expect fields("1={filler}|95=2|96=|||2=b|") == "1<{filler}> 95<2> 96<||> 2<b>"
  expect fields("1={filler}|1234567=ab|") fails :bad_tag(at) and at == filler.size + 3
  expect fields("1={filler}|123456|") fails :missing_equals(at) and at == filler.size + 3
}

test "a field is read alike wherever it falls in a long message" {
  // Many short fields come before one that's longer than a usual window. They end on each side of
  // such a window's size, and at every token of a row of `window.reach`.
  count = window.usual_size / "1=abc|".size + each(-50..50)
  (filler, listed) = ("1=abc|".repeat(count), "1<abc> ".repeat(count))
  long = "x".repeat(9000)
  expect fields("{filler}95=5|96=|1=a||2={long}|3=|") == "{listed}95<5> 96<|1=a|> 2<{long}> 3<>"
  expect fields("{filler}95=9000|96={long}|3=|") == "{listed}95<9000> 96<{long}> 3<>"
  expect fields("{filler}95=1|") fails :missing_raw_value(96)
  expect fields("{filler}|") fails :bad_tag(at) and at == filler.size
}

test "a raw value may be all separators, in any number of blocks" {
  for size in 0..=2000 {
    value = "|".repeat(size)
    expect fields("95={size}|96={value}|1=a|") == "95<{size}> 96<{value}> 1<a>"
  }
}

test "only digits and then an equals sign make a tag" {
  at = each(0..7)
  for byte in 0..256 {
    var bytes = copy "111111=a|".bytes
    bytes[at] = u8(byte)
    expected = if byte == '=' and at > 0 {
      "1".repeat(at).to_int()
    } else if '0' <= byte <= '9' and at < 6 {
      bytes[..6].to_int()
    } else {
      none
    }

    listed = fields(bytes) catch _ { "" }
    expect listed.cut('<').0.to_int() == expected
  }
}
