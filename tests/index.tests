import tagwire { Dictionary, Index, Reason, Rejection }
import ./helpers/messages { framed, good, raw, with_checksum }
import ./helpers/reading { delivered, good_at, items_of, rejected }
import ./helpers/samples { dictionary }

test "a message gives its fields in order, and the first that has a tag" {
  stream = good + framed("55=ACME|{raw("a|1=b")}55=BOLT|")
  index = Index(dictionary(), stream)
  :message(message) = try index.items().last() else panic("it was rejected")
  expect message.offset == good.size
  expect message.fields().map(field => "{field.tag} {field.value.utf8_lossy()}")
    == ["55 ACME", "95 5", "96 a|1=b", "55 BOLT"]
  expect message.get(55)?.value == "ACME".bytes
  expect message.get(each(1, 10, 35)) is none
}

test "an empty stream has no items, and an empty body is a message" {
  expect items_of(dictionary(), "") == []
  expect items_of(dictionary(), framed("")) == [delivered(0, 17, [])]
}

test "a bad message is rejected whole, and its neighbors are read" {
  (bad, reason) = each<(Text, Reason)>(
    ("junk", :no_header),
    (with_checksum("8=TW2|9=5|35=A|"), :no_header),
    (with_checksum("8=TW1|9=x|35=A|"), :bad_length),
    (with_checksum("8=TW1|9=4|35=A|"), :wrong_length(4)),
    (with_checksum("8=TW1|9=6|35=A|"), :wrong_length(6)),
    (with_checksum("8=TW1|9=999|35=A|"), :wrong_length(999)),
    ("8=TW1|9=9|35=A|55", :wrong_length(9)),
    ("8=TW1|9=5|35=A|10=1x1|", :bad_checksum),
    ("8=TW1|9=0|10=000|", :wrong_checksum(0, 239)),
    (framed("35=A|55|"), :missing_equals(15)),
    (framed("35=A|95=30|96=ab|"), :wrong_raw_count(96, 30)),
  )

  expect items_of(dictionary(), good + bad + good)
    == [good_at(0), rejected(22, bad.size, reason), good_at(22 + bad.size)]
}

test "the fields of a rejected message don't reach the next one" {
  stream = framed("1=a|2=b|x|") + good
  index = Index(dictionary(), stream)
  :message(message) = try index.items().last() else panic("it was rejected")
  expect message.fields().map(field => field.tag) == [35]
}

test "a stream that stops early ends with a truncated message" {
  whole = framed(raw(good))
  start = whole[..each(1..whole.size)]
  expect items_of(dictionary(), good + start) == [good_at(0), rejected(22, start.size, :truncated)]
}

test "a wrong length that leads to a trailer in a raw field doesn't let the rest out" {
  body = raw(good + good)
  length = "95=44|96=".size + good.size - 7
  bad = with_checksum("8=TW1|9={length}|{body}")
  items = items_of(dictionary(), bad + good)
  expect items[0].verdict is :rejected(:wrong_checksum(_, _))
  expect (items[0].offset, items[0].size) == (0, bad.size) and items[1..] == [good_at(bad.size)]
}

test "a message that loses a byte of its raw field's tag is rejected whole" {
  bad = framed(raw(good)).replace("|96=", "|6=")
  rejection = rejected(0, bad.size, :wrong_length(32))
  expect items_of(dictionary(), bad + good) == [rejection, good_at(bad.size)]
  expect items_of(dictionary(), bad) == [rejection]
}

test "a raw count that leads to a separator in a later message rejects only its own" {
  separators = "|".repeat(30_000)
  later = framed(raw(separators))

  // These lead to its own trailer's end, into the window that it's read from, and past that.
  size = each(9, 15, 100, 8000, 20_000)
  bad = framed("95={size}|96=ab|")
  expect (bad + later)[bad.size - "ab|10=000|".size + size] == '|'
  expect items_of(dictionary(), bad + later) == [
    rejected(0, bad.size, :wrong_raw_count(96, size)),
    delivered(bad.size, later.size, [(95, "30000"), (96, separators)]),
  ]
}

test "a rejection says what's wrong in words" {
  expect "{Rejection { offset: 40, size: 22, reason: :wrong_checksum(7, 9) }}"
    == "rejected 22 bytes at 40: the checksum says 7, but the bytes give 9"

  index = Index(dictionary(), "8=TW1|9=5|96=a|10=125|")
  expect index.items().list() is [:rejected(rejection)]
    and "{rejection}" == "rejected 22 bytes at 0: raw field 96 has no count before it"
}

test "a limit of 0 still allows an empty body" {
  strict = Dictionary(separator: '|', max_body_size: 0)
  stream = "{good}8=TW1|9=0|10=239|"
  expect items_of(strict, stream) == [rejected(0, 22, :too_long(5)), delivered(22, 17, [])]

  index = Index(strict, stream)
  expect index.items().first() is some(:rejected(rejection))
    and "{rejection}" == "rejected 22 bytes at 0: the length of 5 is over max_body_size"
}
