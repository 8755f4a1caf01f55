// The limit of rule 1: a quoted message gets out if no length or raw count shows that it's inside.

import tagwire { Dictionary, Index, Item, Reader, Reason }
import ./helpers/messages { framed, good, raw }
import ./helpers/samples

type Seen = message(offset: Int) | rejected(size: Int, reason: Reason)

fn seen(item: Item) -> Seen {
  match item {
    :message(it) => :message(it.offset)
    :rejected(it) => :rejected(it.size, it.reason)
  }
}

// Returns a log's items, once it has checked that a Reader gives the same ones as an Index.
fn items_in(log: Str, limit: Int = 99_999_999) -> List<Seen> {
  dictionary = Dictionary([], samples.raws, "TW1", '|', limit, has_line_ends: true)
  var reader = Reader(dictionary), items = List<Seen>()
  reader.feed(log, item => items.push(seen(item)))
  reader.finish(item => items.push(seen(item)))
  expect items == Index(dictionary, log).items().map(seen)
  items
}

test "bytes that are added to a raw value can push a message out of it" {
  expect items_in("8=TW1|9=35|95=25|96=abc{"x".repeat(22)}{good}|10=001|")
    == [:rejected(45, :wrong_length(35)), :message(45), :rejected(8, :no_header)]
}

test "so can changing a log's line ends" {
  log = "{framed(raw("{good}\n".repeat(30)))}\n"
  expect items_in(log) == [:message(0)]
  expect items_in(log.replace("\n", "\r\n"))
    == [:rejected(718, :wrong_length(701)), :message(718), :rejected(10, :no_header)]
}

test "a spoiled count lets one out if the trailer is spoiled, missing or cut short too" {
  start = "8=TW1|9=32|95=2x|96={good}"
  leak: List<Seen> = [:rejected(20, :wrong_length(32)), :message(20)]
  expect items_in("{start}|1x=213|") == leak + [Seen.rejected(8, :no_header)]
  expect items_in(start) == leak
  expect items_in("{start}|10=21") == leak + [Seen.rejected(6, :no_header)]
  expect items_in("{start}|10=213|") == [:rejected(50, :wrong_checksum(213, 27))]
}

test "a count of nine digits lets one out if the length is over the limit too" {
  sent = framed("95=000000022|96={good}|")
  expect items_in(sent, limit: 38)
    == [:rejected(27, :too_long(39)), :message(27), :rejected(8, :no_header)]
  expect items_in(sent, limit: 39) == [:rejected(57, :bad_count(95))]
}

test "a length and a checksum that agree end a message, whatever its count says" {
  expect items_in("8=TW1|9=11|95=31|96=a|10=053|{good}|10=100|")
    == [:rejected(29, :wrong_raw_count(96, 31)), :message(29), :rejected(8, :no_header)]
}
