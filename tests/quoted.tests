// The limit of rule 1: a quoted message gets out if no length or raw count shows that it's inside.

import tagwire { Dictionary }
import ./helpers/messages { framed, good, raw }
import ./helpers/reading { delivered, good_at, items_of, rejected }
import ./helpers/samples
import ./plain

fn items_in(log: Str, limit: Int = 99_999_999) -> List<plain.Item> {
  items_of(Dictionary([], samples.raws, "TW1", '|', limit, has_line_ends: true), log)
}

test "bytes that are added to a raw value can push a message out of it" {
  expect items_in("8=TW1|9=35|95=25|96=abc{"x".repeat(22)}{good}|10=001|")
    == [rejected(0, 45, :wrong_length(35)), good_at(45), rejected(67, 8, :no_header)]
}

test "so can changing a log's line ends" {
  lines = "{good}\n".repeat(30)
  log = "{framed(raw(lines))}\n"
  expect items_in(log) == [delivered(0, log.size, [(95, "690"), (96, lines)])]
  expect items_in(log.replace("\n", "\r\n"))
    == [rejected(0, 718, :wrong_length(701)), good_at(718, 24), rejected(742, 10, :no_header)]
}

test "a spoiled count lets one out if the trailer is spoiled, missing or cut short too" {
  start = "8=TW1|9=32|95=2x|96={good}"
  leak: List<plain.Item> = [rejected(0, 20, :wrong_length(32)), good_at(20)]
  expect items_in("{start}|1x=213|") == leak + [rejected(42, 8, :no_header)]
  expect items_in(start) == leak
  expect items_in("{start}|10=21") == leak + [rejected(42, 6, :no_header)]
  expect items_in("{start}|10=213|") == [rejected(0, 50, :wrong_checksum(213, 27))]
}

test "a count of nine digits lets one out if the length is over the limit too" {
  sent = framed("95=000000022|96={good}|")
  expect items_in(sent, limit: 38)
    == [rejected(0, 27, :too_long(39)), good_at(27), rejected(49, 8, :no_header)]
  expect items_in(sent, limit: 39) == [rejected(0, 57, :bad_count(95))]
}

test "a length and a checksum that agree end a message, whatever its count says" {
  expect items_in("8=TW1|9=11|95=31|96=a|10=053|{good}|10=100|")
    == [rejected(0, 29, :wrong_raw_count(96, 31)), good_at(29), rejected(51, 8, :no_header)]
}
