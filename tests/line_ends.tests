// What `has_line_ends` does to a log that has a message on each line.

import tagwire { Dictionary, Index, Reader, Reason, Rules }
import ./helpers/messages { framed, good }
import ./helpers/reading { delivered, fed, finished, good_at, items_of, rejected }
import ./helpers/samples
import ./plain

fn of_a_log(separator: u8 = '|') -> Dictionary {
  Dictionary(samples.groups, samples.raws, "TW1", separator, 99_999, has_line_ends: true)
}

fn items_in(log: Str) -> List<plain.Item> { items_of(of_a_log(), log) }

test "a message takes either kind of line end, and doesn't need one" {
  expect items_in("{good}\n{good}\r\n{good}") == [good_at(0, 23), good_at(23, 24), good_at(47, 22)]
}

test "line ends are rejected unless the dictionary asks for them" {
  expect items_of(samples.dictionary(), "{good}\n{good}\r\n{good}") == [
    good_at(0, 22),
    rejected(22, 1, :no_header),
    good_at(23, 22),
    rejected(45, 2, :no_header),
    good_at(47, 22),
  ]
}

test "a blank line, a carriage return alone and a timestamp are still rejected" {
  expect items_in("{good}\n\n{good}")
    == [good_at(0, 23), rejected(23, 1, :no_header), good_at(24, 22)]
  expect items_in("{good}\r{good}")
    == [good_at(0, 22), rejected(22, 1, :no_header), good_at(23, 22)]
  expect items_in("{good}\r") == [good_at(0, 22), rejected(22, 1, :no_header)]
  expect items_in("\n{good}") == [rejected(0, 1, :no_header), good_at(1, 22)]
  expect items_in("09:30 {good}\n09:31 {good}\n")
    == [rejected(0, 6, :no_header), good_at(6, 23), rejected(29, 6, :no_header), good_at(35, 23)]
}

test "a bad line gives one rejection, whatever its reason" {
  (line, size, reason) = each<(Text, Int, Reason)>(
    ("8=TW1|9=5|35=0|10=000|\r\n", 24, :wrong_checksum(0, 69)),
    ("8=TW1|9=2|35=0|10=069|\n", 23, :wrong_length(2)),
    ("8=TW1|9=5|34=x|10=140|\n", 23, :bad_number(34, 10)),
    ("8=TW1|9=999|35=0|10=069|\n", 25, :wrong_length(999)),
    ("8=TW1|9=100000|35=0|10=069|\n", 28, :too_long(100_000)),
    ("8=TW1|9=x|35=0|10=069|\n", 23, :bad_length),
    ("8=TW2|9=5|35=0|10=070|\r\n", 24, :no_header),
    ("{framed("35|")}\r\n", 22, :missing_equals(10)),
    ("{framed("034=x|")}\r\n", 25, :bad_number(34, 10)),
  )

  ruled = of_a_log().with_rules(Rules { forms: [:whole_number(34)] })
  expect items_of(ruled, line + good) == [rejected(0, size, reason), good_at(size, 22)]
  expect items_of(ruled, "{line}\n") == [rejected(0, size, reason), rejected(size, 1, :no_header)]
}

test "inside a message, a line end's bytes are like any others" {
  expect items_in("8=TW1|9=18|58=a\n|95=3|96=|\r\n|10=206|\n")
    == [delivered(0, 37, [(58, "a\n"), (95, "3"), (96, "|\r\n")])]
}

test "a log that stops in a line ends with a truncated message" {
  expect items_in("{good}\n8=TW") == [good_at(0, 23), rejected(23, 4, :truncated)]
}

test "the messages that are copied out are a log again, whether or not they're packed" {
  // These are the largest message that's packed, and one that's a byte longer.
  (packed, wide) = ("7={"x".repeat(65_511)}|", "7={"x".repeat(65_512)}|")
  lines = ["\r\n", "\n", ""].flat_map(line_end => {
    ["", "07=a|", "70000=a|", packed, wide].map(body => framed(body) + line_end)
  })

  log = lines.join("")
  copied = Index(of_a_log(), log).items().map(item => match item {
    :message(message) => message.bytes.utf8_lossy()
    :rejected(rejection) => "{rejection}"
  })

  expect copied == lines
}

test "a Reader gives an item as soon as it can tell where its line ends" {
  (line, is_good) = each((good, true), ("8=TW1|9=5|35=0|10=000|", false))
  (before, last, size) = each(("", "\n", 23), ("\r", "\n", 24), ("", "8", 22), ("\r", "\r", 22))
  expected = if is_good { good_at(0, size) } else { rejected(0, size, :wrong_checksum(0, 69)) }

  var reader = Reader(of_a_log())
  expect fed(edit reader, line + before) == []
  expect fed(edit reader, last) == [expected]
}

// With a line feed for the separator.
const tall = "8=TW1\n9=5\n35=0\n10=239\n"

test "a trailer's own separator is no part of its line end" {
  (separator, message) = each<(u8, Text)>(('\n', tall), ('\r', "8=TW1\r9=5\r35=0\r10=248\r"))
  expect items_of(of_a_log(separator), "{message}\n{message}\r\n{message}{message}")
    == [good_at(0, 23), good_at(23, 24), good_at(47, 22), good_at(69, 22)]
}

test "a trailer that begins with a line end's line feed isn't taken for a raw count" {
  line = tall + each("\n", "\r\n")
  expect items_of(of_a_log('\n'), "{line}10=020\n96={tall}") == [
    good_at(0, line.size),
    rejected(line.size, 7, :no_header),
    rejected(line.size + 7, 3, :no_header),
    good_at(line.size + 10, 22),
  ]
}

test "without that line feed it's a raw count, even if the stream before ended with one" {
  quoted = "10=020\n96={tall}"
  expect items_of(of_a_log('\n'), tall + quoted) == [good_at(0, 22), rejected(22, 32, :no_header)]

  var reader = Reader(of_a_log('\n'))
  expect fed(edit reader, "{tall}\n") == [good_at(0, 23)]
  expect finished(edit reader) == []
  expect fed(edit reader, "{quoted}{tall}\n") == [rejected(23, 32, :no_header), good_at(55, 23)]
}
