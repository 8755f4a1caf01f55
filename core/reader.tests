import sim
import ./dictionary { Raw }
import ./rules as feed_rules { Rules }
import ../tests/helpers/messages { framed, good }
import ../tests/helpers/reading { copied, delivered, fed, finished, good_at, rejected }
import ../tests/plain

fn new_reader() -> Reader {
  Reader(Dictionary(raws: [Raw { count: 95, value: 96 }], separator: '|', max_body_size: 99))
}

test "an item comes with the chunk that holds its last byte" {
  var reader = new_reader()
  expect fed(edit reader, good[..21]) == []
  expect fed(edit reader, "|") == [good_at(0)]
  expect fed(edit reader, "8=TW1|9=5|35=B|10=086|") == [rejected(22, 22, :wrong_checksum(86, 87))]
  expect finished(edit reader) == []
}

test "a length that's over the limit doesn't hold up the next message" {
  var reader = new_reader()
  expect fed(edit reader, "8=TW1|9=100|{good}") == [rejected(0, 12, :too_long(100)), good_at(12)]
}

test "finishing in a raw run doesn't carry it into the next stream" {
  var reader = new_reader()
  expect fed(edit reader, "95=500|96=ab") == []
  expect finished(edit reader) == [rejected(0, 12, :no_header)]
  expect finished(edit reader) == []
  expect fed(edit reader, good) == [good_at(12)]
}

test "the buffer stays small, whatever the stream holds" {
  chunk = each(good + good[..9], "junk", "8=TW1|9=99|", "95=99999999|96=")
  var reader = new_reader()
  for _ in 0..500 {
    _ = fed(edit reader, chunk)
    expect reader.buffer.size < 300
  }
}

test "so does one that's kept for looking behind" {
  line = "8=TW1\n9=5\n35=0\n10=239\n\n"
  chunk = each(line, line.repeat(100), "\n", "{line}10=123\n")
  var reader = Reader(Dictionary(separator: '\n', has_line_ends: true))
  for _ in 0..100 {
    _ = fed(edit reader, chunk)
    expect reader.buffer.size < 50
  }
}

test "a long chunk finishes what's buffered, and is then read in place" {
  value = "x".repeat(each(5, 1000, 1030, 5000))
  long = framed("1={value}|")
  var reader = Reader(Dictionary(separator: '|'))
  expect fed(edit reader, long[..12]) == []
  expect fed(edit reader, long[12..] + good.repeat(1000) + good[..3])
    == [delivered(0, long.size, [(1, value)])]
      + List.filled_by(1000, i => good_at(long.size + 22 * i))
  expect reader.buffer.size < 2 * max(long.size, first_piece_size)
  expect fed(edit reader, good[3..]) == [good_at(long.size + 22_000)]
}

test "finishing keeps a modest amount of room for the next stream" {
  stream = good.repeat(10_000)
  var reader = new_reader()
  for round in 0..2 {
    allocated = sim.bytes_allocated(() => {
      reader.feed(stream, _ => {})
      reader.finish(_ => {})
    })

    expect (allocated > 0) == (round == 0)
  }
}

test "offsets are right up to the last that a reader can give" {
  rest = "{good}95=99999999|96=ab"
  start = max_stream_size - rest.size
  var reader = Reader { ..new_reader(), scanner: Scanner(start), base: start }
  expect fed(edit reader, rest[..5]) == []
  expect fed(edit reader, rest[5..]) == [good_at(start)]
  expect finished(edit reader) == [rejected(start + good.size, 17, :no_header)]
}

data Stop {}

test "a visitor's failure is passed on, and the next call has the items after it" {
  var reader = new_reader()
  expect reader.feed(good + good + good[..5], _ => fail Stop {}) fails Stop {}
  expect fed(edit reader, good[5..]) == [good_at(22), good_at(44)]
}

test "an empty chunk gives the items that a failed finish kept" {
  var reader = new_reader()
  expect fed(edit reader, "8=TW1|9=99|{good}") == []
  expect reader.finish(_ => fail Stop {}) fails Stop {}
  expect fed(edit reader, "") == [good_at(11)]
}

fn refuse(edit visits: List<plain.Item>, item: Item) fails Stop {
  visits.push(copied(item))
  fail Stop {}
}

test "if every visit fails, each call visits one item until none is ready" {
  rules = Rules { forms: [:whole_number(34)] }
  var reader = Reader(Dictionary(separator: '|', has_line_ends: true).with_rules(rules))
  var visits = List<plain.Item>()
  log = "8=TW1|9=5|34=x|10=140|\r\n{good}\n{good}"
  expect reader.feed(log, item => refuse(edit visits, item)) fails Stop {}
  expect visits.take() == [rejected(0, 24, :bad_number(34, 10))]

  expect reader.feed("", item => refuse(edit visits, item)) fails Stop {}
  expect visits.take() == [good_at(24, 23)]
  expect reader.feed("", item => refuse(edit visits, item)) succeeds
  expect visits == []

  expect reader.finish(item => refuse(edit visits, item)) fails Stop {}
  expect visits.take() == [good_at(47, 22)]
  expect reader.finish(item => refuse(edit visits, item)) succeeds
  expect visits == []
}

test "a copy of a Reader goes on by itself" {
  var original = new_reader()
  expect fed(edit original, good[..12]) == []
  var other = copy original
  expect fed(edit original, good[12..]) == [good_at(0)]
  expect finished(edit other) == [rejected(0, 12, :truncated)]
}
