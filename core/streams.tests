import sim
import ./dictionary { Raw }
import ../tests/helpers/messages { framed, good }

fn new_reader() -> Reader {
  Reader(Dictionary(raws: [Raw { count: 95, value: 96 }], separator: '|', max_body_size: 99))
}

fn place_of(item: Item) -> Text {
  match item {
    :message(it) => "message at {it.offset}"
    :rejected(it) => "{it.size} rejected at {it.offset}"
  }
}

fn Reader.fed(edit self, chunk: Str) -> List<Text> {
  var places = List<Text>()
  @feed(chunk, item => places.push(place_of(item)))
  places
}

fn Reader.finished(edit self) -> List<Text> {
  var places = List<Text>()
  @finish(item => places.push(place_of(item)))
  places
}

test "an item comes with the chunk that holds its last byte" {
  var reader = new_reader()
  expect reader.fed(good[..21]) == []
  expect reader.fed("|") == ["message at 0"]
  expect reader.fed("8=TW1|9=5|35=B|10=086|") == ["22 rejected at 22"]
  expect reader.finished() == []
}

test "a length that's over the limit doesn't hold up the next message" {
  var reader = new_reader()
  expect reader.fed("8=TW1|9=100|{good}") == ["12 rejected at 0", "message at 12"]
}

test "finishing in a raw run doesn't carry it into the next stream" {
  var reader = new_reader()
  expect reader.fed("95=500|96=ab") == []
  expect reader.finished() == ["12 rejected at 0"]
  expect reader.finished() == []
  expect reader.fed(good) == ["message at 12"]
}

test "the buffer stays small, whatever the stream holds" {
  chunk = each(good + good[..9], "junk", "8=TW1|9=99|", "95=99999999|96=")
  var reader = new_reader()
  for _ in 0..500 {
    _ = reader.fed(chunk)
    expect reader.buffer.size < 300
  }
}

test "so does one that's kept for looking behind" {
  line = "8=TW1\n9=5\n35=0\n10=239\n\n"
  chunk = each(line, line.repeat(100), "\n", "{line}10=123\n")
  var reader = Reader(Dictionary(separator: '\n', has_line_ends: true))
  for _ in 0..100 {
    _ = reader.fed(chunk)
    expect reader.buffer.size < 50
  }
}

test "a long chunk finishes what's buffered, and is then read in place" {
  long = framed("1={"x".repeat(each(5, 1000, 1030, 5000))}|")
  var reader = Reader(Dictionary(separator: '|'))
  expect reader.fed(long[..12]) == []
  expect reader.fed(long[12..] + good.repeat(1000) + good[..3])
    == ["message at 0"] + List.filled_by(1000, i => "message at {long.size + 22 * i}")
  expect reader.buffer.size < 2 * max(long.size, first_piece_size)
  expect reader.fed(good[3..]) == ["message at {long.size + 22_000}"]
}

test "finishing keeps a modest amount of room for the next stream" {
  stream = good.repeat(10_000)
  var reader = new_reader()
  for round in 0..2 {
    allocated = sim.bytes_allocated(() => {
      reader.feed(stream, _ => {})
      reader.finish(_ => {})
    })

    expect (allocated > 0) == (round == 0)
  }
}

test "offsets are right up to the last that a reader can give" {
  rest = "{good}95=99999999|96=ab"
  start = max_stream_size - rest.size
  var reader = Reader { ..new_reader(), scanner: Scanner(start), base: start }
  expect reader.fed(rest[..5]) == []
  expect reader.fed(rest[5..]) == ["message at {start}"]
  expect reader.finished() == ["17 rejected at {start + good.size}"]
}

data Stop {}

test "a visitor's failure is passed on, and the next call has the items after it" {
  var reader = new_reader()
  expect reader.feed(good + good + good[..5], _ => fail Stop {}) fails Stop {}
  expect reader.fed(good[5..]) == ["message at 22", "message at 44"]
}

test "an empty chunk gives the items that a failed finish kept" {
  var reader = new_reader()
  expect reader.fed("8=TW1|9=99|{good}") == []
  expect reader.finish(_ => fail Stop {}) fails Stop {}
  expect reader.fed("") == ["message at 11"]
}
