// Compares the package with the plain parser, and with what was written.

import random
import tagwire { Entry, Group, Index, Item, Reader }
import ../bench/feed as benchmark
import ./helpers/generate { dictionary_of }
import ./helpers/reading { copied, fed, finished }
import ./plain { Dialect }
import ./helpers/samples

test "the fields that were written are the ones that are read" (seed: u64) {
  var rng = random.new(seed)
  dialect = Dialect { ..generate.any_dialect(edit rng), max_body: 99_999_999 }
  var stream = List<u8>(), written = List<plain.Item>()
  for _ in 0..8 {
    fields = generate.any_fields(edit rng, dialect)
    message = generate.framed(dialect, generate.body_of(dialect, fields))
      + generate.any_line_end(edit rng, dialect).bytes
    written.push(plain.Item { offset: stream.size, size: message.size, verdict: :valid(fields) })
    stream.append(message)
  }

  expect Index(dictionary_of(dialect), stream).items().map(copied) == written
}

test "damaged streams give the plain parser's fields and reasons" (seed: u64) {
  var rng = random.new(seed)
  dialect = generate.any_dialect(edit rng)
  dictionary = dictionary_of(dialect)
  for _ in 0..8 {
    stream = generate.any_stream(edit rng, dialect)
    expect Index(dictionary, stream).items().map(copied) == plain.parse(dialect, stream)
  }
}

fn messages_in(dialect: Dialect, stream: [u8]) -> List<(Int, plain.Verdict)> {
  items = Index(dictionary_of(dialect), stream).items().map(copied)
  items.filter(item => item.verdict is :valid(_)).map(item => (item.offset, item.verdict))
}

test "line ends never change which messages are read, their starts or their fields" (seed: u64) {
  var rng = random.new(seed)
  dialect = Dialect { ..generate.any_dialect(edit rng), has_line_ends: true }
  for _ in 0..8 {
    stream = generate.any_stream(edit rng, dialect)
    expect messages_in(dialect, stream)
      == messages_in(Dialect { ..dialect, has_line_ends: false }, stream)
  }
}

test "the benchmark's feed gives the plain parser's items" {
  set_time_limit(120s)
  dialect = Dialect {
    groups: benchmark.groups,
    raws: benchmark.raws,
    version: "TW1",
    separator: '|',
    max_body: 99_999_999,
  }

  stream = benchmark.TradingDay(300_000).bytes
  expect Index(dictionary_of(dialect), stream).items().map(copied) == plain.parse(dialect, stream)
}

test "chunks of any size give the same items" (seed: u64) {
  var rng = random.new(seed)
  dialect = generate.any_dialect(edit rng)
  stream = generate.any_stream(edit rng, dialect)
  expected = plain.parse(dialect, stream)
  for largest in [1, 10, 300, 3000] {
    var reader = Reader(dictionary_of(dialect)), items = List<plain.Item>(), at = 0
    while at < stream.size {
      end = min(at + rng.between(0, largest), stream.size)
      items.append(fed(edit reader, stream[at..end]))
      at = end
    }

    items.append(finished(edit reader))
    expect items == expected
  }
}

data Refused {}

// Keeps every item that it's given, but fails on about one in `odds`.
type Fussy { rng: random.Rng, odds: Int, items: List<plain.Item> = [] }

fn Fussy.visit(edit self, item: Item) fails Refused {
  @items.push(copied(item))
  if @rng.below(@odds) == 0 { fail Refused {} }
}

test "each item of each stream is visited once, whichever visits fail" (seed: u64) {
  var rng = random.new(seed)
  dialect = generate.any_dialect(edit rng)
  var fussy = Fussy { rng: random.new(seed), odds: [1, 3, 1000][rng.below(3)] }
  var reader = Reader(dictionary_of(dialect)), expected = List<plain.Item>(), base = 0
  for largest in [10, 300, 3000, 30_000] {
    stream = generate.any_stream(edit rng, dialect) + generate.any_stream(edit rng, dialect)
    for chunk in stream.chunks(rng.between(1, largest)) {
      reader.feed(chunk, item => fussy.visit(item)) catch _ {}
      if rng.below(2) == 0 {
        reader.feed([], item => fussy.visit(item)) catch _ {}
      }
    }

    loop {
      reader.finish(item => fussy.visit(item)) catch _ { continue }
      break
    }

    for item in plain.parse(dialect, stream) {
      expected.push(plain.Item { ..item, offset: base + item.offset })
    }

    expect fussy.items == expected
    base += stream.size
  }
}

// An empty chunk is ignored after such a call, so it couldn't make up for an item that's late.
test "a call that succeeds gives every item that the bytes so far decide" (seed: u64) {
  var rng = random.new(seed)
  dialect = generate.any_dialect(edit rng)
  (dictionary, stream) = (dictionary_of(dialect), generate.any_stream(edit rng, dialect))
  var fussy = Fussy { rng: random.new(seed), odds: 2 }, reader = Reader(dictionary), end = 0
  while end < stream.size {
    chunk = stream[end..].first_items([0, 1, rng.below(stream.size / 4 + 1)][rng.below(3)])
    end += chunk.size
    reader.feed(chunk, item => fussy.visit(item)) catch _ { continue }

    var fresh = Reader(dictionary)
    expect fussy.items == fed(edit fresh, stream[..end])
  }
}

// Lists an entry's fields by `get` and `entries` alone. The generator never repeats a member.
fn looked_up(entry: Entry, group: Group) -> List<plain.Field> {
  var fields = List<plain.Field>()
  for tag in group.members {
    field = entry.get(tag) else continue
    fields.push(plain.Field { tag, value: copy field.value, depth: field.depth })
    inner = samples.groups.first_where(each => each.count == tag) else continue
    for nested in entry.entries(tag) { fields.append(looked_up(nested, inner)) }
  }

  fields
}

test "lookups through entries reach each field of a group once" (seed: u64) {
  var rng = random.new(seed), written = List<plain.Field>()
  dialect = Dialect { ..generate.any_dialect(edit rng), max_body: 99_999_999 }
  generate.add_field(edit rng, dialect, 100, 0, edit written)
  expected = written[1..].filter(field => field.tag != 999_999)
  generate.add_field(edit rng, dialect, 200, 0, edit written)

  stream = generate.framed(dialect, generate.body_of(dialect, written))
  index = Index(dictionary_of(dialect), stream)
  :message(message) = try index.items().first() else panic("it was rejected")
  found = message.entries(100).list().flat_map(entry => looked_up(entry, samples.groups[0]))
  expect found.sorted_by(field => field.tag) == expected.sorted_by(field => field.tag)
}
