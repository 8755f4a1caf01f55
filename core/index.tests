import random
import ./dictionary { Raw }
import ../tests/helpers/generate
import ../tests/helpers/market { Market }
import ../tests/helpers/reading { copied }
import ../tests/plain
import ../tests/plain_rules

test "parts of any size give the plain parser's items" (seed: u64) {
  var rng = random.new(seed)
  dialect = generate.any_dialect(edit rng)
  dictionary = generate.dictionary_of(dialect)
  stream = generate.any_stream(edit rng, dialect)
  expected = plain.parse(dialect, stream)
  for (size, step) in [(1, 1000), (30, 7), (100, 1000), (500, 100)] {
    index = Index {
      bytes: stream,
      tables: [Table {}] + scan_in_parts(dictionary, stream, size, step),
    }

    expect index.items().map(copied) == expected
  }
}

test "parts of any size are judged by the same rules" (seed: u64) {
  var rng = random.new(seed)
  market = Market(edit rng)
  stream = market.any_stream(edit rng)
  tables = scan_in_parts(market.dictionary(), stream, rng.between(1, 2000), rng.between(1, 2000))
  index = Index { bytes: stream, tables: [Table {}] + tables }
  expect index.items().map(copied) == plain_rules.parse(market.dialect, market.rules, stream)
}

test "a part is kept if it starts at a message, and dropped if it starts in a raw value" {
  dictionary = Dictionary(raws: [Raw { count: 95, value: 96 }], separator: '|')
  inner = "8=TW1|9=5|35=A|10=086|"
  outer = "8=TW1|9=32|95=22|96={inner}|10=000|"
  tables = scan_in_parts(dictionary, inner + outer + inner, 1, 1000)
  expect tables.map(table => table.offset) == [0, inner.size, inner.size + outer.size]
}
