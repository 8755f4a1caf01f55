// Compares the package with the plain judge, on random groups, rules and messages.

import random
import tagwire { Index, Reader }
import ./helpers/market { Market }
import ./helpers/reading { copied, fed, finished }
import ./plain_rules
import ./plain

test "any rules give the plain judge's items, whole or in chunks" (seed: u64) {
  var rng = random.new(seed)
  market = Market(edit rng)
  stream = market.any_stream(edit rng)
  expected = plain_rules.parse(market.dialect, market.rules, stream)
  expect Index(market.dictionary(), stream).items().map(copied) == expected

  var reader = Reader(market.dictionary()), items = List<plain.Item>()
  for chunk in stream.chunks(rng.between(1, 500)) { items.append(fed(edit reader, chunk)) }
  items.append(finished(edit reader))
  expect items == expected
}

test "those messages are often delivered, and break every kind of rule" {
  var rng = random.new(1), outcomes = Map<Text, Int>()
  for _ in 0..100 {
    market = Market(edit rng)
    for item in plain_rules.parse(market.dialect, market.rules, market.any_stream(edit rng)) {
      outcomes.increment(if item.verdict is :rejected(reason) { reason.name } else { "valid" })
    }
  }

  expect outcomes["valid"] >= 500
  for name in [
    "bad_price", "bad_number", "unlisted_value", "repeated_field", "missing_member", "unknown_type",
    "missing_field",
  ] {
    expect outcomes[name] >= 20
  }
}
