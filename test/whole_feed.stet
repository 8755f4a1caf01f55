// Checks that an Index, whose parts only get threads in a built program, agrees with a Reader on
// the benchmark's feed. tests/agreement.tests compares the start of that feed with the plain
// parser.

import tagwire { Dictionary, Index, Item, Reader, Rules }
import ../bench/feed { TradingDay, dictionary, rules }

fn mixed(digest: Int, number: Int) -> Int { digest *% 1_000_003 +% number }

fn digest_of(item: Item) -> Int {
  match item {
    :rejected(it) => {
      var digest = mixed(it.offset, -it.size)
      for byte in "{it.reason}".bytes { digest = mixed(digest, byte) }
      digest
    }
    :message(it) => {
      var digest = mixed(it.offset, it.bytes.size)
      for field in it.fields() {
        digest = mixed(mixed(digest, field.tag), field.depth)
        for byte in field.value { digest = mixed(digest, byte) }
      }

      for quote in it.entries(268) { digest = mixed(digest, quote.get(346)?.value.size else 0) }
      digest
    }
  }
}

fn digests_of(index: Index) -> List<Int> {
  // A caller's loops over items, entries and fields are known to end.
  claim terminates

  var digests = List<Int>()
  for item in index.items() { digests.push(digest_of(item)) }
  digests
}

fn compare(known: Dictionary, day: TradingDay) {
  whole = digests_of(Index(known, day.bytes))
  var reader = Reader(known), chunked = List<Int>()
  for chunk in day.bytes.chunks(64 * 1024) {
    reader.feed(chunk, item => chunked.push(digest_of(item)))
  }

  reader.finish(item => chunked.push(digest_of(item)))
  if whole.size != day.messages + day.damaged or whole != chunked { panic("they disagree") }
  Console.print("{whole.size} items agree")
}

fn main() {
  day = TradingDay(30_000_000)
  compare(dictionary(), day)

  // A third of the feed's prices have four places.
  compare(dictionary().with_rules(Rules { ..rules, forms: [:price(270, 3)] }), day)
}
