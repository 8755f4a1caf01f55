// Compares the package with the plain parser, and with what was written.

import random
import tagwire { Dictionary, Index, Item, Reader }
import ./generate
import ./plain { Feed }

fn dictionary_of(feed: Feed) -> Dictionary {
  Dictionary(feed.groups, feed.raws, feed.version, feed.separator, feed.max_body)
}

fn copied(item: Item) -> plain.Item {
  match item {
    :rejected(it) => plain.Item { offset: it.offset, size: it.size, verdict: :rejected(it.reason) }
    :message(it) => {
      fields = it.fields().map(f => plain.Field { tag: f.tag, value: copy f.value, depth: f.depth })
      plain.Item { offset: it.offset, size: it.bytes.size, verdict: :valid(fields) }
    }
  }
}

test "the fields that were written are the ones that are read" (seed: u64) {
  var rng = random.new(seed)
  feed = Feed { ..generate.any_feed(edit rng), max_body: 99_999_999 }
  var stream = List<u8>(), written = List<plain.Item>()
  for _ in 0..8 {
    fields = generate.any_fields(edit rng, feed)
    message = generate.framed(feed, generate.body_of(feed, fields))
    written.push(plain.Item { offset: stream.size, size: message.size, verdict: :valid(fields) })
    stream.append(message)
  }

  expect Index(dictionary_of(feed), stream).items().map(copied) == written
}

test "damaged streams give the plain parser's fields and reasons" (seed: u64) {
  var rng = random.new(seed)
  feed = generate.any_feed(edit rng)
  dictionary = dictionary_of(feed)
  for _ in 0..8 {
    stream = generate.any_stream(edit rng, feed)
    expect Index(dictionary, stream).items().map(copied) == plain.parse(feed, stream)
  }
}

test "chunks of any size give the same items" (seed: u64) {
  var rng = random.new(seed)
  feed = generate.any_feed(edit rng)
  stream = generate.any_stream(edit rng, feed)
  expected = plain.parse(feed, stream)
  for largest in [1, 10, 300] {
    var reader = Reader(dictionary_of(feed)), items = List<plain.Item>(), at = 0
    while at < stream.size {
      end = min(at + rng.between(0, largest), stream.size)
      reader.feed(stream[at..end], item => items.push(copied(item)))
      at = end
    }

    reader.finish(item => items.push(copied(item)))
    expect items == expected
  }
}
