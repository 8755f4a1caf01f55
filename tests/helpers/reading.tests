// Copies the package's items into the plain parser's form, in which all of the tests compare them.

import tagwire { Dictionary, Field, Index, Item, Reader, Reason }
import ../plain

pub fn copied(item: Item) -> plain.Item {
  match item {
    :rejected(it) => rejected(it.offset, it.size, it.reason)
    :message(it) => {
      fields = it.fields().map(copied_field)
      plain.Item { offset: it.offset, size: it.bytes.size, verdict: :valid(fields) }
    }
  }
}

pub fn copied_field(field: Field) -> plain.Field {
  plain.Field { tag: field.tag, value: copy field.value, depth: field.depth }
}

// These three write out the items that a test expects.
pub fn rejected(offset: Int, size: Int, reason: Reason) -> plain.Item {
  plain.Item { offset, size, verdict: :rejected(reason) }
}

pub fn delivered(offset: Int, size: Int, top_level: [(Int, Text)]) -> plain.Item {
  fields = top_level.map(((tag, value)) => plain.Field { tag, value: copy value.bytes, depth: 0 })
  plain.Item { offset, size, verdict: :valid(fields) }
}

pub fn good_at(offset: Int, size: Int = 22) -> plain.Item { delivered(offset, size, [(35, "0")]) }

pub fn fed(edit reader: Reader, chunk: [u8]) -> List<plain.Item> {
  var items = List<plain.Item>()
  reader.feed(chunk, item => items.push(copied(item)))
  items
}

pub fn finished(edit reader: Reader) -> List<plain.Item> {
  var items = List<plain.Item>()
  reader.finish(item => items.push(copied(item)))
  items
}

// 22 to 24 cut `messages.good` at each byte of its line end, and the last takes a stream whole.
const chunk_sizes = [1, 2, 7, 22, 23, 24, 100, 1 << 20]

// Returns a stream's items, once it has checked that each message's bytes are the stream's, and
// that a Reader gives the same items as an Index. `held_back` is how many have to wait for
// `finish`.
pub fn items_of(dictionary: Dictionary, stream: [u8], held_back: Int? = none) -> List<plain.Item> {
  index = Index(dictionary, stream)
  for item in index.items() {
    if item is :message(it) { expect it.bytes == stream[it.offset..][..it.bytes.size] }
  }

  indexed = index.items().map(copied)
  for chunk_size in chunk_sizes {
    var reader = Reader(dictionary), items = List<plain.Item>()
    for chunk in stream.chunks(chunk_size) { items.append(fed(edit reader, chunk)) }
    if held_back is some(count) { expect items.size == indexed.size - count }
    items.append(finished(edit reader))
    expect items == indexed
  }

  indexed
}
