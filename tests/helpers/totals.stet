// Counts the items of a stream that's too long to list them, for the scripts in test/ and slow/.

import tagwire { Dictionary, Index, Item, Reader }

pub const max_body = 99_999_999
pub const chunk_size = 64 * 1024

pub data Totals { messages: Int = 0, fields: Int = 0, entries: Int = 0, rejected_bytes: Int = 0 }

fn Totals.add(edit self, item: Item) {
  match item {
    :rejected(rejection) => @rejected_bytes += rejection.size
    :message(message) => {
      @messages += 1
      @fields += message.fields().count()
      @entries += message.entries(2).count()
    }
  }
}

// Reads the stream both whole and in chunks.
pub fn check_totals(dictionary: Dictionary, title: Str, stream: [u8], expected: Totals) {
  start = Clock.monotonic()
  var whole = Totals {}, chunked = Totals {}, reader = Reader(dictionary)
  for item in Index(dictionary, stream).items() { whole.add(item) }
  for chunk in stream.chunks(chunk_size) { reader.feed(chunk, item => chunked.add(item)) }
  reader.finish(item => chunked.add(item))

  Console.print("{title}: {whole} in {Clock.monotonic() - start}")
  if whole != expected or chunked != expected { panic("the totals are wrong") }
}

// What a visitor fails with.
pub data Refused {}

pub fn Totals.refuse(edit self, item: Item) fails Refused {
  @add(item)
  fail Refused {}
}
