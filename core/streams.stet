// The ways to give a stream to the scanner.

import ./dictionary { Dictionary }
import ./scanner { Item, Items, Scanner }

// The index of a stream that's all in memory. It borrows the bytes.
pub type Index { bytes: [u8], scanner: Scanner }

pub fn Index.new(dictionary: Dictionary, bytes: [u8]) -> Index {
  from bytes

  var scanner = Scanner()
  scanner.scan(dictionary, bytes, base: 0, is_last: true)
  Index { bytes, scanner }
}

pub fn Index.items(self) -> Items { @scanner.items(@bytes, base: 0) }

// Reads a stream of any length, a chunk at a time. It only keeps what's unfinished.
pub type Reader {
  dictionary: Dictionary,
  scanner: Scanner,
  buffer: List<u8>,

  // The stream's offset of the buffer's first byte.
  base: Int,
}

pub fn Reader.new(take dictionary: Dictionary) -> Reader {
  Reader { dictionary, scanner: Scanner(), buffer: [], base: 0 }
}

// Visits the items that this chunk completes. If `visit` fails, the rest of them are passed over,
// and the reader is ready for the next chunk.
pub fn Reader.feed<E>(edit self, chunk: [u8], visit: fn(Item) fails E) fails E {
  @drop_finished_bytes()
  @buffer.extend(chunk)
  @scanner.scan(@dictionary, @buffer, @base, is_last: false)
  for item in @scanner.items(@buffer, @base) { visit(item) }
}

// Ends the stream, and visits the items that were waiting for more of it. Anything that's fed
// afterward is a new stream, whose offsets carry on from this one's.
pub fn Reader.finish<E>(edit self, visit: fn(Item) fails E) fails E {
  @scanner.scan(@dictionary, @buffer, @base, is_last: true)
  for item in @scanner.items(@buffer, @base) { visit(item) }
}

// It waits until they're half of the buffer. Otherwise a run of headers that each claim a long body
// would have it move most of a long buffer for every chunk.
fn Reader.drop_finished_bytes(edit self) {
  finished = min(@scanner.position - @base, @buffer.size)
  if finished < @buffer.size - finished { return }
  @buffer.remove_range(0, finished)
  @base += finished
}
