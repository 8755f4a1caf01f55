// Gives a stream to the scanner in chunks.

import ./dictionary { Dictionary }
import ./grammar
import ./items { Item, Items }
import ./scanner { Scanner }
import ./table { Table }

// Reads a stream of any length, a chunk at a time. It only keeps what's unfinished.
pub type Reader {
  dictionary: Dictionary,
  scanner: Scanner,

  // It ends with the unfinished bytes, and `base` plus an index of one is its stream's offset.
  buffer: List<u8>,
  base: Int,

  // The items that began in the buffer, and those that were read where they are in the chunk.
  buffered: Table,
  in_chunk: Table,
}

// This much of a chunk is enough to finish most messages.
const first_piece_size = 1024

pub fn Reader.new(take dictionary: Dictionary) -> Reader {
  Reader {
    dictionary,
    scanner: Scanner(),
    buffer: [],
    base: 0,
    buffered: Table {},
    in_chunk: Table {},
  }
}

// Visits the items that this chunk completes. If `visit` fails, the rest of them are passed over,
// and the reader is ready for the next chunk.
pub fn Reader.feed<E>(edit self, chunk: [u8], visit: fn(Item) fails E) fails E {
  @drop_finished_bytes()
  (buffer_base, chunk_base) = (@base, @base + @buffer.size)
  copied = @scan_buffered(chunk)
  @in_chunk.start_over(max(@scanner.position, chunk_base))
  if @scanner.position >= chunk_base {
    @scanner.scan(@dictionary, chunk, chunk_base, chunk.size, is_last: false, edit @in_chunk)

    // The bytes that are finished and weren't copied are left out of the buffer.
    unfinished = max(@scanner.position - chunk_base, copied)
    proof grammar.stay_in(@buffered.items, @buffer, @buffer + chunk[unfinished..], @base)
    @buffer.extend(chunk[unfinished..])
    @base += unfinished - copied
  }

  visit_items(@buffered, @buffer, buffer_base, visit)
  visit_items(@in_chunk, chunk, chunk_base, visit)
}

// Ends the stream, and visits the items that were waiting for more of it. Anything that's fed
// afterward is a new stream, whose offsets carry on from this one's.
pub fn Reader.finish<E>(edit self, visit: fn(Item) fails E) fails E {
  @buffered.start_over(@scanner.position)
  @scanner.scan(@dictionary, @buffer, @base, @buffer.size, is_last: true, edit @buffered)
  visit_items(@buffered, @buffer, @base, visit)
}

fn visit_items<E>(table: Table, bytes: [u8], base: Int, visit: fn(Item) fails E) fails E {
  proved require table.is_of(bytes, base)

  if table.size == 0 { return }
  for item in Items(table, bytes, base) { visit(item) }
}

// Scans the items that begin in the buffer, and returns how much of the chunk it copied for them.
fn Reader.scan_buffered(edit self, chunk: [u8]) -> Size {
  claim @buffered.is_of(@buffer, @base) and @base == old @base

  stop = @buffer.size
  @buffered.start_over(@scanner.position)
  var copied: Size = 0
  while @scanner.position < @base + stop and copied < chunk.size {
    invariant @scanner.can_add_to(@buffered) and @buffered.is_of(@buffer, @base)

    piece = chunk[copied..].first_items(max(copied, first_piece_size))
    proof grammar.stay_in(@buffered.items, @buffer, @buffer + piece, @base)
    @buffer.extend(piece)
    copied += piece.size
    @scanner.scan(@dictionary, @buffer, @base, stop, is_last: false, edit @buffered)
  }

  copied
}

// It waits until they're half of the buffer. Otherwise a run of headers that each claim a long body
// would have it move most of a long buffer for every chunk.
fn Reader.drop_finished_bytes(edit self) {
  finished = @scanner.position - @base
  if finished < @buffer.size - finished { return }
  @buffer.remove_range(0, finished)
  @base += finished
}
