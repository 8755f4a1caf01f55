// Gives a stream to the scanner in chunks.

import ./dictionary { Dictionary }
import ./format { max_stream_size }
import ./grammar
import ./items { Item, Items }
import ./scanner { Scanner }
import ./table { Table }

// Reads a stream of any length, a chunk at a time. It only keeps what's unfinished.
pub type Reader {
  dictionary: Dictionary,
  scanner: Scanner,

  // It ends with the unfinished bytes, and `base` plus an index of one is its stream's offset.
  buffer: List<u8>,
  base: Int,

  // The items that began in the buffer, and those that were read where they are in the chunk.
  buffered: Table,
  in_chunk: Table,

  // All of the chunks so far, and all of the items that have been visited.
  stream: ProofOnly<List<u8>>,
  visited: ProofOnly<List<grammar.Item>>,
}
  claim @base <= @scanner.position <= @stream.size <= max_stream_size
  claim grammar.has_piece_from(@stream, @buffer, @base, @scanner.position - @base, true)

// Says that it has visited the plain parser's first items, and has the others still to find,
// however the stream goes on.
internal spec fn Reader.is_in_step(self) -> Bool { @is_in_step_after([]) }

// The same, once it has visited these too.
spec fn Reader.is_in_step_after(self, found: [grammar.Item]) -> Bool {
  every whole: List<u8> {
    if appears_at(whole, @stream, 0) { @adds_up(found, whole) }
  }
}

// The same, if the stream ends here.
internal spec fn Reader.can_finish(self) -> Bool {
  @stream.size <= Size.max_items() and (@is_in_step() or @adds_up([], @stream))
}

spec fn Reader.adds_up(self, found: [grammar.Item], whole: [u8]) -> Bool {
  @visited + (found + @scanner.items_left(@dictionary, whole))
    == grammar.items_from(@dictionary, whole, 0)
}

// This much of a chunk is enough to finish most messages.
const first_piece_size = 1024

pub fn Reader.new(take dictionary: Dictionary) -> Reader {
  claim result.is_in_step()
    and result.stream.is_empty()
    and identical(result.dictionary, dictionary)

  Reader {
    dictionary,
    scanner: Scanner(),
    buffer: [],
    base: 0,
    buffered: Table {},
    in_chunk: Table {},
    stream: proof_only([]),
    visited: proof_only([]),
  }
}

// Visits the items that this chunk completes. If `visit` fails, the rest of them are passed over,
// and the reader is ready for the next chunk.
pub fn Reader.feed<E>(edit self, chunk: [u8], visit: fn(Item) fails E) fails E {
  claim @stream == old @stream + chunk and identical(@dictionary, old @dictionary)
  claim if (old self).is_in_step() { @is_in_step() }

  (buffer_base, chunk_base) = @scan_chunk(chunk)
  visit_items(@buffered, @buffer, buffer_base, edit @visited, visit)
  visit_items(@in_chunk, chunk, chunk_base, edit @visited, visit)
}

// Ends the stream, and visits the items that were waiting for more of it. Anything that's fed
// afterward is a new stream, whose offsets carry on from this one's.
pub fn Reader.finish<E>(edit self, visit: fn(Item) fails E) fails E {
  // It has then visited just the plain parser's items, however the stream was cut into chunks.
  claim if succeeds and (old self).can_finish() {
    @visited == grammar.items_from(old @dictionary, old @stream, 0)
  }

  claim @stream == old @stream and identical(@dictionary, old @dictionary)
  claim if (old self).can_finish() { @can_finish() }

  @scan_rest()
  visit_items(@buffered, @buffer, @base, edit @visited, visit)
}

fn visit_items<E>(
  table: Table,
  bytes: [u8],
  base: Int,
  edit visited: ProofOnly<List<grammar.Item>>,
  visit: fn(Item) fails E,
) fails E {
  proved require table.is_of(bytes, base)
  claim if succeeds { visited == old visited + table.items }

  if table.size == 0 { return }
  for item in Items(table, bytes, base) {
    invariant visited + _rest.plain() == old visited + table.items

    visit(item)
    visited = proof_only(visited + [item.plain()])
  }
}

// Fills both tables, and returns the offsets of the buffer and the chunk that they refer to.
fn Reader.scan_chunk(edit self, chunk: [u8]) -> (Int, Int) {
  claim never panics except [run_out_of_offsets]
  claim terminates
  claim @buffered.is_of(@buffer, result.0) and @in_chunk.is_of(chunk, result.1)
  claim @stream == old @stream + chunk
  claim if (old self).is_in_step() { @is_in_step_after(@buffered.items + @in_chunk.items) }

  if @base > max_stream_size - @buffer.size - chunk.size { run_out_of_offsets() }
  @drop_finished_bytes()
  (buffer_base, chunk_base) = (@base, @base + @buffer.size)
  copied = @scan_buffered(chunk)
  @in_chunk.start_over(max(@scanner.position, chunk_base))
  if @scanner.position >= chunk_base {
    @scanner.scan(@dictionary, chunk, chunk_base, chunk.size, is_last: false, edit @in_chunk)

    // The bytes that are finished and weren't copied are left out of the buffer.
    unfinished = max(@scanner.position - chunk_base, copied)
    @buffer.extend(chunk[unfinished..])
    @base += unfinished - copied
    @stream = proof_only(old @stream + chunk)
  }

  (buffer_base, chunk_base)
}

fn run_out_of_offsets() -> never { panic("a Reader can't be fed more than 4 EiB in all") }

// Scans what's left in the buffer as the end of the stream.
fn Reader.scan_rest(edit self) {
  claim never panics
  claim terminates
  claim @buffered.is_of(@buffer, @base)
  claim if (old self).is_in_step() and @stream.size <= Size.max_items() {
    @visited + @buffered.items == grammar.items_from(@dictionary, @stream, 0)
  }

  @buffered.start_over(@scanner.position)
  @scanner.scan(@dictionary, @buffer, @base, @buffer.size, is_last: true, edit @buffered)
}

// Scans the items that begin in the buffer, and returns how much of the chunk it copied for them.
fn Reader.scan_buffered(edit self, chunk: [u8]) -> Size {
  proved require @stream.size + chunk.size <= max_stream_size
  claim @buffered.is_of(@buffer, @base) and @base == old @base
  claim result <= chunk.size and @stream == old @stream + chunk[..result]
  claim result == chunk.size or @scanner.position >= old @stream.size
  claim if (old self).is_in_step() { @is_in_step_after(@buffered.items) }

  stop = @buffer.size
  @buffered.start_over(@scanner.position)
  var copied: Size = 0
  while @scanner.position < @base + stop and copied < chunk.size {
    invariant copied <= chunk.size and @stream == old @stream + chunk[..copied]
    invariant @base <= @scanner.position <= @stream.size

    // Each piece is a step along the same stream, so where the chunk is cut makes no difference.
    invariant if (old self).is_in_step() { @is_in_step_after(@buffered.items) }
    decreases chunk.size - copied

    piece = chunk[copied..].first_items(max(copied, first_piece_size))
    @buffer.extend(piece)
    @stream = proof_only(@stream + piece)
    copied += piece.size
    @scanner.scan(@dictionary, @buffer, @base, stop, is_last: false, edit @buffered)
  }

  copied
}

// It waits until they're half of the buffer. Otherwise a run of headers that each claim a long body
// would have it move most of a long buffer for every chunk.
fn Reader.drop_finished_bytes(edit self) {
  claim identical(self, Reader { ..old self, buffer: @buffer, base: @base })

  finished = @scanner.position - @base
  if finished < @buffer.size - finished { return }
  @buffer.remove_range(0, finished)
  @base += finished
}
