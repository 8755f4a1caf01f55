// Gives a stream to the scanner in chunks.

part proofs/reader

import ./dictionary { Dictionary }
import ./format { max_stream_size }
import ./items { Item, Items }
import ./scanner { Scanner }
import ./table { Table }
import ./usage { Usage }
import ./proofs/plain/grammar

// Reads a stream of any length, a chunk at a time. It only keeps what's unfinished.
pub type Reader {
  dictionary: Dictionary,
  scanner: Scanner,

  // The stream from the offset `base` on, which includes all of the unfinished bytes, and the
  // dictionary's `lookbehind` before them.
  buffer: List<u8>,
  base: Int,

  // The items that the last scan found, in the buffer or in a chunk.
  found: Table,

  // How much room `buffer` and `found` have needed.
  usage: Usage,

  // After a call that succeeded, no item can come until more bytes do. One that failed may have
  // left a backlog of items in the buffer.
  internal readonly last_call_succeeded: Bool,

  // All of the chunks so far, and all of the items that have been visited.
  stream: ProofOnly<List<u8>>,
  visited: ProofOnly<List<grammar.Item>>,

  // Where the last stream was finished, or 0.
  origin: ProofOnly<Int>,
}
  claim @base <= @scanner.position <= @stream.size <= max_stream_size
  claim grammar.has_piece(@stream, @buffer, @base, true)
  claim @base == @origin or @base + @dictionary.lookbehind() <= @scanner.position

// Says that it has visited the plain parser's first items, and has the others still to find,
// however the stream goes on.
internal spec fn Reader.is_in_step(self) -> Bool { @is_in_step_after([]) }

// The same, once it has visited these too.
spec fn Reader.is_in_step_after(self, found: [grammar.Item]) -> Bool {
  every whole: List<u8> {
    if appears_at(whole, @stream, 0) { @adds_up(found, whole) }
  }
}

// The same, if the stream ends here.
internal spec fn Reader.can_finish(self) -> Bool {
  @stream.size <= Size.max_items() and (@is_in_step() or @adds_up([], @stream))
}

spec fn Reader.adds_up(self, found: [grammar.Item], whole: [u8]) -> Bool {
  @visited + (found + @scanner.items_left(@dictionary, whole))
      == grammar.items_from(@dictionary, whole, 0)
    and (@origin == 0 or @origin == whole.size)
}

// This much of a chunk is enough to finish most messages.
const first_piece_size = 1024

pub fn Reader.new(take dictionary: Dictionary) -> Reader {
  claim result.is_in_step()
    and result.stream.is_empty()
    and identical(result.dictionary, dictionary)

  Reader {
    dictionary,
    scanner: Scanner(),
    buffer: [],
    base: 0,
    found: Table {},
    usage: Usage(),
    last_call_succeeded: true,
    stream: proof_only([]),
    visited: proof_only([]),
    origin: proof_only(0),
  }
}

// Visits the items that this chunk completes. If `visit` fails, the items after that one are kept
// for the next call, whose chunk may be empty. After a call that succeeded, an empty chunk does
// nothing.
pub fn Reader.feed<E>(edit self, chunk: [u8], visit: fn(Item) fails E) fails E {
  claim @stream == old @stream + chunk and identical(@dictionary, old @dictionary)
  claim if (old self).is_in_step() { @is_in_step() }
  claim @last_call_succeeded == succeeds

  if @last_call_succeeded and chunk.is_empty() { return }
  has_backlog = not @last_call_succeeded
  @last_call_succeeded = false

  chunk_base = @next_chunk_offset(chunk.size)
  @drop_finished_bytes()
  if @usage.has_been_quiet() { @free_spare_room() }
  @usage.add_call(@buffer.size, chunk.size)

  if has_backlog {
    @visit_backlog(is_last: false, visit) catch failure {
      @keep(chunk)
      fail failure
    }
  }

  copied = @scan_buffered(chunk)
  @visit_buffered(visit) catch failure {
    @keep(chunk[copied..])
    fail failure
  }

  if @first_needed() >= chunk_base {
    @scan_in_place(chunk, chunk_base)
    @visit_in_place(chunk, chunk_base, visit)
  }

  @last_call_succeeded = true
}

// Ends the stream, and visits the items that were waiting for more of it. If `visit` fails, call it
// again for the rest. Once it succeeds, anything that's fed is a new stream, whose offsets carry on
// from this one's.
pub fn Reader.finish<E>(edit self, visit: fn(Item) fails E) fails E {
  // It has then visited just the plain parser's items, however the stream was cut into chunks.
  claim if succeeds and (old self).can_finish() {
    @visited == grammar.items_from(old @dictionary, old @stream, 0)
  }

  claim @stream == old @stream and identical(@dictionary, old @dictionary)
  claim if (old self).can_finish() { @can_finish() }
  claim @last_call_succeeded == succeeds

  @last_call_succeeded = false
  @visit_backlog(is_last: true, visit)
  @last_call_succeeded = true

  // The next stream mustn't look behind into this one.
  @buffer.clear()
  (@base, @origin) = (@scanner.position, proof_only(@scanner.position))
  if not @usage.may_keep(@found) { @free_spare_room() }
}

// Returns where a chunk of this size starts in the stream, or panics if its end has no offset.
fn Reader.next_chunk_offset(self, chunk_size: Size) -> Int {
  claim never panics except [run_out_of_offsets]
  claim terminates
  claim result == @stream.size <= max_stream_size - chunk_size

  if @base > max_stream_size - @buffer.size - chunk_size { run_out_of_offsets() }
  @base + @buffer.size
}

internal fn run_out_of_offsets() -> never { panic("a Reader can't be fed more than 4 EiB in all") }

// Visits the items that need no more bytes than the buffer has. It scans one at a time, so that a
// visitor which keeps failing doesn't have all of the others scanned again for each.
fn Reader.visit_backlog<E>(edit self, is_last: Bool, visit: fn(Item) fails E) fails E {
  claim @follows(old self, [], is_last)
  claim if succeeds and is_last { @scanner.is_between_items_at(@stream.size) }

  var left = @unread_size()
  loop {
    invariant @follows(old self, [], is_last) and left == @unread_size()
    decreases left

    @scan_next(is_last)
    @visit_buffered(visit)
    still_left = @unread_size()
    if still_left >= left { return }
    left = still_left
  }
}

// Returns the stream's offset of the first byte that the scanner may still look at.
fn Reader.first_needed(self) -> Int { @scanner.position - @dictionary.lookbehind() }

fn Reader.unread_size(self) -> Size { @base + @buffer.size - @scanner.position }

fn Reader.visit_buffered<E>(edit self, visit: fn(Item) fails E) fails E {
  proved require @has_buffered_items()
  claim @has_visited(old self) and (fails or identical(@scanner, old @scanner))

  visit_items(@found, @buffer, @base, edit @scanner, edit @visited, visit) catch failure {
    proof @goes_back(old self)
    fail failure
  }
}

fn Reader.visit_in_place<E>(edit self, chunk: [u8], chunk_base: Int, visit: fn(Item) fails E)
    fails E {
  proved require @found.is_of(chunk, chunk_base),
    grammar.has_piece(@stream, chunk, chunk_base, true)
  proved require chunk_base + @dictionary.lookbehind() <= @found.offset
  claim @has_visited(old self)

  visit_items(@found, chunk, chunk_base, edit @scanner, edit @visited, visit) catch failure {
    (@buffer, @base) = (copy chunk, chunk_base)
    proof @goes_back(old self)
    fail failure
  }
}

// If `visit` fails, the scanner is put back to the end of that item.
fn visit_items<E>(
  table: Table,
  bytes: [u8],
  base: Int,
  edit scanner: Scanner,
  edit visited: ProofOnly<List<grammar.Item>>,
  visit: fn(Item) fails E,
) fails E {
  proved require table.is_of(bytes, base)
  claim if succeeds {
    visited == old visited + table.items and identical(scanner, old scanner)
  } else {
    stops_among(visited, old visited + table.items, scanner)
      and table.offset <= scanner.position <= base + bytes.size
  }

  if table.size == 0 { return }
  for item in Items(table, bytes, base) {
    invariant visited + _rest.plain() == old visited + table.items

    visited = proof_only(visited + [item.plain()])
    visit(item) catch failure {
      scanner = Scanner(item.end())
      fail failure
    }
  }
}

// Scans the buffer's next item.
fn Reader.scan_next(edit self, is_last: Bool) {
  claim never panics
  claim terminates
  claim @has_buffered_items() and @follows(old self, @found.items, is_last)
  claim @scanner.position >= old @scanner.position
  claim if is_last and @scanner.position == old @scanner.position {
    @scanner.is_between_items_at(@stream.size)
  }

  stop = min(@scanner.position - @base + 1, @buffer.size)
  @found.start_over(@scanner.position)
  @scanner.scan(@dictionary, @buffer, @base, stop, is_last, edit @found)
}

// Scans the rest of a chunk where it is, and copies only what's unfinished.
fn Reader.scan_in_place(edit self, chunk: [u8], chunk_base: Int) {
  proved require 0 <= chunk_base <= @scanner.position - @dictionary.lookbehind()
  proved require chunk_base + chunk.size <= max_stream_size
  proved require @stream[chunk_base..].is_prefix_of(chunk)
  claim never panics
  claim terminates
  claim @found.is_of(chunk, chunk_base) and @stream == (old @stream)[..chunk_base] + chunk
  claim @found.offset == old @scanner.position
  claim if (old self).is_in_step() { @is_in_step_after(@found.items) }

  @found.start_over(@scanner.position)
  @scanner.scan(@dictionary, chunk, chunk_base, chunk.size, is_last: false, edit @found)
  @base = @scanner.position - @dictionary.lookbehind()
  @buffer.clear()
  @buffer.extend(chunk[@base - chunk_base..])
  @stream = proof_only(@stream[..chunk_base] + chunk)
}

// Scans the items that begin in the buffer or look behind into it, and returns how much of the
// chunk it copied for them.
fn Reader.scan_buffered(edit self, chunk: [u8]) -> Size {
  proved require @stream.size + chunk.size <= max_stream_size
  claim never panics
  claim terminates
  claim @has_buffered_items() and @base == old @base
  claim result <= chunk.size and @stream == old @stream + chunk[..result]
  claim result == chunk.size or @scanner.position >= old @stream.size + @dictionary.lookbehind()
  claim if (old self).is_in_step() { @is_in_step_after(@found.items) }

  stop = @buffer.size + @dictionary.lookbehind()
  @found.start_over(@scanner.position)
  var copied: Size = 0
  while @scanner.position < @base + stop and copied < chunk.size {
    invariant copied <= chunk.size and @stream == old @stream + chunk[..copied]

    // Each piece is a step along the same stream, so where the chunk is cut makes no difference.
    invariant if (old self).is_in_step() { @is_in_step_after(@found.items) }
    decreases chunk.size - copied

    piece = chunk[copied..].first_items(max(copied, first_piece_size))
    @keep(piece)
    copied += piece.size
    @scanner.scan(@dictionary, @buffer, @base, min(stop, @buffer.size), is_last: false, edit @found)
  }

  copied
}

fn Reader.keep(edit self, bytes: [u8]) {
  proved require @stream.size + bytes.size <= max_stream_size
  claim identical(self, Reader { ..old self, buffer: @buffer, stream: @stream })
  claim @stream == old @stream + bytes
  claim if (old self).is_in_step() { @is_in_step() }

  @buffer.extend(bytes)
  @stream = proof_only(@stream + bytes)
}

// It waits until they're half of the buffer. Otherwise a run of headers that each claim a long body
// would have it move most of a long buffer for every chunk.
fn Reader.drop_finished_bytes(edit self) {
  claim identical(self, Reader { ..old self, buffer: @buffer, base: @base })

  finished = @first_needed() - @base
  if finished < @buffer.size - finished { return }
  @buffer.remove_range(0, finished)
  @base += finished
}

// The scanner keeps its scratch space, since a packed message's size and the dictionary limit that.
fn Reader.free_spare_room(edit self) {
  claim identical(self, Reader { ..old self, found: @found, usage: @usage })

  (@found, @usage) = (Table {}, Usage())
  @buffer.shrink_to_fit()
}
