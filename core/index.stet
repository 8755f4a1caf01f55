// Indexes a stream that's all in memory, in parts that are scanned on all of the cores.
//
// A part starts at a header, but that's only a guess at where an item starts, since the header may
// be in a raw value or a damaged stretch. So a part is kept only if the one before it is found to
// end exactly there. Otherwise that one's scanner goes on through it.

part proofs/index

import ./dictionary { Dictionary }
import ./items { Items }
import ./scanner { Scanner }
import ./table { Table, are_filled, fit_their_stream, items_in }
import ./proofs/plain/grammar { Item, items_from }

const part_size = 2 << 20

// A part is scanned this many bytes at a time, into scratch space that stays in the cache. Each
// step's table is then copied out at its exact size.
const step_size = 256 << 10

// It borrows the bytes, and has at least one table.
pub type Index { bytes: [u8], tables: List<Table> }
  claim @tables.size > 0 and @tables[0].is_of(@bytes, 0) and are_filled(@tables[1..], @bytes, 0)
  claim @tables[1..].sum(each => each.size) <= @bytes.size

internal spec fn Index.plain(self) -> [Item] { items_in(@tables) }

pub fn Index.new(dictionary: Dictionary, bytes: [u8]) -> Index {
  from bytes

  // It has just the plain parser's items, however the stream was divided among the cores.
  claim result.plain() == items_from(dictionary, bytes, 0)
  claim never panics
  claim terminates

  if bytes.size > step_size {
    return Index { bytes, tables: scan_in_parts(dictionary, bytes, part_size, step_size) }
  }

  var scanner = Scanner(), table = Table {}
  scanner.scan(dictionary, bytes, 0, bytes.size, is_last: true, edit table)
  Index { bytes, tables: [table] }
}

pub fn Index.items(self) -> Items {
  claim never panics
  claim result.plain() == @plain()

  Items(@tables[0], @bytes, base: 0, later: @tables[1..])
}

data Part { start: Size, end: Size, scanner: Scanner, tables: List<Table> = [] }

fn scan_in_parts(dictionary: Dictionary, bytes: [u8], size: Size, step: Size) -> List<Table> {
  require size > 0, step > 0
  claim result.sum(each => each.size) <= bytes.size
  claim items_in(result) == items_from(dictionary, bytes, 0) and are_filled(result, bytes, 0)

  // No part looks past its end here, so a wrong guess can't cost more than the part's own bytes.
  var parts = guess_parts(dictionary, bytes, size)
  parts.parallel_each((_, edit part) => part.scan_alone(dictionary, bytes, step))

  spec scanned = parts
  prove scanned.size > 0 and scanned[0].start == 0 and scanned[scanned.size - 1].end == bytes.size
  prove every part in scanned { part.is_right(dictionary, bytes) }
  var kept = List<Part>()
  for i, part in take parts {
    invariant kept.is_empty() == (i == 0) and are_filled(tables_in(kept), bytes, 0)
    invariant if kept.last() is some(last) {
      items_in(tables_in(kept)) + last.scanner.items_left(dictionary, bytes)
          == items_from(dictionary, bytes, 0)
        and (scanned[i - 1].end < bytes.size or last.scanner.is_between_items_at(bytes.size))
    }

    proof if not kept.is_empty() { splits_off_the_last(kept, bytes) }
    spec before = kept
    if kept.last()?.scanner.is_between_items_at(part.start) else true {
      kept.push(part)
      prove kept[..kept.size - 1] == before
    } else {
      kept[kept.size - 1].end = part.end
      prove kept[..kept.size - 1] == before[..before.size - 1]
    }

    spec earlier = kept[..kept.size - 1]
    prove items_in(tables_in(earlier)) + kept[kept.size - 1].all_items(dictionary, bytes)
      == items_from(dictionary, bytes, 0)
    kept[kept.size - 1].scan(dictionary, bytes, step, is_last: true)
    prove kept[..kept.size - 1] == earlier
    prove items_in(tables_in(earlier)) + kept[kept.size - 1].all_items(dictionary, bytes)
      == items_from(dictionary, bytes, 0)
    proof splits_off_the_last(kept, bytes)
  }

  var tables = List<Table>()
  for part in take kept { tables.append(take part.tables) }
  proof fit_their_stream(tables, dictionary, bytes)
  tables
}

fn Part.scan_alone(edit self, dictionary: Dictionary, stream: [u8], step: Size) {
  require step > 0
  proved require @is_right(dictionary, stream)
  claim @start == old @start and @end == old @end
  claim @is_right(dictionary, stream)

  @scan(dictionary, stream[..@end], step, is_last: false)
}

// Goes on to the part's end, or unless `is_last`, to an item that needs more than these bytes.
fn Part.scan(edit self, dictionary: Dictionary, bytes: [u8], step: Size, is_last: Bool) {
  require step > 0
  proved require 0 <= @scanner.position <= bytes.size, @end <= bytes.size
  claim 0 <= @scanner.position <= bytes.size
  claim @start == old @start and @end == old @end
  claim if is_last and @end == bytes.size { @scanner.is_between_items_at(@end) }
  claim @follows(old self, dictionary, bytes, is_last)

  var scratch = Table {}
  loop {
    // A step only moves items from those that are left to those that are found.
    invariant @follows(old self, dictionary, bytes, is_last)
    decreases max(@end - @scanner.position, 0)

    spec before = self
    stop = min(@scanner.position + step, @end)
    scratch.start_over(@scanner.position)
    @scanner.scan(dictionary, bytes, 0, stop, is_last, edit scratch)
    if scratch.size > 0 { @tables.push(scratch.take_fitted()) }
    prove every stream: List<u8> {
      if grammar.has_piece(stream, bytes, 0, is_last) { @follows_in(before, dictionary, stream) }
    }

    if @scanner.position < stop or stop == @end { break }
  }

  @scanner.free_scratch()
}

// Cuts the stream at the first header after every `size` bytes.
fn guess_parts(dictionary: Dictionary, bytes: [u8], size: Size) -> List<Part> {
  require size > 0
  claim result.size > 0 and result[0].start == 0 and result[result.size - 1].end == bytes.size
  claim every part in result { part.is_right(dictionary, bytes) }

  var parts = List<Part>(), start: Size = 0
  loop {
    invariant start <= bytes.size and (parts.first()?.start else start) == 0
    invariant every part in parts { part.is_right(dictionary, bytes) }

    earliest = min(start + size, bytes.size)
    end = earliest + (bytes[earliest..].find_bytes(dictionary.marker) else (bytes.size - earliest))
    parts.push(Part { start, end, scanner: Scanner(start) })
    if end == bytes.size { return parts }
    start = end
  }
}
