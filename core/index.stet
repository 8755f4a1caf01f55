// Indexes a stream that's all in memory, in parts that are scanned on all of the cores.
//
// A part starts at a header, but that's only a guess at where an item starts, since the header may
// be in a raw value or a damaged stretch. So a part is kept only if the one before it is found to
// end exactly there. Otherwise that one's scanner goes on through it.

import ./dictionary { Dictionary }
import ./items { Items }
import ./scanner { Scanner }
import ./table { Table }

const part_size = 2 << 20

// A part is scanned this many bytes at a time, into scratch space that stays in the cache. Each
// step's table is then copied out at its exact size.
const step_size = 256 << 10

// It borrows the bytes, and has at least one table.
pub type Index { bytes: [u8], tables: List<Table> }

pub fn Index.new(dictionary: Dictionary, bytes: [u8]) -> Index {
  from bytes

  if bytes.size > step_size {
    return Index { bytes, tables: scan_in_parts(dictionary, bytes, part_size, step_size) }
  }

  var scanner = Scanner(), table = Table {}
  scanner.scan(dictionary, bytes, 0, bytes.size, is_last: true, edit table)
  Index { bytes, tables: [table] }
}

pub fn Index.items(self) -> Items { Items(@tables[0], @bytes, base: 0, later: @tables[1..]) }

data Part { start: Size, end: Size, scanner: Scanner, tables: List<Table> = [] }

fn scan_in_parts(dictionary: Dictionary, bytes: [u8], size: Size, step: Size) -> List<Table> {
  // No part looks past its end here, so a wrong guess can't cost more than the part's own bytes.
  var parts = guess_parts(dictionary, bytes, size)
  parts.parallel_each(
    (_, edit part) => part.scan(dictionary, bytes[..part.end], step, is_last: false)
  )

  var kept = List<Part>()
  for part in take parts {
    if kept.last()?.scanner.is_between_items_at(part.start) else true {
      kept.push(part)
    } else {
      kept[kept.size - 1].end = part.end
    }

    kept[kept.size - 1].scan(dictionary, bytes, step, is_last: true)
  }

  var tables = List<Table>()
  for part in take kept { tables.append(take part.tables) }
  tables
}

// Goes on to the part's end, or unless `is_last`, to an item that needs more than these bytes.
fn Part.scan(edit self, dictionary: Dictionary, bytes: [u8], step: Size, is_last: Bool) {
  var scratch = Table {}
  loop {
    stop = min(@scanner.position + step, @end)
    scratch.start_over(@scanner.position)
    @scanner.scan(dictionary, bytes, 0, stop, is_last, edit scratch)
    if scratch.size > 0 { @tables.push(scratch.take_fitted()) }
    if @scanner.position < stop or stop == @end { break }
  }

  @scanner.free_scratch()
}

// Cuts the stream at the first header after every `size` bytes.
fn guess_parts(dictionary: Dictionary, bytes: [u8], size: Size) -> List<Part> {
  require size > 0

  var parts = List<Part>(), start: Size = 0
  loop {
    earliest = min(start + size, bytes.size)
    end = earliest + (bytes[earliest..].find_bytes(dictionary.marker) else (bytes.size - earliest))
    parts.push(Part { start, end, scanner: Scanner(start) })
    if end == bytes.size { return parts }
    start = end
  }
}
