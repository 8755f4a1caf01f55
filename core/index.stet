// Indexes a stream that's all in memory, in parts that are scanned on all of the cores.
//
// A part starts at a header, but that's only a guess at where an item starts, since the header may
// be in a raw value or a damaged stretch. So a part is kept only if the one before it is found to
// end exactly there. Otherwise that one's scanner goes on through it.

import ./dictionary { Dictionary }
import ./items { Items }
import ./scanner { Scanner }
import ./table { Table }

const part_size = 1 << 20

// It borrows the bytes.
pub type Index { bytes: [u8], tables: List<Table> }

pub fn Index.new(dictionary: Dictionary, bytes: [u8]) -> Index {
  from bytes

  Index { bytes, tables: scan_in_parts(dictionary, bytes, part_size) }
}

pub fn Index.items(self) -> Items { Items(@tables[0], @bytes, base: 0, later: @tables[1..]) }

data Part { start: Size, end: Size, scanner: Scanner, table: Table }

fn scan_in_parts(dictionary: Dictionary, bytes: [u8], size: Size) -> List<Table> {
  var parts = guess_parts(dictionary, bytes, size)
  if parts.size > 1 {
    // No part looks past its end, so a wrong guess can't cost more than the part's own bytes.
    parts.parallel_each((_, edit part) => {
      part.table.reserve((part.end - part.start) / 6)
      part.scanner.scan(dictionary, bytes[..part.end], 0, part.end, is_last: false, edit part.table)
      part.scanner.free_scratch()
      part.table.shrink()
    })
  }

  var kept = List<Part>()
  for part in take parts {
    end = part.end
    if kept.last()?.scanner.is_between_items_at(part.start) else true { kept.push(part) }
    edit last = kept[kept.size - 1]
    last.scanner.scan(dictionary, bytes, 0, end, is_last: true, edit last.table)
  }

  var tables = List<Table>()
  for part in take kept { tables.push(take part.table) }
  tables
}

// Cuts the stream at the first header after every `size` bytes. There's always at least one part.
fn guess_parts(dictionary: Dictionary, bytes: [u8], size: Size) -> List<Part> {
  require size > 0

  var parts = List<Part>(), start: Size = 0
  loop {
    earliest = min(start + size, bytes.size)
    end = earliest + (bytes[earliest..].find_bytes(dictionary.marker) else (bytes.size - earliest))
    parts.push(Part { start, end, scanner: Scanner(start), table: Table { offset: start } })
    if end == bytes.size { return parts }
    start = end
  }
}
