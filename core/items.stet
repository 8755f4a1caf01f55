// Joins what was found in a stream with its bytes.

import ./format { trailer_size }
import ./reasons { Rejection }
import ./table { Other, Table, not_packed }
import ./views { Message }

pub type Item = message(Message) | rejected(Rejection)

// Messages and rejections, in the stream's order. The next is at `at` in `bytes`, and its heading
// is at `slot`.
pub type Items {
  bytes: [u8],
  base: Int,
  at: Size,
  table: read Table,
  slot: Size,
  others: [Other],
  later: [Table],
}

// `bytes` and `base` have to be those that were scanned.
internal fn Items.new(table: Table, bytes: [u8], base: Int, later: [Table] = []) -> Items {
  Items { bytes, base, at: table.offset - base, table, slot: 0, others: table.others, later }
}

pub Items is Iterator {
  inline fn next(edit self) -> Item? {
    claim result is none or @later.size < old @later.size or old @slot < @slot

    while @slot >= @table.size { self = Items(try @later.first(), @bytes, @base, @later[1..]) }

    for line in 0..10 { @bytes.prefetch(@at + 3072 + 64 * line) }
    for line in 0..2 {
      @table.keys.prefetch(@slot + 384 + 32 * line)
      @table.ends.prefetch(@slot + 384 + 32 * line)
    }

    heading = @table.keys[@slot]
    @slot += 1
    var first = @slot, end = @slot + heading, size = 0
    if heading != not_packed {
      size = @table.ends[end - 1] + 1 + trailer_size
      @slot = end
    } else {
      other = @others[0]
      @others = @others[1..]
      match other {
        :wide(wide_size, wide_first, wide_end) =>
          (size, first, end) = (wide_size, wide_first, wide_end)
        :rejected(rejection) => {
          @at = rejection.offset + rejection.size - @base
          return :rejected(rejection)
        }
      }
    }

    start = @at
    @at += size
    :message(Message(@base + start, @bytes[start..@at], @table, first, end))
  }
}
