// Joins what was found in a stream with its bytes.

import ./format { trailer_size }
import ./reasons { Rejection }
import ./table { Other, Table, not_packed }
import ./views { Message }

pub type Item = message(Message) | rejected(Rejection)

// Messages and rejections, in the stream's order.
pub type Items {
  bytes: [u8],
  base: Int,

  // The next item is at `at` in `bytes`, and its heading is at `slot`.
  at: Size,
  table: read Table,
  slot: Size,
  others: [Other],

  // The tables after this one, and how many slots are left in them all.
  later: [Table],
  slots_left: Size,
}

// `bytes` and `base` have to be those that were scanned.
internal fn Items.new(table: Table, bytes: [u8], base: Int, later: [Table] = []) -> Items {
  (at, slots_left) = (table.offset - base, table.size + later.sum(each => each.size))
  Items { bytes, base, at, table, slot: 0, others: table.others, later, slots_left }
}

pub Items is Iterator {
  inline fn next(edit self) -> Item? {
    claim result is none or @slots_left < old @slots_left

    if @slots_left == 0 { return none }
    if @slot == @table.size { @go_to_next_table() }
    @prefetch()

    heading = @table.keys[@slot]
    @slot += 1
    @slots_left -= 1
    var first = @slot, end = @slot + heading, size = 0
    if heading != not_packed {
      size = @table.ends[end - 1] + 1 + trailer_size
      @slot = end
      @slots_left -= heading
    } else {
      other = @others[0]
      @others = @others[1..]
      match other {
        :wide(its_size, its_first, its_end) => (size, first, end) = (its_size, its_first, its_end)
        :rejected(rejection) => {
          @at = rejection.offset + rejection.size - @base
          return :rejected(rejection)
        }
      }
    }

    start = @at
    @at += size
    :message(Message(@base + start, @bytes[start..@at], @table, first, end))
  }
}

// None of the later tables is empty.
inline fn Items.go_to_next_table(edit self) {
  (@table, @later) = (@later[0], @later[1..])
  (@slot, @others) = (0, @table.others)
}

const line_size = 64
const bytes_ahead = 3072
const slots_ahead = 384

// A long index is out of the cache by the time it's read. This asks for a typical message's bytes
// and slots, several messages ahead.
inline fn Items.prefetch(self) {
  for line in 0..10 { @bytes.prefetch(@at + bytes_ahead + line * line_size) }
  for line in 0..2 {
    slot = @slot + slots_ahead + line * line_size / 2
    @table.keys.prefetch(slot)
    @table.ends.prefetch(slot)
  }
}
