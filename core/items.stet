// Joins what was found in a stream with its bytes.

import ./format { max_stream_size, trailer_size }
import ./reasons { Rejection }
import ./table { Other, Table, are_filled, items_in }
import ./views { Message }
import ./proofs/plain/grammar

pub type Item = message(Message) | rejected(Rejection)

internal spec fn Item.plain(self) -> grammar.Item {
  match self {
    :message(it) => {
      content = grammar.Content.message(it.bytes, it.plain())
      grammar.Item { offset: it.offset, end: it.offset + it.bytes.size, content }
    }
    :rejected(it) => {
      grammar.Item { offset: it.offset, end: it.offset + it.size, content: :rejected(it.reason) }
    }
  }
}

internal fn Item.end(self) -> Int {
  proved require 0 <= @plain().end <= max_stream_size
  claim result == @plain().end

  match self {
    :message(it) => it.offset + it.bytes.size
    :rejected(it) => it.offset + it.size
  }
}

// Messages and rejections, in the stream's order.
pub type Items {
  bytes: [u8],
  base: Int,

  // The next item is at `at` in `bytes`, and its heading is at `slot`.
  at: Size,
  table: read Table,
  slot: Size,
  others: [Other],

  // The tables after this one, and how many slots are left in them all.
  later: [Table],
  slots_left: Size,

  // The items that are left in this table.
  left: ProofOnly<List<grammar.Item>>,
}
  claim 0 <= @base <= max_stream_size - @bytes.size
  claim @others == @table.others.last_items(@others.size)
  claim @table.has_items(@slot, @table.others.size - @others.size, @base + @at, @left)
  claim grammar.are_in(@left, @bytes, @base) and are_filled(@later, @bytes, @base)
  claim @slots_left == @table.size - @slot + @later.sum(each => each.size)

internal spec fn Items.plain(self) -> [grammar.Item] { @left + items_in(@later) }

// `bytes` and `base` have to be those that were scanned.
internal fn Items.new(table: Table, bytes: [u8], base: Int, later: [Table] = []) -> Items {
  proved require table.is_of(bytes, base), are_filled(later, bytes, base)
  proved require later.sum(each => each.size) <= bytes.size
  claim result.plain() == table.items + items_in(later)

  (at, slots_left) = (table.offset - base, table.size + later.sum(each => each.size))
  Items {
    bytes,
    base,
    at,
    table,
    slot: 0,
    others: table.others,
    later,
    slots_left,
    left: proof_only(table.items),
  }
}

pub Items is Iterator {
  inline fn next(edit self) -> Item? {
    claim never panics
    claim terminates
    claim result is none or @slots_left < old @slots_left
    claim (result is none) == (old self).plain().is_empty()
    claim if result is some(item) {
      item.plain() == (old self).plain()[0] and @plain() == (old self).plain()[1..]
    }

    if @slots_left == 0 { return none }
    if @slot == @table.size { @go_to_next_table() }
    @prefetch()

    spec (item, others_used) = (@left[0], @table.others.size - @others.size)
    prove (old self).plain() == [item] + (@left[1..] + items_in(@later))
    proof unfold @table.has_items(@slot, others_used, @base + @at, @left)

    @left = proof_only(@left[1..])
    heading = @table.heading(@slot)
    @slot += 1
    @slots_left -= 1
    var first = @slot, end = @slot, size = 0
    if heading.is_packed() {
      end += heading.field_count()
      size = @table.ends[end - 1] + 1 + trailer_size
      if heading.has_line_end() { size += heading.line_end_size(@bytes, @at + size) }
      @slot = end
      @slots_left -= heading.field_count()
    } else {
      other = @others[0]
      @others = @others[1..]
      match other {
        :wide(its_size, its_first, its_end) => (size, first, end) = (its_size, its_first, its_end)
        :rejected(rejection) => {
          @at = rejection.offset + rejection.size - @base
          return :rejected(rejection)
        }
      }
    }

    start = @at
    @at += size
    proof if item.content is :message(bytes, fields) {
      if heading.is_packed() {
        @table.unpacks(bytes, first - 1, fields)
      } else {
        @table.reads_wide(bytes, first, fields)
      }

      prove @bytes[start..@at] == bytes and @table.has_fields(bytes, first, end, fields)
    }

    :message(Message(@base + start, @bytes[start..@at], @table, first, end))
  }
}

// None of the later tables is empty.
inline fn Items.go_to_next_table(edit self) {
  proved require @slot == @table.size, @later.size > 0
  claim @plain() == (old self).plain() and @slot < @table.size and @slots_left == old @slots_left

  (@table, @later) = (@later[0], @later[1..])
  (@at, @slot, @others) = (@table.offset - @base, 0, @table.others)
  @left = proof_only(@table.items)
}

const line_size = 64
const bytes_ahead = 3072
const slots_ahead = 384

// A long index is out of the cache by the time it's read. This asks for a typical message's bytes
// and slots, several messages ahead.
inline fn Items.prefetch(self) {
  for line in 0..10 { @bytes.prefetch(@at + bytes_ahead + line * line_size) }
  for line in 0..2 {
    slot = @slot + slots_ahead + line * line_size / 2
    @table.keys.prefetch(slot)
    @table.ends.prefetch(slot)
  }
}
