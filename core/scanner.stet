// Divides a stream into messages and rejections.

import ./body
import ./dictionary { Dictionary }
import ./format { Count, trailer_size }
import ./frame
import ./nesting { Level }
import ./packing
import ./reasons { Reason, Rejection }
import ./recovery
import ./table { Table, first_wide_slot, max_packed_depth, max_packed_size }
import ./window { Window }

// A rejection whose end hasn't been found yet. Its positions count from the stream's start.
data Damage { offset: Int, min_end: Int, run_end: Int = 0, reason: Reason }

internal type Scanner {
  // The stream's offset of the next byte to look at. Those before it aren't needed again.
  internal readonly position: Int,
  damage: Damage?,

  // Scratch space for reading a body, which is kept so that it isn't allocated each time.
  levels: List<Level>,
  window: Window,
}

internal fn Scanner.new(position: Int = 0) -> Scanner {
  Scanner { position, damage: none, levels: [], window: Window() }
}

internal fn Scanner.free_scratch(edit self) { @window = Window() }

internal fn Scanner.is_between_items_at(self, offset: Int) -> Bool {
  @position == offset and @damage is none
}

// Adds the items that begin before `stop` in `bytes`, which start at the stream's offset `base`.
// Unless `is_last`, it also stops at anything that more bytes could change its mind about.
internal simd fn Scanner.scan(
  edit self,
  dictionary: Dictionary,
  bytes: [u8],
  base: Int,
  stop: Size,
  is_last: Bool,
  edit table: Table,
) {
  require 0 <= base <= @position, stop <= bytes.size

  @window.clear()
  var at: Size = @position - base, outer = [nesting.top_level; max_packed_depth]
  while at < stop {
    if @damage is some(damage) {
      (min_end, run_end) = (damage.min_end - base, damage.run_end - base)
      match recovery.skip_damage(dictionary, bytes, at, min_end, run_end, is_last) {
        :ended(end) => {
          @end_damage(base + end, edit table)
          at = end
          continue
        }
        :paused(next, covered) => {
          @damage = Damage { ..damage, run_end: base + covered }
          at = next
          break
        }
      }
    }

    offset = base + at
    match frame.read_frame(dictionary, bytes[at..]) {
      :sound(body_start, body_end) => {
        end = at + body_end + trailer_size
        is_small = end - at <= max_packed_size
        if is_small and end > @window.end {
          @window.move(bytes, dictionary.separator, at, max(end, min(at + window.usual_size, stop)))
        }

        is_packed = is_small
          and packing.pack_message(
            dictionary,
            bytes,
            @window,
            at,
            at + body_start,
            at + body_end,
            edit table,
            edit outer,
          )
        if not is_packed {
          @add_message(dictionary, bytes[at..], offset, body_start, body_end, edit table)
        }

        at = end
      }
      :broken(reason, min_size) => @damage = Damage { offset, min_end: offset + min_size, reason }
      :incomplete(length) => {
        if not is_last { break }
        reason = unfinished_reason(dictionary, bytes[at..], length)
        @damage = Damage { offset, min_end: offset + 1, reason }
      }
    }
  }

  @position = base + at
  if is_last and at == bytes.size { @end_damage(@position, edit table) }
}

// Adds a sound message that wasn't packed, or rejects all of it for a fault in its body.
fn Scanner.add_message(
  edit self,
  dictionary: Dictionary,
  bytes: [u8],
  offset: Int,
  body_start: Size,
  body_end: Size,
  edit table: Table,
) {
  proved require frame.is_sound(dictionary, bytes, body_start, body_end)

  size = body_end + trailer_size
  edit fields = table.wide
  first = fields.size
  body.read_body(dictionary, bytes, body_start, body_end, edit fields, edit @levels) catch reason {
    fields.truncate(first)
    table.add(:rejected(Rejection { offset, size, reason }))
    return
  }

  end = fields.size
  table.add(:wide(size, first_wide_slot + first, first_wide_slot + end))
}

fn Scanner.end_damage(edit self, end: Int, edit table: Table) {
  Damage { offset, reason, .. } = @damage.take() else return
  table.add(:rejected(Rejection { offset, size: end - offset, reason }))
}

// Says why the stream's last bytes are fewer than a message needs. If a trailer or another header
// is among them, then it's the length that's at fault.
fn unfinished_reason(dictionary: Dictionary, bytes: [u8], length: Count?) -> Reason {
  stated = length else return :truncated
  has_end = recovery.skip_damage(dictionary, bytes, 0, 1, 0, true) is :ended(_)
  if has_end { :wrong_length(stated) } else { :truncated }
}
