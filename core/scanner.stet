// Divides a stream into messages and rejections.

part proofs/scanner

import ./body
import ./checker { Checker, Parsed }
import ./dictionary { Dictionary }
import ./digits
import ./format { Count, max_stream_size, trailer_size }
import ./frame
import ./line_ends
import ./nesting { Level }
import ./packing
import ./reasons { Reason, Rejection }
import ./recovery
import ./table { Table, first_wide_slot, max_packed_depth, max_packed_size }
import ./window { Window }
import ./proofs/plain/grammar { Item, are_in }
import ./proofs/plain/layers

// It counts from the stream's start.
type Offset = Int where it >= 0

// A rejection whose end hasn't been found yet.
data Damage { offset: Offset, min_end: Offset, run_end: Offset, reason: Reason }

internal type Scanner {
  // The stream's offset of the next byte to look at. Those before it aren't needed again, except
  // for the dictionary's `lookbehind`.
  internal readonly position: Int,
  damage: Damage?,

  // Scratch space for reading a body, which is kept so that it isn't allocated each time.
  levels: List<Level>,
  window: Window,
  checker: Checker,
}

internal fn Scanner.new(position: Int = 0) -> Scanner {
  Scanner { position, damage: none, levels: [], window: Window(), checker: Checker() }
}

internal fn Scanner.free_scratch(edit self) { (@window, @checker) = (Window(), Checker()) }

internal fn Scanner.is_between_items_at(self, offset: Int) -> Bool {
  @position == offset and @damage is none
}

internal spec fn Scanner.is_between_items(self) -> Bool { @damage is none }

internal spec fn Scanner.can_add_to(self, table: Table) -> Bool {
  table.is_valid()
    and table.offset <= @position
    and (table.end() == @position or not @is_between_items())
}

// The plain parser's items that haven't been added to a table yet.
internal spec fn Scanner.items_left(self, dictionary: Dictionary, stream: [u8]) -> [Item] {
  claim if @is_between_items() { result == grammar.items_from(dictionary, stream, @position) }

  items_after(dictionary, stream, @position, @damage)
}

// Adds the items that begin before `stop` in `bytes`, which start at the stream's offset `base`.
// Unless `is_last`, it also stops at anything that more bytes could change its mind about.
internal simd fn Scanner.scan(
  edit self,
  dictionary: Dictionary,
  bytes: [u8],
  base: Int,
  stop: Size,
  is_last: Bool,
  edit table: Table,
) {
  require 0 <= base <= @position <= base + bytes.size, stop <= bytes.size
  proved require @can_add_to(table), base + bytes.size <= max_stream_size
  claim @can_add_to(table) and table.offset == old table.offset
  claim are_in(table.items, bytes, base) or not are_in(old table.items, bytes, base)
  claim old @position <= @position <= base + bytes.size
  claim if is_last {
    @position >= base + stop and (@position < base + bytes.size or @is_between_items())
  }

  claim terminates
  claim never panics

  // It adds just the plain parser's next items, whatever the rest of the stream holds.
  claim every stream: List<u8> {
    if grammar.has_piece_from(
      stream,
      bytes,
      base,
      old @position - base - dictionary.lookbehind(),
      is_last,
    ) {
      table.items + @items_left(dictionary, stream)
        == old table.items + (old self).items_left(dictionary, stream)
    }
  }

  spec pass = Pass {
    dictionary,
    bytes,
    base,
    is_last,
    start: Stage { items: table.items, position: @position, damage: @damage },
  }

  proof pass.begins()
  @window.clear()
  var at: Size = @position - base, outer = [nesting.top_level; max_packed_depth]
  while at < stop {
    invariant old @position - base <= at <= bytes.size
    invariant @window.start <= at and @window.holds(bytes, dictionary.separator)
    invariant table.is_valid() and table.offset == old table.offset
    invariant @damage is not none or table.end() == base + at
    invariant pass.gets_to(table.items, at, @damage)
    decreases (bytes.size - at, steps_in_place(@damage, base + at))

    spec earlier = table
    if @damage is some(damage) {
      (min_end, run_end) = (damage.min_end - base, damage.run_end - base)
      max_count = recovery.max_raw_count(dictionary, damage.reason)
      match recovery.skip_damage(dictionary, bytes, at, min_end, run_end, max_count, is_last) {
        :ended(end) => {
          proof pass.ends_damage(table.items, at, damage, end)
          @end_damage(base + end, edit table)
          at = end
          continue
        }
        :paused(next, covered) => {
          @damage = Damage { ..damage, run_end: base + covered }
          proof pass.pauses(table.items, at, damage, next, Damage {
            ..damage,
            run_end: base + covered,
          })

          at = next
          break
        }
      }
    }

    offset = base + at
    match frame.read_frame(dictionary, bytes[at..]) {
      :sound(body_start, body_end) => {
        trailer_end = at + body_end + trailer_size
        end = trailer_end + (line_ends.size_at(dictionary, bytes, trailer_end, is_last) else break)
        spec parsed = pass.sound_item(at, body_start, body_end)
        spec item = judged_item(dictionary, parsed, body_start)
        proof pass.reads_a_sound_frame(table.items, at, body_start, body_end)
        is_small = trailer_end - at <= max_packed_size
        if is_small and trailer_end > @window.end {
          window_end = max(trailer_end, min(at + window.usual_size, stop))
          @window.move(bytes, dictionary.separator, at, window_end)
        }

        heading_slot = table.size
        is_packed = is_small
          and packing.pack_message(
            dictionary,
            bytes,
            @window,
            at,
            at + body_start,
            at + body_end,
            edit table,
            edit outer,
          )
        proof if is_packed and parsed.content is :message(_, fields) {
          table.packs_few_fields(heading_slot, bytes[at..at + body_end], fields)
        }

        if not is_packed {
          @add_message(dictionary, bytes[at..], offset, body_start, body_end, end - at, edit table)
        } else {
          table.finish_packed(heading_slot, has_line_end: end > trailer_end)
        }

        if not dictionary.rulebook.is_empty() {
          @apply_rules(
            dictionary,
            bytes[at..end],
            offset,
            body_start,
            heading_slot,
            edit table,
            proof_only(earlier),
            proof_only(parsed),
          )
        }

        table.note(proof_only(earlier), proof_only(item))
        at = end
      }
      :broken(reason, min_size) => {
        lone_size = recovery.lone_trailer_size(dictionary, bytes, at, is_last) else break
        damage = Damage { offset, min_end: offset + min_size, run_end: offset, reason }
        @damage = damage
        if lone_size > 0 {
          proof pass.reads_a_lone_trailer(table.items, at, damage, lone_size)
          at += lone_size
          @end_damage(base + at, edit table)
          continue
        }

        proof pass.begins_damage(table.items, at, damage)
      }
      :incomplete(length) => {
        if not is_last { break }
        reason = unfinished_reason(dictionary, bytes[at..], length)
        damage = Damage { offset, min_end: offset + 1, run_end: offset, reason }
        proof pass.begins_damage(table.items, at, damage)
        @damage = damage
      }
    }
  }

  @position = base + at
  if is_last and at == bytes.size {
    proof if @damage is some(damage) { pass.ends_damage(table.items, at, damage, at) }
    @end_damage(@position, edit table)
  }

  prove pass.gets_to(table.items, at, @damage)
  proof unfold pass.gets_to(table.items, at, @damage)
}

// Adds a sound message that wasn't packed, or rejects all of it for a fault in its body.
fn Scanner.add_message(
  edit self,
  dictionary: Dictionary,
  bytes: [u8],
  offset: Int,
  body_start: Size,
  body_end: Size,
  size: Size,
  edit table: Table,
) {
  spec message = bytes[..size]
  spec item = Item {
    offset,
    end: offset + message.size,
    content: grammar.content_of(dictionary, message, body_start),
  }

  proved require frame.is_sound(dictionary, bytes, body_start, body_end), body_end < u32.max_value()
  proved require size <= bytes.size, grammar.frame_size(message) == body_end + trailer_size
  claim table.extends(old table) and table.is_other(old table.size)
  claim table.size == old table.size + 1 and table.others.size == old table.others.size + 1
  claim table.has_item(old table.size, old table.others.size, offset, item)
  claim table.has_new_wide_fields(old table)

  edit fields = table.wide
  first = fields.size
  body.read_body(dictionary, bytes, body_start, body_end, edit fields, edit @levels) catch reason {
    table.cut_wide(first)
    table.add(:rejected(Rejection { offset, size, reason }))
    return
  }

  end = fields.size
  table.add(:wide(size, first_wide_slot + first, first_wide_slot + end))
}

// Turns the table's last item, which is the message `bytes`, into a rejection if it breaks a rule.
fn Scanner.apply_rules(
  edit self,
  dictionary: Dictionary,
  bytes: [u8],
  offset: Int,
  body_start: Size,
  heading_slot: Size,
  edit table: Table,
  earlier: ProofOnly<Table>,
  parsed: ProofOnly<Item>,
) {
  proved require table.has_added(earlier, parsed), heading_slot == earlier.size
  proved require is_well_formed(parsed, bytes), parsed.offset == offset == parsed.end - bytes.size
  claim table.has_added(earlier, judged_item(dictionary, parsed, body_start))

  proof unfold table.has_item(earlier.size, earlier.others.size, earlier.end(), parsed)
  (first, end) = table.last_fields(heading_slot) else return

  // Either way, those slots are the plain parser's fields.
  proof if parsed.content is :message(_, fields) {
    if table.is_other(heading_slot) {
      table.reads_wide(bytes, first, fields)
    } else {
      table.unpacks(bytes, heading_slot, fields)
    }

    prove table.has_fields(bytes, first, end, fields)
  }

  message = Parsed { bytes, body_start, table, first, end }
  @checker.check(dictionary.rulebook, message) catch reason {
    table.remove_last(heading_slot)
    table.add(:rejected(Rejection { offset, size: bytes.size, reason }))
  }
}

fn Scanner.end_damage(edit self, end: Offset, edit table: Table) {
  proved require table.is_valid(), table.offset <= end
  claim table.is_valid() and table.offset == old table.offset and @damage is none
  claim table.items
    == if old @damage is some(damage) {
      old table.items + [damage.ended_at(end)]
    } else {
      old table.items
    }

  Damage { offset, reason, .. } = @damage.take() else return
  table.add(:rejected(Rejection { offset, size: end - offset, reason }))
  table.note(proof_only(old table), proof_only(Item { offset, end, content: :rejected(reason) }))
}

// Says why the stream's last bytes are fewer than a message needs. If a trailer or another header
// is among them, then it's the length that's at fault.
fn unfinished_reason(dictionary: Dictionary, bytes: [u8], length: Count?) -> Reason {
  claim is_unfinished_reason(dictionary, bytes, length, result)

  stated = length else return :truncated
  has_end =
    recovery.skip_damage(dictionary, bytes, 0, 1, 0, dictionary.max_body_size, true) is :ended(_)
  if has_end { :wrong_length(stated) } else { :truncated }
}
