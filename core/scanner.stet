// Divides a stream into messages and rejections.

part proofs/scanner

import ./body
import ./checker { Checker, Parsed }
import ./dictionary { Dictionary }
import ./digits
import ./format { Count, max_stream_size, trailer_size }
import ./frame
import ./heading { is_packed_heading }
import ./line_ends
import ./nesting { Level }
import ./packing
import ./reasons { Reason, Rejection }
import ./recovery
import ./table { Table, first_wide_slot, max_packed_depth, max_packed_size }
import ./window { Window }
import ./proofs/plain/grammar { Item, are_in }
import ./proofs/plain/layers

// It counts from the stream's start.
type Offset = Int where it >= 0

// A rejection whose end hasn't been found yet.
data Damage { offset: Offset, min_end: Offset, run_end: Offset, reason: Reason }

// A call of `scan`. Here and below, `at` is an index of its bytes.
data Pass {
  dictionary: read Dictionary,
  bytes: [u8],
  base: Int,
  stop: Size,
  is_last: Bool,
  start: ProofOnly<Stage>,
}

internal type Scanner {
  // The stream's offset of the next byte to look at. Those before it aren't needed again, except
  // for the dictionary's `lookbehind`.
  internal readonly position: Int,
  damage: Damage?,

  // Scratch space for reading a body, which is kept so that it isn't allocated each time.
  wide_levels: List<Level>,
  packed_levels: [Level; max_packed_depth],
  window: Window,
  checker: Checker,
}

internal fn Scanner.new(position: Int = 0) -> Scanner {
  Scanner {
    position,
    damage: none,
    wide_levels: [],
    packed_levels: [nesting.top_level; max_packed_depth],
    window: Window(),
    checker: Checker(),
  }
}

internal fn Scanner.free_scratch(edit self) { (@window, @checker) = (Window(), Checker()) }

internal fn Scanner.is_between_items_at(self, offset: Int) -> Bool {
  @position == offset and @damage is none
}

internal spec fn Scanner.is_between_items(self) -> Bool { @damage is none }

internal spec fn Scanner.can_add_to(self, table: Table) -> Bool {
  table.is_valid()
    and table.offset <= @position
    and (table.end() == @position or not @is_between_items())
}

// The plain parser's items that haven't been added to a table yet.
internal spec fn Scanner.items_left(self, dictionary: Dictionary, stream: [u8]) -> [Item] {
  claim if @is_between_items() { result == grammar.items_from(dictionary, stream, @position) }

  items_after(dictionary, stream, @position, @damage)
}

// Adds the items that begin before `stop` in `bytes`, which start at the stream's offset `base`.
// Unless `is_last`, it also stops at anything that more bytes could change its mind about.
internal simd fn Scanner.scan(
  edit self,
  dictionary: Dictionary,
  bytes: [u8],
  base: Int,
  stop: Size,
  is_last: Bool,
  edit table: Table,
) {
  require 0 <= base <= @position <= base + bytes.size, stop <= bytes.size
  proved require @can_add_to(table), base + bytes.size <= max_stream_size
  claim @can_add_to(table) and table.offset == old table.offset
  claim are_in(table.items, bytes, base) or not are_in(old table.items, bytes, base)
  claim old @position <= @position <= base + bytes.size
  claim if is_last {
    @position >= base + stop and (@position < base + bytes.size or @is_between_items())
  }

  claim terminates
  claim never panics

  // It adds just the plain parser's next items, whatever the rest of the stream holds.
  claim every stream: List<u8> {
    if grammar.has_piece_from(
      stream,
      bytes,
      base,
      old @position - base - dictionary.lookbehind(),
      is_last,
    ) {
      table.items + @items_left(dictionary, stream)
        == old table.items + (old self).items_left(dictionary, stream)
    }
  }

  spec start = Stage {
    offset: table.offset,
    items: table.items,
    position: @position,
    damage: @damage,
  }

  pass = Pass { dictionary, bytes, base, stop, is_last, start: proof_only(start) }
  @window.clear()
  var at: Size = @position - base

  // It breaks before `stop` if it has to wait for more bytes.
  while at < stop {
    invariant @has_reached(pass, at, table)
    decreases (bytes.size - at, steps_in_place(@damage, base + at))

    if @damage is some(damage) {
      at = @follow_damage(pass, at, damage, edit table)
      if @damage is not none or at >= stop { break }
    }

    match frame.read_frame(dictionary, bytes[at..]) {
      :sound(body_start, body_end) =>
        at = @add_sound_frame(pass, at, body_start, body_end, edit table) else break
      :broken(reason, min_size) =>
        at = @reject_broken_frame(pass, at, reason, min_size, edit table) else break
      :incomplete(length) => if is_last {
        @reject_incomplete_frame(pass, at, length, proof_only(table))
      } else {
        break
      }
    }
  }

  @position = base + at
  if is_last and at == bytes.size {
    // The plain parser also ends an open rejection at the end of the stream.
    proof if @damage is some(damage) { pass.ends_damage(table.items, at, damage, at) }
    @end_damage(@position, edit table)
  }

  prove pass.gets_to(table.items, at, @damage)
}

// Adds a frame and its line end as one item, which is a rejection if its body has a fault or breaks
// a rule. Returns where that ends, or none if it takes more bytes to tell.
inline fn Scanner.add_sound_frame(
  edit self,
  pass: Pass,
  at: Size,
  body_start: Size,
  body_end: Size,
  edit table: Table,
) -> Size? {
  proved require @is_at_frame(pass, at, table, :sound(body_start, body_end))
  claim @has_reached(pass, result else at, table) and @damage is none
  claim if result is some(end) { end > at } else { not pass.is_last }

  Pass { dictionary, bytes, base, is_last, .. } = pass
  trailer_end = at + body_end + trailer_size
  end = trailer_end + try line_ends.size_at(dictionary, bytes, trailer_end, is_last)

  spec earlier = table
  spec parsed = pass.sound_item(at, body_start, body_end)
  proof pass.reads_a_sound_frame(table.items, at, body_start, body_end)
  heading_slot = table.size
  if not @try_to_pack(pass, at, body_start, body_end, has_line_end: end > trailer_end, edit table) {
    @add_wide_or_reject(
      dictionary,
      bytes[at..],
      base + at,
      body_start,
      body_end,
      end - at,
      edit table,
    )
  }

  if not dictionary.rulebook.is_empty() {
    @apply_rules(
      dictionary,
      bytes[at..end],
      base + at,
      body_start,
      heading_slot,
      edit table,
      proof_only(earlier),
      proof_only(parsed),
    )
  }

  table.note(proof_only(earlier), proof_only(judged_item(dictionary, parsed, body_start)))
  end
}

// Brings a sound frame into the window and adds it as a packed message. Says whether it could.
inline fn Scanner.try_to_pack(
  edit self,
  pass: Pass,
  at: Size,
  body_start: Size,
  body_end: Size,
  has_line_end: Bool,
  edit table: Table,
) -> Bool {
  proved require @is_at_frame(pass, at, table, :sound(body_start, body_end))

  spec text = pass.bytes[at..at + body_end]

  claim @has_window_for(pass, at) and @damage is none
  claim table.extends(old table) and table.others == old table.others
  claim if result {
    grammar.body_of(pass.dictionary, text, body_start) is :valid(fields)
      and table.has_packed(old table.size, text, fields)
      and is_packed_heading(table.keys[old table.size], fields.size, has_line_end)
      and table.size == old table.size + 1 + fields.size
  } else {
    table.size == old table.size
  }

  Pass { dictionary, bytes, stop, .. } = pass
  trailer_end = at + body_end + trailer_size
  if trailer_end - at > max_packed_size { return false }
  if trailer_end > @window.end {
    window_end = max(trailer_end, min(at + window.usual_size, stop))
    @window.move(bytes, dictionary.separator, at, window_end)
  }

  (first, end) = (at + body_start, at + body_end)
  packing.pack_message(
    dictionary,
    bytes,
    @window,
    at,
    first,
    end,
    has_line_end,
    edit table,
    edit @packed_levels,
  )
}

// Reads a sound frame that wasn't packed. Adds it as a message with wide fields, or rejects all of
// it for a fault in its body.
fn Scanner.add_wide_or_reject(
  edit self,
  dictionary: Dictionary,
  bytes: [u8],
  offset: Int,
  body_start: Size,
  body_end: Size,
  size: Size,
  edit table: Table,
) {
  spec message = bytes[..size]
  spec item = Item {
    offset,
    end: offset + message.size,
    content: grammar.content_of(dictionary, message, body_start),
  }

  proved require frame.is_sound(dictionary, bytes, body_start, body_end), body_end < u32.max_value()
  proved require size <= bytes.size, grammar.frame_size(message) == body_end + trailer_size
  claim table.extends(old table) and table.is_other(old table.size)
  claim table.size == old table.size + 1 and table.others.size == old table.others.size + 1
  claim table.has_item(old table.size, old table.others.size, offset, item)
  claim table.has_new_wide_fields(old table)

  edit fields = table.wide
  first = fields.size
  body.read_body(
    dictionary,
    bytes,
    body_start,
    body_end,
    edit fields,
    edit @wide_levels,
  ) catch reason {
    table.cut_wide(first)
    table.add(:rejected(Rejection { offset, size, reason }))
    return
  }

  end = fields.size
  table.add(:wide(size, first_wide_slot + first, first_wide_slot + end))
}

// Turns the table's last item, which is the message `bytes`, into a rejection if it breaks a rule.
fn Scanner.apply_rules(
  edit self,
  dictionary: Dictionary,
  bytes: [u8],
  offset: Int,
  body_start: Size,
  heading_slot: Size,
  edit table: Table,
  earlier: ProofOnly<Table>,
  parsed: ProofOnly<Item>,
) {
  proved require table.has_added(earlier, parsed), heading_slot == earlier.size
  proved require is_well_formed(parsed, bytes), parsed.offset == offset == parsed.end - bytes.size
  claim table.has_added(earlier, judged_item(dictionary, parsed, body_start))

  (first, end) = table.last_fields(heading_slot) else return

  // Either way, those slots are the plain parser's fields.
  proof if parsed.content is :message(_, fields) {
    if table.is_other(heading_slot) {
      table.reads_wide(bytes, first, fields)
    } else {
      table.unpacks(bytes, heading_slot, fields)
    }

    prove table.has_fields(bytes, first, end, fields)
  }

  message = Parsed { bytes, body_start, table, first, end }
  @checker.check(dictionary.rulebook, message) catch reason {
    table.remove_last(heading_slot)
    table.add(:rejected(Rejection { offset, size: bytes.size, reason }))
  }
}

// Begins a rejection. Returns where to go on from, or none if it takes more bytes to tell.
inline fn Scanner.reject_broken_frame(
  edit self,
  pass: Pass,
  at: Size,
  reason: Reason,
  min_size: Size,
  edit table: Table,
) -> Size? {
  proved require @is_at_frame(pass, at, table, :broken(reason, min_size))
  claim @has_reached(pass, result else at, table)
  claim if result is some(next) {
    next > at or next == at and @is_rejecting(pass.base + at)
  } else {
    not pass.is_last
  }

  lone_size = try recovery.lone_trailer_size(pass.dictionary, pass.bytes, at, pass.is_last)
  offset = pass.base + at
  damage = Damage { offset, min_end: offset + min_size, run_end: offset, reason }
  @damage = damage
  if lone_size == 0 {
    proof pass.begins_damage(table.items, at, damage)
    return at
  }

  // This is the rest of a trailer, whose first byte the last item took as its line end. A search
  // from here would miss it, and could take its checksum for a raw count, so it's ended at once.
  proof pass.reads_a_lone_trailer(table.items, at, damage, lone_size)
  @end_damage(offset + lone_size, edit table)
  at + lone_size
}

// Begins the rejection of a frame that the stream ends inside.
inline fn Scanner.reject_incomplete_frame(
  edit self,
  pass: Pass,
  at: Size,
  length: Count?,
  table: ProofOnly<Table>,
) {
  proved require @is_at_frame(pass, at, table, :incomplete(length)), pass.is_last
  claim @has_reached(pass, at, table) and @is_rejecting(pass.base + at)

  reason = unfinished_reason(pass.dictionary, pass.bytes[at..], length)
  offset = pass.base + at
  damage = Damage { offset, min_end: offset + 1, run_end: offset, reason }
  proof pass.begins_damage(table.items, at, damage)
  @damage = damage
}

// Searches on for the end of the open rejection, and adds it if that's found. Returns how far the
// search got.
inline fn Scanner.follow_damage(
  edit self,
  pass: Pass,
  at: Size,
  damage: Damage,
  edit table: Table,
) -> Size {
  proved require @has_reached(pass, at, table), @damage == damage
  claim @has_reached(pass, result, table)
  claim if @damage is none {
    result >= max(at, damage.min_end - pass.base)
  } else {
    result == pass.bytes.size or not pass.is_last
  }

  Pass { dictionary, bytes, base, is_last, .. } = pass
  (min_end, run_end) = (damage.min_end - base, damage.run_end - base)
  max_count = recovery.max_raw_count(dictionary, damage.reason)
  match recovery.skip_damage(dictionary, bytes, at, min_end, run_end, max_count, is_last) {
    :ended(end) => {
      proof pass.ends_damage(table.items, at, damage, end)
      @end_damage(base + end, edit table)
      end
    }
    :paused(next, covered) => {
      later = Damage { ..damage, run_end: base + covered }
      proof pass.pauses(table.items, at, damage, next, later)
      @damage = later
      next
    }
  }
}

fn Scanner.end_damage(edit self, end: Offset, edit table: Table) {
  proved require table.is_valid(), table.offset <= end
  claim table.is_valid() and table.offset == old table.offset and @damage is none
  claim table.items
    == if old @damage is some(damage) {
      old table.items + [damage.ended_at(end)]
    } else {
      old table.items
    }

  Damage { offset, reason, .. } = @damage.take() else return
  table.add(:rejected(Rejection { offset, size: end - offset, reason }))
  table.note(proof_only(old table), proof_only(Item { offset, end, content: :rejected(reason) }))
}

// Says why the stream's last bytes are fewer than a message needs. If a trailer or another header
// is among them, then it's the length that's at fault.
fn unfinished_reason(dictionary: Dictionary, bytes: [u8], length: Count?) -> Reason {
  claim is_unfinished_reason(dictionary, bytes, length, result)

  stated = length else return :truncated
  has_end =
    recovery.skip_damage(dictionary, bytes, 0, 1, 0, dictionary.max_body_size, true) is :ended(_)
  if has_end { :wrong_length(stated) } else { :truncated }
}
