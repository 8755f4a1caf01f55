// Divides a stream into messages and rejections.

import ./body { Slot }
import ./dictionary { Dictionary }
import ./format { Count, trailer_size }
import ./frame
import ./nesting { Level }
import ./reasons { Reason, Rejection }
import ./recovery
import ./views { Message }

pub type Item = message(Message) | rejected(Rejection)

// What an item is before it's joined with the bytes that were scanned.
type Found = message(start: Size, end: Size, slot_count: Size) | rejected(Rejection)

// A rejection whose end hasn't been found yet. Its positions count from the stream's start.
data Damage { offset: Int, min_end: Int, reason: Reason }

internal type Scanner {
  found: List<Found>,
  slots: List<Slot>,
  damage: Damage?,

  // Scratch space for reading a body, which is kept so that it isn't allocated each time.
  levels: List<Level>,
}

internal fn Scanner.new() -> Scanner { Scanner { found: [], slots: [], damage: none, levels: [] } }

// Scans all of a stream.
internal fn Scanner.scan(edit self, dictionary: Dictionary, bytes: [u8]) {
  var at: Size = 0
  while at < bytes.size {
    if @damage is some(damage) {
      :ended(end) = recovery.skip_damage(dictionary, bytes, at, damage.min_end, true) else break
      @end_damage(end)
      at = end
      continue
    }

    match frame.read_frame(dictionary, bytes[at..]) {
      :sound(body_start, body_end) => {
        @add_message(dictionary, bytes, at, body_start, body_end)
        at += body_end + trailer_size
      }
      :broken(reason, min_size) => @damage = Damage { offset: at, min_end: at + min_size, reason }
      :incomplete(length) => {
        reason = unfinished_reason(dictionary, bytes[at..], length)
        @damage = Damage { offset: at, min_end: at + 1, reason }
      }
    }
  }

  @end_damage(bytes.size)
}

// A fault in the body takes back the fields before it, so that the message is rejected whole.
fn Scanner.add_message(
  edit self,
  dictionary: Dictionary,
  bytes: [u8],
  at: Size,
  body_start: Size,
  body_end: Size,
) {
  size = body_end + trailer_size
  first_slot = @slots.size
  rest = bytes[at..]
  body.read_body(dictionary, rest, body_start, body_end, edit @slots, edit @levels) catch reason {
    @slots.truncate(first_slot)
    @found.push(:rejected(Rejection { offset: at, size, reason }))
    return
  }

  @found.push(:message(at, at + size, @slots.size - first_slot))
}

fn Scanner.end_damage(edit self, end: Int) {
  Damage { offset, reason, .. } = @damage.take() else return
  @found.push(:rejected(Rejection { offset, size: end - offset, reason }))
}

// Says why the stream's last bytes are fewer than a message needs. If a trailer or another header
// is among them, then it's the length that's at fault.
fn unfinished_reason(dictionary: Dictionary, bytes: [u8], length: Count?) -> Reason {
  stated = length else return :truncated
  has_end = recovery.skip_damage(dictionary, bytes, 0, 1, true) is :ended(_)
  if has_end { :wrong_length(stated) } else { :truncated }
}

// Returns what was found in `bytes`, which have to be those that were scanned.
internal fn Scanner.items(self, bytes: [u8]) -> Items {
  Items { bytes, found: @found, slots: @slots }
}

// Messages and rejections, in the stream's order.
pub type Items { bytes: [u8], found: [Found], slots: [Slot] }

pub Items is Iterator {
  fn next(edit self) -> Item? {
    found = try @found.first()
    @found = @found[1..]
    match found {
      :rejected(rejection) => :rejected(rejection)
      :message(start, end, slot_count) => {
        slots = @slots[..slot_count]
        @slots = @slots[slot_count..]
        :message(Message(start, @bytes[start..end], slots))
      }
    }
  }
}
