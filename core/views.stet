// Views of a valid message. They borrow the stream's bytes, and copy nothing.

import ./body { Slot }
import ./format { Tag }

pub data Field { tag: Tag, value: [u8] }

pub type Message {
  // Where the message starts in the stream.
  pub readonly offset: Int,

  // All of the message, with its header and trailer.
  pub readonly bytes: [u8],
  slots: [Slot],
}

internal fn Message.new(offset: Int, bytes: [u8], slots: [Slot]) -> Message {
  Message { offset, bytes, slots }
}

// Returns the body's fields in order.
pub fn Message.fields(self) -> Fields { Fields { bytes: @bytes, slots: @slots } }

// Returns the first field that has this tag.
pub fn Message.get(self, tag: Tag) -> Field? {
  field_in(@bytes, try @slots.first_where(slot => slot.tag == tag))
}

pub type Fields { bytes: [u8], slots: [Slot] }

pub Fields is Iterator {
  fn next(edit self) -> Field? {
    slot = try @slots.first()
    @slots = @slots[1..]
    field_in(@bytes, slot)
  }
}

inline fn field_in(bytes: [u8], slot: Slot) -> Field {
  Field { tag: slot.tag, value: bytes[slot.start..slot.end] }
}
