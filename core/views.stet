// Views of a valid message. They borrow the stream's bytes, and copy nothing.

import ./body { Slot }
import ./format { Tag }
import ./prices { Places, PriceError }

// `depth` is how many groups the field is in. A group's count isn't in that group.
pub data Field { tag: Tag, value: [u8], depth: Size }

// Returns the value times ten to the power of `places`, so "1.5" with 4 places is 15000.
pub fn Field.scaled(self, places: Places) -> Int fails PriceError { prices.scaled(@value, places) }

// Returns the value as a Decimal type of the caller's, as in `field.price<Usd>()`.
pub fn Field.price<D: Decimal>(self) -> D fails PriceError { D.units(@scaled(D.places)) }

pub type Message {
  // Where the message starts in the stream.
  pub readonly offset: Int,

  // All of the message, with its header and trailer.
  pub readonly bytes: [u8],
  slots: [Slot],
}

internal fn Message.new(offset: Int, bytes: [u8], slots: [Slot]) -> Message {
  Message { offset, bytes, slots }
}

// Returns all of the body's fields in order, including those in groups.
pub fn Message.fields(self) -> Fields { @top_level().fields() }

// Returns the first field that has this tag, and isn't in a group.
pub fn Message.get(self, tag: Tag) -> Field? { @top_level().get(tag) }

// Returns the entries of the first group that this tag counts. If there's none, it has no entries.
pub fn Message.entries(self, count_tag: Tag) -> Entries { @top_level().entries(count_tag) }

fn Message.top_level(self) -> Entry { Entry { bytes: @bytes, slots: @slots, depth: 0 } }

// One entry of a group. Its methods are like a Message's.
pub type Entry { bytes: [u8], slots: [Slot], depth: Size }

pub fn Entry.fields(self) -> Fields { Fields { bytes: @bytes, slots: @slots } }

pub fn Entry.get(self, tag: Tag) -> Field? { field_in(@bytes, @slots[try @find(tag)]) }

pub fn Entry.entries(self, count_tag: Tag) -> Entries {
  first = if @find(count_tag) is some(at) { at + 1 } else { @slots.size }
  Entries { bytes: @bytes, slots: @slots[first..], depth: @depth + 1 }
}

inline fn Entry.find(self, tag: Tag) -> Int? {
  @slots.find_where(slot => slot.tag == tag and slot.depth == @depth)
}

// `slots` starts at the next entry, and may go on past the group.
pub type Entries { bytes: [u8], slots: [Slot], depth: Size }

pub Entries is Iterator {
  fn next(edit self) -> Entry? {
    first = try @slots.first()
    if first.depth < @depth { return none }

    // Every entry begins with the same tag, which no group inside it can have.
    var size: Size = 1
    while @slots.get(size) is some(slot) and slot.depth >= @depth and slot.tag != first.tag {
      size += 1
    }

    slots = @slots[..size]
    @slots = @slots[size..]
    Entry { bytes: @bytes, slots, depth: @depth }
  }
}

pub type Fields { bytes: [u8], slots: [Slot] }

pub Fields is Iterator {
  fn next(edit self) -> Field? {
    slot = try @slots.first()
    @slots = @slots[1..]
    field_in(@bytes, slot)
  }
}

inline fn field_in(bytes: [u8], slot: Slot) -> Field {
  Field { tag: slot.tag, value: bytes[slot.start..slot.end], depth: slot.depth }
}
