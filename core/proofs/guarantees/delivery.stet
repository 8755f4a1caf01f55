// Proves what's delivered and what's rejected, which is NOTES.md's rules 1, 2, 5 and 8. They're
// proved of the plain parser, and so of the code that agrees with it.
//
// They describe the answers and not how to find them, so a slip that's in both parsers breaks them.

part delivery_body_lemmas, delivery_damage_lemmas

import ../../dictionary { Dictionary }
import ../../digits { count_of }
import ../../format { Count, Tag }
import ../../frame
import ../../nesting { Level }
import ../plain/grammar { Layout, Field, Item, Reading, after_field, items_from, rest_of }

// Each item begins where the one before it ends, and the last ends with the stream.
pub proof fn no_byte_is_lost_or_repeated(dictionary: Dictionary, stream: [u8], at: Int) {
  spec items = items_from(dictionary, stream, at)

  require 0 <= at < stream.size <= Size.max_items()
  decreases stream.size - at

  claim items[0].offset == at and items[items.size - 1].end == stream.size
  claim every item in items { item.offset < item.end }
  claim every i in 1..items.size { items[i].offset == items[i - 1].end }

  next = grammar.item_at(dictionary, stream, at).end
  if next < stream.size { no_byte_is_lost_or_repeated(dictionary, stream, next) }
}

pub proof fn only_right_messages_are_delivered(dictionary: Dictionary, stream: [u8], at: Int) {
  require 0 <= at <= stream.size <= Size.max_items()
  decreases stream.size - at
  claim every item in items_from(dictionary, stream, at) { is_right(dictionary, stream, item) }

  if at < stream.size {
    first_item_is_right(dictionary, stream, at)
    only_right_messages_are_delivered(
      dictionary,
      stream,
      grammar.item_at(dictionary, stream, at).end,
    )
  }
}

// This and the next are the limit of rule 1. An item begins at `at` with a whole header that's
// within the limit, and gives the body `start..end`. If a trailer is within a byte of its end, no
// other item begins before that.
pub proof fn nothing_comes_out_of_what_a_length_covers(
  dictionary: Dictionary,
  stream: [u8],
  at: Int,
  start: Int,
  end: Int,
  trailer: Int,
) {
  require 0 <= at < stream.size <= Size.max_items()
  require stated_length(dictionary, stream, at, start) is some(length) and end == start + length
  require end - start <= dictionary.max_body_size
  require end - 2 <= trailer <= end, grammar.has_trailer(stream, trailer, dictionary.separator)
  claim grammar.item_at(dictionary, stream, at).end > trailer + 1
}

// An item begins at `at` without a right length and checksum, and has a raw count that it trusts
// after the byte `equals`, which isn't a trailer's. No other item begins in the bytes it counts.
pub proof fn nothing_comes_out_of_what_a_count_covers(
  dictionary: Dictionary,
  stream: [u8],
  at: Int,
  equals: Int,
  run_end: Int,
) {
  require 0 <= at < stream.size <= Size.max_items()

  spec item = grammar.item_at(dictionary, stream, at)

  require grammar.frame_of(dictionary, stream[at..]) is not :sound(_, _)
  require at <= equals < item.end, not grammar.has_trailer(stream, equals - 3, dictionary.separator)
  require grammar.counted_run_end(dictionary, stream, equals, format.max_count) == run_end
  require digits.leading(stream[equals + 1..]).value <= dictionary.max_body_size
    or item.content is :rejected(:no_header | :bad_length | :too_long(_))

  claim item.end >= min(run_end, stream.size)

  match grammar.frame_of(dictionary, stream[at..]) {
    :broken(reason, size) => {
      limit = grammar.count_limit(dictionary, reason)
      passes_over_a_run(dictionary, stream, at, at + size, at, limit, equals)
    }
    else => passes_over_a_run(dictionary, stream, at, at + 1, at, dictionary.max_body_size, equals)
  }
}

// A message was `sent` with the body `start..end`. It arrives at `at` with any other bytes before
// the body's last separator, and perhaps one more or fewer. No other item begins among those.
//
// It follows from `nothing_comes_out_of_what_a_length_covers`, which only speaks of what arrives.
// This adds that any sound message meets that one's conditions after such damage, so that a slip
// in `stated_length` can't leave it true of no stream.
pub proof fn nothing_comes_out_of_a_damaged_body(
  dictionary: Dictionary,
  sent: [u8],
  start: Int,
  end: Int,
  stream: [u8],
  at: Int,
  added: Int,
) {
  require grammar.frame_of(dictionary, sent) is :sound(first, last)
    and (first, last) == (start, end)
  require -1 <= added <= 1, 0 <= at < stream.size <= Size.max_items()
  require appears_at(stream, sent[..start], at)
  require appears_at(stream, sent[end - 1..end + 7], at + end - 1 + added)
  claim grammar.item_at(dictionary, stream, at).end > at + end + added

  trailer = at + end - 1 + added
  nothing_comes_out_of_what_a_length_covers(dictionary, stream, at, at + start, at + end, trailer)
}

// A message that's valid for its `sender` arrives undamaged at `at`. No other item begins inside
// it, however much lower this dictionary's limit is.
pub proof fn nothing_comes_out_of_an_undamaged_message(
  dictionary: Dictionary,
  sender: Dictionary,
  sent: [u8],
  stream: [u8],
  at: Int,
) {
  require dictionary.layout == sender.layout
  require dictionary.separator == sender.separator and dictionary.marker == sender.marker
  require grammar.frame_of(sender, sent) is :sound(start, end)
    and sent.size == end + 7
    and grammar.content_of(sender, sent, start) is :message(_, _)
  require 0 <= at < stream.size <= Size.max_items(), appears_at(stream, sent, at)

  claim grammar.item_at(dictionary, stream, at).end >= at + sent.size

  if grammar.frame_of(sender, sent) is :sound(start, end)
      and grammar.content_of(sender, sent, start) is :message(_, fields) {
    header_size = dictionary.marker.size
    digits.ignores_later_bytes(sent[header_size..], stream[at..][header_size..])
    unfold grammar.frame_of(dictionary, stream[at..])
    ends_at_a_landmark(dictionary, stream, at, at + 1, at)
    if grammar.damage_end(dictionary, stream, at, at + 1, at, format.max_count) is some(stop) {
      body = Body { dictionary: sender, text: grammar.without_trailer(sent), start, fields }
      body.hides_its_landmarks(dictionary, stream, at, stop)
    }
  }
}

// An item begins at `at` with a whole header that's within the limit, and gives the body
// `start..end`. It stops short of the header at `next`, unless its length or a count that's within
// the limit reaches past that.
pub proof fn a_false_count_costs_no_message(
  dictionary: Dictionary,
  stream: [u8],
  at: Int,
  start: Int,
  end: Int,
  next: Int,
) {
  spec item = grammar.item_at(dictionary, stream, at)

  require 0 <= at < next < stream.size <= Size.max_items()
  require stated_length(dictionary, stream, at, start) is some(length) and end == start + length
  require end - start <= dictionary.max_body_size
  require appears_at(stream, dictionary.marker, next)
  require every near in end - 2..=end {
    if grammar.has_checksum_tag(stream, near, dictionary.separator) { near + 4 <= next }
  }

  require every equals in at..next {
    if grammar.counted_run_end(dictionary, stream, equals, format.max_count) is some(run_end)
        and run_end > next {
      digits.leading(stream[equals + 1..]).value > dictionary.max_body_size
    }
  }

  claim item.end <= next
  claim if end + 7 > stream.size { item.content == :rejected(:wrong_length(end - start)) }

  found = grammar.frame_of(dictionary, stream[at..])
  min_size = if found is :broken(_, size) { size } else { 1 }
  stops_at_a_header(dictionary, stream, at, at + min_size, at, next)
}

// Returns the length in the header `at..start`, if that's a whole one.
spec fn stated_length(dictionary: Dictionary, stream: [u8], at: Int, start: Int) -> Count? {
  if not appears_at(stream, dictionary.marker, at) { return none }
  if stream.get(start - 1) != dictionary.separator { return none }
  count_of(try stream.slice(at + dictionary.marker.size, start - 1))
}

// A message is in the stream, its length and checksum are right, and its fields fill its body. It
// ends with its trailer, or with the line end after that.
spec fn is_right(dictionary: Dictionary, stream: [u8], item: Item) -> Bool {
  opaque

  :message(bytes, fields) = item.content else return true
  size = grammar.frame_size(bytes)
  if item.end != grammar.after_line_end(dictionary, stream, item.offset + size) { return false }
  stream.slice(item.offset, item.end) == bytes and any start in 0..bytes.size {
    frame.is_sound(dictionary, bytes, start, size - 7)
      and Body { dictionary, text: grammar.without_trailer(bytes), start, fields }.is_right_from(0)
  }
}

spec data Body { dictionary: Dictionary, text: List<u8>, start: Int, fields: List<Field> }

spec fn Body.is_right_from(self, first: Int) -> Bool {
  @start_of(@fields.size) == @text.size
    and every i in first..@fields.size { @is_written(i) and @is_counted(i) }
}

spec fn Body.start_of(self, i: Int) -> Int {
  if @fields.get(i - 1) is some(before) { before.end + 1 } else { @start }
}

// A field is a tag, an equals sign, a value and a separator. Only a raw value has another in it.
spec fn Body.is_written(self, i: Int) -> Bool {
  opaque

  field = @fields.get(i) else return false
  grammar.tag_at(@text, @start_of(i)) returns head
    and head == (field.tag, field.start)
    and field.start <= field.end
    and @text.get(field.end) == @dictionary.separator
    and if @dictionary.layout.kind(field.tag) == :raw_value {
      i > 0 and @dictionary.layout.kind(@fields[i - 1].tag) is :raw_count(_)
    } else {
      every at in field.start..field.end { @text[at] != @dictionary.separator }
    }
}

// A raw value has as many bytes as its count says, whatever they are, and a group as many entries.
spec fn Body.is_counted(self, i: Int) -> Bool {
  opaque

  field = @fields.get(i) else return false
  stated = count_of(@text.slice(field.start, field.end) else [])
  match @dictionary.layout.kind(field.tag) {
    :raw_count(tag) => {
      @fields.get(i + 1) is some(raw)
        and raw.tag == tag
        and stated is some(size)
        and raw.end - raw.start == size
    }
    :group_count(_) =>
      stated is some(count) and grammar.entries_in(@fields[i + 1..], field.depth + 1).size == count
    else => true
  }
}
