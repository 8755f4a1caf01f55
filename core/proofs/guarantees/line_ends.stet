// Proves NOTES.md's rules 11 and 12 of the plain parser, and so of the code that agrees with it.

part line_ends_lemmas

import ../../dictionary { Dictionary }
import ../../format { Count }
import ../../nesting
import ../plain/breaches
import ../plain/grammar { Field, after_line_end, damage_end, is_lone_trailer, item_at, items_from }

pub spec data Line { message: List<u8>, end: List<u8> }

spec fn Line.bytes(self) -> [u8] { @message + @end }

// Says that its message is valid and keeps the rules, and that it has one line end or none.
spec fn Line.is_good(self, dictionary: Dictionary) -> Bool {
  (@end == [] or @end == ['\n'] or @end == ['\r', '\n'])
    and @message.size <= Size.max_items()
    and grammar.frame_of(dictionary, @message) is :sound(start, end)
    and @message.size == end + 7
    and grammar.judged(dictionary, grammar.content_of(dictionary, @message, start), start)
      is :message(_, _)
}

// Each line is delivered as a message, and there are no other items.
pub proof fn a_good_log_has_no_rejection(
  dictionary: Dictionary,
  lines: [Line],
  stream: [u8],
  at: Int,
) {
  spec items = items_from(dictionary, stream, at)

  require dictionary.has_line_ends, every line in lines { line.is_good(dictionary) }
  require 0 <= at <= stream.size <= Size.max_items()
  require stream[at..] == lines.flat_map(line => line.bytes())
  decreases lines.size

  claim items.size == lines.size and every i, line in lines {
    items[i].content is :message(bytes, _) and bytes == line.bytes()
  }

  if lines.size > 0 {
    reads_the_first_line(dictionary, lines, stream, at)
    a_good_log_has_no_rejection(dictionary, lines[1..], stream, at + lines[0].bytes().size)
  }
}

pub proof fn line_ends_change_no_message(off: Dictionary, on: Dictionary, stream: [u8]) {
  require only_differ_in_line_ends(off, on), stream.size <= Size.max_items()
  claim messages_from(on, stream, 0) == messages_from(off, stream, 0)

  have_the_same_messages(off, on, stream, 0)
}

spec fn only_differ_in_line_ends(off: Dictionary, on: Dictionary) -> Bool {
  on.has_line_ends
    and not off.has_line_ends
    and on.has_format_of(off)
    and identical(on.rulebook.stated, off.rulebook.stated)
}

// `bytes` leaves out the line end.
spec data Delivery { offset: Int, bytes: List<u8>, fields: List<Field> }

spec fn messages_from(dictionary: Dictionary, stream: [u8], at: Int) -> [Delivery] {
  opaque

  items_from(dictionary, stream, at).flat_map(item => delivered(item))
}

spec fn delivered(item: grammar.Item) -> [Delivery] {
  :message(bytes, fields) = item.content else return []
  [Delivery { offset: item.offset, bytes: bytes[..grammar.frame_size(bytes)], fields }]
}
