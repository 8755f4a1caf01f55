// Why a line end changes nothing but where an item ends.

part of line_ends

// `line` is a message with its line end, if it has one.
proof fn judges_alike(a: Dictionary, b: Dictionary, message: [u8], line: [u8], start: Int) {
  spec short = grammar.judged(a, grammar.content_of(a, message, start), start)
  spec long = grammar.judged(b, grammar.content_of(b, line, start), start)

  require b.has_format_of(a), identical(a.rulebook.stated, b.rulebook.stated)
  require message.is_prefix_of(line), 1 <= start <= message.size - 7, line.size <= Size.max_items()
  require grammar.frame_size(line) == grammar.frame_size(message) == message.size

  claim long == if short is :message(_, fields) { :message(line, fields) } else { short }

  text = grammar.without_trailer(message)
  reading = grammar.Reading { at: start, level: nesting.top_level, outer: [], fields: [] }
  grammar.reads_within(a, text, reading)
  if grammar.body_of(a, text, start) is :valid(fields) {
    breaches_alike(a, breaches.Message { bytes: message, start, fields }, line)
  }
}

proof fn breaches_alike(dictionary: Dictionary, short: breaches.Message, line: [u8]) {
  spec (rules, long) = (dictionary.rulebook.stated, breaches.Message { ..short, bytes: line })

  require short.bytes.is_prefix_of(line), grammar.are_within(short.fields, short.bytes.size)

  claim long.breach(rules) == short.breach(rules)

  prove every field in short.fields { long.value_of(field) == short.value_of(field) }
  prove every i in 0..short.fields.size {
    long.field_breach(rules, i) == short.field_breach(rules, i)
      and long.entry_breach(rules, i) == short.entry_breach(rules, i)
  }
}

proof fn reads_a_line(dictionary: Dictionary, line: Line, stream: [u8], at: Int) {
  spec (item, next) = (item_at(dictionary, stream, at), at + line.bytes().size)

  require dictionary.has_line_ends, line.is_good(dictionary), stream.size <= Size.max_items()
  require stream.slice(at, next) == line.bytes(), next == stream.size or stream[next] == '8'

  claim item.end == next and item.content is :message(bytes, _) and bytes == line.bytes()

  :sound(start, end) = grammar.frame_of(dictionary, line.message) else return
  grammar.keeps_its_frame(dictionary, line.message, stream[at..])
  prove after_line_end(dictionary, stream, at + end + 7) == next
  judges_alike(dictionary, dictionary, line.message, line.bytes(), start)
}

proof fn reads_the_first_line(dictionary: Dictionary, lines: [Line], stream: [u8], at: Int) {
  require dictionary.has_line_ends, lines.size > 0, every line in lines { line.is_good(dictionary) }
  require 0 <= at <= stream.size <= Size.max_items()
  require stream[at..] == lines.flat_map(line => line.bytes())

  spec (item, next) = (item_at(dictionary, stream, at), at + lines[0].bytes().size)

  claim at < next <= stream.size and stream[next..] == lines[1..].flat_map(line => line.bytes())
  claim item.end == next and item.content is :message(bytes, _) and bytes == lines[0].bytes()

  prove stream[at..] == lines[0].bytes() + lines[1..].flat_map(line => line.bytes())
  if lines.size > 1 {
    prove stream[next..] == lines[1].bytes() + lines[2..].flat_map(line => line.bytes())
    prove lines[1].message[0] == '8'
  }

  reads_a_line(dictionary, lines[0], stream, at)
}

proof fn delivers_in_order(dictionary: Dictionary, stream: [u8], at: Int) {
  require 0 <= at <= stream.size <= Size.max_items()
  claim messages_from(dictionary, stream, at)
    == if at < stream.size {
      item = item_at(dictionary, stream, at)
      delivered(item) + messages_from(dictionary, stream, item.end)
    } else {
      []
    }
}

proof fn has_no_room(dictionary: Dictionary, stream: [u8], at: Int) {
  require 0 <= at <= stream.size < at + dictionary.marker.size, stream.size <= Size.max_items()
  decreases stream.size - at
  claim messages_from(dictionary, stream, at).is_empty()

  // The first item is too short to be a message, and so are the rest.
  delivers_in_order(dictionary, stream, at)
  if at < stream.size {
    has_no_room(dictionary, stream, item_at(dictionary, stream, at).end)
  }
}

// A search doesn't depend on the limits that it has passed.
proof fn forgets_its_start(
  dictionary: Dictionary,
  stream: [u8],
  at: Int,
  min_end: Int,
  covered: Int,
) {
  require min_end <= at
  decreases max(stream.size - at, 0)
  claim damage_end(dictionary, stream, at, min_end, covered, format.max_count)
    == damage_end(dictionary, stream, at, at, max(covered, at), format.max_count)

  if at < stream.size {
    run_end = grammar.counted_run_end(dictionary, stream, at, format.max_count) else covered
    forgets_its_start(dictionary, stream, at + 1, min_end, max(covered, run_end))
    forgets_its_start(dictionary, stream, at + 1, at, max(max(covered, at), run_end))
  }
}

spec fn after_lone_trailer(on: Dictionary, stream: [u8], at: Int) -> Int {
  if is_lone_trailer(on, stream, at) { at + 7 } else { at }
}

// Without the option, the line end after a trailer begins a rejection, which hides no message.
proof fn passes_a_line_end(off: Dictionary, on: Dictionary, stream: [u8], at: Int) {
  spec next = after_line_end(on, stream, at)

  require only_differ_in_line_ends(off, on), grammar.has_trailer(stream, at - 8, off.separator)
  require stream.size <= Size.max_items()

  claim messages_from(off, stream, at)
    == messages_from(off, stream, after_lone_trailer(on, stream, next))

  if next == at { return }
  delivers_in_order(off, stream, at)
  found = damage_end(off, stream, at, at + 1, at, format.max_count)
  prove messages_from(off, stream, at) == messages_from(off, stream, found else stream.size)
  prove found == damage_end(off, stream, next - 1, at + 1, at, format.max_count)
  if is_lone_trailer(on, stream, next) { return }

  prove found == damage_end(off, stream, next, at + 1, at, format.max_count)
  if stream.size < next + off.marker.size {
    // Neither way has room for another message.
    has_no_room(off, stream, next)
    has_no_room(off, stream, found else stream.size)
  } else if not appears_at(stream, off.marker, next) {
    // It ends where a rejection that began after the line end would.
    prove grammar.frame_of(off, stream[next..]) == :broken(:no_header, 1)
    run_end = grammar.counted_run_end(off, stream, next, format.max_count) else at
    forgets_its_start(off, stream, next + 1, at + 1, max(at, run_end))
    prove found == damage_end(off, stream, next, next + 1, next, format.max_count)
    delivers_in_order(off, stream, next)
  }
}

// Says that an item ends at `end` without the option, and so at `line_end` with it.
spec fn are_same_end(on: Dictionary, stream: [u8], end: Int, line_end: Int) -> Bool {
  (line_end == end and (end == stream.size or stream.get(end) == '8'))
    or (grammar.has_trailer(stream, end - 8, on.separator)
      and line_end == after_line_end(on, stream, end))
}

proof fn searches_alike(
  off: Dictionary,
  on: Dictionary,
  stream: [u8],
  at: Int,
  min_end: Int,
  covered: Int,
  max_count: Count,
) {
  spec before = damage_end(off, stream, at, min_end, covered, max_count)
  spec after = damage_end(on, stream, at, min_end, covered, max_count)

  require only_differ_in_line_ends(off, on)
  decreases max(stream.size - at, 0)

  claim are_same_end(on, stream, before else stream.size, after else stream.size)

  run_end = grammar.counted_run_end(off, stream, at, max_count)
  if at < stream.size {
    searches_alike(off, on, stream, at + 1, min_end, max(covered, run_end else covered), max_count)
  }
}

proof fn read_an_item_alike(off: Dictionary, on: Dictionary, stream: [u8], at: Int) {
  spec (before, after) = (item_at(off, stream, at), item_at(on, stream, at))

  require only_differ_in_line_ends(off, on), 0 <= at < stream.size <= Size.max_items()
  require not is_lone_trailer(on, stream, at)

  claim delivered(after) == delivered(before) and are_same_end(on, stream, before.end, after.end)

  prove grammar.frame_of(on, stream[at..]) == grammar.frame_of(off, stream[at..])
  match grammar.frame_of(off, stream[at..]) {
    :sound(start, end) => {
      prove grammar.has_trailer(stream, at + end - 1, off.separator)
      judges_alike(off, on, stream[at..before.end], stream[at..after.end], start)
    }
    :broken(reason, size) =>
      searches_alike(off, on, stream, at, at + size, at, grammar.count_limit(off, reason))
    :incomplete(_) => searches_alike(off, on, stream, at, at + 1, at, off.max_body_size)
  }
}

proof fn have_the_same_messages(off: Dictionary, on: Dictionary, stream: [u8], at: Int) {
  require only_differ_in_line_ends(off, on), 0 <= at <= stream.size <= Size.max_items()
  decreases stream.size - at
  claim messages_from(on, stream, at)
    == messages_from(off, stream, after_lone_trailer(on, stream, at))

  delivers_in_order(on, stream, at)
  if at == stream.size { return }
  have_the_same_messages(off, on, stream, item_at(on, stream, at).end)
  if is_lone_trailer(on, stream, at) {
    // It's a rejection, which may have a line end of its own.
    prove grammar.frame_of(on, stream[at..]) == :broken(:no_header, 1)
  } else {
    read_an_item_alike(off, on, stream, at)
    end = item_at(off, stream, at).end
    if grammar.has_trailer(stream, end - 8, off.separator) {
      passes_a_line_end(off, on, stream, end)
    }
  }
}
