// Why the plain parser's rejections end where NOTES.md says.

part of delivery

// A search that ignores false counts gets no further than a header which only they reach past.
proof fn stops_at_a_header(
  dictionary: Dictionary,
  stream: [u8],
  at: Int,
  min_end: Int,
  covered: Int,
  next: Int,
) {
  spec limit = dictionary.max_body_size

  require 0 <= at <= next, min_end <= next, covered <= next
  require appears_at(stream, dictionary.marker, next)
  require every equals in at..next {
    if grammar.counted_run_end(dictionary, stream, equals, format.max_count) is some(run_end)
        and run_end > next {
      digits.leading(stream[equals + 1..]).value > limit
    }
  }

  decreases next - at

  claim grammar.damage_end(dictionary, stream, at, min_end, covered, limit) is some(end)
    and end <= next

  if at < next {
    reach = max(covered, grammar.counted_run_end(dictionary, stream, at, limit) else covered)
    stops_at_a_header(dictionary, stream, at + 1, min_end, reach, next)
  }
}

// A search that goes past a count also goes past its run, unless that count is a checksum.
proof fn passes_over_a_run(
  dictionary: Dictionary,
  stream: [u8],
  at: Int,
  min_end: Int,
  covered: Int,
  limit: Count,
  equals: Int,
) {
  require 0 <= at <= equals, not grammar.has_trailer(stream, equals - 3, dictionary.separator)
  decreases equals - at

  claim if grammar.damage_end(dictionary, stream, at, min_end, covered, limit) is some(end)
      and grammar.counted_run_end(dictionary, stream, equals, limit) is some(run_end) {
    end <= equals or end >= run_end
  }

  if at < equals {
    reach = max(covered, grammar.counted_run_end(dictionary, stream, at, limit) else covered)
    passes_over_a_run(dictionary, stream, at + 1, min_end, reach, limit, equals)
  }
}

// Says that no counted run which begins in `from..mark` covers `mark`.
spec fn is_exposed(dictionary: Dictionary, stream: [u8], from: Int, mark: Int) -> Bool {
  from <= mark and every equals in from..mark {
    (grammar.counted_run_end(dictionary, stream, equals, format.max_count) else mark) <= mark
  }
}

spec fn is_header_at(dictionary: Dictionary, stream: [u8], from: Int, mark: Int) -> Bool {
  appears_at(stream, dictionary.marker, mark) and is_exposed(dictionary, stream, from, mark)
}

spec fn is_trailer_at(dictionary: Dictionary, stream: [u8], from: Int, mark: Int) -> Bool {
  grammar.has_trailer(stream, mark, dictionary.separator)
    and is_exposed(dictionary, stream, from, mark)
}

// Returns where a trailer begins, if it or its line end ends at `stop`.
spec fn trailer_before(stream: [u8], stop: Int) -> Int {
  grammar.frame_size(stream.slice(0, stop) else []) - 8
}

// A search that trusts every count only ends at a header or a trailer that none of them covers.
proof fn ends_at_a_landmark(
  dictionary: Dictionary,
  stream: [u8],
  at: Int,
  min_end: Int,
  covered: Int,
) {
  decreases max(stream.size - at, 0)
  claim if grammar.damage_end(dictionary, stream, at, min_end, covered, format.max_count)
      is some(stop) {
    is_header_at(dictionary, stream, at, stop)
      or (trailer_before(stream, stop) >= covered
        and is_trailer_at(dictionary, stream, at, trailer_before(stream, stop)))
  }

  if at < stream.size {
    run_end = grammar.counted_run_end(dictionary, stream, at, format.max_count)
    ends_at_a_landmark(dictionary, stream, at + 1, min_end, max(covered, run_end else covered))
  }
}

// Says that "9=" or "10=" is at `at`.
spec fn has_framing_tag(text: [u8], at: Int) -> Bool {
  (text.get(at) == '9' and text.get(at + 1) == '=')
    or (text.get(at) == '1' and text.get(at + 1) == '0' and text.get(at + 2) == '=')
}

proof fn reads_a_framing_tag(text: [u8], at: Int) {
  claim if has_framing_tag(text, at) { grammar.tag_at(text, at) returns head and 9 <= head.0 <= 10 }
}

// In a stream that has the body's text at `at`, a raw field is a counted run.
proof fn Body.has_a_run(
  self,
  dictionary: Dictionary,
  stream: [u8],
  at: Int,
  equals: Int,
  end: Int,
  tag: Tag,
  size: Count,
  raw_start: Int,
) {
  require dictionary.layout == @dictionary.layout, dictionary.separator == @dictionary.separator
  require 0 <= at, appears_at(stream, @text, at), 0 <= equals < end < @text.size
  require @text[equals] == '=', @text[end] == dictionary.separator
  require count_of(@text[equals + 1..end]) is some(count) and count == size
  require grammar.tag_at(@text, end + 1) returns head and head == (tag, raw_start)
  require dictionary.layout.kind(tag) == :raw_value
  claim grammar.counted_run_end(dictionary, stream, at + equals, format.max_count)
    == at + raw_start + size
}

// A header's or a trailer's first separator is followed by a framing tag, so in a valid body it's
// in a raw value. Here the landmark begins at `mark`, and that separator is at `first`.
proof fn Body.hides(
  self,
  reading: Reading,
  dictionary: Dictionary,
  stream: [u8],
  at: Int,
  mark: Int,
  first: Int,
) {
  require @comes_of(reading), 0 <= at, appears_at(stream, @text, at)
  require dictionary.layout == @dictionary.layout, dictionary.separator == @dictionary.separator
  require 0 <= mark <= first, reading.at - 1 <= first < @text.size - 1
  require @text[first] == dictionary.separator, has_framing_tag(@text, first + 1)
  require every i in mark..first { @text[i] != dictionary.separator }
  decreases @text.size - reading.at

  claim not is_exposed(dictionary, stream, at, at + mark)

  @steps(reading)
  reads_a_framing_tag(@text, first + 1)
  next = @next(reading)
  if first >= next.at - 1 {
    @hides(next, dictionary, stream, at, mark, first)
  } else {
    (tag, start) = grammar.tag_at(@text, reading.at) catch _ { (0, 0) }
    end = grammar.next_separator(@text, start, dictionary.separator)
    if dictionary.layout.kind(tag) is :raw_count(value_tag)
        and count_of(@text[start..end]) is some(size) {
      (_, raw_start) = grammar.tag_at(@text, end + 1) catch _ { (0, 0) }
      prove end < mark and first < raw_start + size
      @has_a_run(dictionary, stream, at, start - 1, end, value_tag, size, raw_start)
    }
  }
}

// A search from the message's start, at `at`, doesn't `stop` inside it.
proof fn Body.hides_its_landmarks(self, dictionary: Dictionary, stream: [u8], at: Int, stop: Int) {
  spec reading = Reading { at: @start, level: nesting.top_level, outer: [], fields: [] }
  spec (marker, separator) = (dictionary.marker, dictionary.separator)

  require @comes_of(reading), 0 <= at < stop, appears_at(stream, @text, at)
  require dictionary.layout == @dictionary.layout, separator == @dictionary.separator
  require appears_at(@text, marker, 0), marker.size < @start
  require every i in marker.size..@start - 1 { @text[i].is_digit() }
  require grammar.has_trailer(stream, at + @text.size - 1, separator)
  require is_header_at(dictionary, stream, at, stop)
    or is_trailer_at(dictionary, stream, at, trailer_before(stream, stop))

  claim stop >= at + @text.size + 7

  is_header = is_header_at(dictionary, stream, at, stop)
  mark = if is_header { stop - at } else { trailer_before(stream, stop) - at }
  first = if is_header { mark + marker.size - 3 } else { mark }
  prove stream[at + first] == separator and has_framing_tag(stream, at + first + 1)
  if stop < at + @text.size + 7 { @hides(reading, dictionary, stream, at, mark, first) }
}
