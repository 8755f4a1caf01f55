// Why the plain parser's rejections end where the rules say.

part of rules

// What the frame is, after a whole header that's within the limit.
proof fn reads_a_header(dictionary: Dictionary, stream: [u8], at: Int, start: Int, end: Int) {
  spec separator = dictionary.separator

  require 0 <= at < stream.size <= Size.max_items()
  require stated_length(dictionary, stream, at, start) is some(length) and end == start + length
  require end - start <= dictionary.max_body_size

  claim match grammar.frame_of(dictionary, stream[at..]) {
    :sound(_, last) => at + last == end and grammar.has_trailer(stream, end - 1, separator)
    :incomplete(length) => length is some(stated) and stated == end - start
    :broken(reason, min_size) => {
      near = at + min_size - 4
      (min_size == 1
          or (end - 2 <= near <= end and grammar.has_checksum_tag(stream, near, separator)))
        and grammar.count_limit(dictionary, reason) == dictionary.max_body_size
        and (end + 7 <= stream.size or reason == :wrong_length(end - start))
    }
  }

  length = digits.leading(stream[at..][dictionary.marker.size..])
  prove length.size == start - 1 - at - dictionary.marker.size
  prove length.value == end - start
  unfold grammar.frame_of(dictionary, stream[at..])
}

proof fn stops_at_a_header(
  dictionary: Dictionary,
  stream: [u8],
  at: Int,
  min_end: Int,
  covered: Int,
  next: Int,
) {
  spec limit = dictionary.max_body_size

  require 0 <= at <= next, min_end <= next, covered <= next
  require appears_at(stream, dictionary.marker, next)
  require every equals in at..next {
    if grammar.counted_run_end(dictionary, stream, equals, format.max_count) is some(run_end)
        and run_end > next {
      digits.leading(stream[equals + 1..]).value > limit
    }
  }

  decreases next - at

  claim grammar.damage_end(dictionary, stream, at, min_end, covered, limit) is some(end)
    and end <= next

  unfold grammar.damage_end(dictionary, stream, at, min_end, covered, limit)
  if at < next {
    unfold grammar.counted_run_end(dictionary, stream, at, limit)
    unfold grammar.counted_run_end(dictionary, stream, at, format.max_count)
    reach = max(covered, grammar.counted_run_end(dictionary, stream, at, limit) else covered)
    stops_at_a_header(dictionary, stream, at + 1, min_end, reach, next)
  }
}
