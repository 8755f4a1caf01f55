// Why a Reader loses nothing when a visit fails, and it goes back for the items after that one.

part of reader

spec fn Reader.has_the_stream_of(self, earlier: Reader) -> Bool {
  @stream == earlier.stream
    and @origin == earlier.origin
    and identical(@dictionary, earlier.dictionary)
}

// Says that the buffer has the items that were found, and all that it takes to find them again.
spec fn Reader.has_buffered_items(self) -> Bool {
  @found.is_of(@buffer, @base)
    and (@base == @origin or @base + @dictionary.lookbehind() <= @found.offset)
}

// Says that it has read on from an earlier state, and has these items to visit.
spec fn Reader.follows(self, earlier: Reader, found: [grammar.Item], is_last: Bool) -> Bool {
  @has_the_stream_of(earlier) and every whole: List<u8> {
    if grammar.has_piece(whole, @stream, 0, is_last) and earlier.adds_up([], whole) {
      @adds_up(found, whole)
    }
  }
}

// Says that each item which an earlier state had found has been visited, or will be found again.
spec fn Reader.has_visited(self, earlier: Reader) -> Bool {
  @has_the_stream_of(earlier) and every whole: List<u8> {
    if earlier.adds_up(earlier.found.items, whole) { @adds_up([], whole) }
  }
}

// Says that these are the first of the items, and that the scanner is at the end of the last.
spec fn stops_among(visited: [grammar.Item], all: [grammar.Item], scanner: Scanner) -> Bool {
  visited.is_prefix_of(all)
    and visited.size > 0
    and scanner.position == visited[visited.size - 1].end
    and scanner.is_between_items()
}

proof fn Reader.goes_back(self, earlier: Reader) {
  require @has_the_stream_of(earlier)
  require stops_among(@visited, earlier.visited + earlier.found.items, @scanner)
  claim @has_visited(earlier)

  prove every whole: List<u8> {
    if earlier.adds_up(earlier.found.items, whole) { @adds_up([], whole) }
  } by {
    starts_again_after(@visited, @dictionary, whole, 0)
  }
}

// The plain parser carries nothing from one item to the next.
proof fn starts_again_after(first: [grammar.Item], dictionary: Dictionary, stream: [u8], at: Int) {
  spec all = grammar.items_from(dictionary, stream, at)

  require first.size > 0, first.is_prefix_of(all)
  decreases first.size

  claim first + grammar.items_from(dictionary, stream, first[first.size - 1].end) == all

  if first.size > 1 {
    starts_again_after(first[1..], dictionary, stream, first[0].end)
  }
}
