// What each part of an index has found.

part of index

// What it has found, and then what the plain parser finds in the rest of the stream.
spec fn Part.all_items(self, dictionary: Dictionary, stream: [u8]) -> [Item] {
  items_in(@tables) + @scanner.items_left(dictionary, stream)
}

// Says that it has the plain parser's items so far, if an item does begin at its start.
spec fn Part.is_right(self, dictionary: Dictionary, stream: [u8]) -> Bool {
  0 <= @scanner.position <= @end <= stream.size
    and @all_items(dictionary, stream) == items_from(dictionary, stream, @start)
    and are_filled(@tables, stream, 0)
}

// Says that it has only gone further than `earlier`, in any stream that begins with `bytes`.
spec fn Part.follows(
  self,
  earlier: Part,
  dictionary: Dictionary,
  bytes: [u8],
  is_last: Bool,
) -> Bool {
  every stream: List<u8> {
    if grammar.has_piece(stream, bytes, 0, is_last) { @follows_in(earlier, dictionary, stream) }
  }
}

spec fn Part.follows_in(self, earlier: Part, dictionary: Dictionary, stream: [u8]) -> Bool {
  @all_items(dictionary, stream) == earlier.all_items(dictionary, stream)
    and (are_filled(@tables, stream, 0) or not are_filled(earlier.tables, stream, 0))
}

spec fn tables_in(parts: [Part]) -> [Table] { parts.flat_map(part => part.tables) }

proof fn splits_off_the_last(parts: [Part], bytes: [u8]) {
  require parts.size > 0

  spec (earlier, last) = (tables_in(parts[..parts.size - 1]), parts[parts.size - 1].tables)

  claim items_in(tables_in(parts)) == items_in(earlier) + items_in(last)
  claim are_filled(tables_in(parts), bytes, 0)
    == (are_filled(earlier, bytes, 0) and are_filled(last, bytes, 0))
}
