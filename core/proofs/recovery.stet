// Why a search of some of a stream's bytes is the plain parser's search of all of them.

part of recovery

// A call of `skip_damage`.
pub spec data Search {
  dictionary: Dictionary,
  bytes: List<u8>,
  from: Int,
  min_end: Int,
  run_end: Int,
  max_count: Count,
  is_last: Bool,
}

// Says that the plain parser gets there too, in any stream that has these bytes.
pub spec fn Search.gets_to(self, progress: Progress) -> Bool {
  match progress {
    :ended(end) => @ends_at(end)
    :paused(at, covered) => @passes(at, covered)
  }
}

pub spec fn Search.ends_at(self, end: Int) -> Bool {
  opaque

  every stream: List<u8> {
    every base: Size {
      if has_piece_from(stream, @bytes, base, @from, @is_last) {
        @end_in(stream, base, @from, @run_end) == base + end
      }
    }
  }
}

pub spec fn Search.passes(self, at: Int, covered: Int) -> Bool {
  opaque

  every stream: List<u8> {
    every base: Size {
      if has_piece_from(stream, @bytes, base, @from, @is_last) {
        @end_in(stream, base, @from, @run_end) == @end_in(stream, base, at, covered)
      }
    }
  }
}

pub spec fn Search.end_in(self, stream: [u8], base: Int, at: Int, covered: Int) -> Int? {
  damage_end(@dictionary, stream, base + at, base + @min_end, base + covered, @max_count)
}

// Says that the plain parser finds a lone trailer of this size, or none if it's 0, in any stream
// that has these bytes.
pub spec fn is_lone_trailer_size(
  dictionary: Dictionary,
  bytes: [u8],
  at: Int,
  is_last: Bool,
  size: Int,
) -> Bool {
  opaque

  every stream: List<u8> {
    every base: Size {
      if has_piece_from(stream, bytes, base, at - dictionary.lookbehind(), is_last) {
        if grammar.is_lone_trailer(dictionary, stream, base + at) {
          base + at + size == grammar.after_line_end(dictionary, stream, base + at + 7)
        } else {
          size == 0
        }
      }
    }
  }
}

spec fn fits_a_trailer(bytes: [u8], at: Int) -> Bool {
  byte = bytes.get(at) else return false
  match at {
    1 => byte == '1'
    2 => byte == '0'
    3 => byte == '='
    4..=6 => byte.is_digit()
    else => byte == bytes[0]
  }
}

// An undecided landmark says that there's nothing.
spec fn is_at(
  dictionary: Dictionary,
  stream: [u8],
  at: Int,
  max_count: Count,
  found: Landmark,
) -> Bool {
  (found == :header) == appears_at(stream, dictionary.marker, at)
    and (found == :trailer) == grammar.has_trailer(stream, at, dictionary.separator)
    and counted_run_end(dictionary, stream, at, max_count)
      == if found is :raw_run(size) { at + size } else { none }
}

proof fn Search.steps(self, at: Int, covered: Int, found: Landmark) {
  spec line_end = grammar.after_line_end(@dictionary, @bytes, at + 8)
  spec is_decided = line_ends.is_decided(@dictionary, @bytes, at + 8, @is_last)

  require 0 <= @from <= at < @bytes.size <= 1 << 48, @passes(at, covered)
  require found == landmark(@dictionary, @bytes[at..], @max_count)

  claim match found {
    :header if at >= covered and at >= @min_end => @ends_at(at)
    :trailer if at >= covered and at + 8 >= @min_end => @ends_at(line_end) or not is_decided
    :raw_run(size) => @passes(at + 1, max(covered, at + size))
    :undecided if not @is_last => true
    else => @passes(at + 1, covered)
  }

  prove every stream: List<u8> {
    every base: Size {
      if has_piece_from(stream, @bytes, base, @from, @is_last)
          and (@is_last or found != :undecided) {
        @end_in(stream, base, at, covered) == match found {
          :header if at >= covered and at >= @min_end => base + at
          :trailer if at >= covered and at + 8 >= @min_end =>
            grammar.after_line_end(@dictionary, stream, base + at + 8)
          :raw_run(size) => @end_in(stream, base, at + 1, max(covered, at + size))
          else => @end_in(stream, base, at + 1, covered)
        }
      }
    }
  } by {
    finds_what_is_there(@dictionary, @bytes[at..], @max_count, found, stream, base + at)
  }
}

proof fn finds_what_is_there(
  dictionary: Dictionary,
  bytes: [u8],
  max_count: Count,
  found: Landmark,
  stream: [u8],
  at: Int,
) {
  require 0 < bytes.size <= 1 << 48, found == landmark(dictionary, bytes, max_count)
  require has_piece(stream, bytes, at, found == :undecided)
  claim is_at(dictionary, stream, at, max_count, found)
}
