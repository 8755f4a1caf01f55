// What each of a window's passes has done, and why they add up to `Window.holds`.

part of window

spec fn tokens_in(separators: [u64]) -> Int { separators.sum(mask => mask.count_ones()) }

// Says that the first few blocks have their masks and their ranks.
spec fn are_found(text: [u8], separator: u8, found: [u64], ranks: [u32], count: Int) -> Bool {
  count <= min(found.size, ranks.size) and every block in 0..count {
    ranks[block] == tokens_in(found[..block]) and every k in 0..block_size {
      has_bit(found[block], k) == (byte_at(text, block * block_size + k) == separator)
    }
  }
}

// Says that a token's head is the bytes after `at`.
spec fn has_head(text: [u8], at: Int, heads: [u8], size: Int, token: Int) -> Bool {
  has_planes(text, at, heads, size, token, head_size)
}

spec fn has_planes(text: [u8], at: Int, heads: [u8], size: Int, token: Int, count: Int) -> Bool {
  heads.size == head_size * size
    and 0 <= token < size
    and (count < 1 or heads[token] == byte_at(text, at + 1))
    and (count < 2 or heads[size + token] == byte_at(text, at + 2))
    and (count < 3 or heads[2 * size + token] == byte_at(text, at + 3))
    and (count < 4 or heads[3 * size + token] == byte_at(text, at + 4))
    and (count < 5 or heads[4 * size + token] == byte_at(text, at + 5))
}

spec fn tag_of_token(heads: [u8], size: Int, token: Int) -> Int {
  tag_of_head(
    byte_at(heads, token),
    byte_at(heads, size + token),
    byte_at(heads, 2 * size + token),
    byte_at(heads, 3 * size + token),
    byte_at(heads, 4 * size + token),
  )
}

// Says that the tokens before `first` are as they were.
spec fn are_kept(old_cuts: [u16], old_heads: [u8], cuts: [u16], heads: [u8], first: Int) -> Bool {
  size = cuts.size
  first <= size
    and old_cuts.size == size
    and old_heads.size == heads.size == head_size * size
    and every token in 0..first {
      cuts[token] == old_cuts[token]
        and heads[token] == old_heads[token]
        and heads[size + token] == old_heads[size + token]
        and heads[2 * size + token] == old_heads[2 * size + token]
        and heads[3 * size + token] == old_heads[3 * size + token]
        and heads[4 * size + token] == old_heads[4 * size + token]
    }
}

spec fn has_row(
  span: [u8],
  origins: [u16; row_size],
  row: [u8],
  first: Int,
  cuts: [u16],
  heads: [u8],
) -> Bool {
  row.size == row_size and every k in 0..row_size {
    has_head(span, row[k] % block_size, heads, cuts.size, first + k)
      and cuts[first + k] == (origins[k] + row[k]) % 0x1_0000
  }
}

// Says that the tokens from `first` on are those of the first `count` separators in a block.
spec fn has_tokens(
  text: [u8],
  origin: Int,
  mask: u64,
  first: Int,
  count: Int,
  cuts: [u16],
  heads: [u8],
) -> Bool {
  every k in 0..block_size {
    token = first + bits_before(mask, k)
    if has_bit(mask, k) and bits_before(mask, k) < count {
      has_head(text, k, heads, cuts.size, token) and cuts[token] == (origin + k) % 0x1_0000
    }
  }
}

// The same, for all of the first few blocks.
spec fn are_picked(
  text: [u8],
  origin: Int,
  separators: [u64],
  count: Int,
  cuts: [u16],
  heads: [u8],
) -> Bool {
  opaque

  count <= separators.size and every block in 0..count {
    every k in 0..block_size { is_picked(text, origin, separators, block, k, cuts, heads) }
  }
}

spec fn is_picked(
  text: [u8],
  origin: Int,
  separators: [u64],
  block: Int,
  k: Int,
  cuts: [u16],
  heads: [u8],
) -> Bool {
  opaque

  require 0 <= block < separators.size, 0 <= k < block_size

  at = block * block_size + k
  token = tokens_in(separators[..block]) + bits_before(separators[block], k)
  if has_bit(separators[block], k) {
    has_head(text, at, heads, cuts.size, token) and cuts[token] == (origin + at) % 0x1_0000
  } else {
    true
  }
}

proof fn is_within_count(mask: u64, k: Int) {
  require 0 <= k < block_size
  claim bits_before(mask, k) + Int(has_bit(mask, k)) <= mask.count_ones()

  numbers_its_bits(mask, k, 63)
}

proof fn picks_a_row(
  text: [u8],
  span: [u8],
  origins: [u16; row_size],
  row: [u8],
  mask: u64,
  first: Int,
  cuts: [u16],
  heads: [u8],
) {
  require span.size == span_size, every k in 0..span_size { span[k] == byte_at(text, k) }
  require every k in 0..row_size { origins[k] == origins[0] }
  require lists(row, mask), has_row(span, origins, row, first, cuts, heads)
  claim has_tokens(text, origins[0], mask, first, row_size, cuts, heads)
}

proof fn picks_a_block(
  text: [u8],
  origin: Int,
  separators: [u64],
  block: Int,
  old_cuts: [u16],
  old_heads: [u8],
  cuts: [u16],
  heads: [u8],
) {
  spec (at, first) = (block * block_size, tokens_in(separators[..block]))

  require 0 <= block < separators.size, at <= text.size, origin >= 0
  require are_picked(text, origin, separators, block, old_cuts, old_heads)
  require are_kept(old_cuts, old_heads, cuts, heads, first)
  require has_tokens(
    text[at..],
    (origin + at) % 0x1_0000,
    separators[block],
    first,
    separators[block].count_ones(),
    cuts,
    heads,
  )

  claim are_picked(text, origin, separators, block + 1, cuts, heads)

  prove every done in 0..block + 1 {
    every k in 0..block_size { is_picked(text, origin, separators, done, k, cuts, heads) }
  } by {
    is_within_count(separators[done], k)
    if done < block {
      prove tokens_in(separators[..done]) + separators[done].count_ones() <= first
      prove is_picked(text, origin, separators, done, k, old_cuts, old_heads)
    }
  }
}

// `block_count` and `room` are how many blocks and tokens are in use.
proof fn Window.reads_a_byte(
  self,
  bytes: [u8],
  separator: u8,
  block_count: Int,
  room: Int,
  at: Int,
) {
  spec (text, found, heads) =
    (bytes[@start..], @separators[..block_count], @heads[..head_size * room])

  require @start <= at < min(@end, bytes.size), @end == @start + block_count * block_size
  require block_count <= min(@separators.size, @ranks.size)
  require 0 <= room <= min(@tags.size, @cuts.size), head_size * room <= @heads.size
  require are_found(text, separator, found, @ranks[..block_count], block_count),
    tokens_in(found) + reach <= room
  require are_picked(text, @start % 0x1_0000, found, block_count, @cuts[..room], heads)
  require every token in 0..room - reach { @tags[token] == tag_of_token(heads, room, token) }

  claim @is_right_at(bytes, separator, at)

  (block, k) = ((at - @start) / block_size, (at - @start) % block_size)
  counts_a_bit(found[block], k)
  is_within_count(found[block], k)
  prove has_bit(found[block], k) == (bytes[at] == separator)
  prove tokens_in(found[..block + 1]) == tokens_in(found[..block]) + found[block].count_ones()
  prove tokens_in(found[..block + 1]) <= tokens_in(found)
  prove is_picked(text, @start % 0x1_0000, found, block, k, @cuts[..room], heads)
}

// Tokens are in the order of their separators, and leave none out.
internal proof fn Window.counts_separators(self, bytes: [u8], separator: u8, from: Int, to: Int) {
  require @holds(bytes, separator), @start <= from <= to < min(@end, bytes.size)
  decreases to - from
  claim @is_right_at(bytes, separator, from) and @is_right_at(bytes, separator, to)
  claim @token_of(to) - @token_of(from) <= to - from
  claim @token_of(to) - @token_of(from) >= Int(from < to and bytes[from] == separator)
  claim if every at in from + 1..to { bytes[at] != separator } {
    @token_of(to) <= @token_of(from) + 1
  }

  if from < to { @counts_separators(bytes, separator, from, to - 1) }
}

// A short tag is the one that the plain parser reads, if its field ends within the text.
pub proof fn reads_a_tag(bytes: [u8], start: Int, text: [u8], at: Int) {
  spec tag = short_tag(bytes, start + at)

  require appears_at(bytes, text, start), 0 <= at < text.size, tag != no_tag
  require not text[text.size - 1].is_digit(), text[text.size - 1] != '='

  claim grammar.tag_at(text, at) == (tag, at - 1 + value_offset(tag))
}
