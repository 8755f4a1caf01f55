// Sets of short tags that fit in a vector, so that 32 tags can be looked up at once.

must only panic explicitly

import masks
import ./format { Tag }
import ./table { short_tag_limit }

const lanes = 32

type Row = [u16; lanes]

// A group's plain members, in a hash table with no collisions. It may leave some out, but it never
// has a tag that isn't one.
pub type Members { slots: Row, multiplier: u16, first: u16 }

const vacant: u16 = 0xffff
const max_tries = 256

// `first` is the tag that begins each entry, which needn't be among `plain`.
pub fn Members.new(plain: [Tag], first: Tag) -> Members {
  claim every tag in 0..short_tag_limit {
    (plain.has(tag) or not result.has(u16(tag))) and result.is_first(u16(tag)) == (tag == first)
  }

  tags = plain.filter(tag => tag < short_tag_limit).map(tag => u16(tag))
  var multiplier: u16 = 1, most = 0, candidate: u16 = 1
  for _ in 0..max_tries {
    if most == min(tags.size, lanes) { break }
    candidate = candidate *% 25_173 +% 13_849
    var used: u32 = 0
    for tag in tags { used |= u32(1) << slot_of(tag, candidate) }
    if used.count_ones() > most { (multiplier, most) = (candidate, used.count_ones()) }
  }

  // Where two collide, the one that's listed earlier is likelier to be common.
  var slots = [vacant; lanes]
  for tag in reverse tags { slots[slot_of(tag, multiplier)] = tag }

  Members { slots, multiplier, first: if first < short_tag_limit { u16(first) } else { vacant } }
}

pub spec fn Members.has(self, tag: u16) -> Bool { @slots[slot_of(tag, @multiplier)] == tag }

pub spec fn Members.is_first(self, tag: u16) -> Bool { @first == tag }

inline fn slot_of(tag: u16, multiplier: u16) -> u16 { (tag *% multiplier) >> 11 }

// Returns a bit for each of 64 tags that isn't known to be a plain member.
pub inline fn Members.others(self, tags: [u16]) -> u64 {
  require tags.size == 2 * lanes
  claim every k in 0..2 * lanes { has_bit(result, k) == not @has(tags[k]) }

  bits_of(tags, row => {
    var slots = [u16(0); lanes], found = [u16(0); lanes]
    for k in 0..lanes { slots[k] = @slots[k] }
    for k in 0..lanes { found[k] = slots[slot_of(row[k], @multiplier)] }
    masks.bitmask_x32(k => found[k] != row[k])
  })
}

// Returns a bit for each of 64 tags that begins an entry.
pub inline fn Members.firsts(self, tags: [u16]) -> u64 {
  require tags.size == 2 * lanes
  claim every k in 0..2 * lanes { has_bit(result, k) == @is_first(tags[k]) }

  bits_of(tags, row => masks.bitmask_x32(k => row[k] == @first))
}

// The tags that the format or a dictionary names, in a Bloom filter. It may have some others too,
// but it never leaves one out.
pub type Named { direct: Row, hashed: Row }

pub fn Named.new(tags: [Tag]) -> Named {
  claim every tag in tags { tag >= short_tag_limit or result.has(u16(tag)) }

  var named = Named { direct: [0; lanes], hashed: [0; lanes] }
  for tag in tags {
    if tag >= short_tag_limit { continue }
    set_bit(edit named.direct, u16(tag))
    set_bit(edit named.hashed, hash(u16(tag)))
  }

  named
}

pub spec fn Named.has(self, tag: u16) -> Bool {
  is_set(@direct, tag) and is_set(@hashed, hash(tag))
}

spec fn is_set(row: Row, bit: u16) -> Bool { (row[bit & 31] >> ((bit >> 5) & 15)) & 1 == 1 }

inline fn hash(tag: u16) -> u16 { (tag *% 40_503) >> 7 }

fn set_bit(edit row: Row, bit: u16) {
  claim is_set(row, bit) and every other: u16 { is_set(row, other) or not is_set(old row, other) }

  row[bit & 31] |= u16(1) << ((bit >> 5) & 15)
}

// Returns a bit for each of 32 tags that may be named.
pub inline fn Named.among(self, tags: [u16]) -> u32 {
  require tags.size == lanes
  claim every k in 0..lanes { has_bit(result, k) == @has(tags[k]) }

  var direct = [u16(0); lanes], hashed = [u16(0); lanes], found = [u16(0); lanes]
  for k in 0..lanes { (direct[k], hashed[k]) = (@direct[k], @hashed[k]) }
  for k in 0..lanes {
    (tag, mixed) = (tags[k], hash(tags[k]))
    found[k] = (direct[tag & 31] >> ((tag >> 5) & 15)) & (hashed[mixed & 31] >> (mixed >> 5))
  }

  masks.bitmask_x32(k => found[k] & 1 != 0)
}

inline fn bits_of(tags: [u16], test: fn(Row) -> u32) -> u64 {
  require tags.size == 2 * lanes

  var low = [u16(0); lanes], high = [u16(0); lanes]
  for k in 0..lanes { (low[k], high[k]) = (tags[k], tags[lanes + k]) }
  u64(test(low)) | u64(test(high)) << lanes
}
