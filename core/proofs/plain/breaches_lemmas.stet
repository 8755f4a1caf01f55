// How a message's entries look to a pass that has read its fields up to `i`.

part of breaches

// Says that an entry, or the top level, begins at `first` and hasn't ended before `i`.
pub spec fn is_open(fields: [Field], first: Int, depth: Int, i: Int) -> Bool {
  0 <= first <= i <= fields.size
    and if depth == 0 {
      first == 0
    } else {
      begins_entry(fields, first)
        and fields[first].depth == depth
        and every k in first + 1..i { not fields[k].ends_entry(fields[first].tag, depth) }
    }
}

// Returns the last field before `i` that has this tag, or -1.
pub spec fn last_with(fields: [Field], tag: Int, i: Int) -> Int {
  require 0 <= i <= fields.size
  claim -1 <= result < i and (result == -1 or fields[result].tag == tag)
  claim every k in result + 1..i { fields[k].tag != tag }

  if i == 0 or fields[i - 1].tag == tag { i - 1 } else { last_with(fields, tag, i - 1) }
}

pub proof fn stays_in_its_group(fields: [Field], first: Int, i: Int) {
  require 0 <= i < fields.size, fields[i].depth > 0, is_open(fields, first, fields[i].depth, i)
  claim count_of(fields, i) == count_of(fields, first)
}

pub proof fn is_in_the_open_entry(fields: [Field], first: Int, i: Int) {
  require 0 <= first <= i < fields.size, is_open(fields, first, fields[i].depth, i + 1)
  claim entry_start(fields, i) == first and (i == first or not begins_entry(fields, i))
}

pub proof fn has_an_entry(fields: [Field], i: Int) {
  require are_layered(fields), 0 <= i < fields.size
  claim fields[entry_start(fields, i)].depth == fields[i].depth
  claim entry_start(fields, i) > count_of(fields, i)

  first = count_of(fields, i) + 1
  prove fields[first].depth == fields[i].depth
}

// An open entry has a tag if and only if it has the last field with that tag.
pub proof fn owns_the_last(fields: [Field], first: Int, depth: Int, i: Int, tag: Int) {
  require are_layered(fields), is_open(fields, first, depth, i)

  spec last = last_with(fields, tag, i)

  claim has_own(fields, first, i, tag, depth) == (last >= 0 and entry_start(fields, last) == first)

  if has_own(fields, first, i, tag, depth) { prove last >= first and fields[last].depth == depth }
}
