// Makes random feeds, and random messages for them whose fields are known.

import random { Rng }
import tagwire { Dictionary }
import ../plain { Feed, Field }
import ./messages
import ./samples

// The separators include the byte that pads a block, one with its top bit set, and a line end's.
pub fn any_feed(edit rng: Rng) -> Feed {
  Feed {
    groups: samples.groups,
    raws: samples.raws,
    version: ["TW1", "", "LONG.VERSION.8=8.0"][rng.below(3)],
    separator: [u8('|'), 1, 0, 0xff, '\n', '\r'][rng.below(6)],
    max_body: [99_999_999, 300][rng.below(2)],
    has_line_ends: rng.below(2) == 0,
  }
}

pub fn dictionary_of(feed: Feed) -> Dictionary {
  Dictionary(
    feed.groups, feed.raws, feed.version, feed.separator, feed.max_body, feed.has_line_ends,
  )
}

// It may be empty, and always is if the feed has no line ends.
pub fn any_line_end(edit rng: Rng, feed: Feed) -> Text {
  if feed.has_line_ends { ["", "\n", "\r\n"][rng.below(3)] } else { "" }
}

// What comes after a message is usually just a line end.
pub fn any_gap(edit rng: Rng, feed: Feed) -> List<u8> {
  var gap = any_line_end(edit rng, feed).into_bytes()
  while rng.below(4) == 0 {
    if rng.below(2) == 0 {
      gap.extend(["\n", "\r", "\r\n", "8=", "09:30 "][rng.below(5)])
    } else {
      gap.append(concat(["10=040", [feed.separator], ["", "96="][rng.below(2)]]))
    }
  }

  gap
}

// Values are made of what could be mistaken for structure.
fn any_value(edit rng: Rng, feed: Feed) -> List<u8> {
  size = if rng.below(8) == 0 { rng.below(150) } else { rng.below(10) }
  var value = List<u8>()
  for _ in 0..size {
    byte = if rng.below(4) == 0 { u8(rng.below(256)) } else { "01895=.a"[rng.below(8)] }
    if byte != feed.separator { value.push(byte) }
  }

  value
}

// Some are at the feed's limit, or over it.
fn any_count(edit rng: Rng, feed: Feed) -> Int {
  if rng.below(4) > 0 { return rng.below(60) }
  [feed.max_body, feed.max_body + 1, 99_999_999][rng.below(3)]
}

fn any_raw_value(edit rng: Rng, feed: Feed) -> List<u8> {
  var value = List<u8>()
  for _ in 0..rng.below(5) {
    value.append(match rng.below(5) {
      0 => [feed.separator]
      1 => concat([[feed.separator], "10=123", [feed.separator]])
      2 => framed(feed, concat(["1=inner", [feed.separator]]))
      3 => concat(["95={any_count(edit rng, feed)}", [feed.separator], "96="])
      else => any_value(edit rng, feed)
    })
  }

  value
}

// Adds a field, along with the entries or the raw value that it counts.
pub fn add_field(edit rng: Rng, feed: Feed, tag: Int, depth: Int, edit fields: List<Field>) {
  if feed.raws.first_where(raw => raw.count == tag) is some(raw) {
    value = any_raw_value(edit rng, feed)
    fields.push(Field { tag, value: "{value.size}".into_bytes(), depth })
    fields.push(Field { tag: raw.value, value, depth })
  } else if feed.groups.first_where(group => group.count == tag) is some(group) {
    count = rng.below(3)
    fields.push(Field { tag, value: count.zero_pad(rng.between(1, 8)).into_bytes(), depth })
    for _ in 0..count {
      var others = copy group.members[1..]
      rng.shuffle(edit others)
      add_field(edit rng, feed, group.members[0], depth + 1, edit fields)
      for member in others[..rng.below(others.size + 1)] {
        add_field(edit rng, feed, member, depth + 1, edit fields)
      }
    }
  } else {
    fields.push(Field { tag, value: any_value(edit rng, feed), depth })
  }
}

pub fn any_fields(edit rng: Rng, feed: Feed) -> List<Field> {
  tags = [0, 7, 35, 555, 5555, 55_555, 999_998, 95, 100, 200]
  var fields = List<Field>()

  // A few messages have hundreds of fields.
  for _ in 0..rng.below(if rng.below(20) == 0 { 200 } else { 10 }) {
    add_field(edit rng, feed, tags[rng.below(tags.size)], 0, edit fields)
  }

  fields
}

pub fn body_of(feed: Feed, fields: [Field]) -> List<u8> {
  fields.flat_map(field => concat(["{field.tag}=", field.value, [feed.separator]]))
}

pub fn framed(feed: Feed, body: [u8]) -> List<u8> {
  messages.framed_bytes(body, feed.version, feed.separator)
}

// Changes, adds or removes a byte, or cuts out a run of them.
pub fn damage(edit rng: Rng, feed: Feed, edit bytes: List<u8>) {
  if bytes.is_empty() { return }
  at = rng.below(bytes.size)
  byte = [feed.separator, '=', '0', '1', '8', '9', 'x'][rng.below(7)]
  match rng.below(4) {
    0 => bytes[at] = byte
    1 => bytes.insert(at, byte)
    2 => _ = bytes.remove(at)
    else => bytes.remove_range(at, rng.between(at, bytes.size))
  }
}

// Many of its messages are damaged, some before they're framed so that their bodies get read.
pub fn any_stream(edit rng: Rng, feed: Feed) -> List<u8> {
  var stream = List<u8>()
  for _ in 0..rng.below(8) {
    var fields = any_fields(edit rng, feed)
    if rng.below(4) == 0 and not fields.is_empty() {
      at = rng.below(fields.size)
      match rng.below(3) {
        0 => _ = fields.remove(at)
        1 => fields.swap(at, rng.below(fields.size))
        else => fields[at].tag = [10, 96, 100, 270, 448, 1_234_567][rng.below(6)]
      }
    }

    var body = body_of(feed, fields)
    if rng.below(4) == 0 { damage(edit rng, feed, edit body) }
    var message = framed(feed, body)
    if rng.below(4) == 0 { damage(edit rng, feed, edit message) }
    stream.append(message + any_gap(edit rng, feed))
  }

  stream
}
