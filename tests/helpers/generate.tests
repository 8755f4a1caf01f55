// Makes random dialects, and random messages for them whose fields are known.

import random { Rng }
import tagwire { Dictionary }
import ../plain { Dialect, Field }
import ./messages
import ./samples

// The separators include the byte that pads a block, one with its top bit set, and a line end's.
pub fn any_dialect(edit rng: Rng) -> Dialect {
  Dialect {
    groups: samples.groups,
    raws: samples.raws,
    version: ["TW1", "", "LONG.VERSION.8=8.0"][rng.below(3)],
    separator: [u8('|'), 1, 0, 0xff, '\n', '\r'][rng.below(6)],
    max_body: [99_999_999, 300][rng.below(2)],
    has_line_ends: rng.below(2) == 0,
  }
}

pub fn dictionary_of(dialect: Dialect) -> Dictionary {
  Dictionary(
    dialect.groups, dialect.raws, dialect.version, dialect.separator, dialect.max_body,
    dialect.has_line_ends,
  )
}

// It may be empty, and always is if the dialect has no line ends.
pub fn any_line_end(edit rng: Rng, dialect: Dialect) -> Text {
  if dialect.has_line_ends { ["", "\n", "\r\n"][rng.below(3)] } else { "" }
}

// What comes after a message is usually just a line end.
pub fn any_gap(edit rng: Rng, dialect: Dialect) -> List<u8> {
  var gap = any_line_end(edit rng, dialect).into_bytes()
  while rng.below(4) == 0 {
    if rng.below(2) == 0 {
      gap.extend(["\n", "\r", "\r\n", "8=", "09:30 "][rng.below(5)])
    } else {
      gap.append(concat(["10=040", [dialect.separator], ["", "96="][rng.below(2)]]))
    }
  }

  gap
}

// Values are made of what could be mistaken for structure.
fn any_value(edit rng: Rng, dialect: Dialect) -> List<u8> {
  size = if rng.below(8) == 0 { rng.below(150) } else { rng.below(10) }
  var value = List<u8>()
  for _ in 0..size {
    byte = if rng.below(4) == 0 { u8(rng.below(256)) } else { "01895=.a"[rng.below(8)] }
    if byte != dialect.separator { value.push(byte) }
  }

  value
}

// Some are at the dialect's limit, or over it.
fn any_count(edit rng: Rng, dialect: Dialect) -> Int {
  if rng.below(4) > 0 { return rng.below(60) }
  [dialect.max_body, dialect.max_body + 1, 99_999_999][rng.below(3)]
}

fn any_raw_value(edit rng: Rng, dialect: Dialect) -> List<u8> {
  var value = List<u8>()
  for _ in 0..rng.below(5) {
    value.append(match rng.below(5) {
      0 => [dialect.separator]
      1 => concat([[dialect.separator], "10=123", [dialect.separator]])
      2 => framed(dialect, concat(["1=inner", [dialect.separator]]))
      3 => concat(["95={any_count(edit rng, dialect)}", [dialect.separator], "96="])
      else => any_value(edit rng, dialect)
    })
  }

  value
}

// Adds a field, along with the entries or the raw value that it counts.
pub fn add_field(edit rng: Rng, dialect: Dialect, tag: Int, depth: Int, edit fields: List<Field>) {
  if dialect.raws.first_where(raw => raw.count == tag) is some(raw) {
    value = any_raw_value(edit rng, dialect)
    fields.push(Field { tag, value: "{value.size}".into_bytes(), depth })
    fields.push(Field { tag: raw.value, value, depth })
  } else if dialect.groups.first_where(group => group.count == tag) is some(group) {
    count = rng.below(3)
    fields.push(Field { tag, value: count.zero_pad(rng.between(1, 8)).into_bytes(), depth })
    for _ in 0..count {
      var others = copy group.members[1..]
      rng.shuffle(edit others)
      add_field(edit rng, dialect, group.members[0], depth + 1, edit fields)
      for member in others[..rng.below(others.size + 1)] {
        add_field(edit rng, dialect, member, depth + 1, edit fields)
      }
    }
  } else {
    fields.push(Field { tag, value: any_value(edit rng, dialect), depth })
  }
}

pub fn any_fields(edit rng: Rng, dialect: Dialect) -> List<Field> {
  tags = [0, 7, 35, 555, 5555, 55_555, 999_998, 95, 100, 200]
  var fields = List<Field>()

  // A few messages have hundreds of fields.
  for _ in 0..rng.below(if rng.below(20) == 0 { 200 } else { 10 }) {
    add_field(edit rng, dialect, tags[rng.below(tags.size)], 0, edit fields)
  }

  fields
}

pub fn body_of(dialect: Dialect, fields: [Field]) -> List<u8> {
  fields.flat_map(field => concat(["{field.tag}=", field.value, [dialect.separator]]))
}

pub fn framed(dialect: Dialect, body: [u8]) -> List<u8> {
  messages.framed_bytes(body, dialect.version, dialect.separator)
}

// Changes, adds or removes a byte, or cuts out a run of them.
pub fn damage(edit rng: Rng, dialect: Dialect, edit bytes: List<u8>) {
  if bytes.is_empty() { return }
  at = rng.below(bytes.size)
  byte = [dialect.separator, '=', '0', '1', '8', '9', 'x'][rng.below(7)]
  match rng.below(4) {
    0 => bytes[at] = byte
    1 => bytes.insert(at, byte)
    2 => _ = bytes.remove(at)
    else => bytes.remove_range(at, rng.between(at, bytes.size))
  }
}

// Many of its messages are damaged, some before they're framed so that their bodies get read.
pub fn any_stream(edit rng: Rng, dialect: Dialect) -> List<u8> {
  var stream = List<u8>()
  for _ in 0..rng.below(8) {
    var fields = any_fields(edit rng, dialect)
    if rng.below(4) == 0 and not fields.is_empty() {
      at = rng.below(fields.size)
      match rng.below(3) {
        0 => _ = fields.remove(at)
        1 => fields.swap(at, rng.below(fields.size))
        else => fields[at].tag = [10, 96, 100, 270, 448, 1_234_567][rng.below(6)]
      }
    }

    var body = body_of(dialect, fields)
    if rng.below(4) == 0 { damage(edit rng, dialect, edit body) }
    var message = framed(dialect, body)
    if rng.below(4) == 0 { damage(edit rng, dialect, edit message) }
    stream.append(message + any_gap(edit rng, dialect))
  }

  stream
}
