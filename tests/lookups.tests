// Compares the package with the plain parser under random dictionaries, on both sides of each limit
// of a packed message. The lookups are compared with a search of the plain parser's fields.

import random { Rng }
import tagwire { Dictionary, Entries, Group, Index, Raw, Tag }
import ./helpers/generate
import ./helpers/reading { copied, copied_field }
import ./plain { Dialect }

// Up to five groups, which may be nested or share members. A few have too many to hash.
fn any_dialect(edit rng: Rng) -> Dialect {
  var groups = List<Group>()
  for i in 0..rng.between(1, 5) {
    base = [20, 200, 2000, 9980][if rng.below(12) == 0 { 3 } else { rng.below(3) }] + i
    size = if base > 100 and rng.below(6) == 0 { 40 } else { rng.between(1, 6) }
    var members = List.filled_by(size, k => Tag(base + 5 * k))
    if i > 0 {
      match rng.below(4) {
        0 => members = groups[i - 1].members
        1 => {}
        else => members.insert(rng.below(min(size, 2) + 1), groups[i - 1].count)
      }
    } else if rng.below(3) == 0 {
      members.insert(rng.below(2), 97)
    }

    groups.push(Group { count: [1, 11, 111, 1111, 1112][i], members })
  }

  raws = [Raw { count: 95, value: 96 }, Raw { count: 97, value: 5000 }]
  Dialect { ..generate.any_dialect(edit rng), groups, raws, max_body: 99_999_999 }
}

fn any_message(edit rng: Rng, dialect: Dialect) -> List<u8> {
  counts = dialect.groups.map(group => group.count)
  outermost = counts.filter(count => not dialect.groups.any(group => group.members.has(count)))
  tags = outermost + outermost + [0, 7, 95, 555, 9000, 16_383, 777_777]
  var fields = List<plain.Field>()
  for _ in 0..rng.below(5) {
    generate.add_field(edit rng, dialect, tags[rng.below(tags.size)], 0, edit fields)
  }

  if rng.below(3) == 0 and not fields.is_empty() {
    (at, other) = (rng.below(fields.size), rng.below(fields.size))
    match rng.below(3) {
      0 => _ = fields.remove(at)
      1 => fields.swap(at, other)
      else => fields.insert(at, fields[other])
    }
  }

  var body = generate.body_of(dialect, fields)
  if rng.below(5) == 0 { generate.damage(edit rng, dialect, edit body) }
  generate.framed(dialect, body)
}

// The last two differ from tags that are there only in their high bits.
fn tags_to_try(fields: [plain.Field]) -> List<Int> {
  first = (fields.first()?.tag else 0) % (1 << 14)
  Set.of(fields.map(field => field.tag) + [3, 10, first + (1 << 14), first + (1 << 16)]).keys()
}

fn first_with(fields: [plain.Field], tag: Int, depth: Int) -> Int? {
  fields.find_where(field => field.tag == tag and field.depth == depth)
}

// `fields` are those of the message or the entry that was asked for `count_tag`'s entries.
fn check_entries(entries: Entries, fields: [plain.Field], count_tag: Int, depth: Int) {
  var expected = List<List<plain.Field>>()
  rest = if first_with(fields, count_tag, depth) is some(at) {
    fields[at + 1..]
  } else {
    fields[..0]
  }

  for field in rest {
    if field.depth <= depth { break }
    if field.tag == rest[0].tag and field.depth == depth + 1 { expected.push([]) }
    expected[expected.size - 1].push(field)
  }

  expect entries.map(entry => entry.fields().map(copied_field)) == expected
  for i, entry in entries.list() {
    inside = expected[i]
    for tag in tags_to_try(inside) + [count_tag, rest[rest.size - 1].tag] {
      expect entry.get(tag).map(copied_field)
        == first_with(inside, tag, depth + 1).map(at => inside[at])
      check_entries(entry.entries(tag), inside, tag, depth + 1)
    }
  }
}

fn check(dialect: Dialect, stream: [u8]) {
  index =
    Index(Dictionary(dialect.groups, dialect.raws, dialect.version, dialect.separator), stream)
  expect index.items().map(copied) == plain.parse(dialect, stream)
  for item in index.items() {
    :message(message) = item else continue
    fields = message.fields().map(copied_field)
    for tag in tags_to_try(fields) {
      expect message.get(tag).map(copied_field) == first_with(fields, tag, 0).map(at => fields[at])
      check_entries(message.entries(tag), fields, tag, 0)
    }
  }
}

test "fields, reasons and lookups are the plain parser's, under any dictionary" (seed: u64) {
  var rng = random.new(seed), stream = List<u8>()
  dialect = any_dialect(edit rng)
  for _ in 0..12 { stream.append(any_message(edit rng, dialect)) }
  check(dialect, stream)
}

fn check_bodies(bodies: [Text]) {
  groups = [
    Group { count: 1, members: [21, 31, 2, 50_001] },
    Group { count: 2, members: [22, 3] },
    Group { count: 3, members: [23, 4] },
    Group { count: 4, members: [24] },
  ]

  raws = [Raw { count: 95, value: 96 }]
  dialect = Dialect { groups, raws, version: "TW1", separator: '|', max_body: 99_999_999 }
  check(dialect, bodies.flat_map(body => generate.framed(dialect, body)))
}

test "a run of fields may be of any length" {
  n = each(0..135)
  check_bodies([
    "{"7=|".repeat(n)}1={n}|{"21=a|".repeat(n)}55=b|",
    "1=2|21=a|{"31=|".repeat(n)}2={n}|{"22=|".repeat(n)}21=b|31=c|",
    "{"7=|".repeat(n)}70000=a|1=1|21=a|{"31=|".repeat(n)}50001=b|50001=c|",
    "1={n + 1}|{"21=a|".repeat(n)}",
  ])
}

test "a message is read alike on each side of the limits of packing" {
  deep = "1=1|21=a|2=1|22=b|3=1|23=c|"
  check_bodies([deep, "{deep}4=0|7=e|", "{deep}4=1|24=d|7=e|"])
  check_bodies(["9999=a|", "10000=a|", "0=a|", "00=a|", "07=a|7=b|", "1=2|21=a|021=b|"])

  check_bodies(["16383=a|010000=b|10000=c|", "1=1|21=a|70000=b|", "1=1|21=a|2=1|22=b|50001=c|"])
  check_bodies(["50001=a|", "1=0|50001=a|", "1=1|50001=a|21=b|", "1234567=a|", "70000|"])

  // With 65,507 bytes in its value, the message has 65,535.
  value = "x".repeat(each(65_507, 65_508, 65_520))
  check_bodies(["7=a|", "5={value}|6=b|", "7=c|"])
}

test "tag 0 may be any member of a group, though it has the lowest key at its depth" {
  (first, second) = each((0, 21), (21, 0))
  groups = [Group { count: 1, members: [first, second] }]
  dialect = Dialect { groups, raws: [], version: "TW1", separator: '|', max_body: 99 }
  check(dialect, generate.framed(dialect, "1=2|{"{first}=a|{second}=b|".repeat(2)}7=c|"))
}
