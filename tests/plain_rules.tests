// A plain judge of a dictionary's rules, written from README.md. It builds a tree of each message's
// entries from the description of its groups, and calls none of the package's code.

import tagwire { Form, PriceError, Reason, Rules }
import ./plain { Dialect, Item }

pub fn parse(dialect: Dialect, rules: Rules, stream: [u8]) -> List<Item> {
  plain.parse(dialect, stream).map(item => {
    :valid(fields) = item.verdict else return item
    judge(dialect, rules, located(dialect, stream[item.offset..], fields)) catch reason {
      return Item { ..item, verdict: :rejected(reason) }
    }

    item
  })
}

data Field { tag: Int, value: List<u8>, at: Int }

fn located(dialect: Dialect, message: [u8], fields: [plain.Field]) -> List<Field> {
  var at = 0, found = List<Field>()
  for _ in 0..2 { at += message[at..].find_or_end(dialect.separator) + 1 }
  for field in fields {
    found.push(Field { tag: field.tag, value: field.value, at })
    at += message[at..].find_or_end('=') + 1 + field.value.size + 1
  }

  found
}

// An entry's own fields, or the top level's if it has no group.
data Entry { group: Int?, fields: List<Field> = [] }

fn Entry.has(self, tag: Int) -> Bool { @fields.any(field => field.tag == tag) }

// Its entries are in the order in which they start, after the top level.
data Tree { entries: List<Entry> = [Entry { group: none }], next: Int = 0 }

// Gives the next field to an entry, and reads the raw value or the entries that it counts.
fn Tree.read_field(edit self, dialect: Dialect, fields: [Field], owner: Int) {
  field = fields[@next]
  @entries[owner].fields.push(field)
  @next += 1
  if dialect.raws.any(raw => raw.count == field.tag) { @read_field(dialect, fields, owner) }
  group = dialect.groups.first_where(each => each.count == field.tag) else return
  var entry = 0
  while fields.get(@next) is some(member) and group.members.any(tag => tag == member.tag) {
    if member.tag == group.members[0] {
      entry = @entries.size
      @entries.push(Entry { group: group.count })
    }

    @read_field(dialect, fields, entry)
  }
}

fn judge(dialect: Dialect, rules: Rules, fields: [Field]) fails Reason {
  var tree = Tree {}, repeats = Set<Int>()
  while tree.next < fields.size { tree.read_field(dialect, fields, 0) }
  for entry in tree.entries {
    for _, same in entry.fields.group_by(field => field.tag) {
      for field in same[1..] { repeats.add(field.at) }
    }
  }

  for field in fields {
    if repeats.has(field.at) and rules.singles.any(tag => tag == field.tag) {
      fail :repeated_field(field.tag, field.at)
    }

    for form in rules.forms { judge_form(form, field) }
  }

  for entry in tree.entries {
    for required in rules.required.filter(each => entry.group == Int(each.group)) {
      for tag in required.members {
        if not entry.has(tag) {
          fail :missing_member(required.group, tag, entry.fields[0].at)
        }
      }
    }
  }

  judge_type(rules, tree.entries[0])
}

fn judge_form(form: Form, field: Field) fails Reason {
  text = field.value.utf8_lossy()
  match form {
    :price(tag, places) => if tag == field.tag {
      _ = plain.scaled(text, places) catch refusal {
        why = PriceError.all.first_where(error => "{error}" == refusal.words) else never
        fail :bad_price(tag, field.at, why)
      }
    }
    :whole_number(tag) => {
      is_number = field.value.all(byte => byte is '0'..='9') and text.to_int() is not none
      if tag == field.tag and not is_number { fail :bad_number(tag, field.at) }
    }
    :choice(tag, values) => if tag == field.tag and not values.has(field.value) {
      fail :unlisted_value(tag, field.at)
    }
  }
}

fn judge_type(rules: Rules, top_level: Entry) fails Reason {
  type_tag = rules.type_tag else return
  field =
    top_level.fields.first_where(each => each.tag == type_tag) else fail :missing_field(type_tag)
  listed = rules.types.first_where(each => each.value == field.value) else fail :unknown_type
  for tag in listed.required {
    if not top_level.has(tag) { fail :missing_field(tag) }
  }
}
