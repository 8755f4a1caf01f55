// Makes random groups and rules, and streams whose messages often break those rules.

import random { Rng }
import tagwire { Dictionary, Form, Group, MessageType, Raw, Required, Rules, Tag }
import ../plain { Dialect }
import ./generate

// `top_level` has the tags that a message may have there, and begins with two plain ones.
pub data Market { dialect: Dialect, top_level: List<Tag>, rules: Rules = Rules {} }

// Each depth has two groups, which share their members but may begin their entries differently.
pub fn Market.new(edit rng: Rng) -> Market {
  var tags: List<Tag> = List.filled_by(30, i => 11 + i * i * 11)
  tags.extend(if rng.below(3) == 0 { [0, 10_000, 16_383, 999_999] } else { [0, 1, 2, 9999] })
  rng.shuffle(edit tags)

  var dialect = Dialect { ..generate.any_dialect(edit rng), groups: [], raws: [] }
  var counts = List<Tag>()
  for level in tags[4..].chunks(6).list()[..rng.between(1, 5)] {
    var members = level[..3] + counts
    dialect.raws.push(Raw { count: level[2], value: level[3] })
    counts = level[4..]
    for count in counts {
      rng.shuffle(edit members)
      dialect.groups.push(Group { count, members })
    }
  }

  dialect.raws.push(Raw { count: tags[2], value: tags[3] })
  var market = Market { dialect, top_level: tags[..3] + counts }
  for _ in 0..rng.below(40) { market.try_a_rule(edit rng, tags) }
  market
}

pub fn Market.dictionary(self) -> Dictionary { generate.dictionary_of(@dialect).with_rules(@rules) }

const values: List<List<u8>> = [
  "1", "12", "", "x", ".", "1.5", "-2", "1.250", "1.2.", "12345678", "1234567.8", "x12345678",
  "9223372036854775807", "9223372036854775808",
]

// Most keep every form, so that later rules get their turn.
fn any_value(edit rng: Rng, odds: Int) -> List<u8> {
  values[rng.below(if rng.below(odds) == 0 { values.size } else { 2 })]
}

fn some_of(edit rng: Rng, tags: [Tag]) -> List<Tag> {
  List.filled_by(rng.below(3), _ => tags[rng.below(tags.size)])
}

fn Market.with_raw_values(self, tags: [Tag]) -> List<Tag> {
  tags + @dialect.raws.filter(raw => tags.has(raw.count)).map(raw => raw.value)
}

fn Market.try_a_rule(edit self, edit rng: Rng, tags: [Tag]) {
  tag = tags[rng.below(tags.size)]
  match rng.below(8) {
    0 | 1 | 2 => @rules.singles.push(tag)
    3 => {
      group = @dialect.groups[rng.below(@dialect.groups.size)]
      members = some_of(edit rng, @with_raw_values(group.members))
      @rules.required.push(Required { group: group.count, members })
    }
    4 => {
      own = @with_raw_values(@top_level)
      @rules.type_tag = @top_level[0]
      @rules.types =
        values[..3].map(value => MessageType { value, required: some_of(edit rng, own) })
    }
    else => {
      forms: List<Form> = [
        :price(tag, [0, 1, 2, 10, 11, 18][rng.below(6)]),
        :whole_number(tag),
        :choice(tag, values[..rng.between(2, 6)]),
      ]

      @rules.forms.push(forms[rng.below(3)])
      _ = @dictionary() catch :two_forms(_) | :count_or_raw_value(_) {
        _ = @rules.forms.pop()
        return
      }
    }
  }
}

// Repeating a field that counts nothing leaves most messages well formed.
fn Market.any_body(self, edit rng: Rng) -> List<u8> {
  var fields = List<plain.Field>(), body = List<u8>(), tags = copy @top_level
  rng.shuffle(edit tags)
  for tag in tags[rng.below(3)..] + some_of(edit rng, tags).first_items(rng.below(2)) {
    generate.add_field(edit rng, @dialect, tag, 0, edit fields)
  }

  odds = [2, 10, 100][rng.below(3)]
  for field in fields {
    is_plain = @dialect.groups.all(group => group.count != field.tag)
      and @dialect.raws.all(raw => raw.count != field.tag and raw.value != field.tag)
    for _ in 0..=Int(is_plain and rng.below(30) == 0) {
      value = if is_plain { any_value(edit rng, odds) } else { field.value }
      zeros = if rng.below(100) == 0 { 6 } else { 1 }
      body.append(concat(["{field.tag.zero_pad(zeros)}=", value, [@dialect.separator]]))
    }
  }

  body
}

pub fn Market.any_stream(self, edit rng: Rng) -> List<u8> {
  var stream = List<u8>()
  for _ in 0..30 {
    var message = generate.framed(@dialect, @any_body(edit rng))
    if rng.below(30) == 0 { generate.damage(edit rng, @dialect, edit message) }
    stream.append(message + generate.any_gap(edit rng, @dialect))
  }

  stream
}
