// Makes up a day's market feed.

import random { Rng }
import tagwire { Dictionary, Group, MessageType, Raw, Required, Rules }
import ../tests/helpers/messages { framed }

// `fields` and `price_total` only count the messages that aren't damaged.
pub data TradingDay {
  bytes: List<u8> = [],
  messages: Int = 0,
  damaged: Int = 0,
  fields: Int = 0,
  price_total: Int = 0,
}

const largest_body = 980

pub const groups = [
  Group { count: 268, members: [269, 270, 271, 1023, 346, 290, 273, 453] },
  Group { count: 453, members: [448, 447, 452, 802] },
  Group { count: 802, members: [523, 803] },
  Group { count: 146, members: [48, 22, 207, 454] },
  Group { count: 454, members: [455, 456] },
  Group { count: 555, members: [600, 602, 623, 624, 566] },
  Group { count: 711, members: [311, 309, 305] },
  Group { count: 864, members: [865, 866, 1145] },
  Group { count: 870, members: [871, 872] },
  Group { count: 1141, members: [1022, 264, 1021] },
  Group { count: 78, members: [79, 80, 467] },
  Group { count: 136, members: [137, 138, 139] },
]

pub const raws = [
  Raw { count: 95, value: 96 },
  Raw { count: 354, value: 355 },
  Raw { count: 212, value: 213 },
]

// Every message that isn't damaged keeps these.
pub const rules = Rules {
  forms: [
    :price(270, 4),
    :price(31, 2),
    :whole_number(34),
    :whole_number(32),
    :whole_number(271),
    :choice(269, ["0", "1"]),
    :choice(54, ["1", "2"]),
  ],
  singles: [35, 34, 55, 31, 32, 54, 268, 270, 271, 452],
  required: [Required { group: 268, members: [270, 271] }, Required { group: 453, members: [452] }],
  type_tag: 35,
  types: [
    MessageType { value: "X", required: [34, 55, 268] },
    MessageType { value: "T", required: [34, 55, 31, 32, 54] },
    MessageType { value: "0", required: [34, 55] },
  ],
}

pub fn dictionary() -> Dictionary { Dictionary(groups, raws, separator: '|') }

pub fn TradingDay.new(size: Size) -> TradingDay {
  var day = TradingDay {}, rng = random.new(1)
  day.bytes.reserve(size + 2 * largest_body)
  while day.bytes.size < size {
    body = any_body(edit rng, day.messages + day.damaged)
    if body.text.size > largest_body { continue }
    if rng.below(1000) == 0 {
      day.bytes.extend(damaged(edit rng, body.text))
      day.damaged += 1
    } else {
      day.bytes.extend(framed(body.text))
      day.messages += 1
      day.fields += body.fields
      day.price_total += body.price_total
    }
  }

  day
}

data Body { text: Text = "", fields: Int = 0, price_total: Int = 0 }

fn Body.add(edit self, tag: Int, value: Str) {
  @text.add("{tag}={value}|")
  @fields += 1
}

// Of 20 messages, 17 are book updates, two are trades and one is a heartbeat.
fn any_body(edit rng: Rng, sequence: Int) -> Body {
  kind = match rng.below(20) {
    0 => "0"
    1 | 2 => "T"
    else => "X"
  }

  var body = Body {}
  body.add(35, kind)
  body.add(49, "EXCHANGE")
  body.add(56, "DESK{rng.below(20)}")
  body.add(34, "{sequence}")
  body.add(52, "20270107-09:30:00.{rng.below(1_000_000).zero_pad(6)}")
  body.add(55, "SYM{rng.below(5000)}")
  match kind {
    "0" => body.add(112, "PING{rng.below(100_000)}")
    "T" => body.add_trade(edit rng)
    else => body.add_quotes(edit rng)
  }

  if rng.below(16) == 0 {
    note = List.filled_by(rng.between(1, 500), _ => "abcdefgh 01258=|"[rng.below(16)])
    count_tag = [95, 354, 212][rng.below(3)]
    body.add(count_tag, "{note.size}")
    body.add(count_tag + 1, note.utf8_lossy())
  }

  body
}

fn Body.add_trade(edit self, edit rng: Rng) {
  @add(1003, "{rng.below(1_000_000_000)}")
  @add(31, "{rng.below(5000)}.{rng.below(100).zero_pad(2)}")
  @add(32, "{rng.between(1, 5000)}")
  @add(54, "{rng.between(1, 2)}")
}

fn Body.add_quotes(edit self, edit rng: Rng) {
  quotes = rng.between(1, 20)
  @add(268, "{quotes}")
  for level in 1..=quotes {
    places = rng.between(2, 4)
    (whole, fraction) = (rng.below(2000), rng.below(10.pow(places)))
    @add(269, "{rng.below(2)}")
    @add(270, "{whole}.{fraction.zero_pad(places)}")
    @price_total += whole * 10_000 + fraction * 10.pow(4 - places)
    @add(271, "{rng.between(1, 5000)}")
    @add(1023, "{level}")
    if rng.below(2) == 0 { @add(346, "{rng.between(1, 50)}") }
    if rng.below(16) == 0 { @add_parties(edit rng) }
  }
}

fn Body.add_parties(edit self, edit rng: Rng) {
  parties = rng.between(1, 3)
  @add(453, "{parties}")
  for _ in 0..parties {
    @add(448, "FIRM{rng.below(100)}")
    @add(452, "{rng.between(1, 12)}")
  }
}

fn damaged(edit rng: Rng, body: Str) -> Text {
  match rng.below(5) {
    0 => framed(body).replace_first("EXCHANGE", "EXCHANGF")
    1 => framed(body).replace_first("EXCHANGE", "EXCHANG")
    2 => framed(body).replace_first("TW1", "TW?")
    3 => framed("{body}870=2|871=1|")
    else => framed(body.replace_first("|52=", "|52"))
  }
}
