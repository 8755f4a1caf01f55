// What `max_body_size` does to the raw counts in a rejection.

import random
import tagwire { Dictionary, Reason }
import ./helpers/messages { framed, good, raw, with_checksum }
import ./helpers/reading { delivered, good_at, items_of, rejected }
import ./helpers/samples
import ./plain

const no_limit = 99_999_999

// Unless a test says otherwise, a Reader has to give every item before `finish`.
fn items_in(stream: [u8], limit: Int, held_back: Int = 0) -> List<plain.Item> {
  items_of(Dictionary(samples.groups, samples.raws, "TW1", '|', limit), stream, held_back)
}

// One rejection, and then `count` good messages.
fn rejection_then(size: Int, reason: Reason, count: Size) -> List<plain.Item> {
  [rejected(0, size, reason)] + List.filled_by(count, i => good_at(size + good.size * i))
}

test "a count over the limit takes nothing with it, and isn't waited for" {
  (bad, size, reason) = each<(Text, Int, Reason)>(
    ("8=TW1|9=19|95=80000003|96=abc|10=033|", 37, :wrong_checksum(33, 41)),
    ("8=TW1|9=23|95=13|96==99999999|96=|10=000|", 41, :wrong_checksum(0, 4)),
    ("8=TW1|9=23|34=12345673|96=abc|10=088|", 37, :wrong_length(23)),
    ("8=TW1|9=19|95=00000101|96=abc|10=033|", 37, :wrong_checksum(33, 32)),
    ("8=TW1|9=19|95=80000003|96=abc|10=0x3|", 37, :bad_checksum),
  )

  expect items_in(bad + good.repeat(10), 100) == rejection_then(size, reason, 10)
}

test "a count over the limit doesn't make a wrong length look like the stream's end" {
  stream = "8=TW1|9=90|95=500|96=ab{good}"
  expect items_in(stream, 100, held_back: 2) == rejection_then(23, :wrong_length(90), 1)
  expect items_in(stream, 500, held_back: 1) == rejection_then(45, :truncated, 0)
  expect items_in(stream[..23], 100, held_back: 1) == rejection_then(23, :truncated, 0)
}

test "a count of exactly the limit is trusted" {
  expect items_in("8=TW1|9=19|95=00000100|96=abc|10=033|" + good.repeat(10), 100)
    == rejection_then(147, :wrong_checksum(33, 31), 5)
}

test "with the default limit, every count is trusted" {
  stream = "8=TW1|9=19|95=80000003|96=abc|10=033|" + good.repeat(10)
  expect items_in(stream, no_limit, held_back: 1) == rejection_then(257, :wrong_checksum(33, 41), 0)
}

test "a rejection that has no whole header within the limit trusts any count" {
  (header, reason) = each<(Text, Reason)>(
    ("8=TW1|9=121|", :too_long(121)),
    ("8=TW2|9=121|", :no_header),
    ("8=TW2|9=021|", :no_header),
    ("8=TW1|9=21x|", :bad_length),
  )

  expect items_in("{header}95=110|96={good.repeat(5)}|10=042|{good}", 100)
    == rejection_then(140, reason, 1)
}

test "the price of the limit: a raw value that's really over it can let its messages out" {
  rest = "95=110|96={good.repeat(5)}|10=042|"
  expect items_in("8=TW1|9=021|{rest}", 100)
    == rejection_then(22, :wrong_length(21), 5) + [rejected(132, 8, :no_header)]

  // Here a count within the limit covers the start of an intact message.
  expect items_in("8=TW1|9=50|95=9|96=8=TW1|9=121|{rest}", 100)
    == rejection_then(41, :wrong_length(50), 5) + [rejected(151, 8, :no_header)]
}

test "no count over any limit costs a message or a wait, wherever it is in a body" (seed: u64) {
  var rng = random.new(seed)
  limit = 100 + rng.below([1, 200, 10_000_000][rng.below(3)])
  var pieces: List<Text> = ["35", "=A|", "95=3|96=", "abc", "|58=", "text"]
  for _ in 0..rng.between(1, 3) {
    count = [limit + 1, rng.between(limit + 1, no_limit)][rng.below(2)]
    run = "={count.zero_pad(rng.between(1, 8))}|{samples.raws[rng.below(2)].value}=x"
    pieces.insert(rng.between(0, pieces.size), run)
  }

  body = "{pieces.join("")}|"
  length = [body.size, rng.below(body.size + 10)][rng.below(2)]
  bad = "8=TW1|9={length.zero_pad(rng.between(1, 8))}|{body}10=999|"
  items = items_in(bad + good.repeat(10), limit)
  expect items[0].verdict is :rejected(reason) and items == rejection_then(bad.size, reason, 10)
}

test "an undamaged message is taken or rejected whole, whatever the limit" (seed: u64) {
  var rng = random.new(seed)
  quoted = [good, framed(raw(good)), "|10=123|", "8=TW1|9=5|", "x"]
  var fields: List<(Int, Text)> = [(58, "x".repeat(rng.below(50)))]
  for _ in 0..rng.between(1, 3) {
    value = List.filled_by(rng.below(8), _ => quoted[rng.below(quoted.size)]).join("")
    fields.append([(95, "{value.size}"), (96, value)])
  }

  body = fields.map(((tag, value)) => "{tag}={value}|").join("")
  limit = rng.between(5, body.size + 20)
  version = ["TW1", "TW2"][rng.below(2)]
  sent = with_checksum("8={version}|9={body.size}|{body}")
  first = if version != "TW1" {
    rejected(0, sent.size, :no_header)
  } else if body.size > limit {
    rejected(0, sent.size, :too_long(body.size))
  } else {
    delivered(0, sent.size, fields)
  }

  expect items_in(sent + good, limit) == [first, good_at(sent.size)]
}
