// Times the package on a made-up feed, which it replays until it has read a number of fields.
//
// The argument is that number in millions, and is 2000 by default.

import random { Rng }
import tagwire { Dictionary, Group, Item, Raw, Reader }

const chunk_size = 64 * 1024

// Far more than a processor's cache holds, or its branch predictor could learn.
const feed_size = 256 * 1024 * 1024

data Feed { bytes: List<u8> = [], fields: Int = 0, messages: Int = 0, price_total: Int = 0 }

fn dictionary() -> Dictionary {
  groups = [
    Group { count: 268, members: [269, 270, 271, 1023, 453] },
    Group { count: 453, members: [448, 452] },
  ]

  Dictionary(groups, [Raw { count: 95, value: 96 }], separator: '|')
}

// Adds a book update of one to eight quotes. Some quotes have a nested group, and some messages a
// raw field.
fn Feed.add_message(edit self, edit rng: Rng) {
  quotes = rng.between(1, 8)
  var body = "35=X|49=EXCHANGE|34={@messages}|52=20270107-09:30:00.{rng.below(1_000_000)}|"
  body.add("55=SYM{rng.below(5000)}|268={quotes}|")
  @fields += 6 + 4 * quotes
  for level in 0..quotes {
    cents = rng.below(500_000)
    body.add("269={rng.below(2)}|270={cents / 100}.{(cents % 100).zero_pad(2)}|")
    body.add("271={rng.below(20_000)}|1023={level + 1}|")
    @price_total += cents * 100
    if rng.below(16) == 0 {
      body.add("453=1|448=FIRM{rng.below(100)}|452=3|")
      @fields += 3
    }
  }

  if rng.below(16) == 0 {
    note = "a|1=b|".repeat(rng.below(20))
    body.add("95={note.size}|96={note}|")
    @fields += 2
  }

  start = "8=TW1|9={body.size}|{body}"
  @bytes.extend("{start}10={(start.bytes.sum(byte => Int(byte)) % 256).zero_pad(3)}|")
  @messages += 1
}

// Replays the feed, and checks that `measure` adds up to `expected` for each round.
fn replay(title: Str, feed: Feed, rounds: Int, expected: Int, measure: fn(Item) -> Int) {
  var reader = Reader(dictionary()), total = 0
  start = Clock.monotonic()
  for _ in 0..rounds {
    for chunk in feed.bytes.chunks(chunk_size) {
      reader.feed(chunk, item => total += measure(item))
    }
  }

  reader.finish(item => total += measure(item))
  seconds = (Clock.monotonic() - start).float_seconds()
  if total != expected * rounds { panic("the total is wrong") }

  fields = (F64(feed.fields * rounds) / seconds / 1e6).to_fixed(0)
  gigabytes = (F64(feed.bytes.size * rounds) / seconds / 1e9).to_fixed(2)
  Console.print("{title}: {seconds.to_fixed(2)} s, {fields} million fields/s, {gigabytes} GB/s")
}

fn price_total(item: Item) -> Int {
  :message(message) = item else panic("a message was rejected")
  var total = 0
  for quote in message.entries(268) {
    field = quote.get(270) else panic("a quote has no price")
    total += field.scaled(4) catch _ { panic("a price was refused") }
  }

  total
}

fn main() -> u8 {
  millions = if Env.args().first() is some(arg) { arg.to_int() } else { 2000 }
  if millions is not some(1..=100_000) {
    Log.line("the argument is a number of millions of fields, from 1 to 100000")
    return 2
  }

  var feed = Feed {}, rng = random.new(1)
  while feed.bytes.size < feed_size { feed.add_message(edit rng) }
  rounds = ((millions else never) * 1_000_000).ceil_div(feed.fields)
  Console.print(
    "{(feed.fields * rounds).with_commas()} fields, {rounds} times {feed.bytes.size} bytes"
  )

  replay("index", feed, rounds, feed.messages, item => Int(item is :message(_)))
  replay("index and read every price", feed, rounds, feed.price_total, price_total)
  0
}
