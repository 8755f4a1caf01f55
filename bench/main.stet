// Times the package on a made-up feed, which it replays until it has read a number of fields.
//
// The first argument is that number in millions, and is 2000 by default. The second may be
// "reader" or "index", to time only that way of reading. Each way is timed without the feed's
// rules, and then with them.

import tagwire { Dictionary, Field, Index, Item, Message, Reader }
import ./feed { TradingDay, dictionary, rules }

const chunk_size = 64 * 1024
const feed_size = 250_000_000

type Price = Decimal(4)

// What a caller makes of the items. `digest` takes in whatever has no total of its own.
data Totals {
  messages: Int = 0,
  prices: Price = 0,
  sizes: Int = 0,
  digest: Int = 0,
  rejections: Map<Text, Int> = Map(),
}

fn Totals.add(edit self, item: Item) {
  match item {
    :message(message) => @add_message(message)
    :rejected(rejection) => @rejections.increment(match rejection.reason {
      :no_header => "header"
      :wrong_length(_) => "length"
      :wrong_checksum(_, _) => "checksum"
      :wrong_group_count(_, _, _) => "group count"
      else => "field"
    })
  }
}

fn Totals.add_message(edit self, message: Message) {
  kind = message.get(35) else panic("a message has no type")
  sequence = message.get(34) else panic("a message has no sequence number")
  symbol = message.get(55) else panic("a message has no symbol")
  @digest += Int(kind.value[0]) + sequence.scaled(0) + symbol.value.size
  for quote in message.entries(268) {
    side = quote.get(269) else panic("a quote has no side")
    price = quote.get(270) else panic("a quote has no price")
    size = quote.get(271) else panic("a quote has no size")
    @digest += side.value[0]
    @prices += price.price<Price>()
    @sizes += size.scaled(0)
  }

  if @messages % 10 == 0 {
    for field in message.fields() { @digest += field.tag + field.value.size + field.depth }
  }

  @messages += 1
}

fn by_reader(known: Dictionary, bytes: [u8], rounds: Int) -> Totals {
  var reader = Reader(known), totals = Totals {}
  for _ in 0..rounds {
    for chunk in bytes.chunks(chunk_size) { reader.feed(chunk, item => totals.add(item)) }
  }

  reader.finish(item => totals.add(item))
  totals
}

fn by_index(known: Dictionary, bytes: [u8], rounds: Int) -> Totals {
  var totals = Totals {}
  for _ in 0..rounds {
    for item in Index(known, bytes).items() { totals.add(item) }
  }

  totals
}

fn time<E>(
  title: Str,
  known: Dictionary,
  day: TradingDay,
  rounds: Int,
  replay: fn(Dictionary, [u8], Int) -> Totals fails E,
) fails E {
  start = Clock.monotonic()
  totals = replay(known, day.bytes, rounds)
  seconds = (Clock.monotonic() - start).float_seconds()
  is_right = totals.messages == day.messages * rounds
    and totals.prices == Price.units(day.price_total * rounds)
    and totals.rejections.values().sum() == day.damaged * rounds
  if not is_right { panic("the totals are wrong") }

  fields = (F64(day.fields * rounds) / seconds / 1e6).to_fixed(0)
  gigabytes = (F64(day.bytes.size * rounds) / seconds / 1e9).to_fixed(2)
  Console.print("{title}: {seconds.to_fixed(2)} s, {fields} million fields/s, {gigabytes} GB/s")
  Console.print("  {totals}")
}

fn main() -> u8 {
  args = Env.args()
  millions = if args.first() is some(arg) { arg.to_int() } else { 2000 }
  if millions is not some(1..=100_000) {
    Log.line("the first argument is a number of millions of fields, from 1 to 100000")
    return 2
  }

  day = TradingDay(feed_size)
  rounds = ((millions else never) * 1_000_000).ceil_div(day.fields)
  Console.print(
    "{(day.fields * rounds).with_commas()} fields, {rounds} times {day.bytes.size} bytes"
  )
  for (suffix, known) in [("", dictionary()), (" with rules", dictionary().with_rules(rules))] {
    if args is not [_, "index"] { time("reader{suffix}", known, day, rounds, by_reader) }
    if args is not [_, "reader"] { time("index{suffix}", known, day, rounds, by_index) }
  }

  0
}
