// Prints the quotes in a stream on standard input, and the reason for each rejection.

import io
import tagwire { Dictionary, Group, Item, Message, Raw, Reader }

type Price = Decimal(4)

const symbol_tag = 55
const note_tag = 96
const quotes_tag = 268
const side_tag = 269
const price_tag = 270

fn print_item(item: Item) {
  match item {
    :message(message) => print_message(message)
    :rejected(rejection) => Console.print("{rejection}")
  }
}

fn print_message(message: Message) {
  Console.print(message.get(symbol_tag)?.value.utf8_lossy() else "(no symbol)")
  for quote in message.entries(quotes_tag) {
    side = quote.get(side_tag)?.value.utf8_lossy() else "(no side)"
    field = quote.get(price_tag) else continue
    price = field.price<Price>() catch error {
      Console.print("  {side} {field.value.utf8_lossy()} refused: {error}")
      continue
    }

    Console.print("  {side} {price}")
  }

  if message.get(note_tag) is some(note) { Console.print("  note: {note.value.utf8_lossy()}") }
}

fn main() {
  var reader = Reader(
    Dictionary(
      groups: [Group { count: quotes_tag, members: [side_tag, price_tag] }],
      raws: [Raw { count: 95, value: note_tag }],
      separator: '|',
    )
  )

  while io.read_stdin_chunk() is some(chunk) { reader.feed(chunk, print_item) }
  reader.finish(print_item)
}
