// Indexes one buffer of over 4 GiB, whose last offsets don't fit in 32 bits. It needs 5 GB of
// memory, so it isn't run with the other tests.

import tagwire { Dictionary, Index, Raw }
import ../tests/helpers/messages { framed }

fn main() {
  note = "a|".repeat(2500)
  message = framed("1=first|95={note.size}|96={note}|2={"x".repeat(60_000)}|3=last|")
  count = (1 << 32) / message.size + 1000
  stream = message.repeat(count)

  var seen = 0
  dictionary = Dictionary(raws: [Raw { count: 95, value: 96 }], separator: '|')
  for item in Index(dictionary, stream).items() {
    :message(found) = item else panic("a message was rejected")
    is_right = found.offset == seen * message.size
      and found.get(96)?.value == note.bytes
      and found.get(3)?.value == "last".bytes
    if not is_right { panic("a message was misread") }
    seen += 1
  }

  if seen != count { panic("some messages are missing") }
  Console.print("read {seen} messages in {stream.size} bytes")
}
