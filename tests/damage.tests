// Looks for harm after every small injury to a message, without asking the plain parser.

import tagwire { Index }
import ./samples { dictionary, framed, raw }

type Injury = change | add | remove

const before = framed("35=A|")
const after = framed("58={"x".repeat(80)}|")
const inner = framed("58=nobody sent this|")

// Its raw field is the first, so that one injury to the header is also next to the count.
const victim = framed("{raw(inner + inner)}100=1|270=5|")

const count_start = (victim.find_bytes("|95=") else panic("it's there")) + "|95".size
const value_start = (victim.find_bytes("|96=") else panic("it's there")) + "|96=".size

fn injured(message: [u8], injury: Injury, at: Size, byte: u8) -> List<u8> {
  var bytes = copy message
  match injury {
    :change => bytes[at] = byte
    :add => bytes.insert(at, byte)
    :remove => _ = bytes.remove(at)
  }

  bytes
}

test "one damaged byte never delivers a wrong message, and every byte is accounted for" {
  injury = each(Injury.all)
  byte = each("0123456789=|x".bytes)
  for at in 0..victim.size {
    damaged = injured(victim, injury, at, byte)
    stream = concat([before, damaged, after])
    var end = 0, delivered = List<Text>()
    for item in Index(dictionary(), stream).items() {
      (offset, size) = match item {
        :message(message) => (message.offset, message.bytes.size)
        :rejected(rejection) => (rejection.offset, rejection.size)
      }

      expect offset == end and size > 0
      end += size
      if item is :message(message) { delivered.push(message.bytes.utf8_lossy()) }
    }

    expect end == stream.size
    expect delivered[0] == before
    if at >= value_start { expect delivered.last() == after }

    // A byte that's added to or lost from "=COUNT|96=" spoils both the count and the length. The
    // run is then no longer counted, and nothing tells its contents from the stream (NOTES.md).
    is_uncounted = injury != :change and count_start <= at < value_start
    for text in delivered[1..] {
      is_intact = text == victim and damaged.contains(victim)
      expect text == after or is_intact or (is_uncounted and text == inner)
    }
  }
}
