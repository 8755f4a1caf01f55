// Looks for harm after every small injury to a message, without asking the plain parser.

import tagwire { Index }
import ./helpers/messages { framed, raw }
import ./helpers/samples { dictionary }

type Injury = change | add | remove

const before = framed("35=A|")
const inner = framed("58=nobody sent this|")

// One of these comes after the injured message.
const plain_neighbor = framed("58={"x".repeat(80)}|")
const raw_neighbor = framed(raw(inner.repeat(3)))

// Its raw field is the first, so that one injury to the header is also next to the count.
const victim = framed("{raw(inner + inner)}100=1|270=5|")

const body_start = victim.find_bytes("95=") else panic("it's there")
const body_end = victim.size - "10=000|".size
const value_start = (victim.find_bytes("|96=") else panic("it's there")) + "|96=".size

fn injured(message: [u8], injury: Injury, at: Size, byte: u8) -> List<u8> {
  var bytes = copy message
  match injury {
    :change => bytes[at] = byte
    :add => bytes.insert(at, byte)
    :remove => _ = bytes.remove(at)
  }

  bytes
}

// Returns the messages in a stream, once it has checked that every byte is in exactly one item.
fn delivered_from(stream: [u8]) -> List<Text> {
  var end = 0, delivered = List<Text>()
  for item in Index(dictionary(), stream).items() {
    (offset, size) = match item {
      :message(message) => (message.offset, message.bytes.size)
      :rejected(rejection) => (rejection.offset, rejection.size)
    }

    expect offset == end and size > 0
    end += size
    if item is :message(message) { delivered.push(message.bytes.utf8_lossy()) }
  }

  expect end == stream.size
  delivered
}

test "one damaged byte never delivers a wrong message, and every byte is accounted for" {
  injury = each(Injury.all)
  byte = each("0123456789=|x".bytes)
  after = each(plain_neighbor, raw_neighbor)
  for at in 0..victim.size {
    damaged = injured(victim, injury, at, byte)
    delivered = delivered_from(concat([before, damaged, after]))
    expect delivered[0] == before
    if at >= value_start { expect delivered.last() == after }
    for text in delivered[1..] {
      is_intact = text == victim and damaged.contains(victim)
      expect text == after or is_intact
    }
  }
}

test "nor does one in the last message of a stream" {
  injury = each(Injury.all)
  byte = each("0123456789=|x".bytes)
  for at in 0..victim.size {
    damaged = injured(victim, injury, at, byte)
    expect delivered_from(damaged) == if damaged.contains(victim) { [victim] } else { [] }
  }
}

test "a message that's cut short never lets out what's in its raw field or the next one's" {
  after = each(plain_neighbor, raw_neighbor)
  for size in 1..victim.size {
    rest = concat([victim[..size], after, before])
    delivered = delivered_from(concat([before, rest]))

    // A later message is only lost to a count that reaches into it, or a length that leads to
    // within a byte of one of its trailers (NOTES.md).
    is_in_value = value_start <= size < value_start + 2 * inner.size
    is_led_to = body_start <= size < body_end and rest[body_end - 2..body_end + 4].contains("|10=")
    expect (size, delivered)
      == (size, if is_in_value or is_led_to { [before, before] } else { [before, after, before] })
  }
}

test "a count that reaches into the next message's raw field lets nothing out of it" {
  for count in 3..raw_neighbor.size {
    bad = framed(raw("ab")).replace("|95=2|", "|95={count}|")
    delivered = delivered_from(concat([bad, raw_neighbor, before]))
    expect delivered == [before] or delivered == [raw_neighbor, before]
  }
}
