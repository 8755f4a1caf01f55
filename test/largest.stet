// Runs the largest bodies that the format allows, and long streams that are made to be slow.

import tagwire { Count, Dictionary, Group, Raw, Reader }
import ../tests/helpers/messages { framed, good }
import ../tests/helpers/totals { Totals, check_totals, chunk_size, max_body }

fn check(title: Str, stream: [u8], expected: Totals, max_body_size: Count = max_body) {
  groups = [Group { count: 2, members: [3] }]
  dictionary =
    Dictionary(groups, [Raw { count: 95, value: 96 }], separator: '|', max_body_size: max_body_size)
  check_totals(dictionary, title, stream, expected)
}

// This would take hours if each failure had the rest of the chunk scanned or moved again.
fn check_failing_visits(count: Size) {
  start = Clock.monotonic()
  var totals = Totals {}, reader = Reader(Dictionary(separator: '|'))
  reader.feed(framed("1=a|").repeat(2 * count + 1), item => totals.refuse(item)) catch _ {}
  for _ in 0..count {
    reader.feed([], item => totals.refuse(item)) catch _ {}
  }

  for _ in 0..count {
    reader.finish(item => totals.refuse(item)) catch _ {}
  }

  reader.finish(item => totals.refuse(item))

  Console.print("failing visits: {totals} in {Clock.monotonic() - start}")
  if totals.messages != 2 * count + 1 { panic("some messages are missing") }
}

fn check_logs(largest: Str) {
  dictionary = Dictionary(separator: '|', has_line_ends: true)
  broken = "{largest.replace_first("x", "y")}\r\n"
  expected = Totals { messages: 2, fields: 2, rejected_bytes: broken.size }
  check_totals(dictionary, "longest lines", "{largest}\r\n{broken}{largest}", expected)

  // Three lines have an odd size, so chunks end at every byte of them.
  count = 1_000_000
  for (separator, line) in [(u8('|'), good), ('\n', "8=TW1\n9=5\n35=0\n10=239\n")] {
    log = "{line}\n{line}\r\n{line}".repeat(count)
    known = Dictionary(separator: separator, has_line_ends: true)
    check_totals(known, "many lines", log, Totals { messages: 3 * count, fields: 3 * count })
  }
}

// This would take about 40 s if each empty chunk had the waiting message read again.
fn check_polling() {
  var sizes = List<Int>(), reader = Reader(Dictionary(separator: '|', has_line_ends: true))
  for stream in [framed("1={"x".repeat(49_999_997)}|"), "\r"] {
    for chunk in stream.bytes.chunks(chunk_size) { reader.feed(chunk, _ => panic("it's early")) }
    start = Clock.monotonic()
    for _ in 0..10_000 { reader.feed([], _ => panic("it's early")) }
    elapsed = Clock.monotonic() - start
    Console.print("polling: {elapsed}")
    if elapsed > 500ms { panic("empty chunks are slow") }
  }

  reader.feed("\n", item => sizes.push(if item is :message(it) { it.bytes.size } else { 0 }))
  if sizes != [50_000_026] { panic("the message is missing") }
}

fn main() {
  entries = (max_body - "2=33333329|".size) / 3
  group = "2={entries}|3=x|" + "3=|".repeat(entries - 1)
  if group.size != max_body { panic("that isn't the largest body") }
  check("most fields", framed(group), Totals { messages: 1, fields: entries + 1, entries })

  size = max_body - "95=99999983|96=|".size
  raw = framed("95={size}|96={"|".repeat(size)}|")
  check("longest raw value", raw, Totals { messages: 1, fields: 2 })
  plain = framed("1={"x".repeat(max_body - 3)}|")
  check("longest plain value", plain, Totals { messages: 1, fields: 1 })

  // Each of these headers has the reader wait for a body, which then turns out not to be one.
  header = "8=TW1|9=50000000|"
  count = 3_000_000
  check("false lengths", (header + framed("1=a|")).repeat(count), Totals {
    messages: count,
    fields: count,
    rejected_bytes: count * header.size,
  })

  // Each of these counts would take 80 MB with it, if it were trusted.
  intact = framed("95=00000003|96=abc|")
  flipped = intact.replace("=00000003", "=80000003")
  expected = Totals { messages: count, fields: 2 * count, rejected_bytes: count * flipped.size }
  check("false counts", (flipped + intact).repeat(count), expected, max_body_size: 4096)

  check_failing_visits(1_000_000)
  check_logs(plain)
  check_polling()
}
