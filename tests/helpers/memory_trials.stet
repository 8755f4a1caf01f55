// Strains a Reader, and measures the memory that it then holds, for the two memory.stet scripts.

import random { Rng }
import runtime
import tagwire { Dictionary, Item, Reader, Rejection }
import ./messages { framed, good }
import ./totals { Refused, chunk_size }

const max_held = 4_000_000
pub const sizes = [65_000, 130_000, 260_000, 500_000, 1_000_000, 2_000_000]
pub const line = "{good}\n"

// It leaves out what has been freed, which the runtime may keep for the program's next use.
fn memory_in_use() -> Int {
  runtime.read(:memory) else panic("this runtime doesn't count memory")
}

// How far a Reader has got. Adding an item checks that it starts there.
pub data Tally { end: Int = 0, messages: Int = 0, last_rejection: Rejection? = none }

fn Tally.add(edit self, item: Item) {
  (offset, size) = match item {
    :message(it) => (it.offset, it.bytes.size)
    :rejected(it) => (it.offset, it.size)
  }

  if offset != @end { panic("an item is missing or out of order") }
  @end += size
  if item is :rejected(it) { @last_rejection = it } else { @messages += 1 }
}

fn Tally.refuse(edit self, item: Item) fails Refused {
  @add(item)
  fail Refused {}
}

pub type Trial { reader: Reader, tally: Tally, baseline: Int }

pub fn Trial.new() -> Trial {
  reader = Reader(Dictionary(separator: '|', has_line_ends: true))
  Trial { reader, tally: Tally {}, baseline: memory_in_use() }
}

pub fn Trial.feed(edit self, stream: [u8]) {
  for chunk in stream.chunks(chunk_size) { @reader.feed(chunk, item => @tally.add(item)) }
}

pub fn Trial.feed_and_fail(edit self, chunk: [u8]) {
  @reader.feed(chunk, item => @tally.refuse(item)) catch _ {}
}

pub fn Trial.catch_up(edit self) { @reader.feed([], item => @tally.add(item)) }
pub fn Trial.finish(edit self) { @reader.finish(item => @tally.add(item)) }

pub fn Trial.check_memory(self, title: Str) {
  held = memory_in_use() - @baseline
  Console.print("{title}: {held} bytes")
  if held >= max_held { panic("the Reader holds too much") }
}

pub fn Trial.check_items(self, expected: Tally) {
  if @tally != expected { panic("the items are wrong") }
}

type Strain =
  | false_length
  | long_value
  | many_fields
  | bad_last_field
  | many_separators
  | chunk_of_messages
  | chunk_of_rejections
  | failed_visits

// Gives the Reader about `size` bytes to hold at once, and leaves it caught up.
fn Trial.strain(edit self, strain: Strain, size: Size) {
  lines = line.repeat(size / line.size + 2)
  match strain {
    :false_length => @feed("8=TW1|9={size}|{lines}")
    :long_value => @feed(framed("1={"x".repeat(size)}|"))
    :many_fields => @feed(framed("1=|".repeat(size / 3)))
    :bad_last_field => @feed(framed("{"1=|".repeat(size / 3)}x|"))
    :many_separators => @feed(framed("|".repeat(size)))
    :chunk_of_messages => @reader.feed(lines, item => @tally.add(item))
    :chunk_of_rejections => @reader.feed("8=TW1|9=".repeat(size / 8), item => @tally.add(item))
    :failed_visits => for chunk in lines.bytes.chunks(chunk_size) { @feed_and_fail(chunk) }
  }

  @feed(line)
}

// Feeds 100 MB of small messages. If `is_fussy`, the first visit of each chunk fails.
fn Trial.feed_small_messages(edit self, field_count: Size, is_fussy: Bool) {
  message = framed("270=101.5|".repeat(field_count))
  for chunk in message.repeat(100_000_000 / message.size).bytes.chunks(chunk_size) {
    if is_fussy { @feed_and_fail(chunk) } else { @feed(chunk) }
    @catch_up()
  }
}

fn shuffled_strains(edit rng: Rng) -> List<Strain> {
  var strains = Strain.all.list()
  rng.shuffle(edit strains)
  strains
}

// Here and below, one Reader has every kind of strain.
pub fn check_finishing(edit rng: Rng, size: Size) {
  var trial = Trial()
  for strain in shuffled_strains(edit rng) {
    trial.strain(strain, size)
    trial.finish()
    trial.check_memory("{strain} of {size}, once it's finished")
  }

  for strain in shuffled_strains(edit rng) { trial.strain(strain, size) }
  trial.finish()
  trial.check_memory("every strain of {size}, once it's finished")
}

pub fn check_carrying_on(edit rng: Rng, max_size: Size) {
  var trial = Trial()
  for strain in shuffled_strains(edit rng) {
    trial.strain(strain, rng.between(max_size / 2, max_size))
    trial.feed_small_messages([1, 100, 6000][rng.below(3)], is_fussy: rng.below(2) == 0)
    trial.check_memory("{strain} of up to {max_size}, and small messages")
  }
}
