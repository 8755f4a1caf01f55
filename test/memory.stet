// Checks that a Reader's memory comes back down, whatever raised it.

import random
import tagwire { Rejection }
import ../tests/helpers/memory_trials {
  Tally, Trial, check_carrying_on, check_finishing, line, sizes,
}
import ../tests/helpers/messages { framed }

fn check_a_damaged_length() {
  var trial = Trial()
  trial.feed("8=TW1|9=90000005|35=0|10=069|\n" + line.repeat(10_000_000))
  trial.check_memory("a damaged length")
  last_rejection = Rejection { offset: 0, size: 30, reason: :wrong_length(90_000_005) }
  trial.check_items(Tally { end: 230_000_030, messages: 10_000_000, last_rejection })
}

fn check_a_large_message(is_finished: Bool) {
  var trial = Trial()
  trial.feed(framed("1=|".repeat(30_000_000)) + "\n")
  trial.check_items(Tally { end: 90_000_025, messages: 1 })
  if is_finished {
    trial.finish()
    trial.check_memory("a large message, once it's finished")
  }

  lines = if is_finished { 1 } else { 5_000_000 }
  trial.feed(line.repeat(lines))
  trial.check_memory("a large message, and {lines} more")
  trial.check_items(Tally { end: 90_000_025 + lines * line.size, messages: 1 + lines })
}

fn check_a_failed_visit() {
  var trial = Trial()
  trial.feed_and_fail(line.repeat(1_000_000))
  trial.check_items(Tally { end: line.size, messages: 1 })
  trial.catch_up()
  trial.check_items(Tally { end: 1_000_000 * line.size, messages: 1_000_000 })
  trial.feed(line.repeat(5_000_000))
  trial.check_memory("a failed visit")
  trial.check_items(Tally { end: 6_000_000 * line.size, messages: 6_000_000 })
}

fn main() {
  check_a_damaged_length()
  check_a_large_message(is_finished: true)
  check_a_large_message(is_finished: false)
  check_a_failed_visit()

  var rng = random.new(1)
  for size in sizes { check_finishing(edit rng, size) }
  check_carrying_on(edit rng, 6_000_000)
}
