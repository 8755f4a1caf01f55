// Proves that no call on a Reader hangs or panics unless its visitor does, and that polling is
// cheap. Nothing runs these.
//
// On `feed` and `finish` themselves, such claims would cover a caller's visitor too, and refuse one
// that prints or waits. A visitor can only affect a Reader by failing, so this one stands for all.

import ../../reader { Reader, run_out_of_offsets }
import ../../scanner { Scanner }

pub data Refused {}

// Each visit uses up one of the `refusals`, which says whether it fails.
fn visit(edit refusals: List<Bool>) fails Refused {
  if refusals.pop() == true { fail Refused {} }
}

pub fn feeding_ends(edit reader: Reader, chunk: [u8], edit refusals: List<Bool>) fails Refused {
  claim terminates
  claim never panics except [run_out_of_offsets]

  reader.feed(chunk, _ => visit(edit refusals))
}

pub fn finishing_ends(edit reader: Reader, edit refusals: List<Bool>) fails Refused {
  claim terminates
  claim never panics

  reader.finish(_ => visit(edit refusals))
}

// After a call that succeeded, an empty chunk neither scans nor moves what's waiting.
pub fn polling_is_cheap(edit reader: Reader, edit refusals: List<Bool>) fails Refused {
  require reader.last_call_succeeded
  claim Scanner.scan never called
  claim succeeds and identical(reader, old reader) and refusals == old refusals

  reader.feed([], _ => visit(edit refusals))
}
