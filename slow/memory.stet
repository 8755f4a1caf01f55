// Follows test/memory.stet's strains of every size with 100 MB of small messages. That takes
// minutes unless it's optimized, so it isn't run with the other tests.

import random
import ../tests/helpers/memory_trials { check_carrying_on, check_finishing, sizes }

fn main() {
  var rng = random.new(1)
  for size in sizes.list() + [20_000_000] {
    check_finishing(edit rng, size)
    check_carrying_on(edit rng, size)
  }
}
