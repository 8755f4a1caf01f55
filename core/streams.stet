// The ways to give a stream to the scanner.

import ./dictionary { Dictionary }
import ./scanner { Items, Scanner }

// The index of a stream that's all in memory. It borrows the bytes.
pub type Index { bytes: [u8], scanner: Scanner }

pub fn Index.new(dictionary: Dictionary, bytes: [u8]) -> Index {
  from bytes

  var scanner = Scanner()
  scanner.scan(dictionary, bytes)
  Index { bytes, scanner }
}

pub fn Index.items(self) -> Items { @scanner.items(@bytes) }
