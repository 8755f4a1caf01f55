// Where the fields of the valid messages are.

// The value's positions count from the start of its message.
pub data WideField { tag: u32, depth: u32, value_start: u32, value_end: u32 }

pub data Table { wide: List<WideField> = [] }

internal fn Table.clear(edit self) { @wide.clear() }
