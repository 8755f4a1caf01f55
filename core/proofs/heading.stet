// What a heading's key stands for. These don't call Heading's methods, since they check them.

part of heading

pub spec fn is_other_heading(key: u16) -> Bool { key == not_packed }

pub spec fn is_packed_heading(key: u16, field_count: Int, has_line_end: Bool) -> Bool {
  0 <= field_count <= max_field_count and key == field_count + Int(has_line_end) * line_end_mark
}

// How many of its item's slots follow the heading.
pub spec fn slots_after(key: u16) -> Int {
  if key == not_packed { 0 } else { Int(key) % line_end_mark }
}

// Says that a packed message's heading gives its number of fields, and the size of its line end.
pub spec fn is_heading(key: u16, message: [u8], field_count: Int) -> Bool {
  end = grammar.frame_size(message)
  line_end = if key < line_end_mark { 0 } else if message.get(end) == '\r' { 2 } else { 1 }
  key % line_end_mark == field_count and end + line_end == message.size
}
