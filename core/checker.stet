// Checks a well-formed message against a feed's rules, in one pass over its fields.
//
// It reads them from the table, so packed and wide messages are judged by the same code.

import ./digits
import ./prices
import ./reasons { Reason }
import ./rulebook { Rule, Rulebook }
import ./table { Table }

// A message's bytes, and the slots of its fields.
internal data Parsed { bytes: [u8], body_start: Size, table: read Table, first: Size, end: Size }

// Returns where the field in this slot starts in its message.
fn Parsed.start_of(self, slot: Size) -> Size {
  if slot == @first { @body_start } else { @table.field(@bytes, slot - 1).value_end + 1 }
}

internal simd fn check(book: Rulebook, message: Parsed) fails Reason {
  for slot in message.first..message.end {
    field = message.table.field(message.bytes, slot)
    rule = book.rules[book.place(field.tag)]
    check_form(rule, message, slot, field.value_start, field.value_end)
  }
}

// Checks the value `start..end` of the field in this slot.
inline fn check_form(rule: Rule, message: Parsed, slot: Size, start: Size, end: Size) fails Reason {
  value = message.bytes[start..end]
  match rule.test {
    :anything => {}
    :price(places) => {
      _ = prices.scaled(value, places) catch why {
        fail :bad_price(rule.tag, message.start_of(slot), why)
      }
    }
    :whole_number => {
      is_short = digits.count_in(message.bytes, start, end) is not none
      if not is_short and value.parse_digits(10) is none {
        fail :bad_number(rule.tag, message.start_of(slot))
      }
    }
    :choice(values) => if values.find(value) is none {
      fail :unlisted_value(rule.tag, message.start_of(slot))
    }
  }
}
