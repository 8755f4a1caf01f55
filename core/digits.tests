test leading_number {
  ""           => Number { value: 0, size: 0 }
  "=1"         => Number { value: 0, size: 0 }
  "7"          => Number { value: 7, size: 1 }
  "007=1"      => Number { value: 7, size: 3 }
  "99999999"   => Number { value: 99_999_999, size: 8 }
  "1234567890" => Number { value: 12_345_678, size: 8 }
}

test "any byte but a digit ends a number, wherever it is" {
  at = each(0..8)
  for byte in 0..256 {
    var bytes = copy "11111111".bytes
    bytes[at] = u8(byte)
    expect leading_number(bytes).size == if '0' <= byte <= '9' { 8 } else { at }
  }
}

test "a number reads back as it was written" (value: Count, rest: List<u8>) {
  text = "{value}"
  expect leading_number(concat([text, "|", rest])) == Number { value, size: text.size }
}
