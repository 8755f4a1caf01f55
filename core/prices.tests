test scaled {
  "101.25", 4                 => 1_012_500
  "-0.05", 2                  => -5
  "-0", 2                     => 0
  "7", 0                      => 7
  "7.", 1                     => 70
  ".5", 1                     => 5
  "0.1", 18                   => 100_000_000_000_000_000
  "99999999.99999999", 10     => 999_999_999_999_999_900
  "00000000000000000000001.50000000000000000000000", 1 => 15
  "9223372036854775807", 0    => 9_223_372_036_854_775_807
  "-9.223372036854775807", 18 => -9_223_372_036_854_775_807
}

test "a price that doesn't fit its places is refused, and not rounded" {
  expect scaled(each("1.005", "-0.001", "1.0000000000000000000000001"), 2) fails :too_precise
  expect scaled("0.5", 0) fails :too_precise
  expect scaled(each("9223372036854775808", "-9223372036854775808"), 0) fails :too_large
  expect scaled(each("9.223372036854775808", "10", "99999999"), 18) fails :too_large
}

test "only plain decimals are prices" {
  text = each("", "-", ".", "-.", "--1", "+1", "1-", "1.2.3", "1e3", " 1", "1 ", "1,5", "1.-5")
  expect scaled(text, 4) fails :not_a_number
}

test "a price that's read as one word has the long way's value, whatever two bytes are in it" {
  size = each(1..=9)
  for at in 0..size {
    for byte in 0..256 {
      for other in ".7".bytes {
        var text = copy "908172635".bytes[..size]
        text[(at + 1) % size] = other
        text[at] = u8(byte)
        expected: Int? = any_units(text, 8) catch _ { none }
        has_point = text.last_items(8).has('.')
        expect word_units(text, 8) == if size <= 8 or has_point { expected } else { none }
        expect word_integer(text).map(whole => whole * 100_000_000)
          == if size <= 8 and not has_point { expected } else { none }
      }
    }
  }
}
