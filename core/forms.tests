fn is_sure(form: Form, value: [u8]) -> Bool {
  before = "1.2.3.4.5.6.7.8."
  Test(form).surely_passes(concat([before, value, "|"]), before.size, before.size + value.size)
}

test "usual values pass without being read" {
  expect is_sure(:price(1, 4), each("7", ".5", "1999.9999", "123456789.1234"))
  expect is_sure(:whole_number(1), each("0", "1234567890123456"))
  expect is_sure(:choice(1, ["a", "bb"]), "a")
}

const odd_bytes: List<(u8, u8)> = [
  ('.', '9'),
  ('.', '.'),
  ('/', '9'),
  (':', '9'),
  ('-', '0'),
  (0xb9, '9'),
]

test "no bad value passes that way, whatever two bytes are in it" {
  forms: List<Form> = [:whole_number(1), :choice(1, ["9", ".9"])]
  for form in forms + List.filled_by(19, places => Form.price(1, places)) {
    tested = Test(form)
    for size in 1..=19 {
      for at in 0..size {
        for (byte, last) in odd_bytes {
          var bytes = List.filled(20 + size, u8('9'))
          bytes[bytes.size - 1] = last
          bytes[20 + at] = byte
          if tested.surely_passes(bytes, 20, bytes.size) {
            expect tested.check(1, 0, bytes[20..]) succeeds
          }
        }
      }
    }
  }
}
