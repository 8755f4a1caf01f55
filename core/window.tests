import random

// Checks every token against a reading of one byte at a time.
fn check(bytes: [u8], start: Size) {
  var window = Window(), token = 0
  window.move(bytes, '|', start, bytes.size)
  expect window.start <= start
  for at in window.start..bytes.size {
    if bytes[at] != '|' { continue }
    (text, value) = bytes[at + 1..].first_items(5).cut('=')
    number = text.parse_digits(10) else no_tag
    tag = if value is not none and "{number}".bytes == text { number } else { no_tag }
    expect window.token_after(at) == token
    expect window.cuts[token] == u16.wrap(at) and window.tags[token] == tag
    token += 1
  }
}

test "any byte anywhere in a head gives the right tag" {
  head = each("0=aaa", "12=aa", "123=a", "9876=", "12345")
  var bytes = List<u8>()
  for at in 0..head.size {
    for byte in 0..256 {
      bytes.extend("|{head}")
      bytes[bytes.size - head.size + at] = u8(byte)
    }
  }

  check(bytes, 0)
}

test "every separator is found, however close together they are" (seed: u64) {
  var rng = random.new(seed)
  odds = [1, 2, 4, 9, 100][rng.below(5)]
  bytes = List.filled_by(rng.below(3000), _ => {
    if rng.below(odds) == 0 { u8('|') } else { "019==x"[rng.below(6)] }
  })

  check(bytes, rng.between(0, min(bytes.size, 70)))
}
