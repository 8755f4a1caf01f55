import system { FakeStdin, FakeStdout }

const quotes: [u8] = embed "quotes.txt"

test "the demo prints the good quotes, and the reasons for the others" {
  var stdout = FakeStdout.new()
  code = with Console = edit stdout, Stdin = FakeStdin.new(quotes) { main() }
  expect code == 0
  expect stdout.out.utf8_lossy().lines() == [
    "ACME",
    "  bid 101.2500",
    "  ask 101.3000",
    "BOLT",
    "  note: halted|10=000|soon",
    "rejected 51 bytes at 123: group 268 counts 2, but has 1",
    "rejected 51 bytes at 174: the checksum says 236, but the bytes give 244",
    "rejected 32 bytes at 225: the length of 17 doesn't lead to the checksum",
    "CRUX",
    "  bid -0.5000",
    "  ask 0.00005 refused: the price has more decimal places than were asked for",
  ]
}
