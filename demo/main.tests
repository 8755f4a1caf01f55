import system { FakeStdin, FakeStdout }

const quotes: [u8] = embed "quotes.txt"

// Returns the lines that the demo prints, once it has checked that it exits with 0.
fn printed_for(stream: [u8]) -> List<Text> {
  var stdout = FakeStdout.new()
  code = with Console = edit stdout, Stdin = FakeStdin.new(stream) { main() }
  expect code == 0
  stdout.out.utf8_lossy().lines().map(line => copy line)
}

test "the demo prints the good quotes, and the reasons for the others" {
  expect printed_for(quotes) == [
    "ACME",
    "  bid 101.2500",
    "  ask 101.3000",
    "BOLT",
    "  note: halted|10=000|soon",
    "rejected 51 bytes at 123: group 268 counts 2, but has 1",
    "rejected 51 bytes at 174: the checksum says 236, but the bytes give 244",
    "rejected 32 bytes at 225: the length of 17 doesn't lead to the checksum",
    "CRUX",
    "  bid -0.5000",
    "  ask 0.00005 refused: the price has more decimal places than were asked for",
  ]
}

test "it says when there's no symbol, and leaves out a quote that has no price" {
  expect printed_for("8=TW1|9=30|268=2|269=bid|269=ask|270=1.5|10=181|")
    == ["(no symbol)", "  ask 1.5000"]
}
