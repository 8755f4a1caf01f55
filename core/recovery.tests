import ./dictionary { Raw }

fn skip(text: Str, min_end: Int, is_last: Bool) -> Progress {
  dictionary = Dictionary(raws: [Raw { count: 95, value: 96 }], separator: '|') catch _ { never }
  skip_damage(dictionary, text, 0, min_end, 0, format.max_count, is_last)
}

test skip {
  "junk8=TW1|9=", 1, false                      => :ended(4)
  "8=TW1|9=x|8=TW1|9=", 1, false                => :ended(10)
  "junk|10=123|junk", 1, false                  => :ended(12)
  "x|10=12|10=1234|110=123|8=TW2|9=x", 1, false => :paused(33, 0)
  "x|10=123|8=TW1|9=|10=123|", 12, false        => :ended(25)
  "x8=TW1|9", 1, false                          => :paused(1, 0)
  "x8=TW1|9", 1, true                           => :paused(8, 0)
  "x|10=123", 1, false                          => :paused(1, 0)
  "x=12|96", 1, false                           => :paused(1, 0)
  "x=12|96=", 1, false                          => :paused(7, 20)
}

test "nothing in a counted run ends the stretch, even if the count's own tag is damaged" {
  start = "{each("95", "9x", "")}=17|96=|10=123|8=TW1|9=x"
  expect skip("{start}8=TW1|9=", 1, each(false, true)) == :ended(start.size)
}

test "a run that begins inside another is counted too, and never shortens it" {
  expect skip("95=9|96=95=9|96=8=TW1|9=x8=TW1|9=", 1, true) == :ended(25)
  expect skip("95=17|96=95=0|96=8=TW1|9=x8=TW1|9=", 1, true) == :ended(26)
}

test "a number before an ordinary field counts nothing" {
  expect skip("95=17|97=|10=123|", 1, true) == :ended(17)
}
