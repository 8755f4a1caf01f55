fn frame(text: Str) -> Frame {
  read_frame(Dictionary(separator: '|', max_body_size: 50) catch _ { never }, text)
}

test frame {
  "8=TW1|9=5|35=A|10=086|"        => :sound(10, 15)
  "8=TW1|9=005|35=A|10=182|next"  => :sound(12, 17)
  "8=TW1|9=0|10=239|"             => :sound(10, 10)
  "8=TW2|9=5|35=A|10=086|"        => :broken(:no_header, 1)
  "x"                             => :broken(:no_header, 1)
  "8=TW1|9=|35=A|10=086|"         => :broken(:bad_length, 1)
  "8=TW1|9=-5|35=A|10=086|"       => :broken(:bad_length, 1)
  "8=TW1|9=000000005|35=A|10=086" => :broken(:bad_length, 1)
  "8=TW1|9=50|"                   => :incomplete(50)
  "8=TW1|9=51|"                   => :broken(:too_long(51), 1)
  "8=TW1|9=4|35=A|10=086|"        => :broken(:wrong_length(4), 18)
  "8=TW1|9=6|35=A|10=086|8"       => :broken(:wrong_length(6), 18)
  "8=TW1|9=6|35=A|10=086|"        => :broken(:wrong_length(6), 18)
  "8=TW1|9=3|35=A|10=086|"        => :broken(:wrong_length(3), 1)
  "8=TW1|9=7|35=A|10=086|8="      => :broken(:wrong_length(7), 1)
  "8=TW1|9=5|35=AB10=086|"        => :broken(:wrong_length(5), 1)
  "8=TW1|9=5|35=A|10=86|8"        => :broken(:bad_checksum, 18)
  "8=TW1|9=5|35=A|10=0086|"       => :broken(:bad_checksum, 18)
  "8=TW1|9=5|35=B|10=086|"        => :broken(:wrong_checksum(86, 87), 18)
  "8=TW1|9=5|35=A|10=342|"        => :broken(:wrong_checksum(342, 86), 18)
}

test "every proper start of a sound message is incomplete" {
  text = "8=TW1|9=5|35=A|10=086|"
  size = each(0..text.size)
  expect frame(text[..size]) == :incomplete(if size < 10 { none } else { 5 })
}
