fn read_back(list: [u8]) -> Text { references_in(list).keys().join(",") }

test read_back {
  ""                             => ""
  "A\nB\nA"                      => "A,B"
  "\u{feff}  A \r\n\r\n \t\nB\n" => "A,B"
  "A\rB\r"                       => "A,B"
  "\u{a0}A 1\u{a0}\n# a\nrosé\n" => "A 1,# a,rosé"
}

test "a line that isn't UTF-8 doesn't spoil the others" {
  expect read_back(concat(["A\nros", [0xe9], "\nB"])) == "A,B"
}

test "a list in UTF-16 isn't taken for an empty one" {
  expect references_in([0xff, 0xfe, 'A', 0]) fails Utf16List {}
  expect references_in([0xfe, 0xff, 0, 'A']) fails Utf16List {}
}
