test "blank lines and comments are skipped, and still counted" {
  entries = parse("# Monday\r\n\r\n1 start\r\n2 tick\n")
  expect entries.map(entry => entry.line_number) == [3, 4]
}

test "a comment in Latin-1 is skipped" {
  latin_1: List<u8> = ['H', 'a', 'v', 0xf8, 'r', 'n']
  expect parse(concat(["# ", latin_1, "\n1 start\n"])).size == 1
}

test "a comment counts as a blank line, whatever it holds" (bytes: List<u8>) {
  comment = bytes.filter(byte => byte != '\n')
  expect parse(concat(["1 start\n#", comment, "\n2 tick\n"])) == parse("1 start\n\n2 tick\n")
}

test "gaps are found, even before the first message" {
  entries = parse("3 start\n4-6 tick 3\n7 tick\n9 stop\n")
  expect entries.map(entry => entry.lost_before)
    == [Span { first: 1, last: 2 }, none, none, Span { first: 8, last: 8 }]
}

test "a message is never applied twice" {
  expect parse("1-3 tick 3\n{each(1..=3)} tick\n") fails BadLine {
    line_number: 2,
    problem: :out_of_order,
  }
}

expect parse("").is_empty()
expect parse("\u{feff}1 start\n") == parse("1 start\n")
expect parse("1 stop anna\n2 take 1") fails BadLine { line_number: 2, problem: :cut_short }
expect parse([0xff, '\n']) fails BadLine { line_number: 1, problem: :not_utf8 }
