import ./conflict { Conflict }
import ./helpers { feed_of }
import ./message { Span }
import ./problem { BadLine, Place }

test "blank lines and comments are skipped, and still counted" {
  entries = parse("# Monday\r\n\r\n1 start\r\n2 tick\n")
  expect entries.map(entry => entry.place.line_number) == [3, 4]
}

test "a comment in Latin-1 is skipped" {
  latin_1: List<u8> = ['H', 'a', 'v', 0xf8, 'r', 'n']
  expect parse(concat(["# ", latin_1, "\n1 start\n"])).size == 1
}

test "a comment counts as a blank line, whatever it holds" (bytes: List<u8>) {
  comment = bytes.filter(byte => byte != '\n')
  expect parse(concat(["1 start\n#", comment, "\n2 tick\n"])) == parse("1 start\n\n2 tick\n")
}

test "gaps are found, even before the first message" {
  entries = parse("3 start\n4-6 tick 3\n7 tick\n9 stop\n")
  expect entries.map(entry => entry.lost_before)
    == [Span { first: 1, last: 2 }, none, none, Span { first: 8, last: 8 }]
}

fn pooled(input: Str) -> List<Text> { parse(input).map(entry => entry.message.encode()) }

fn lines_in_conflict(input: Str) -> (Int, Int)? {
  _ = parse(input) catch Conflict(found) {
    return (found.one.place.line_number, found.other.place.line_number)
  }

  none
}

test "lines may come in any order, and a gap is what none of them fills" {
  input = "5 end\n2 start\n4 stop\n1 lot 7\n"
  expect pooled(input) == ["1 lot 7", "2 start", "4 stop", "5 end"]
  expect parse(input).filter_map(entry => entry.lost_before) == [Span { first: 3, last: 3 }]
}

test "a message is never applied twice" {
  expect pooled("1 tick\n1 tick 1\n01-1  tick\n") == ["1 tick"]
  expect pooled("1 start 55.5\n1 start 55.50\n") == ["1 start 55.50"]
  expect pooled("1 lot 7 price=9 grade=A\n1 lot 7 grade=A price=9.0\n")
    == ["1 lot 7 grade=A price=9.00"]
  expect pooled("1-3 tick 3\n1-3 tick 3\n") == ["1-3 tick 3"]
}

const different_messages: List<Text> = [
  "lot 7 grade=A", "lot 7 grade=B", "lot 8 grade=A", "start", "start 60", "start 60.01", "tick",
  "tick 2", "stop", "stop anna", "stop Anna", "take 1", "take 2", "void 1", "void 2", "end",
]

test "copies that differ are a conflict" {
  for one in different_messages {
    for other in different_messages.filter(words => words != one) {
      expect parse("5 {one}\n5 {other}\n") fails Conflict { reason: :copies_differ, .. }
    }
  }

  expect parse("1-3 tick 3\n1-3 tick 4\n") fails Conflict { reason: :copies_differ, .. }
}

test "a pooled lot has every field that any copy gives" {
  expect pooled("4 lot 8 boxes=6 step=1\n4 lot 8\n4 lot 8 grade=B boxes=6\n")
    == ["4 lot 8 grade=B boxes=6 step=1.00"]
}

test "a conflict over a field names the two copies that give it" {
  field = each("species", "grade", "vessel", "boxes", "price", "step")
  input = "4 lot 8\n4 lot 8 {field}=1\n4 lot 8\n4 lot 8 {field}=2\n"
  expect lines_in_conflict(input) == (2, 4)
}

// The messages have commas between them.
fn kept_of(messages: Str) -> Text { pooled(feed_of(messages)).join(", ") }

test kept_of {
  "3-4 tick 6, 4 tick 5, 3 tick"                   => "3 tick, 4 tick 5"
  "3-5 tick 6, 3 tick, 5 tick 4"                   => "3-5 tick 6"
  "3-6 tick 9, 3-4 tick 5, 5-6 tick 4, 5 tick"     => "3-4 tick 5, 5-6 tick 4"
  "3-6 tick 9, 3-4 tick 5, 3 tick, 4 tick 4"       => "3-6 tick 9"
  "2 start, 3-5 tick 3, 4 tick, 6 stop"            => "2 start, 3-5 tick 3, 6 stop"
  "4-5 tick 2, 3-4 tick 2, 3 tick, 4 tick, 5 tick" => "3 tick, 4 tick, 5 tick"
  "4-5 tick 2, 3-4 tick 2, 3 tick, 4 tick"         => "3 tick, 4-5 tick 2"
  "4-5 tick 2, 3-4 tick 2, 4 tick, 5 tick"         => "3-4 tick 2, 5 tick"
}

table Clash       | messages: Str                                    | reason: conflict.Reason     | lines: (Int, Int) {
  too_few         | "3-4 tick 6, 3 tick, 4 tick 4"                   | :wrong_count                | (1, 3)
  too_many        | "3-4 tick 6, 3 tick, 4 tick 6"                   | :wrong_count                | (1, 3)
  none_left       | "3-5 tick 6, 3 tick 5"                           | :wrong_count                | (1, 2)
  inner_range     | "1-9 tick 99, 3-4 tick 2, 3 tick 2"              | :wrong_count                | (2, 3)
  inner_copies    | "1-9 tick 99, 3 tick, 3 tick 2"                  | :copies_differ              | (2, 3)
  start_inside    | "3-5 tick 6, 3 start"                            | :not_a_tick                 | (1, 2)
  end_inside      | "3-5 tick 6, 5 end"                              | :not_a_tick                 | (1, 2)
  overlap         | "5-7 tick 3, 3-5 tick 3"                         | :ranges_overlap             | (1, 2)
  inner_overlap   | "4-5 tick 2, 3-4 tick 2, 3-5 tick 3"             | :ranges_overlap             | (1, 2)
  shared_tick     | "4-5 tick 2, 3-4 tick 2, 4 tick"                 | :ranges_overlap             | (1, 2)
  covered_overlap | "4-7 tick 4, 2-5 tick 4, 2-3 tick 2, 4-5 tick 2, 6-7 tick 2" | :ranges_overlap | (1, 2)
  set_aside       | "4-5 tick 3, 3-4 tick 2, 3 tick, 4 tick, 5 tick" | :wrong_count                | (1, 5)
}

test "what doesn't fit inside a range is a conflict" {
  case = each(Clash.all)
  input = feed_of(case.messages)
  expect lines_in_conflict(input) == case.lines
  _ = parse(input) catch Conflict(found) { expect found.reason == case.reason }
}

test "ranges may have the largest numbers and counts" {
  most = Int.max_value()
  expect kept_of("1-{most} tick {most}, {most} tick") == "1-{most} tick {most}"
  expect kept_of("1 tick {most}, 2 tick {most}, 3 tick, 4 tick, 3-4 tick 2")
    .ends_with("3 tick, 4 tick")
  expect kept_of(
    "1-3 tick {most}, 1 tick {most - 2}, 2 tick {most}, 3 tick {most}"
  ) fails Conflict { reason: :wrong_count, .. }
}

expect parse("").is_empty()
expect parse("\u{feff}1 start\n") == parse("1 start\n")

expect parse("1 stop anna\n2 take 1") fails BadLine {
  place: Place { line_number: 2, .. },
  problem: :cut_short,
}

expect parse([0xff, '\n']) fails BadLine { place: Place { line_number: 1, .. }, problem: :not_utf8 }
