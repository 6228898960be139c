// Reads the lines of one recording.
import ./message { Message }
import ./problem { BadLine, Place, Problem }

const byte_order_mark = "\u{feff}"

pub data Line { place: Place, message: Message }

pub fn parse(input: [u8], file: Size = 0) -> List<Line> {
  var lines = List<Line>(), place = Place { file, line_number: 0 }
  var rest = input.strip_prefix(byte_order_mark) else input
  while not rest.is_empty() {
    place.line_number += 1

    // Without this test, a "take 12" that was half written would pass for "take 1".
    (line, some(after)) = rest.cut('\n') else fail BadLine { place, problem: :cut_short }
    add_line(edit lines, line, place) catch problem { fail BadLine { place, problem } }
    rest = after
  }

  lines
}

fn add_line(edit lines: List<Line>, line: [u8], place: Place) {
  trimmed = line.trim()
  if trimmed.is_empty() or trimmed.starts_with("#") { return }

  text = trimmed.utf8() else fail Problem.not_utf8
  lines.push(Line { place, message: message.parse(text) })
}
