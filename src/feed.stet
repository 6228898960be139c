// Reads a recorded feed, and finds the gaps in its numbering.
import ./message { Message, Span }
import ./problem { BadLine, Problem }

const byte_order_mark = "\u{feff}"

pub data Entry { line_number: Int, message: Message, lost_before: Span? }

// Whether the entry comes after message `previous`, and gives just the numbers between as lost.
spec fn follows(previous: Int, entry: Entry) -> Bool {
  if entry.lost_before is some(lost) {
    lost.first == previous + 1 and lost.last + 1 == entry.message.span.first
  } else {
    entry.message.span.first == previous + 1
  }
}

// Each number up to the last is either heard once or reported as lost.
pub spec fn accounts_for_every_number(entries: [Entry]) -> Bool {
  every i, entry in entries {
    follows(if i == 0 { 0 } else { entries[i - 1].message.span.last }, entry)
  }
}

pub fn parse(input: [u8]) -> List<Entry> {
  claim if succeeds { accounts_for_every_number(result) }

  var entries = List<Entry>(), line_number = 0
  var rest = input.strip_prefix(byte_order_mark) else input
  while not rest.is_empty() {
    line_number += 1

    // Without this test, a "take 12" that was half written would pass for "take 1".
    (line, some(after)) = rest.cut('\n') else fail BadLine { line_number, problem: :cut_short }
    add_line(edit entries, line, line_number) catch problem {
      fail BadLine { line_number, problem }
    }

    rest = after
  }

  entries
}

fn add_line(edit entries: List<Entry>, line: [u8], line_number: Int) {
  trimmed = line.trim()
  if trimmed.is_empty() or trimmed.starts_with("#") { return }

  text = trimmed.utf8() else fail Problem.not_utf8
  heard = message.parse(text)
  previous: Int = entries.last()?.message.span.last else 0
  next = heard.span.first
  if next <= previous { fail Problem.out_of_order }
  lost_before: Span? = if next == previous + 1 {
    none
  } else {
    Span { first: previous + 1, last: next - 1 }
  }

  entries.push(Entry { line_number, message: heard, lost_before })
}
