// A message of the pooled feed, and the gap in the numbering before it.
import ./message { Message, Span }
import ./problem { Place }
import ./recording { Line }

pub data Entry {
  place: Place,
  message: Message,
  lost_before: Span?,
  // Only the decoder knows what a lot inherits, so it gets the copies if they give different
  // fields.
  copies: List<Line>,
}

// `lines` are the message's copies, and `earlier` are the entries that come before it.
pub fn Entry.new(take heard: Message, lines: [Line], earlier: [Entry]) -> Entry {
  lost_before = gap_between(earlier, heard.span)
  copies: List<Line> = if lines.all(line => line.message == heard) { [] } else { lines }
  Entry { place: lines[0].place, message: heard, lost_before, copies }
}

fn gap_between(entries: [Entry], next: Span) -> Span? {
  previous: Int = entries.last()?.message.span.last else 0
  if next.first == previous + 1 { none } else { Span { first: previous + 1, last: next.first - 1 } }
}

// Whether the entry comes after message `previous`, and gives just the numbers between as lost.
spec fn follows(previous: Int, entry: Entry) -> Bool {
  if entry.lost_before is some(lost) {
    lost.first == previous + 1 and lost.last + 1 == entry.message.span.first
  } else {
    entry.message.span.first == previous + 1
  }
}

// Each number up to the last is either heard once or reported as lost.
pub spec fn accounts_for_every_number(entries: [Entry]) -> Bool {
  every i, entry in entries {
    follows(if i == 0 { 0 } else { entries[i - 1].message.span.last }, entry)
  }
}

pub proof fn last_is_latest(entries: [Entry]) {
  require accounts_for_every_number(entries)
  claim if entries.last() is some(last) {
    every entry in entries { entry.message.span.last <= last.message.span.last }
  }

  if entries.size > 1 { last_is_latest(entries[..entries.size - 1]) }
}
