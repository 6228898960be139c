// Pools recorded lines into one feed, and finds the gaps in its numbering.
import ./copies { combine }
import ./message { Message, Span }
import ./problem { Place }
import ./ranges { Nesting }
import ./recording { Line }

pub data Entry {
  place: Place,
  message: Message,
  lost_before: Span?,
  // Only the decoder knows what a lot inherits, so it gets the copies if they give different
  // fields.
  copies: List<Line>,
}

// Whether the entry comes after message `previous`, and gives just the numbers between as lost.
spec fn follows(previous: Int, entry: Entry) -> Bool {
  if entry.lost_before is some(lost) {
    lost.first == previous + 1 and lost.last + 1 == entry.message.span.first
  } else {
    entry.message.span.first == previous + 1
  }
}

// Each number up to the last is either heard once or reported as lost.
pub spec fn accounts_for_every_number(entries: [Entry]) -> Bool {
  every i, entry in entries {
    follows(if i == 0 { 0 } else { entries[i - 1].message.span.last }, entry)
  }
}

// Reads a feed that has just one recording.
pub fn parse(input: [u8]) -> List<Entry> {
  claim if succeeds { accounts_for_every_number(result) }

  pool(recording.parse(input))
}

pub fn pool(take lines: List<Line>) -> List<Entry> {
  claim if succeeds { accounts_for_every_number(result) }

  // No message is made up. What a pooled lot says is claimed by `combine`.
  claim if succeeds {
    every entry in result {
      entry.message.signal is :lot(_, _) or any line in old lines { line.message == entry.message }
    }
  }

  // This brings copies together, and puts a range after all that is inside it.
  lines.sort_by(line => (line.message.span.last, -line.message.span.first))
  var entries = List<Entry>(), nesting = Nesting()
  for same_span in lines.chunks_by(line => line.message.span) {
    heard = combine(same_span)
    is_covered = nesting.add(same_span[0])
    if is_covered { continue }

    // A range that is only partly covered takes the place of what's inside it.
    while entries.last() is some(last) and last.message.span.last >= heard.span.first {
      _ = entries.pop()
    }

    lost_before = gap_between(entries, heard.span)
    copies: List<Line> = if same_span.all(line => line.message == heard) { [] } else { same_span }
    entries.push(Entry { place: same_span[0].place, message: heard, lost_before, copies })
  }

  entries
}

fn gap_between(entries: [Entry], next: Span) -> Span? {
  previous: Int = entries.last()?.message.span.last else 0
  if next.first == previous + 1 { none } else { Span { first: previous + 1, last: next.first - 1 } }
}

pub fn encode(entries: [Entry]) -> Text {
  entries.map(entry => "{entry.message.encode()}\n").join("")
}
