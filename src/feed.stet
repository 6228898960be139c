// Pools recorded lines into one feed.
import ./copies { combine }
import ./entry { Entry, accounts_for_every_number }
import ./ranges { Pool }
import ./recording { Line }

// Reads a feed that has just one recording.
pub fn parse(input: [u8]) -> List<Entry> {
  claim if succeeds { accounts_for_every_number(result) }

  pool(recording.parse(input))
}

pub fn pool(take lines: List<Line>) -> List<Entry> {
  claim if succeeds { accounts_for_every_number(result) }

  // No message is made up. What a pooled lot says is claimed by `combine`.
  claim if succeeds {
    every entry in result {
      entry.message.signal is :lot(_, _) or any line in old lines { line.message == entry.message }
    }
  }

  // This brings copies together, and puts a range after all that is inside it.
  lines.sort_by(line => (line.message.span.last, -line.message.span.first))
  var pooled = Pool()
  for same_span in lines.chunks_by(line => line.message.span) {
    pooled.add(combine(same_span), same_span)
  }

  pooled.finish()
}

pub fn encode(entries: [Entry]) -> Text {
  entries.map(entry => "{entry.message.encode()}\n").join("")
}
