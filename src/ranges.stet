// Checks each range of ticks against the messages inside it.
import ./conflict { Conflict }
import ./message { Message }
import ./recording { Line }

// The messages so far that aren't inside a range, in order. Those that are have been checked
// against their range, which stands for them from then on.
pub type Nesting { outermost: List<read Line> = [] }

pub fn Nesting.new() -> Nesting { Nesting {} }

// Returns whether narrower messages cover all of this one's numbers. Each span is added once, in
// order of its last number, and after those inside it.
pub fn Nesting.add(edit self, line: read Line) -> Bool {
  from line

  first = line.message.span.first
  earlier = @outermost.find_last_where(other => other.message.span.last < first)
  inside = if earlier is some(index) { index + 1 } else { 0 }
  is_covered = is_covered_by(line, @outermost[inside..])
  @outermost.truncate(inside)
  @outermost.push(line)
  is_covered
}

spec fn ticks_in(line: Line) -> Int {
  if line.message.signal is :tick(count) { count } else { 0 }
}

// `parts` are the messages that overlap the range, and don't overlap each other.
fn is_covered_by(range: Line, parts: [read Line]) -> Bool {
  spec unheard = range.message.span.size() - parts.sum(part => part.message.span.size())
  spec spare = ticks_in(range) - parts.sum(part => ticks_in(part))
  spec fits = (if unheard == 0 { spare == 0 } else { spare >= unheard }) and every part in parts {
    part.message.signal is :tick(_) and part.message.span.first >= range.message.span.first
  }

  // Whichever of the range and its parts is kept, no tick is gained or lost, and no other message
  // is dropped.
  claim if succeeds and range.message.signal is :tick(_) and not parts.is_empty() {
    fits and result == (unheard == 0)
  }

  :tick(count) = range.message.signal else return false
  var ticks_left: Int = count, numbers_left: Int = range.message.span.size()
  for part in parts {
    Message { span, signal } = part.message
    if span.first < range.message.span.first {
      fail Conflict { one: range, other: part, reason: :ranges_overlap }
    }

    :tick(ticks) = signal else fail Conflict { one: range, other: part, reason: :not_a_tick }
    ticks_left -= ticks
    numbers_left -= span.size()
    if ticks_left < numbers_left or (numbers_left == 0 and ticks_left > 0) {
      fail Conflict { one: range, other: part, reason: :wrong_count }
    }
  }

  numbers_left == 0
}
