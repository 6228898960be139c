// Checks each range of ticks against the messages inside it.
import ./conflict { Conflict }
import ./message { Message }
import ./recording { Line }

// The messages so far that aren't inside a range, in order. Those that are have been checked
// against their range, which stands for them from then on. A range whose ticks were all heard one
// by one is set aside, so it overlaps nothing.
pub type Nesting { outermost: List<read Line> = [], singles: Singles = Singles {} }

pub fn Nesting.new() -> Nesting { Nesting {} }

// Returns whether narrower messages cover all of this one's numbers. Each span is added once, in
// order of its last number, and after those inside it.
pub fn Nesting.add(edit self, line: read Line) -> Bool {
  from line

  if line.message.span.size() == 1 {
    @singles.add(line)
  } else if @singles.cover(line) {
    return true
  }

  first = line.message.span.first
  earlier = @outermost.find_last_where(other => other.message.span.last < first)
  inside = if earlier is some(index) { index + 1 } else { 0 }
  is_covered = is_covered_by(line, @outermost[inside..])
  @outermost.truncate(inside)
  @outermost.push(line)
  is_covered
}

spec fn ticks_in(line: Line) -> Int {
  if line.message.signal is :tick(count) { count } else { 0 }
}

// The latest unbroken run of tick messages that have one number each. The running totals save
// adding them up again for each of the many ranges that a long round may have.
type Singles { ticks: List<read Line> = [], totals: List<i128> = [0] }
  claim @totals.size == @ticks.size + 1
  claim every i in 0..@totals.size { @totals[i] == @ticks[..i].sum(tick => ticks_in(tick)) }
  claim every i, tick in @ticks { is_single_tick(tick, @ticks[0].message.span.first + i) }

spec fn is_single_tick(line: Line, number: Int) -> Bool {
  line.message.signal is :tick(_)
    and line.message.span.first == number
    and line.message.span.last == number
}

fn Singles.add(edit self, line: read Line) {
  from line
  require line.message.span.size() == 1

  :tick(count) = line.message.signal else return
  if @ticks.last()?.message.span.last != line.message.span.first - 1 {
    @ticks.clear()
    @totals.truncate(1)
  }

  @totals.push(@totals[@ticks.size] + count)
  @ticks.push(line)
}

// Returns whether the run ends with a tick for each of the range's numbers.
fn Singles.cover(self, range: Line) -> Bool {
  // Setting the range aside loses no number, and neither gains nor loses a tick.
  claim if succeeds and result {
    inside = @ticks[@ticks.size - range.message.span.size()..]
    inside.sum(tick => ticks_in(tick)) == ticks_in(range)
      and every i, tick in inside { is_single_tick(tick, range.message.span.first + i) }
  }

  Message { span, signal } = range.message
  :tick(count) = signal else return false
  if @ticks.last()?.message.span.last != span.last or @ticks.size < span.size() { return false }

  // If the totals differ, going through the ticks finds the one to name in the conflict.
  start = @ticks.size - span.size()
  @totals[@ticks.size] - @totals[start] == count or is_covered_by(range, @ticks[start..])
}

// `parts` are the messages that overlap the range, and don't overlap each other.
fn is_covered_by(range: Line, parts: [read Line]) -> Bool {
  spec unheard = range.message.span.size() - parts.sum(part => part.message.span.size())
  spec spare = ticks_in(range) - parts.sum(part => ticks_in(part))
  spec fits = (if unheard == 0 { spare == 0 } else { spare >= unheard }) and every part in parts {
    part.message.signal is :tick(_) and part.message.span.first >= range.message.span.first
  }

  // Whichever of the range and its parts is kept, no tick is gained or lost, and no other message
  // is dropped.
  claim if succeeds and range.message.signal is :tick(_) and not parts.is_empty() {
    fits and result == (unheard == 0)
  }

  :tick(count) = range.message.signal else return false
  var ticks_left: Int = count, numbers_left: Int = range.message.span.size()
  for part in parts {
    Message { span, signal } = part.message
    if span.first < range.message.span.first {
      fail Conflict { one: range, other: part, reason: :ranges_overlap }
    }

    :tick(ticks) = signal else fail Conflict { one: range, other: part, reason: :not_a_tick }
    ticks_left -= ticks
    numbers_left -= span.size()
    if ticks_left < numbers_left or (numbers_left == 0 and ticks_left > 0) {
      fail Conflict { one: range, other: part, reason: :wrong_count }
    }
  }

  numbers_left == 0
}
