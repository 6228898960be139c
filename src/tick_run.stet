// Running totals of single ticks. A long round may have many ranges, and these save adding its
// ticks up again for each of them.
import ./message { Span }
import ./recording { Line }

pub spec fn ticks_in(line: Line) -> Int {
  if line.message.signal is :tick(count) { count } else { 0 }
}

spec fn is_single_tick(line: Line, number: Int) -> Bool {
  line.message.signal is :tick(_)
    and line.message.span.first == number
    and line.message.span.last == number
}

// The latest unbroken run of tick messages that have one number each.
pub type TickRun { ticks: List<read Line> = [], totals: List<i128> = [0] }
  claim @totals.size == @ticks.size + 1
  claim every i in 0..@totals.size { @totals[i] == @ticks[..i].sum(tick => ticks_in(tick)) }
  claim every i, tick in @ticks { is_single_tick(tick, @ticks[0].message.span.first + i) }

pub fn TickRun.new() -> TickRun { TickRun {} }

pub fn TickRun.add(edit self, line: read Line) {
  from line
  require line.message.span.size() == 1

  :tick(count) = line.message.signal else return
  if @ticks.last()?.message.span.last != line.message.span.first - 1 {
    @ticks.clear()
    @totals.truncate(1)
  }

  @totals.push(@totals[@ticks.size] + count)
  @ticks.push(line)
}

pub data Singles { lines: [read Line], total: i128 }

// Whether there's a single tick for each of these numbers, and the total is theirs.
pub spec fn are_singles_for(singles: Singles, span: Span) -> Bool {
  singles.lines.size == span.size()
    and singles.total == singles.lines.sum(tick => ticks_in(tick))
    and every i, tick in singles.lines { is_single_tick(tick, span.first + i) }
}

// Returns none unless the run ends with a tick for each of these numbers.
pub fn TickRun.singles_for(self, span: Span) -> Singles? {
  claim if result is some(singles) { are_singles_for(singles, span) }

  if @ticks.last()?.message.span.last != span.last or @ticks.size < span.size() { return none }
  start = @ticks.size - span.size()
  Singles { lines: @ticks[start..], total: @totals[@ticks.size] - @totals[start] }
}
