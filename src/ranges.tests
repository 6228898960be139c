// A slow model of how ticks are pooled. It compares every pair, and shares no code with the pool.
import ./feed

// With no count, this is a stop.
data Sent { first: Int, last: Int, count: Int? }

fn Sent.size(self) -> Int { @last - @first + 1 }

fn Sent.line(self) -> Text {
  if @count is some(count) { "{@first}-{@last} tick {count}\n" } else { "{@first} stop\n" }
}

fn Sent.is_inside(self, other: Sent) -> Bool {
  other.first <= @first and @last <= other.last and @size() < other.size()
}

fn Sent.clashes_with(self, other: Sent) -> Bool {
  (@first == other.first and @last == other.last and @count != other.count)
    or @first < other.first <= @last < other.last
    or (@is_inside(other) and @count is none)
}

fn widest_inside(range: Sent, sent: [Sent]) -> List<Sent> {
  inside = sent.filter(one => one.is_inside(range))
  inside.filter(one => not inside.any(other => one.is_inside(other)))
}

fn uncovered(range: Sent, sent: [Sent]) -> Int {
  range.size() - widest_inside(range, sent).sum(part => part.size())
}

fn count_fits(range: Sent, sent: [Sent]) -> Bool {
  count = range.count else return true
  left = count - widest_inside(range, sent).filter_map(part => part.count).sum()
  if uncovered(range, sent) == 0 { left == 0 } else { left >= uncovered(range, sent) }
}

fn is_set_aside(range: Sent, sent: [Sent]) -> Bool {
  range.size() > 1 and singles_inside(range, sent).size == range.size()
}

// The first tick that was heard for each of the range's numbers.
fn singles_inside(range: Sent, sent: [Sent]) -> List<Sent> {
  var singles = List<Sent>()
  for number in range.first..=range.last {
    single = sent.first_where(one => one.first == number and one.last == number)
    if single is some(one) and one.count is not none { singles.push(one) }
  }

  singles
}

fn expect_as_modeled(lines: [Sent]) {
  input = lines.map(one => one.line()).join("")
  var heard = List<Sent>()
  for one in lines { heard.push_unique(one) }

  sent = heard.filter(one => not is_set_aside(one, heard))
  if heard.any(one => is_set_aside(one, heard) and not count_fits(one, singles_inside(one, heard)))
      or sent.any(one => not count_fits(one, sent) or sent.any(other => one.clashes_with(other))) {
    expect feed.parse(input) fails Conflict { .. }
    return
  }

  needed = sent.filter(one => uncovered(one, sent) > 0)
  kept = needed.filter(one => not needed.any(other => one.is_inside(other)))
  pooled = feed.parse(input).map(entry => {
    Message { span, signal } = entry.message
    count: Int? = if signal is :tick(ticks) { ticks } else { none }
    Sent { first: span.first, last: span.last, count }
  })

  expect pooled == kept.sorted_by(one => one.first)
}

fn try_adding(chosen: [Sent], choices: [Sent]) {
  expect_as_modeled(chosen)
  if chosen.size == 5 { return }
  for index, next in choices { try_adding(chosen + [next], choices[index + 1..]) }
}

test "any five messages among four numbers are pooled as the model says" {
  var choices = List<Sent>()
  for first in 1..=4 {
    choices.push(Sent { first, last: first, count: none })
    for last in first..=4 {
      for extra in 0..=2 {
        choices.push(Sent { first, last, count: last - first + 1 + extra })
      }
    }
  }

  try_adding([], choices)
}

type Ticks = Int where 1 <= it <= 3
data Stretch { first: Int, size: Int } where 1 <= first <= 8 and 1 <= size <= 8

test "ranges over a longer round are pooled as the model says, even if one miscounts" (
  ticks: [Ticks; 8],
  is_heard: [Bool; 8],
  stretches: List<Stretch>,
) {
  var sent = List<Sent>()
  for index, count in ticks {
    if is_heard[index] { sent.push(Sent { first: index + 1, last: index + 1, count }) }
  }

  for stretch in stretches {
    (first, last) = (stretch.first, min(stretch.first + stretch.size - 1, 8))
    count = ticks[first - 1..last].sum(tick => Int(tick))
    range = Sent { first, last, count }
    expect_as_modeled(sent + [range])
    expect_as_modeled(sent + [Sent { ..range, count: count + 1 }])
    overlaps = sent.any(
      one => not is_set_aside(one, sent) and (one.clashes_with(range) or range.clashes_with(one))
    )
    if is_set_aside(range, sent) or not overlaps { sent.push(range) }
  }
}
