// Chooses between a range of ticks and the messages inside it, by README.md's two rules.
import ./conflict { Conflict }
import ./entry { Entry, accounts_for_every_number }
import ./message { Message, Span }
import ./recording { Line }
import ./tick_run { Singles, TickRun, are_singles_for, ticks_in }

pub type Pool {
  kept: List<Entry> = [],
  // What a new range is checked against. Once a range has been checked, it stands here for all
  // that's inside it, whichever of them were kept.
  outermost: List<read Line> = [],
  // The first rule counts even the ticks that another range stands for, so it asks this instead.
  run: TickRun = TickRun(),
}
  claim accounts_for_every_number(@kept)

pub fn Pool.new() -> Pool { Pool {} }

// Adds the message that these copies agree on. Each span is added once, in order of its last
// number, and after those inside it.
pub fn Pool.add(edit self, take heard: Message, copies: [Line]) {
  from copies

  line = copies[0]
  span = line.message.span
  if span.size() == 1 {
    @run.add(line)
    @outermost.push(line)
    @keep(heard, copies)
  } else if @run.singles_for(span) is some(singles) {
    // The first rule: a range is set aside if each of its numbers was heard as a single tick.
    check_total(line, singles)
  } else {
    // The second rule: any other range must fit the messages inside it. They're kept if they cover
    // all of its numbers, and otherwise it's kept in their place.
    inside = @first_overlap(span)
    parts = @outermost[inside..]
    if find_conflict(line, parts) is some(conflict) { fail conflict }
    if not covers(parts, line) { @keep(heard, copies) }
    @outermost.truncate(inside)
    @outermost.push(line)
  }
}

// The index in `outermost` from which the messages overlap this span.
fn Pool.first_overlap(self, span: Span) -> Size {
  earlier = @outermost.find_last_where(line => line.message.span.last < span.first)
  if earlier is some(index) { index + 1 } else { 0 }
}

// Keeps the message, in place of any that are inside it.
fn Pool.keep(edit self, take heard: Message, copies: [Line]) {
  claim every entry in @kept { entry.message == old heard or (old @kept).has(entry) }

  while @kept.last() is some(last) and last.message.span.last >= heard.span.first {
    _ = @kept.pop()
  }

  @kept.push(Entry(heard, copies, earlier: @kept))
}

pub fn Pool.finish(take self) -> List<Entry> { take @kept }

fn check_total(range: Line, singles: Singles) {
  // Setting the range aside loses no number, and neither gains nor loses a tick.
  proved require are_singles_for(singles, range.message.span)
  claim if succeeds { singles.total == ticks_in(range) }

  if range.message.signal is :tick(count) and singles.total == count { return }
  fail find_conflict(range, singles.lines) else panic("ticks that don't add up can't all fit")
}

// Returns a conflict with the first part that doesn't fit. `parts` are the messages that overlap
// the range, and don't overlap each other.
fn find_conflict(range: Line, parts: [read Line]) -> Conflict? {
  spec unheard = range.message.span.size() - parts.sum(part => part.message.span.size())
  spec spare = ticks_in(range) - parts.sum(part => ticks_in(part))
  spec fits = (if unheard == 0 { spare == 0 } else { spare >= unheard }) and every part in parts {
    part.message.signal is :tick(_) and part.message.span.first >= range.message.span.first
  }

  // Whichever of the range and its parts is kept, no tick is gained or lost, and no other message
  // is dropped.
  claim if result is none and range.message.signal is :tick(_) and not parts.is_empty() {
    fits and covers(parts, range) == (unheard == 0)
  }

  :tick(count) = range.message.signal else return none
  var ticks_left: Int = count, numbers_left: Int = range.message.span.size()
  for part in parts {
    span = part.message.span
    if span.first < range.message.span.first {
      return Conflict { one: range, other: part, reason: :ranges_overlap }
    }

    :tick(ticks) = part.message.signal
      else return Conflict { one: range, other: part, reason: :not_a_tick }

    ticks_left -= ticks
    numbers_left -= span.size()
    if ticks_left < numbers_left or (numbers_left == 0 and ticks_left > 0) {
      return Conflict { one: range, other: part, reason: :wrong_count }
    }
  }

  none
}

fn covers(parts: [read Line], range: Line) -> Bool {
  parts.sum(part => i128(part.message.span.size())) == range.message.span.size()
}
