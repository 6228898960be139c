// Catch-up messages for a display that joins in the middle of a lot. They replay the lot in the
// feed's own words and numbers, so later voids still find their sales, and a gap stays a gap.
import ./auction
import ./description { Description }
import ./entry { Entry, accounts_for_every_number, last_is_latest }
import ./gap { Gap }
import ./lot { Lot, gaps_in }
import ./message { Message, Number, Span }
import ./warning { Warning, gap_warnings }

pub table Unavailable | message: Str {
  no_lot              | "no lot has been described by that point in the feed"
  past_the_end        | "the feed ends before that message"
}

pub data CatchUp {
  messages: List<Message>,
  // Those that begin after the replayed lot opened, and by the time the display joins.
  gaps: List<(Span, Gap)>,
  // A range of ticks that the display joins inside. It can't be split, so it's left out.
  skipped_range: Span?,
  // The fields that the lot message lacks.
  missing_fields: List<Text>,
}

// Brings a display up to message `at`, or else to the end of the feed.
pub fn CatchUp.new(entries: [Entry], at: Number?) -> CatchUp {
  // A catch-up begins with its lot, and reports missing fields just if that lacks one.
  claim if succeeds {
    result.messages.first()?.signal is some(:lot(_, fields))
      and result.missing_fields.is_empty() == fields.is_complete()
  }

  // A catch-up with nothing to report ends just where the display joins.
  claim if succeeds and at is some(number) and accounts_for_every_number(entries) {
    result.messages.last()?.span.last == number
      or not result.gaps.is_empty()
      or result.skipped_range is not none
  }

  heard = if at is some(number) { entries_through(entries, number) } else { entries }
  current = current_lot(auction.decode(heard)) else fail Unavailable.no_lot
  since_opening = heard[count_through(heard, current.opened_at)..]
  var catch_up = CatchUp {
    messages: with_ticks_merged(current.opening(), since_opening),
    gaps: current.gaps,
    skipped_range: none,
    missing_fields: current.description.missing_fields(),
  }

  prove if accounts_for_every_number(entries) {
    catch_up.messages.last()?.span.last == heard.last()?.message.span.last
  } by {
    last_is_latest(heard)
  }

  if at is some(number) and heard.last() is some(last) and entries.get(heard.size) is some(next) {
    catch_up.join_between(last, next, number)
  }

  catch_up
}

fn entries_through(entries: [Entry], at: Number) -> [Entry] {
  ending = entries.first_where(entry => entry.message.signal is :end) else entries.last()
  if ending is some(last) and last.message.span.last < at { fail Unavailable.past_the_end }
  entries[..count_through(entries, at)]
}

fn count_through(entries: [Entry], number: Number) -> Size {
  entries.partition_point(entry => entry.message.span.last <= number)
}

// The last lot whose message was heard, and the gaps since then.
data CurrentLot {
  opened_at: Number,
  number: Number,
  description: Description,
  gaps: List<(Span, Gap)>,
}

fn current_lot(lots: [Lot]) -> CurrentLot? {
  claim if result is some(current) {
    any lot in lots { lot.opened_at == current.opened_at }
  }

  for index, lot in reverse lots {
    (some(opened_at), some(number)) = (lot.opened_at, lot.number) else continue
    return CurrentLot {
      opened_at,
      number,
      description: lot.description,
      gaps: gaps_in(lots[index..]),
    }
  }

  none
}

// The lot's message, with every field that's known.
fn CurrentLot.opening(self) -> Message {
  Message {
    span: Span { first: @opened_at, last: @opened_at },
    signal: :lot(@number, @description),
  }
}

// The display may join during a gap or a range. Only `next`, which isn't replayed, reveals that.
fn CatchUp.join_between(edit self, last: Entry, next: Entry, at: Number) {
  if next.lost_before is some(lost) and lost.first <= at {
    @gaps.push((lost, Gap.between(last.message.signal, lost, next.message.signal)))
  }

  if next.message.span.first <= at { @skipped_range = next.message.span }
}

fn with_ticks_merged(opening: Message, rest: [Entry]) -> List<Message> {
  claim if opening.signal is :lot(_, _) { result.first() == opening }
  claim result.last()?.span.last == (rest.last()?.message.span.last else opening.span.last)

  var messages: List<Message> = [opening]
  for entry in rest {
    last = messages.size - 1
    if merged_ticks(messages[last], entry.message) is some(both) {
      messages[last] = both
    } else {
      messages.push(entry.message)
    }
  }

  messages
}

// Returns one message for two ticks in a row, unless their count wouldn't fit.
fn merged_ticks(earlier: Message, later: Message) -> Message? {
  // No tick is dropped, and no lost message is covered up.
  claim if result is some(both) {
    (earlier.signal, later.signal, both.signal) is (:tick(a), :tick(b), :tick(sum))
      and sum == a + b
      and both.span.size() == earlier.span.size() + later.span.size()
  }

  claim if result is some(both) {
    both.span.first == earlier.span.first and both.span.last == later.span.last
  }

  (:tick(first_count), :tick(second_count)) = (earlier.signal, later.signal) else return none
  if later.span.first - 1 != earlier.span.last { return none }
  Message {
    span: Span { first: earlier.span.first, last: later.span.last },
    signal: :tick(try first_count.checked_add(second_count)),
  }
}

pub fn CatchUp.encode(self) -> Text { @messages.map(message => "{message.encode()}\n").join("") }

pub fn CatchUp.warnings(self) -> List<Warning> {
  var warnings = gap_warnings(@gaps)
  if @skipped_range is some(span) { warnings.push(:skipped_range(span)) }
  if not @missing_fields.is_empty() { warnings.push(:missing_fields(@missing_fields)) }
  warnings
}
