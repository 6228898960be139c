// Catch-up messages for a display that joins in the middle of a lot. They replay the lot in the
// feed's own words and numbers, so later voids still find their sales, and a gap stays a gap.
import ./auction
import ./entry { Entry, accounts_for_every_number }
import ./gap { Gap }
import ./lot { gaps_in }
import ./message { Message, Number, Span }
import ./turns { kind_of }
import ./warning { Warning, gap_warnings }

pub table Unavailable | message: Str {
  no_lot              | "no lot has been described by that point in the feed"
  past_the_end        | "the feed ends before that message"
}

pub data CatchUp {
  messages: List<Message>,
  // Those that begin after the replayed lot opened, and by the time the display joins.
  gaps: List<(Span, Gap)>,
  // A range of ticks that the display joins inside. It can't be split, so it's left out.
  skipped_range: Span?,
  // The fields that the lot message lacks.
  missing_fields: List<Text>,
}

// Brings a display up to message `at`, or else to the end of the feed.
pub fn CatchUp.new(entries: [Entry], at: Number?) -> CatchUp {
  // A catch-up begins with its lot, and reports missing fields just if that lacks one.
  claim if succeeds {
    result.messages.first()?.signal is some(:lot(_, fields))
      and result.missing_fields.is_empty() == fields.is_complete()
  }

  // A catch-up with nothing to report ends just where the display joins.
  claim if succeeds and at is some(number) and accounts_for_every_number(entries) {
    result.messages.last()?.span.last == number
      or not result.gaps.is_empty()
      or result.skipped_range is not none
  }

  heard = if at is some(number) { entries_through(entries, number) } else { entries }
  lots = auction.decode(heard)
  opening =
    heard.find_last_where(entry => entry.message.signal is :lot(_, _)) else fail Unavailable.no_lot
  current =
    lots.find_last_where(lot => lot.number is not none) else panic("a lot message opens a lot")
  lot_number = lots[current].number else panic("it was found by having a number")
  description = lots[current].description

  var messages: List<Message> = [
    Message { ..heard[opening].message, signal: :lot(lot_number, description) },
  ]
  for done, entry in heard[opening + 1..] {
    invariant messages.last()?.span.last == heard[opening + done].message.span.last

    last = messages.size - 1
    if merged_ticks(messages[last], entry.message) is some(both) {
      messages[last] = both
    } else {
      messages.push(entry.message)
    }
  }

  var gaps = gaps_in(lots[current..]), skipped_range: Span? = none

  // If the display joins during a gap or a range, only the entry after the replay reveals that.
  if entries.get(heard.size) is some(next) and at is some(number) {
    if next.lost_before is some(lost) and lost.first <= number {
      from = kind_of(heard[heard.size - 1].message.signal).to
      gaps.push((lost, Gap { from, to: kind_of(next.message.signal).from, size: lost.size() }))
    }

    if next.message.span.first <= number { skipped_range = next.message.span }
  }

  CatchUp { messages, gaps, skipped_range, missing_fields: description.missing_fields() }
}

fn entries_through(entries: [Entry], at: Number) -> [Entry] {
  ending = entries.first_where(entry => entry.message.signal is :end) else entries.last()
  if ending is some(last) and last.message.span.last < at { fail Unavailable.past_the_end }
  entries[..entries.partition_point(entry => entry.message.span.last <= at)]
}

// Returns one message for two ticks in a row, unless their count wouldn't fit.
fn merged_ticks(earlier: Message, later: Message) -> Message? {
  // No tick is dropped, and no lost message is covered up.
  claim if result is some(both) {
    (earlier.signal, later.signal, both.signal) is (:tick(a), :tick(b), :tick(sum))
      and sum == a + b
      and both.span.size() == earlier.span.size() + later.span.size()
  }

  claim if result is some(both) {
    both.span.first == earlier.span.first and both.span.last == later.span.last
  }

  (:tick(first_count), :tick(second_count)) = (earlier.signal, later.signal) else return none
  if later.span.first - 1 != earlier.span.last { return none }
  Message {
    span: Span { first: earlier.span.first, last: later.span.last },
    signal: :tick(try first_count.checked_add(second_count)),
  }
}

pub fn CatchUp.encode(self) -> Text { @messages.map(message => "{message.encode()}\n").join("") }

pub fn CatchUp.warnings(self) -> List<Warning> {
  var warnings = gap_warnings(@gaps)
  if @skipped_range is some(span) { warnings.push(:skipped_range(span)) }
  if not @missing_fields.is_empty() { warnings.push(:missing_fields(@missing_fields)) }
  warnings
}
