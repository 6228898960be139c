// The reasons to refuse a feed.

pub table Problem  | message: Str {
  not_utf8         | "the line isn't UTF-8"
  cut_short        | "the last line has no line ending, so it may have been cut short"
  bad_numbering    | "expected a message number from 1 up, or a range such as 3-9 before a tick"
  bad_message      | "expected lot N [FIELD=VALUE...], start [PRICE], tick [N], stop [BUYER], take N, void N or end"
  bad_number       | "expected a whole number from 1 up"
  too_few_ticks    | "a range of messages needs at least one tick for each"
  bad_price        | "expected a price in whole cents, such as 12.50"
  bad_step         | "a step must be at least 0.01"
  bad_name         | "a name can't be empty, be ?, or hold white space or control characters"
  unknown_field    | "expected species=, grade=, vessel=, boxes=, price= or step="
  repeated_field   | "the lot gives a field twice"
  oversold         | "the lot has too few boxes left for this sale"
  no_such_sale     | "the void names no buyer's stop in this lot"
  voided_twice     | "that sale is already void"
  no_first_lot     | "message 1 must be a lot with species, grade, vessel, boxes, price and step"
  lot_out_of_order | "lot numbers must rise"
  changed_field    | "the lot changes a field that another copy of this message leaves unchanged"
  expected_round   | "the clock isn't running, so expected lot, start, void or end"
  expected_stop    | "the clock is running, so expected tick or stop"
  expected_take    | "a buyer has stopped the clock, so expected take"
  below_zero       | "the ticks take the price below zero"
  gap_too_short    | "too few messages were lost for this one to come next"
  after_end        | "no message can come after the end"
}

// `file` counts the recordings from 0, in the order that they were given.
pub data Place { file: Size = 0, line_number: Int }

pub data BadLine { place: Place, problem: Problem }
