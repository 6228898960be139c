// Two lines that can't both be right.
import ./recording { Line }

pub table Reason | message: Str {
  copies_differ  | "the copies differ"
  ranges_overlap | "the ranges overlap, and neither is inside the other"
  not_a_tick     | "only ticks can be inside a range"
  wrong_count    | "the ticks inside the range don't fit its count"
}

pub data Conflict { one: Line, other: Line, reason: Reason }
