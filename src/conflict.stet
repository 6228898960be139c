// Two lines that can't both be right.
import ./recording { Line }

pub table Reason | message: Str {
  copies_differ  | "the copies differ"
  ranges_overlap | "the ranges overlap"
}

pub data Conflict { one: Line, other: Line, reason: Reason }
