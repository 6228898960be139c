// Makes one message of all the lines that have its number.
import ./conflict { Conflict }
import ./message { Message }
import ./recording { Line }

pub fn combine(copies: [Line]) -> Message {
  require not copies.is_empty()

  one = copies[0]
  for other in copies[1..] {
    if other.message != one.message { fail Conflict { one, other, reason: :copies_differ } }
  }

  one.message
}
