// Makes one message of all the lines that have its number.
import ./conflict { Conflict }
import ./description { Description }
import ./message { Message, Signal }
import ./problem { BadLine }
import ./recording { Line }

// A display's log describes its first lot in full, so copies of a lot may give different fields.
fn agree(one: Signal, other: Signal) -> Bool {
  if (one, other) is (:lot(number, fields), :lot(other_number, other_fields)) {
    number == other_number and fields.agrees_with(other_fields)
  } else {
    one == other
  }
}

fn fields_of(signal: Signal) -> Description {
  if signal is :lot(_, fields) { fields } else { Description {} }
}

// Whether `whole` says all that `part` does.
spec fn includes(whole: Signal, part: Signal) -> Bool {
  if (whole, part) is (:lot(number, fields), :lot(part_number, part_fields)) {
    number == part_number and fields.changed_by(part_fields) == fields
  } else {
    whole == part
  }
}

// Whether the description gives only what some copy does.
spec fn comes_from(fields: Description, copies: [Line]) -> Bool {
  (any line in copies { fields_of(line.message.signal).species == fields.species })
    and (any line in copies { fields_of(line.message.signal).grade == fields.grade })
    and (any line in copies { fields_of(line.message.signal).vessel == fields.vessel })
    and (any line in copies { fields_of(line.message.signal).boxes == fields.boxes })
    and (any line in copies { fields_of(line.message.signal).price == fields.price })
    and (any line in copies { fields_of(line.message.signal).step == fields.step })
}

pub fn combine(copies: [Line]) -> Message {
  require not copies.is_empty()

  // No copy is overruled, and no field is made up.
  claim if succeeds {
    every line in copies { includes(result.signal, line.message.signal) }
  }

  claim if succeeds {
    result.span == copies[0].message.span and comes_from(fields_of(result.signal), copies)
  }

  claim succeeds == every one in copies {
    every other in copies { agree(one.message.signal, other.message.signal) }
  }

  var pooled = copies[0].message
  for other in copies[1..] {
    signal = other.message.signal
    if not agree(pooled.signal, signal) {
      one = copies.first_where(line => not agree(line.message.signal, signal))
        else panic("all that the pooled message says comes from a copy")
      fail Conflict { one, other, reason: :copies_differ }
    }

    if pooled.signal is :lot(number, fields) {
      pooled.signal = :lot(number, fields.changed_by(fields_of(signal)))
    }
  }

  pooled
}

// A field that any copy leaves out didn't change, so no other copy may give it a new value.
pub fn check_unchanged(copies: [Line], pooled: Description, inherited: Description) {
  claim succeeds == every line in copies {
    inherited.changed_by(fields_of(line.message.signal)).agrees_with(pooled)
  }

  for one in copies {
    implied = inherited.changed_by(fields_of(one.message.signal))
    if implied.agrees_with(pooled) { continue }

    other = copies.first_where(line => not implied.agrees_with(fields_of(line.message.signal)))
      else panic("all that the pooled message says comes from a copy")
    fail BadLine { place: other.place, problem: :changed_field }
  }
}
