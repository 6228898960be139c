// Decodes a whole feed into lots.
import ./description { Description }
import ./feed { Entry }
import ./lot { Lot }
import ./message { Message }
import ./problem { BadLine, Problem }

pub fn decode(entries: [Entry]) -> List<Lot> {
  var lots = List<Lot>()
  for entry in entries {
    if entry.lost_before is not none {
      fail BadLine { line_number: entry.line_number, problem: :out_of_order }
    }

    hear(edit lots, entry.message) catch problem {
      fail BadLine { line_number: entry.line_number, problem }
    }
  }

  if edit lots.last() is some(last) { last.give_up_on_take() }
  lots
}

fn hear(edit lots: List<Lot>, heard: Message) {
  edit current = lots.last() else {
    :lot(number, description) = heard.signal else fail Problem.no_first_lot
    if not description.is_complete() { fail Problem.no_first_lot }
    lots.push(Lot(heard.span.first, number, description))
    return
  }

  current.hear(heard.span.first, heard.signal)
  if heard.signal is :lot(number, changes) {
    if current.number is some(previous) and number <= previous { fail Problem.lot_out_of_order }
    lots.push(Lot(heard.span.first, number, current.description.changed_by(changes)))
  }
}
