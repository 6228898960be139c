// Decodes a whole feed into lots.
import ./copies { check_unchanged }
import ./description { Description }
import ./entry { Entry }
import ./gap { Gap }
import ./lot { Lot, blind_spots_match_gaps, has_no_sales }
import ./message { Message, Number, Span }
import ./problem { BadLine, Problem }
import ./turns { Phase, kind_of }

// What the messages from some point up to the next lot message, or the end, reveal.
data Outlook { next_lot: Number? = none, earliest_voided: Number? = none }

fn outlooks(entries: [Entry]) -> List<Outlook> {
  var found = List<Outlook>(), outlook = Outlook {}
  for entry in reverse entries {
    match entry.message.signal {
      :lot(number, _) => outlook = Outlook { next_lot: number }
      :void(sale) => outlook.earliest_voided = min(sale, outlook.earliest_voided else sale)
      :end => outlook = Outlook {}
      else => {}
    }

    found.push(outlook)
  }

  found.reverse()
  found
}

// Whether later messages show that no lot was opened among the lost ones. Either the lot numbers
// leave no room for one, or a void reaches back across the gap.
fn Outlook.rules_out_new_lot(self, last_lot_heard: Number?, lost: Span) -> Bool {
  (last_lot_heard is some(last) and @next_lot is some(next) and next - 1 == last)
    or (@earliest_voided is some(sale) and sale < lost.first)
}

type Auction { closed: List<Lot> = [], current: Lot, last_lot_heard: Number? }
  claim blind_spots_match_gaps(@closed + [@current])

spec fn was_opened_by(lot: Lot, entries: [Entry]) -> Bool {
  lot.opened_at is none or any entry in entries { entry.message.span.first == lot.opened_at }
}

pub fn decode(entries: [Entry]) -> List<Lot> {
  // No message comes after an end.
  claim if succeeds {
    every i in 1..entries.size { entries[i - 1].message.signal is not :end }
  }

  claim if succeeds { blind_spots_match_gaps(result) }
  claim if succeeds {
    every lot in result { was_opened_by(lot, entries) }
  }

  first = entries.first() else return []
  opening = opening_lot(first.message)
  if opening is none and first.lost_before is none and first.message.signal is not :end {
    fail BadLine { place: first.place, problem: :no_first_lot }
  }

  var auction = Auction { current: opening else Lot.unknown(), last_lot_heard: opening?.number }
  ahead = outlooks(entries)
  for index, entry in entries {
    invariant was_opened_by(auction.current, entries)
    invariant every lot in auction.closed { was_opened_by(lot, entries) }

    if index == 0 and opening is not none { continue }
    if index > 0 and entries[index - 1].message.signal is :end {
      fail BadLine { place: entry.place, problem: :after_end }
    }

    auction.apply(entry, ahead[index]) catch Problem(problem) {
      fail BadLine { place: entry.place, problem }
    }
  }

  auction.finish()
}

// A feed that begins with a full description depends on nothing before it.
fn opening_lot(first: Message) -> Lot? {
  :lot(number, description) = first.signal else return none
  if description.is_complete() { Lot(first.span.first, number, description) } else { none }
}

// Whether a lot can have been opened among the lost messages.
spec fn may_hide_lot(auction: Auction, lost: Span, resume: Phase, outlook: Outlook) -> Bool {
  Gap { from: auction.current.clock.phase(), to: resume, size: lost.size() }.may_hold(:lot)
    and not outlook.rules_out_new_lot(auction.last_lot_heard, lost)
}

fn Auction.apply(edit self, entry: Entry, outlook: Outlook) {
  spec may_be_new = entry.lost_before is some(lost)
    and may_hide_lot(old self, lost, kind_of(entry.message.signal).from, outlook)
  spec inherited = if may_be_new { Description {} } else { old @current.description }

  // A lot inherits all that's known of the one before it, and nothing if that one may be lost.
  claim if succeeds and entry.message.signal is :lot(number, changes) {
    @current.number == number
      and @current.description == inherited.changed_by(changes)
      and has_no_sales(@current)
  }

  claim if succeeds and entry.message.signal is not :lot(_, _) {
    @current.description == inherited
      and @current.number == if may_be_new { none } else { old @current.number }
  }

  // No later message changes a lot that has closed.
  claim @closed.size >= (old @closed).size
    and every i, lot in old @closed { identical(@closed[i], lot) }

  Message { span, signal } = entry.message
  if entry.lost_before is some(lost) { @miss(lost, kind_of(signal).from, outlook) }

  @current.hear(span.first, signal)
  if signal is :lot(number, changes) {
    if @last_lot_heard is some(last) and number <= last { fail Problem.lot_out_of_order }
    check_unchanged(entry.copies, changes, @current.description)
    @last_lot_heard = number
    @move_to(Lot(span.first, number, @current.description.changed_by(changes)))
  }
}

fn Auction.miss(edit self, lost: Span, resume: Phase, outlook: Outlook) {
  gap = @current.miss(lost, resume)
  if gap.may_hold(:lot) and not outlook.rules_out_new_lot(@last_lot_heard, lost) {
    next = @current.hand_over(lost)
    @move_to(next)
  }
}

fn Auction.move_to(edit self, take next: Lot) {
  proved require blind_spots_match_gaps(@closed + [@current, next])

  @closed.push(replace(edit @current, next))
}

fn Auction.finish(take self) -> List<Lot> {
  @current.give_up_on_take()
  @closed.push(take @current)
  take @closed
}
