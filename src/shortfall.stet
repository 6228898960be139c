// What a feed lacks. The warnings and a note's "Not final" line are both made from this.
import ./entry { Entry }
import ./gap { Gap }
import ./lot { Lot, blind_spots_match_gaps, gaps_in }
import ./message { Number, Span }
import ./warning { Warning, gap_warnings }

pub type Ending = ended | empty | cut_off(last: Number) | cut_off_before_take(sale: Number)

pub data Shortfall {
  // The number of the first message, if that describes a lot in full and isn't message 1.
  late_start: Number?,
  gaps: List<(Span, Gap)>,
  // Whether a sale that may stand can be on no named buyer's note.
  may_miss_sale: Bool,
  ending: Ending,
}

pub fn Shortfall.new(entries: [Entry], lots: [Lot]) -> Shortfall {
  proved require blind_spots_match_gaps(lots)

  // There's no doubt just if no gap has room for a sale, and each sale is on a named note or void.
  claim not result.may_miss_sale == every lot in lots {
    lot.stock.blind_spots.is_empty()
      and every sale in lot.stock.sales { sale.buyer is not none or sale.standing == :voided }
  }

  gaps = gaps_in(lots)
  may_miss_sale =
    gaps.any(((_, gap)) => gap.may_hold_whole_sale()) or lots.any(lot => has_unnamed_sale(lot))
  Shortfall { late_start: late_start(lots), gaps, may_miss_sale, ending: ending_of(entries) }
}

fn late_start(lots: [Lot]) -> Number? {
  first = try lots.first()?.opened_at
  if first > 1 { first } else { none }
}

fn has_unnamed_sale(lot: Lot) -> Bool {
  lot.stock.sales.any(sale => sale.buyer is none and sale.standing != :voided)
}

fn ending_of(entries: [Entry]) -> Ending {
  last = entries.last() else return :empty
  match last.message.signal {
    :end => :ended
    :stop(_) => :cut_off_before_take(last.message.span.last)
    else => :cut_off(last.message.span.last)
  }
}

// The warnings that `notes`, `stops` and `merge` give, in order.
pub fn Shortfall.warnings(self) -> List<Warning> {
  var warnings = List<Warning>()
  if @late_start is some(number) { warnings.push(:begins_late(number)) }
  warnings.append(gap_warnings(@gaps))
  match @ending {
    // An empty feed is meant to get no warning, though a note that's made from it isn't final.
    :ended | :empty => {}
    :cut_off(last) => warnings.push(:no_end(last))
    :cut_off_before_take(sale) => warnings.append([:lost_take(sale), :no_end(sale)])
  }

  warnings
}

// Why a named buyer's note may not be the whole story, in the order that it gives them.
pub fn Shortfall.reasons_not_final(self) -> List<Text> {
  claim result.is_empty() == (@late_start is none and not @may_miss_sale and @ending == :ended)

  var reasons = List<Text>()
  if @late_start is not none { reasons.push("the feed begins late") }
  if @may_miss_sale { reasons.push("a sale may be missing") }
  if @ending != :ended { reasons.push("the feed has no end") }
  reasons
}
