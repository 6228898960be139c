// The reasons that a named buyer's note may not be the whole story.
import ./feed { Entry }
import ./lot { Lot, late_start }

pub data Caveats { begins_late: Bool, may_miss_sale: Bool, has_no_end: Bool }

pub fn Caveats.new(entries: [Entry], lots: [Lot]) -> Caveats {
  // There's no doubt just if no gap has room for a sale, and each sale is on a named note or void.
  claim not result.may_miss_sale == every lot in lots {
    lot.stock.blind_spots.is_empty()
      and every sale in lot.stock.sales { sale.buyer is not none or sale.standing == :voided }
  }

  Caveats {
    begins_late: late_start(lots) is not none,
    may_miss_sale: lots.any(lot => may_hide_sale(lot)),
    has_no_end: entries.last()?.message.signal != :end,
  }
}

fn may_hide_sale(lot: Lot) -> Bool {
  not lot.stock.blind_spots.is_empty()
    or lot.stock.sales.any(sale => sale.buyer is none and sale.standing != :voided)
}

// The words for each caveat that applies, in the order that a note gives them.
pub fn Caveats.reasons(self) -> List<Text> {
  claim result.is_empty() == not (@begins_late or @may_miss_sale or @has_no_end)

  var reasons = List<Text>()
  if @begins_late { reasons.push("the feed begins late") }
  if @may_miss_sale { reasons.push("a sale may be missing") }
  if @has_no_end { reasons.push("the feed has no end") }
  reasons
}
