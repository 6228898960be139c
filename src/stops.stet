// The clock's history: the price and the count of boxes at every stop.
import unicode
import ./cells { cell }
import ./lot { Event, Lot }
import ./round { Round }

const headings: List<Text> = [
  "message", "lot", "event", "start", "step", "ticks", "price", "buyer", "boxes", "sold",
  "remaining",
]

fn round_cells(round: Round?) -> List<Text> {
  [cell(round?.start), cell(round?.step), cell(round?.ticks), cell(round?.price())]
}

fn row(lot: Lot, event: Event) -> List<Text> {
  details: List<Text> = match event.what {
    :opened => ["lot", "", "", "", "", "", cell(lot.description.boxes)]
    :passed(round) => ["no buyer"] + round_cells(round) + ["", ""]
    :sold(sale) => ["sale"] + round_cells(sale.round) + [cell(sale.buyer), cell(sale.boxes)]
    :voided(number, sale) => ["void {number}", "", "", "", "", cell(sale?.buyer), cell(sale?.boxes)]
    :lost(span, _) => ["lost {span}", "", "", "", "", "", ""]
  }

  ["{event.message}", cell(lot.number)]
    + details
    + [cell(event.balance?.sold), cell(event.balance?.remaining)]
}

fn alignment(heading: Str) -> unicode.Align {
  if heading is "event" | "buyer" { :left } else { :right }
}

pub fn report(lots: [Lot]) -> Text {
  var rows: List<List<Text>> = [headings]
  for lot in lots {
    for event in lot.events { rows.push(row(lot, event)) }
  }

  unicode.format_table(rows, headings.map(heading => alignment(heading)))
}
