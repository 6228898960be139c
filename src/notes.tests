import ./auction
import ./feed
import ./harbor { Action, Harbor, as_feed, money }

fn expected_lines(truth: Harbor) -> List<Text> {
  var lines = List<Text>()
  for buyer, sales in truth.sales.sorted_by(sale => sale.buyer[..]).group_by(sale => sale.buyer) {
    if not lines.is_empty() { lines.push("") }
    lines.push("Sale note for {buyer}")
    lines.push("sale lot species grade vessel boxes price amount status")
    var total = 0
    for sale in sales {
      if not sale.is_void { total += sale.boxes * sale.cents }
      ending = if sale.is_void { "- void" } else { "{money(sale.boxes * sale.cents)} confirmed" }
      lot = "{sale.lot.number} {sale.lot.species} {sale.lot.grade} {sale.lot.vessel}"
      lines.push("{sale.number} {lot} {sale.boxes} {money(sale.cents)} {ending}")
    }

    lines.push("Total due: {money(total)}")
  }

  lines
}

test "the notes for a complete feed match the model auction" (actions: List<Action>) {
  truth = Harbor(actions)
  printed = report(auction.decode(feed.parse(as_feed(truth.lines))))
  expect printed.lines().map(line => line.words().list().join(" ")) == expected_lines(truth)
}
