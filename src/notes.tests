import ./auction
import ./decoding { notes_of }
import ./feed
import ./harbor { Action, Harbor, Outage, TrueSale }
import ./helpers { as_feed, known, money, unpadded }
import ./witness { Witness, after_one_outage, after_outages, for_every_loss, short_auctions }

fn expected_lines(truth: Harbor) -> List<Text> {
  var lines = List<Text>()
  for buyer, sales in truth.sales.sorted_by(sale => sale.buyer[..]).group_by(sale => sale.buyer) {
    if not lines.is_empty() { lines.push("") }
    lines.push("Sale note for {buyer}")
    lines.push("sale lot species grade vessel boxes price amount status")
    var total = 0
    for sale in sales {
      if not sale.is_void { total += sale.boxes * sale.cents }
      ending = if sale.is_void { "- void" } else { "{money(sale.boxes * sale.cents)} confirmed" }
      lot = "{sale.lot.number} {sale.lot.species} {sale.lot.grade} {sale.lot.vessel}"
      lines.push("{sale.number} {lot} {sale.boxes} {money(sale.cents)} {ending}")
    }

    lines.push("Total due: {money(total)}")
  }

  lines
}

test "the notes for a complete feed match the model auction" (actions: List<Action>) {
  truth = Harbor(actions, has_end: true)
  expect unpadded(notes_of(as_feed(truth.lines))) == expected_lines(truth)
}

// What a note says about a lot, by the words of the message that gives it.
const lot_details: List<Text> = [" lot ", " species=", " grade=", " vessel="]

fn expected_doubts(witness: Witness, sale: Int) -> List<Text> {
  var doubts = List<Text>()
  if not lot_details.all(detail => witness.knows(detail, sale)) { doubts.push("lot details") }
  if not witness.heard.has(sale) { doubts.push("buyer") }
  if not witness.heard.has(sale + 1) { doubts.push("boxes") }
  if not witness.knows_price(sale) { doubts.push("price") }
  if witness.may_have_missed_void(sale, witness.truth.lines.size) { doubts.push("may be void") }
  doubts
}

fn expected_facts(witness: Witness, sale: TrueSale) -> Text {
  [
    "{sale.number}",
    known(witness.knows(" lot ", sale.number), sale.lot.number),
    known(witness.knows(" species=", sale.number), sale.lot.species),
    known(witness.knows(" grade=", sale.number), sale.lot.grade),
    known(witness.knows(" vessel=", sale.number), sale.lot.vessel),
    known(witness.heard.has(sale.number + 1), sale.boxes),
    known(witness.knows_price(sale.number), money(sale.cents)),
  ].join(" ")
}

fn expected_note(witness: Witness, buyer: Str, sales: [TrueSale]) -> Text {
  var note = "Sale note for {buyer}\nsale lot species grade vessel boxes price amount status\n"
  var total = 0, unresolved = 0
  for sale in sales {
    note += expected_facts(witness, sale)
    doubts = expected_doubts(witness, sale.number)
    if witness.heard_void(sale.number, witness.truth.lines.size) {
      note += " - void\n"
    } else if doubts.is_empty() {
      note += " {money(sale.boxes * sale.cents)} confirmed\n"
      total += sale.boxes * sale.cents
    } else {
      note += " ? unresolved: {doubts.join(", ")}\n"
      unresolved += 1
    }
  }

  note += "Total due: {money(total)}"
  match unresolved {
    0 => "{note}\n"
    1 => "{note}, not counting 1 unresolved sale\n"
    else => "{note}, not counting {unresolved} unresolved sales\n"
  }
}

// The last line of each named buyer's note, or nothing if the notes are final.
fn expected_caveats(witness: Witness) -> Text {
  var reasons = List<Text>()
  if witness.begins_late() { reasons.push("the feed begins late") }
  if witness.may_have_missed_sale() { reasons.push("a sale may be missing") }
  if not witness.heard.any(number => witness.turn(number) == :end) {
    reasons.push("the feed has no end")
  }

  if reasons.is_empty() { "" } else { "Not final: {reasons.join(", ")}\n" }
}

// The match is exact, so a needless doubt fails it just as a guess does.
fn expect_exact_notes(witness: Witness) {
  var expected = List<Text>()
  named = witness.sales().filter(sale => witness.heard.has(sale.number))
  for buyer, sales in named.sorted_by(sale => sale.buyer[..]).group_by(sale => sale.buyer) {
    expected.push(expected_note(witness, buyer, sales) + expected_caveats(witness))
  }

  unnamed = witness.sales().filter(sale => not witness.heard.has(sale.number))
  if not unnamed.is_empty() {
    expected.push(expected_note(witness, "an unknown buyer", unnamed))
  }

  expect unpadded(notes_of(witness.feed())) == unpadded(expected.join("\n"))
}

test "the notes say just what can be known after many losses" (
  actions: List<Action>,
  outages: List<Outage>,
) {
  expect_exact_notes(after_outages(actions, outages, has_end: each(false, true)))
}

test "the notes say just what can be known after one loss" (actions: List<Action>, position: u16) {
  has_end = each(false, true)
  for lost in 1..=6 {
    expect_exact_notes(after_one_outage(actions, position, lost, has_end))
  }
}

test "the notes say just what can be known after any loss from a short auction" {
  for_every_loss(each(short_auctions), witness => expect_exact_notes(witness))
}

test "one buyer's note says just what can be known of their own sales" (
  actions: List<Action>,
  outages: List<Outage>,
) {
  witness = after_outages(actions, outages, has_end: each(false, true))
  caveats = expected_caveats(witness)
  for buyer in harbor.buyers {
    sales = witness.sales().filter(sale => sale.buyer == buyer and witness.heard.has(sale.number))
    printed = notes_of(witness.feed(), buyer)
    if sales.is_empty() {
      nothing = if caveats.is_empty() { "No purchases." } else { "No purchases found." }
      expect printed == "Sale note for {buyer}\n{nothing}\nTotal due: 0.00\n{caveats}"
    } else {
      expect unpadded(printed) == unpadded(expected_note(witness, buyer, sales) + caveats)
    }
  }
}

// This goes by what really happened, and not by the rules for what a gap can hold.
fn expect_no_void_billed(witness: Witness) {
  lots = auction.decode(feed.parse(witness.feed()))
  for _, items in items_by_buyer(lots) {
    for item in items {
      stands = witness.truth.sales.any(sale => sale.number == item.sale.number and not sale.is_void)
      expect stands or item.amount() is none
    }
  }
}

test "a feed that has its end never bills a voided sale, whatever was lost" (
  actions: List<Action>,
  outages: List<Outage>,
) {
  truth = Harbor(actions, has_end: true)
  end = truth.lines.size
  heard = truth.numbers_heard(outages)
  for lost_before_end in 0..=6 {
    kept = heard.filter(number => number < end - lost_before_end or number == end)
    expect_no_void_billed(Witness(truth, kept))
  }
}

test "a feed that has its end never bills a voided sale, after any loss from a short auction" {
  for_every_loss(each(short_auctions), witness => {
    if witness.heard.has(witness.truth.lines.size) { expect_no_void_billed(witness) }
  })
}
