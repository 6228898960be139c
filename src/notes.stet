// The buyers' sale notes.
import unicode
import ./cells { cell }
import ./description { Description }
import ./lot { Lot }
import ./message { Number }
import ./round { Money }
import ./shortfall { Shortfall }
import ./stock { Sale }

// One line of a note.
data Item { lot: Number?, description: Description, sale: Sale }

type Status = confirmed | unresolved | void

pub type TooMuchMoney {}

// Lists what isn't known about a sale.
fn Item.doubts(self) -> List<Text> {
  var doubts = List<Text>()
  Description { species, grade, vessel, .. } = @description
  if @lot is none or species is none or grade is none or vessel is none {
    doubts.push("lot details")
  }

  if @sale.buyer is none { doubts.push("buyer") }
  if @sale.boxes is none { doubts.push("boxes") }
  if @sale.round is none { doubts.push("price") }
  if @sale.standing == :maybe_voided { doubts.push("may be void") }
  doubts
}

// Whether the sale stands, and all that its line states is known.
spec fn is_certain(item: Item) -> Bool {
  item.sale is Sale { standing: :stands, buyer: some(_), boxes: some(_), round: some(_), .. }
    and item.lot is not none
    and item.description is Description { species: some(_), grade: some(_), vessel: some(_), .. }
}

fn Item.status(self) -> Status {
  claim (result == :confirmed) == is_certain(self)
  claim (result == :void) == (@sale.standing == :voided)

  if @sale.standing == :voided { return :void }
  if @doubts().is_empty() { :confirmed } else { :unresolved }
}

spec fn cents_owed(item: Item) -> Int {
  if is_certain(item) and item.sale.round is some(round) and item.sale.boxes is some(boxes) {
    (round.start.units - round.step.units * round.ticks) * boxes
  } else {
    0
  }
}

// Only a confirmed sale has an amount.
fn Item.amount(self) -> Money? {
  claim if succeeds { (result?.units else 0) == cents_owed(self) }
  claim if succeeds { (result is not none) == is_certain(self) }
  claim fails == (cents_owed(self) > Int.max_value())

  (:confirmed, some(round), some(boxes)) = (@status(), @sale.round, @sale.boxes) else return none
  cents = round.price().units.checked_mul(boxes) else fail TooMuchMoney {}
  Money.units(cents)
}

fn total_due(items: [Item]) -> Money {
  claim if succeeds { result.units == items.sum(item => cents_owed(item)) }
  claim fails == (items.sum(item => cents_owed(item)) > Int.max_value())

  var total: Money = 0
  for item in items {
    if item.amount() is some(amount) { total = total.checked_add(amount) else fail TooMuchMoney {} }
  }

  total
}

fn Item.row(self) -> List<Text> {
  status = @status()
  [
    "{@sale.number}",
    cell(@lot),
    cell(@description.species),
    cell(@description.grade),
    cell(@description.vessel),
    cell(@sale.boxes),
    cell(@sale.round?.price()),
    if status == :void { "-" } else { cell(@amount()) },
    if status == :unresolved { "unresolved: {@doubts().join(", ")}" } else { status.name },
  ]
}

spec fn total_fits(items: [Item]) -> Bool { items.sum(item => cents_owed(item)) <= Int.max_value() }

fn purchases(items: [Item], is_final: Bool) -> Text {
  claim if total_fits(items) { succeeds }

  if items.is_empty() {
    return if is_final { "No purchases.\n" } else { "No purchases found.\n" }
  }

  var rows: List<List<Text>> = [
    ["sale", "lot", "species", "grade", "vessel", "boxes", "price", "amount", "status"],
  ]
  for item in items { rows.push(item.row()) }

  unicode.format_table(rows, [:right, :right, :left, :left, :left, :right, :right, :right])
}

fn note(buyer: Text?, items: [Item], shortfall: Shortfall) -> Text {
  claim succeeds == total_fits(items)

  reasons = shortfall.reasons_not_final()
  var text = "Sale note for {buyer else "an unknown buyer"}\n"
  text += purchases(items, is_final: reasons.is_empty())
  text += "Total due: {total_due(items)}"
  unresolved = items.count(item => item.status() == :unresolved)
  if unresolved > 0 {
    text += ", not counting {unresolved.with_noun("unresolved sale", "unresolved sales")}"
  }

  if buyer is not none and not reasons.is_empty() { text += "\nNot final: {reasons.join(", ")}" }
  text + "\n"
}

spec fn items_in(lot: Lot, sales: [Sale], buyer: Text?) -> [Item] {
  sales
    .filter(sale => sale.buyer == buyer)
    .map(sale => Item { lot: lot.number, description: lot.description, sale })
}

spec fn bought_by(lots: [Lot], buyer: Text?) -> [Item] {
  last = lots.last() else return []
  bought_by(lots[..lots.size - 1], buyer) + items_in(last, last.stock.sales, buyer)
}

spec fn items_of(by_buyer: Map<Text?, List<Item>>, buyer: Text?) -> [Item] {
  if by_buyer.get(buyer) is some(items) { items } else { [] }
}

fn items_by_buyer(lots: [Lot]) -> Map<Text?, List<Item>> {
  // Each sale goes to its own buyer, once, with its own lot's description.
  claim every buyer: Text? { items_of(result, buyer) == bought_by(lots, buyer) }

  var by_buyer = Map<Text?, List<Item>>()
  for lots_done, lot in lots {
    invariant every buyer: Text? {
      items_of(by_buyer, buyer) == bought_by(lots[..lots_done], buyer)
    }

    for sales_done, sale in lot.stock.sales {
      invariant every buyer: Text? {
        items_of(by_buyer, buyer)
          == bought_by(lots[..lots_done], buyer)
            + items_in(lot, lot.stock.sales[..sales_done], buyer)
      }

      item = Item { lot: lot.number, description: lot.description, sale }
      by_buyer.get_or_insert(sale.buyer, []).push(item)
    }
  }

  by_buyer
}

spec fn every_total_fits(lots: [Lot]) -> Bool {
  every buyer: Text? { total_fits(bought_by(lots, buyer)) }
}

// One note for each buyer, in order of name. Sales whose buyer isn't known come last.
fn all_notes(lots: [Lot], shortfall: Shortfall) -> List<Text> {
  claim succeeds == every_total_fits(lots)
  claim if succeeds {
    every buyer: Text? {
      bought_by(lots, buyer).is_empty()
        or result.has(note(buyer, bought_by(lots, buyer), shortfall))
    }
  }

  by_buyer = items_by_buyer(lots)
  var buyers = by_buyer.keys()
  buyers.sort_by(buyer => (buyer is none, buyer else ""))
  prove every buyer: Text? { by_buyer.has(buyer) == buyers.has(buyer) }
  notes = buyers.map(buyer => note(buyer, by_buyer[buyer], shortfall))
  prove every buyer in buyers { total_fits(items_of(by_buyer, buyer)) }
  prove every buyer: Text? { total_fits(items_of(by_buyer, buyer)) } by { cases buyers.has(buyer) }
  notes
}

pub fn report(lots: [Lot], shortfall: Shortfall) -> Text { all_notes(lots, shortfall).join("\n") }

// One buyer's note, even if they bought nothing.
pub fn report_for(lots: [Lot], buyer: Text, shortfall: Shortfall) -> Text {
  // It's made from all of this buyer's sales, and from nobody else's.
  claim if succeeds { result == note(buyer, bought_by(lots, buyer), shortfall) }
  claim succeeds == every_total_fits(lots)

  by_buyer = items_by_buyer(lots)

  // Anyone's total that's too large refuses the feed, as it does for the full report.
  for _, items in by_buyer { _ = total_due(items) }

  note(buyer, by_buyer.get(buyer) else [], shortfall)
}
