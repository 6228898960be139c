import ./feed
import ./harbor { Action, Changes, Harbor, Outage, TrueLot }
import ./helpers { as_feed, feed_of, first_lot }
import ./problem { Place }
import ./stock { Balance, Sale }
import ./description { Description }
import ./witness { Witness, after_outages, for_every_loss, short_auctions }

// Decodes the first lot's message, and then these, which have commas between them.
fn lots_after(messages: Str) -> List<Lot> { decode(feed.parse(feed_of("{first_lot}, {messages}"))) }

fn sales_after(messages: Str) -> List<Sale> {
  lots_after(messages).flat_map(lot => copy lot.stock.sales)
}

test "unsold boxes are carried into the next round" {
  lots = lots_after("2 start, 3 tick 12, 4 stop anna, 5 take 4, 6 start, 7 stop bram, 8 take 5")
  expect lots[0].stock.sales.map(sale => sale.round?.price()) == [57.00, 60.00]
  expect lots[0].stock.balance() == Balance { sold: 9, remaining: 1 }
}

test "a start's own price lasts for one round" {
  sales = sales_after("2 start 50, 3 tick, 4 stop anna, 5 take 1, 6 start, 7 stop anna, 8 take 1")
  expect sales.map(sale => sale.round?.price()) == [49.75, 60.00]
}

test "a later lot inherits the description, and not the unsold boxes" {
  lots = lots_after("2 start, 3 stop anna, 4 take 4, 5 lot 8 step=1, 6 lot 12 grade=B")
  expect lots[2].description == Description { ..lots[0].description, step: 1.00, grade: "B" }
  expect lots[2].stock.balance() == Balance { sold: 0, remaining: 10 }
}

test "a buyer's stop at the end of the feed is kept" {
  expect sales_after("2 start, 3 stop anna").map(sale => (sale.number, sale.boxes)) == [(3, none)]
}

table Contradiction | messages: Str                               | problem: Problem {
  early_tick        | "2 tick"                                    | :expected_round
  second_take       | "2 start, 3 stop anna, 4 take 1, 5 take 1"  | :expected_round
  early_lot         | "2 start, 3 lot 8"                          | :expected_stop
  second_stop       | "2 start, 3 stop anna, 4 stop bram"         | :expected_take
  below_zero        | "2 start, 3 tick 240, 4 tick"               | :below_zero
  oversold          | "2 start, 3 stop anna, 4 take 11"           | :oversold
  after_lost_take   | "2 start, 3 stop anna, 5 start, 6 stop bram, 7 take 10" | :oversold
  sold_out          | "2 start, 3 stop anna, 4 take 10, 5 start, 6 stop bram" | :oversold
  late_void         | "2 start, 3 stop anna, 4 take 1, 5 lot 8, 6 void 3" | :no_such_sale
  void_of_start     | "5 void 2"                                  | :no_such_sale
  void_of_take      | "5 void 4"                                  | :no_such_sale
  lost_sale_twice   | "5 void 3, 6 void 3"                        | :voided_twice
  lost_sales_touch  | "8 void 3, 9 void 4"                        | :no_such_sale
  lost_sales_near   | "8 void 6, 9 void 4"                        | :no_such_sale
  short_gap         | "3 take 1"                                  | :gap_too_short
  lot_across_gap    | "5 lot 6"                                   | :lot_out_of_order
  same_lot          | "2 lot 7"                                   | :lot_out_of_order
  new_species       | "2 lot 8, 2 lot 8 species=hake"             | :changed_field
  new_grade         | "2 lot 8, 2 lot 8 grade=B"                  | :changed_field
  new_vessel        | "2 lot 8, 2 lot 8 vessel=Gull"              | :changed_field
  new_boxes         | "2 lot 8, 2 lot 8 boxes=9"                  | :changed_field
  new_price         | "2 lot 8, 2 lot 8 grade=A, 2 lot 8 price=9" | :changed_field
  new_step          | "2 lot 8 boxes=9, 2 lot 8 boxes=9 step=1"   | :changed_field
  new_after_gap     | "5 lot 8, 5 lot 8 grade=B"                  | :changed_field
  new_once_settled  | "3 lot 9, 3 lot 9 grade=B, 4 lot 10, 4 lot 10 grade=A" | :changed_field
  end_in_round      | "2 start, 3 end"                            | :expected_stop
  end_before_take   | "2 start, 3 stop anna, 4 end"               | :expected_take
  second_end        | "2 end, 3 end"                              | :after_end
  lot_after_end     | "2 end, 3 lot 8"                            | :after_end
  gap_after_end     | "2 end, 4 take 1"                           | :after_end
  stray_lot         | "3 start, 4 stop anna, 5 take 11, 6 end, 7 lot 8" | :after_end
}

test "a feed that contradicts itself is refused at that line" {
  case = each(Contradiction.all)
  line_number = case.messages.count(",") + 2
  expect lots_after(case.messages) fails BadLine { .. }
  _ = lots_after(case.messages) catch BadLine(e) {
    expect e == BadLine { place: Place { line_number }, problem: case.problem }
  }
}

test "six lost messages have room for two sales, which can both be voided" {
  expect lots_after(each("8 void 3, 9 void 6", "8 void 6, 9 void 3")) succeeds
}

test "a lost sale can be voided at the largest message number" {
  expect lots_after("{Int.max_value()} void {Int.max_value() - 2}") succeeds
}

test "the first message describes a lot in full" {
  input = each("1 start\n", "1 lot 7 species=cod\n")
  expect decode(feed.parse(input)) fails BadLine { problem: :no_first_lot, .. }
}

test "the first lot can leave out none of its fields" {
  var words = first_lot.words().list()
  _ = words.remove(each(3..words.size))
  expect decode(feed.parse("{words.join(" ")}\n")) fails BadLine { problem: :no_first_lot, .. }
}

test "a gap hides no lot if the next lot's number follows on" {
  round = "3 start, 4 stop anna, 5 take 4"
  expect lots_after("{round}, 6 lot 8").map(lot => lot.number) == [7, 8]
  expect lots_after("{round}, 6 lot 9").map(lot => lot.number) == [7, none, 9]
  expect lots_after("{round}, 6 lot 9")[2].description == Description {}
  expect lots_after(round).map(lot => lot.number) == [7, none]
}

test "a gap hides no lot if a void reaches back across it" {
  lots = lots_after("2 start, 3 stop anna, 4 take 4, 7 void 3")
  expect lots.size == 1
  expect lots[0].stock.balance() == Balance { sold: 0, remaining: 10 }
}

test "a copy may give a field that the lot inherits, or that isn't known" {
  expect lots_after("2 lot 8, 2 lot 8 grade=A price=60.00") == lots_after("2 lot 8")
  expect lots_after("3 lot 9, 3 lot 9 grade=B, 4 lot 10").map(lot => lot.description.grade)
    == ["A", none, "B", "B"]
}

test "copies of the first lot may give its fields between them" {
  halves = "1 lot 7 species=cod grade=A vessel=Tern\n1 lot 7 boxes=10 price=60 step=0.25\n"
  expect decode(feed.parse(halves)) == lots_after("")
}

fn expect_true_lot(real: TrueLot, lot: Lot) {
  Description { species, grade, vessel, boxes, price, step } = lot.description
  expect lot.number is none or lot.number == real.number
  expect species is none or species == real.species
  expect grade is none or grade == real.grade
  expect vessel is none or vessel == real.vessel
  expect boxes is none or boxes == real.boxes
  expect price is none or price?.units == real.price
  expect step is none or step?.units == real.step
}

fn expect_true_sale(truth: Harbor, lot: Lot, sale: Sale) {
  real = truth.sales.first_where(other => other.number == sale.number) else panic("a made-up sale")
  expect_true_lot(real.lot, lot)
  expect sale.buyer is none or sale.buyer == real.buyer
  expect sale.boxes is none or sale.boxes == real.boxes
  expect sale.round is none or sale.round?.price().units == real.cents
  expect sale.standing == :maybe_voided or (sale.standing == :voided) == real.is_void
}

fn expect_no_guess(truth: Harbor, heard: [Text]) {
  lots = decode(feed.parse(as_feed(heard)))
  for lot in lots {
    for sale in lot.stock.sales { expect_true_sale(truth, lot, sale) }
    for event in lot.events {
      counted_at: Int = match event.what {
        :sold(_) => event.message + 1
        :lost(span, _) => span.last
        else => event.message
      }

      if event.balance is none and heard.size < truth.lines.size { continue }
      expect event.balance?.remaining == truth.remaining_after(counted_at, lot.number)
    }
  }

  // A sale is either listed, or within a gap that is flagged, or before a feed that begins late.
  beginning = lots[0].events[0]
  for real in truth.sales {
    if beginning.what is :opened and real.number < beginning.message { continue }
    expect lots.any(
      lot => lot.stock.sales.any(sale => sale.number == real.number)
        or lot.stock.blind_spots.any(span => span.first <= real.number <= span.last)
    )
  }
}

test "whatever is lost, all that is stated is true" (actions: List<Action>, outages: List<Outage>) {
  truth = Harbor(actions, has_end: each(false, true))
  expect_no_guess(truth, truth.lines)
  expect_no_guess(truth, truth.lines_heard(outages))
}

test "all that is stated is true after any loss from a short auction" {
  sell: Action = :sell(none, [0, 0], 1, 2)
  truth = Harbor([
    :sell(1, [2, 0], 0, 3),
    :void(0),
    sell,
    :lot(false, Changes { species: 1, grade: 0, vessel: 2, boxes: 2, price: 3, step: 1 }),
    sell,
    :lot(false, Changes {}),
  ])
  last = truth.lines.size - 1
  for lost in 0..(1 << last) {
    var heard = List<Text>()
    for index, line in truth.lines {
      if (lost >> index) % 2 == 0 { heard.push(line) }
    }

    expect_no_guess(truth, heard)
  }
}

// Follows what was heard with a void, of each message number in turn.
fn expect_just_possible_voids(witness: Witness) {
  last = witness.heard.last() else return
  if witness.turn(last).after != :between_rounds { return }
  opening = witness.lots_heard().last() else 0
  states = witness.truth.states
  for named in 1..=last {
    input = "{witness.feed()}{last + 1} void {named}\n"
    is_sale = witness.sales().any(sale => sale.number == named)
      or (witness.silences.any(silence => silence.could_hide_sale_at(named))
        and not witness.rules_out_stop(named))
    if not is_sale or named < opening or witness.heard_void(named, last) {
      expect decode(feed.parse(input)) fails BadLine { .. }
    } else if states[named - 1].lot == states[last - 1].lot {
      // Had a lot really been lost since, the void would deny that, and other lines might not fit.
      expect decode(feed.parse(input)) succeeds
    }
  }
}

test "a void is accepted just if its sale can have happened" (
  actions: List<Action>,
  outages: List<Outage>,
) {
  expect_just_possible_voids(after_outages(actions, outages))
}

test "a void is accepted just if its sale can have happened, after any loss from a short auction" {
  for_every_loss(each(short_auctions), witness => expect_just_possible_voids(witness))
}

// Follows what was heard with one more sale, of each size in turn.
fn expect_no_box_sold_twice(witness: Witness) {
  last = witness.heard.last() else return
  opening = witness.lots_heard().last() else return
  if witness.turn(last).after != :between_rounds or not witness.knows(" boxes=", opening) { return }

  // A lost lot could have brought any number of boxes. If there was none, the next lot shows that.
  lot = witness.truth.states[opening - 1].lot
  if witness.truth.states[last - 1].lot != lot { return }
  next_lot = "{last + 4} lot {lot.number + 1}\n"

  standing = witness.sales().filter(
    sale => sale.number > opening
      and not witness.heard_void(sale.number, last)
      and not witness.may_have_missed_void(sale.number, last)
  )
  fewest_gone =
    standing.sum(sale => if witness.heard.has(sale.number + 1) { sale.boxes } else { 1 })
  for boxes in 1..=lot.boxes + 1 {
    round = "{last + 1} start\n{last + 2} stop cleo\n{last + 3} take {boxes}\n"
    entries = feed.parse(witness.feed() + round + next_lot)
    if fewest_gone + boxes <= lot.boxes {
      expect decode(entries) succeeds
    } else {
      expect decode(entries) fails BadLine { problem: :oversold, .. }
    }
  }
}

test "a sale is accepted just if its boxes may still be there" (
  actions: List<Action>,
  outages: List<Outage>,
) {
  expect_no_box_sold_twice(after_outages(actions, outages))
}

test "a sale is accepted just if its boxes may still be there, after any loss from a short auction" {
  for_every_loss(each(short_auctions), witness => expect_no_box_sold_twice(witness))
}
