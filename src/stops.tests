import ./auction
import ./feed
import ./harbor { Action, Outage }
import ./helpers { known, money, unpadded }
import ./witness {
  Silence, Witness, after_one_outage, after_outages, for_every_loss, short_auctions,
}

fn expected_lot(witness: Witness, at: Int) -> Text {
  if witness.knows(" lot ", at) { "{witness.truth.states[at - 1].lot.number}" } else { "?" }
}

fn expected_count(witness: Witness, at: Int, is_known: Bool) -> Text {
  state = witness.truth.states[at - 1]
  if is_known { "{state.lot.boxes - state.remaining} {state.remaining}" } else { "? ?" }
}

fn expected_round(witness: Witness, stop: Int) -> Text {
  if not witness.knows_price(stop) { return "? ? ? ?" }
  state = witness.truth.states[stop - 1]
  "{money(state.round.start)} {money(state.lot.step)} {state.round.ticks} {money(state.round.cents)}"
}

// Gives the buyer and the boxes.
fn expected_sale(witness: Witness, number: Int) -> Text {
  sale = witness.sales().first_where(each => each.number == number) else return "? ?"
  "{known(witness.heard.has(number), sale.buyer)} {known(witness.heard.has(number + 1), sale.boxes)}"
}

fn expected_row(witness: Witness, number: Int) -> Text? {
  is_sale = witness.sales().any(sale => sale.number == number)
  if not is_sale and not witness.heard.has(number) { return none }
  event = match witness.turn(number) {
    :lot =>
      "lot {known(witness.knows(" boxes=", number), witness.truth.states[number - 1].lot.boxes)}"
    :no_buyer => "no buyer {expected_round(witness, number)}"
    :stop => "sale {expected_round(witness, number)} {expected_sale(witness, number)}"
    :void => "void {witness.named_by(number)} {expected_sale(witness, witness.named_by(number))}"
    :start | :tick | :boxes | :end => return none
  }

  // A sale's boxes are counted at its take.
  at = if is_sale { number + 1 } else { number }
  count = expected_count(witness, at, witness.heard.has(at) and witness.knows_count(at))
  "{number} {expected_lot(witness, number)} {event} {count}"
}

// A gap is shown in the lot that it began in, with the count that it left there.
fn expected_gap_row(witness: Witness, silence: Silence) -> Text {
  (first, last) = (silence.first, silence.last)
  span = if first == last { "{first}" } else { "{first}-{last}" }
  count = if witness.knows_count_across(silence) {
    expected_count(witness, first - 1, true)
  } else {
    "? ?"
  }

  "{first} {expected_lot(witness, first - 1)} lost {span} {count}"
}

fn expect_exact_stops(witness: Witness) {
  var expected: List<Text> = ["message lot event start step ticks price buyer boxes sold remaining"]
  for number in witness.truth.numbers() {
    if witness.silences.first_where(each => each.first == number) is some(silence) {
      expected.push(expected_gap_row(witness, silence))
    }

    if expected_row(witness, number) is some(line) { expected.push(line) }
  }

  expect unpadded(report(auction.decode(feed.parse(witness.feed())))) == expected
}

test "the stops show just what can be known after many losses" (
  actions: List<Action>,
  outages: List<Outage>,
) {
  expect_exact_stops(after_outages(actions, outages, has_end: each(false, true)))
}

test "the stops show just what can be known after one loss, or none" (
  actions: List<Action>,
  position: u16,
) {
  has_end = each(false, true)
  for lost in 0..=6 {
    expect_exact_stops(after_one_outage(actions, position, lost, has_end))
  }
}

test "the stops show just what can be known after any loss from a short auction" {
  for_every_loss(each(short_auctions), witness => expect_exact_stops(witness))
}
