import ./feed
import ./harbor { Action, Harbor, Outage }
import ./helpers { as_feed, first_lot }
import ./lot { Lot }
import ./witness { Witness, for_every_loss, short_auctions }

test "a display that catches up decodes the rest as if it had been there" (
  actions: List<Action>,
  outages: List<Outage>,
) {
  lines = Harbor(actions, has_end: each(false, true)).lines_heard(outages)
  entries = feed.parse(as_feed(lines))
  all_along = auction.decode(entries)
  earliest = entries.find_where(entry => entry.message.signal is :lot(_, _)) else return
  var lot_number: Number? = none
  for index in earliest..entries.size {
    if entries[index].message.signal is :lot(number, _) { lot_number = number }
    current = all_along.find_where(lot => lot.number == lot_number) else panic("a lot is missing")
    replay = CatchUp(entries, entries[index].message.span.last).encode()
    joined = auction.decode(feed.parse(replay + as_feed(lines[index + 1..])))

    // If part of the description was lost, the display first notes that it missed something.
    missed = if all_along[current].description.is_complete() { 0 } else { 2 }
    expect joined[missed..] == all_along[current..]
  }
}

fn from_lot(lots: [Lot], number: Int) -> [Lot] {
  lots[(lots.find_where(lot => lot.number == number) else panic("a lot is missing"))..]
}

// Joins after each number in turn, even one that was lost.
fn expect_same_display(witness: Witness) {
  earliest = witness.lots_heard().first() else return
  entries = feed.parse(witness.feed())
  all_along = auction.decode(entries)
  for at in earliest..=entries[entries.size - 1].message.span.last {
    replay = CatchUp(entries, at).encode()
    rest = witness.heard.filter(number => number > at).map(number => "{witness.line(number)}\n")
    joined = auction.decode(feed.parse(replay + rest.join("")))
    opening = witness.lots_heard().last_where(number => number <= at) else panic("a lot was heard")
    lot = witness.named_by(opening)
    expect from_lot(joined, lot) == from_lot(all_along, lot)

    // A display that has caught up can pass the same messages on to another.
    expect CatchUp(feed.parse(replay), none).encode() == replay
  }
}

test "a display that catches up anywhere decodes the rest alike, after any loss from a short auction" {
  for_every_loss(each(short_auctions), witness => expect_same_display(witness))
}

// The log of a display that catches up from these lines, and then hears the rest of them.
fn log_of_display(source: [Text], joins_after: Int) -> List<Text> {
  entries = feed.parse(as_feed(source))
  replay = CatchUp(entries, joins_after) catch Unavailable(_) { return [] }
  rest = entries.filter(entry => entry.message.span.first > joins_after)
  (replay.messages + rest.map(entry => entry.message)).map(message => message.encode())
}

test "beside the whole feed, the logs of displays that caught up after losses change nothing" (
  actions: [Action; 4],
  losses: [[Outage; 3]; 3],
  position: u16,
) {
  truth = Harbor(actions, has_end: true, sends_each_tick: true)
  var logs = List<Text>()
  for outages in losses {
    for at in truth.numbers() {
      log = log_of_display(truth.lines_heard(outages), at)
      logs += log + log_of_display(log, 1 + Int(position) % truth.lines.size)
    }
  }

  // A note is made from nothing but the lots, and whether the feed has its end.
  whole = feed.parse(as_feed(truth.lines))
  pooled = feed.parse(as_feed(logs + truth.lines))
  expect auction.decode(pooled) == auction.decode(whole)
  expect pooled.last()?.message == whole.last()?.message
}

fn replay_of(input: Str, at: Number? = none) -> Text { CatchUp(feed.parse(input), at).encode() }

test "ticks are merged on each side of a gap, and never across it" {
  expect replay_of("{first_lot}\n2 start\n3 tick\n4-5 tick 3\n6 tick\n8 tick\n9 tick 2\n")
    == "{first_lot}\n2 start\n3-6 tick 5\n8-9 tick 3\n"
}

test "ticks whose sum wouldn't fit stay apart" {
  input = "{first_lot}\n3 tick {Int.max_value()}\n4 tick\n"
  expect replay_of(input) == input
}

test "joining inside a range of ticks ends the catch-up before it" {
  input = "{first_lot}\n2 start\n3-5 tick 3\n"
  expect replay_of(input, each(2..=4)) == "{first_lot}\n2 start\n"
  expect replay_of(input, 5) == input
}

test "a field that a lost lot may have changed is left out" {
  expect replay_of("{first_lot}\n3 lot 9 grade=B\n") == "3 lot 9 grade=B\n"
}

test "a display can join at the end, and no later, whatever follows it" {
  input = "{first_lot}\n2 end\n{each("", "5 lot 8\n")}"
  expect replay_of(input, 2) == "{first_lot}\n2 end\n"
  expect replay_of(input, each(3..=6)) fails Unavailable.past_the_end
}
