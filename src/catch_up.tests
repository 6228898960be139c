import ./harbor { Action, Harbor, Outage, as_feed }

test "a display that catches up decodes the rest as if it had been there" (
  actions: List<Action>,
  outages: List<Outage>,
) {
  lines = Harbor(actions).lines_heard(outages)
  entries = feed.parse(as_feed(lines))
  all_along = auction.decode(entries)
  first_lot = entries.find_where(entry => entry.message.signal is :lot(_, _)) else return
  var lot_number: Number? = none
  for index in first_lot..entries.size {
    if entries[index].message.signal is :lot(number, _) { lot_number = number }
    current = all_along.find_where(lot => lot.number == lot_number) else panic("a lot is missing")
    replay = CatchUp(entries, entries[index].message.span.last).encode()
    joined = auction.decode(feed.parse(replay + as_feed(lines[index + 1..])))

    // If part of the description was lost, the display first notes that it missed something.
    missed = if all_along[current].description.is_complete() { 0 } else { 2 }
    expect joined[missed..] == all_along[current..]
  }
}
