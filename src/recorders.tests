// Recordings of the model auction, and the rules that must hold however many are pooled.
import ./decoding { notes_of, notes_unless_refused }
import ./harbor { Action, Harbor, Outage }
import ./helpers { as_feed, money, unpadded }
import ./witness { Witness, for_every_loss, short_auctions }

pub type Recorder =
  | lossy([Outage; 3])
  | display(joins: u8)
  | resend(position: u8)
  | mistaken(position: u8, words: u8)

pub fn without_mistaken(recorders: [Recorder]) -> List<Recorder> {
  recorders.filter(recorder => recorder is not :mistaken(_, _))
}

const mistakes: List<Text> = [
  "start", "start 4", "tick 2", "stop", "stop cleo", "take 2", "void 3", "void 4", "void 7", "end",
  "lot 1", "lot 2", "lot 2 grade=X", "lot 2 price=4", "lot 3", "lot 3 step=1", "lot 3 boxes=9",
]

// The message that opened this lot, with every field.
pub fn lot_in_full(truth: Harbor, opening: Int) -> Text {
  lot = truth.states[opening - 1].lot
  names = "species={lot.species} grade={lot.grade} vessel={lot.vessel}"
  amounts = "boxes={lot.boxes} price={money(lot.price)} step={money(lot.step)}"
  "{opening} lot {lot.number} {names} {amounts}"
}

// The current lot in full, its ticks so far merged, and then the rest of the morning.
fn display_log(truth: Harbor, joins_after: Int) -> List<Text> {
  opening = truth.lines[..joins_after].find_last_where(line => line.contains(" lot "))
    else panic("the first line is a lot")
  var log: List<Text> = [lot_in_full(truth, opening + 1)]
  replayed = truth.numbers()[opening + 1..joins_after]
  for run in replayed.chunks_by(number => truth.lines[number - 1].contains(" tick")) {
    (first, last) = (run[0], run[run.size - 1])
    if truth.lines[first - 1].contains(" tick") {
      ticks = truth.states[last - 1].round.ticks
      log.push("{first}-{last} tick {ticks}")
    } else {
      log.extend(truth.lines[first - 1..last])
    }
  }

  log + truth.lines[joins_after..]
}

pub fn Recorder.lines(self, truth: Harbor) -> List<Text> {
  size = truth.lines.size
  match self {
    :lossy(outages) => truth.lines_heard(outages)
    :display(joins) => display_log(truth, 1 + Int(joins) % size)
    :resend(position) => [truth.lines[Int(position) % size]]
    :mistaken(position, words) => [
      "{1 + Int(position) % size} {mistakes[Int(words) % mistakes.size]}",
    ]
  }
}

// Each confirmed sale, with the heading of the note that it's on, or none if the lines are refused.
fn confirmed_by(lines: [Text]) -> List<Text>? {
  printout = try notes_unless_refused(as_feed(lines))
  var sales = List<Text>(), heading = ""
  for line in unpadded(printout) {
    if line.starts_with("Sale note") { heading = line }
    if line.ends_with(" confirmed") { sales.push("{heading}: {line}") }
  }

  sales
}

test "true recordings are never refused, and confirm only what the whole feed does" (
  actions: List<Action>,
  recorders: [Recorder; 4],
) {
  truth = Harbor(actions, has_end: true)
  whole = confirmed_by(truth.lines) else panic("the whole feed was refused")
  var lines = copy truth.lines.last_items(1)
  for recorder in without_mistaken(recorders) {
    lines += recorder.lines(truth)
    expect confirmed_by(lines) is some(sales) and sales.all(sale => whole.has(sale))
  }
}

test "once the feed has its end, no recording changes a confirmed sale" (
  actions: [Action; 8],
  recorders: List<Recorder>,
) {
  truth = Harbor(actions, has_end: true)
  var lines = copy truth.lines.last_items(1), before = List<Text>()
  for recorder in recorders {
    after = confirmed_by(lines + recorder.lines(truth)) else continue
    expect before.all(sale => after.has(sale))
    lines += recorder.lines(truth)
    before = after
  }
}

fn expect_sales_to_stay(witness: Witness) {
  truth = witness.truth
  heard = witness.heard.map(number => copy truth.lines[number - 1])
  before = confirmed_by(heard) else panic("a true recording was refused")
  if before.is_empty() { return }

  for number in truth.numbers() {
    var recordings: List<List<Text>> = [[truth.lines[number - 1]], display_log(truth, number)]
    for words in mistakes { recordings.push(["{number} {words}"]) }
    for added in recordings {
      if confirmed_by(heard + added) is some(after) { expect before.all(sale => after.has(sale)) }
    }
  }
}

test "no log or line, true or not, changes a confirmed sale of a short auction that has its end" {
  for_every_loss(each(short_auctions), witness => {
    if witness.heard.has(witness.truth.lines.size) { expect_sales_to_stay(witness) }
  })
}

// This goes by what really happened, and not by the rules for when a note says that it isn't final.
fn expect_final_notes_to_be_whole(truth: Harbor, lines: [Text]) {
  for buyer in harbor.buyers {
    note = unpadded(notes_of(as_feed(lines), buyer))
    if note.any(line => line.starts_with("Not final: ")) { continue }

    for sale in truth.sales.filter(sale => sale.buyer == buyer) {
      row = note.first_where(line => line.starts_with("{sale.number} ")) else ""
      expect if sale.is_void { not row.ends_with(" confirmed") } else { not row.is_empty() }
    }
  }
}

test "a note that looks final has every sale that stands, and bills none that was voided" (
  actions: List<Action>,
  recorders: [Recorder; 3],
  position: u16,
) {
  truth = Harbor(actions, has_end: true)
  var pooled = List<Text>()
  for recorder in without_mistaken(recorders) {
    lines = recorder.lines(truth)
    expect_final_notes_to_be_whole(truth, pooled + lines.first_items(Int(position) % lines.size))
    pooled += lines
    expect_final_notes_to_be_whole(truth, pooled)
  }
}

test "a note that looks final is whole after any loss from a short auction" {
  for_every_loss(each(short_auctions), witness => {
    lines = witness.heard.map(number => copy witness.truth.lines[number - 1])
    expect_final_notes_to_be_whole(witness.truth, lines)
  })
}
