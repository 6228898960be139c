// A model auction for the tests. It sends a feed, and keeps its own record of what really
// happened, without calling the decoder.

type Small = Int where 0 <= it <= 3

pub type Action =
  | lot(skip_number: Bool, species: Small?, boxes: Small?, price: Small?, step: Small?)
  | sell(start: Small?, ticks: [Small; 2], buyer: Small, boxes: Small)
  | pass(ticks: [Small; 2])
  | void(choice: Small)

pub data TrueSale {
  number: Int,
  lot: Int,
  species: Text,
  buyer: Text,
  boxes: Int,
  cents: Int,
  is_void: Bool = false,
}

pub data Harbor {
  lines: List<Text> = ["1 lot 1 species=fish0 grade=A vessel=Tern boxes=5 price=9 step=0.07"],
  counts: List<(Int, Int)> = [(1, 5)],  // The lot and its remaining boxes after each line.
  sales: List<TrueSale> = [],
  lot: Int = 1,
  species: Text = "fish0",
  boxes: Int = 5,
  remaining: Int = 5,
  price: Int = 900,
  step: Int = 7,
}

pub fn money(cents: Int) -> Text { "{cents / 100}.{(cents % 100).zero_pad(2)}" }

pub fn Harbor.new(actions: [Action]) -> Harbor {
  var harbor = Harbor {}
  for action in actions {
    match action {
      :lot(skip_number, species, boxes, price, step) => {
        harbor.lot += if skip_number { 2 } else { 1 }
        harbor.open_lot(species, boxes, price, step)
      }
      :sell(start, ticks, buyer, boxes) => harbor.sell(start, ticks, "buyer{buyer}", boxes + 1)
      :pass(ticks) => {
        _ = harbor.run_clock(none, ticks)
        harbor.send("stop")
      }
      :void(choice) => harbor.void(choice)
    }
  }

  harbor
}

fn Harbor.send(edit self, words: Str) {
  @lines.push("{@lines.size + 1} {words}")
  @counts.push((@lot, @remaining))
}

pub fn Harbor.remaining_after(self, message: Int, lot: Int?) -> Int? {
  (_, remaining) = try @counts[..message].last_where(count => count.0 == lot)
  remaining
}

fn Harbor.open_lot(edit self, species: Small?, boxes: Small?, price: Small?, step: Small?) {
  var words = "lot {@lot}"
  if species is some(n) {
    @species = "fish{n}"
    words += " species={@species}"
  }

  if boxes is some(n) {
    @boxes = 1 + 4 * n
    words += " boxes={@boxes}"
  }

  if price is some(n) {
    @price = 500 + 101 * n
    words += " price={money(@price)}"
  }

  if step is some(n) {
    @step = 1 + 10 * n
    words += " step={money(@step)}"
  }

  @remaining = @boxes
  @send(words)
}

// Returns the price in cents.
fn Harbor.run_clock(edit self, start: Small?, ticks: [Small]) -> Int {
  var cents = if start is some(n) { 300 + 33 * n } else { @price }
  @send(if start is none { "start" } else { "start {money(cents)}" })
  for count in ticks {
    for _ in 0..count { cents -= @step }
    if count > 0 {
      @send(if count == 1 { "tick" } else { "tick {count}" })
    }
  }

  cents
}

fn Harbor.sell(edit self, start: Small?, ticks: [Small], buyer: Str, wanted: Int) {
  boxes = min(wanted, @remaining)
  if boxes == 0 { return }
  cents = @run_clock(start, ticks)
  @send("stop {buyer}")
  @sales.push(TrueSale { number: @lines.size, lot: @lot, species: @species, buyer, boxes, cents })
  @remaining -= boxes
  @send("take {boxes}")
}

fn Harbor.void(edit self, choice: Int) {
  edit sale = @sales.get(@sales.size - 1 - choice) else return
  if sale.lot != @lot or sale.is_void { return }
  sale.is_void = true
  @remaining += sale.boxes
  words = "void {sale.number}"
  @send(words)
}

// Some messages arrive, and then some are lost.
pub data Outage { heard: Int, lost: Int } where 0 <= heard <= 12 and 1 <= lost <= 5

// The lines that get through. The last always does, since nothing could reveal its loss.
pub fn Harbor.lines_heard(self, outages: [Outage]) -> List<Text> {
  var heard = List<Text>(), rest = @lines[..@lines.size - 1]
  for outage in outages {
    heard.extend(rest.first_items(outage.heard))
    rest = rest[min(outage.heard + outage.lost, rest.size)..]
  }

  heard + @lines.last_items(1)
}

pub fn as_feed(lines: [Text]) -> Text { lines.join("\n") + "\n" }
