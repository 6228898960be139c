// A model auction for the tests. It sends a feed, and keeps its own record of what really
// happened, without calling the decoder.
import ./helpers { money }

type Small = Int where 0 <= it <= 3

// Two of these differ only in case, and the order of their bytes isn't the alphabet's.
pub const buyers: List<Text> = ["anna", "Bram", "Anna", "Åse"]

pub data Changes {
  species: Small? = none,
  grade: Small? = none,
  vessel: Small? = none,
  boxes: Small? = none,
  price: Small? = none,
  step: Small? = none,
}

pub type Action =
  | lot(skip_number: Bool, Changes)
  | sell(start: Small?, ticks: [Small; 2], buyer: Small, boxes: Small)
  | pass(ticks: [Small; 2])
  | void(choice: Small)

// Prices are in cents.
pub data TrueLot {
  number: Int = 1,
  species: Text = "cod",
  grade: Text = "A",
  vessel: Text = "Tern",
  boxes: Int = 5,
  price: Int = 900,
  step: Int = 7,
}

pub data TrueSale {
  number: Int,
  lot: TrueLot,
  buyer: Text,
  boxes: Int,
  cents: Int,
  is_void: Bool = false,
}

pub data TrueRound { start: Int = 0, ticks: Int = 0, cents: Int = 0 }

// How things stand after a line.
pub data State { lot: TrueLot = TrueLot {}, round: TrueRound = TrueRound {}, remaining: Int = 5 }

pub data Harbor {
  lines: List<Text> = ["1 lot 1 species=cod grade=A vessel=Tern boxes=5 price=9 step=0.07"],
  states: List<State> = [State {}],  // One for each line.
  sales: List<TrueSale> = [],
  lot: TrueLot = TrueLot {},
  round: TrueRound = TrueRound {},
  remaining: Int = 5,
  sends_each_tick: Bool = false,  // This gives a round up to six tick messages, and not just two.
}

pub fn Harbor.new(
  actions: [Action],
  has_end: Bool = false,
  sends_each_tick: Bool = false,
) -> Harbor {
  var harbor = Harbor { sends_each_tick }
  for action in actions {
    match action {
      :lot(skip_number, changes) => {
        harbor.open_lot(harbor.lot.number + if skip_number { 2 } else { 1 }, changes)
      }
      :sell(start, ticks, buyer, boxes) => harbor.sell(start, ticks, buyers[buyer], boxes + 1)
      :pass(ticks) => {
        harbor.run_clock(none, ticks)
        harbor.send("stop")
      }
      :void(choice) => harbor.void(choice)
    }
  }

  if has_end { harbor.send("end") }
  harbor
}

fn Harbor.send(edit self, words: Str) {
  @lines.push("{@lines.size + 1} {words}")
  @states.push(State { lot: @lot, round: @round, remaining: @remaining })
}

pub fn Harbor.remaining_after(self, message: Int, lot: Int?) -> Int? {
  @states[..message].last_where(state => state.lot.number == lot)?.remaining
}

fn Harbor.open_lot(edit self, number: Int, changes: Changes) {
  @lot.number = number
  var words = "lot {number}"
  if changes.species is some(n) {
    @lot.species = "fish{n}"
    words += " species={@lot.species}"
  }

  if changes.grade is some(n) {
    @lot.grade = "grade{n}"
    words += " grade={@lot.grade}"
  }

  if changes.vessel is some(n) {
    @lot.vessel = "boat{n}"
    words += " vessel={@lot.vessel}"
  }

  if changes.boxes is some(n) {
    @lot.boxes = 1 + 4 * n
    words += " boxes={@lot.boxes}"
  }

  if changes.price is some(n) {
    @lot.price = 500 + 101 * n
    words += " price={money(@lot.price)}"
  }

  if changes.step is some(n) {
    @lot.step = 1 + 10 * n
    words += " step={money(@lot.step)}"
  }

  @remaining = @lot.boxes
  @send(words)
}

fn Harbor.run_clock(edit self, start: Small?, ticks: [Small]) {
  cents = if start is some(n) { 300 + 33 * n } else { @lot.price }
  @round = TrueRound { start: cents, cents }
  @send(if start is none { "start" } else { "start {money(cents)}" })
  counts: List<Small> = if @sends_each_tick {
    List.filled(ticks.sum(count => Int(count)), 1)
  } else {
    ticks
  }

  for count in counts {
    @round.ticks += count
    for _ in 0..count { @round.cents -= @lot.step }
    if count > 0 {
      @send(if count == 1 { "tick" } else { "tick {count}" })
    }
  }
}

fn Harbor.sell(edit self, start: Small?, ticks: [Small], buyer: Str, wanted: Int) {
  boxes = min(wanted, @remaining)
  if boxes == 0 { return }
  @run_clock(start, ticks)
  @send("stop {buyer}")
  @sales.push(TrueSale { number: @lines.size, lot: @lot, buyer, boxes, cents: @round.cents })
  @remaining -= boxes
  @send("take {boxes}")
}

fn Harbor.void(edit self, choice: Int) {
  edit sale = @sales.get(@sales.size - 1 - choice) else return
  if sale.lot != @lot or sale.is_void { return }
  sale.is_void = true
  @remaining += sale.boxes
  words = "void {sale.number}"
  @send(words)
}

// Some messages arrive, and then some are lost.
pub data Outage { heard: Int, lost: Int } where 0 <= heard <= 12 and 1 <= lost <= 5

pub fn Harbor.numbers(self) -> List<Int> { List.filled_by(@lines.size, index => index + 1) }

// The messages that get through. The last always does, since nothing could reveal its loss.
pub fn Harbor.numbers_heard(self, outages: [Outage]) -> List<Int> {
  numbers = @numbers()
  var heard = List<Int>(), rest = numbers[..numbers.size - 1]
  for outage in outages {
    heard.extend(rest.first_items(outage.heard))
    rest = rest[min(outage.heard + outage.lost, rest.size)..]
  }

  heard + rest + numbers.last_items(1)
}

pub fn Harbor.lines_heard(self, outages: [Outage]) -> List<Text> {
  @numbers_heard(outages).map(number => @lines[number - 1])
}

test "only the outages lose lines" {
  harbor = Harbor([:pass([1, 1])])
  expect harbor.lines_heard([]) == harbor.lines
  expect harbor.lines_heard([Outage { heard: 1, lost: 2 }])[1..] == ["4 tick", "5 stop"]
}
