// Follows the clock through the rounds of one lot.
import ./description { Description }
import ./message { Number, Signal }
import ./problem { Problem }
import ./round { Price, Round }
import ./stock { Sale, Stock }
import ./turns { Phase, kind_of }

// While the clock is stopped, the sale is waiting for its number of boxes.
pub type ClockState = idle | running(Round?) | stopped(Sale)

pub fn ClockState.phase(self) -> Phase {
  match self {
    :idle => :idle
    :running(_) => :running
    :stopped(_) => :stopped
  }
}

table out_of_turn(phase: Phase) -> Problem {
  :idle    => :expected_round
  :running => :expected_stop
  :stopped => :expected_take
}

pub type Lot {
  pub readonly number: Number?,
  pub readonly description: Description,
  pub readonly stock: Stock,
  pub readonly clock: ClockState = :idle,
}
  claim @stock.total == @description.boxes

pub fn Lot.new(number: Number?, description: Description) -> Lot {
  Lot { number, description, stock: Stock(description.boxes) }
}

// A lot message is only checked for its turn here. The caller opens the new lot.
pub fn Lot.hear(edit self, number: Number, signal: Signal) {
  claim if succeeds {
    (old @clock).phase() == kind_of(signal).from and @clock.phase() == kind_of(signal).to
  }

  // The round that is started, and then ticked, is the one that the buyer's sale records.
  claim if succeeds and signal is :start(price) and @clock is :running(some(round)) {
    round.start == (price else @description.price)
      and round.step == @description.step
      and round.ticks == 0
  }

  claim if succeeds and signal is :tick(count) and old @clock is :running(some(round)) {
    @clock is :running(some(next)) and next == round.after(count)
  }

  claim if succeeds and signal is :stop(buyer) and old @clock is :running(round) {
    @clock is :stopped(sale) and sale.round == round and sale.buyer == buyer
  }

  claim if succeeds and signal is :sale(boxes) and old @clock is :stopped(sale) {
    @stock.sales == old @stock.sales + [Sale { ..sale, boxes }]
  }

  match (@clock, signal) {
    (:idle, :lot(_, _)) => {}
    (:idle, :void(sale)) => _ = @stock.void(sale)
    (:idle, :start(price)) => @clock = :running(@new_round(price))
    (:running(none), :tick(_)) => {}
    (:running(some(round)), :tick(count)) => {
      next = round.after(count) else fail Problem.below_zero
      @clock = :running(next)
    }
    (:running(_), :pass) => @clock = :idle
    (:running(round), :stop(buyer)) => @clock = :stopped(Sale { number, buyer, boxes: none, round })
    (:stopped(sale), :sale(boxes)) => @settle(Sale { ..sale, boxes })
    else => fail out_of_turn(@clock.phase())
  }
}

fn Lot.new_round(self, price: Price?) -> Round? {
  Round(try (price else @description.price), try @description.step)
}

fn Lot.settle(edit self, sale: Sale) {
  @stock.sell(sale)
  @clock = :idle
}

// If a buyer has stopped the clock, records the sale without its number of boxes.
pub fn Lot.give_up_on_take(edit self) {
  if @clock is :stopped(sale) {
    @settle(sale) catch _ { panic("a sale with no count can't exceed the lot") }
  }
}
