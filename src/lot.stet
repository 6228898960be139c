// Follows the clock through the rounds of one lot.
import ./description { Description }
import ./gap { Gap }
import ./message { Number, Signal, Span }
import ./problem { Problem }
import ./round { Price, Round }
import ./stock { Balance, Sale, Stock, can_void, doubted }
import ./turns { Phase, kind_of }

// While the clock is stopped, the sale is waiting for its number of boxes.
pub type ClockState = idle | running(Round?) | stopped(Sale)

pub fn ClockState.phase(self) -> Phase {
  claim (result == :idle) == (self is :idle) and (result == :stopped) == (self is :stopped(_))

  match self {
    :idle => :idle
    :running(_) => :running
    :stopped(_) => :stopped
  }
}

table out_of_turn(phase: Phase) -> Problem {
  :idle    => :expected_round
  :running => :expected_stop
  :stopped => :expected_take
}

pub type Happening =
  | opened
  | passed(Round?)
  | sold(Sale)
  | voided(number: Number, sale: Sale?)
  | lost(Span, Gap)

// What happened at a message, and the count of boxes after it.
pub data Event { message: Number, what: Happening, balance: Balance? }

pub type Lot {
  pub readonly number: Number?,
  pub readonly opened_at: Number?,  // The number of its lot message, if that was heard.
  pub readonly description: Description,
  pub readonly stock: Stock,
  pub readonly clock: ClockState = :idle,
  pub readonly events: List<Event> = [],
}
  claim @stock.total == @description.boxes
  claim if @clock is :stopped(sale) { sale.boxes is none and sale.standing == :stands }
  // Every count that is reported adds up to the lot's total.
  claim every event in @events {
    if event.balance is some(balance) {
      @description.boxes is some(total) and balance.sold + balance.remaining == total
    }
  }
  claim every method { @opened_at == old @opened_at }

pub spec fn has_no_sales(lot: Lot) -> Bool {
  lot.stock.sales.is_empty()
    and lot.stock.blind_spots.is_empty()
    and lot.stock.voided_unheard.is_empty()
}

pub fn Lot.new(message: Number, number: Number, description: Description) -> Lot {
  claim result.number == number and result.description == description
  claim result.opened_at == message
  claim result.clock == :idle and has_no_sales(result)

  var lot = Lot { number, opened_at: message, description, stock: Stock(description.boxes) }
  lot.record(message, :opened)
  lot
}

pub fn Lot.unknown() -> Lot {
  Lot { number: none, opened_at: none, description: Description {}, stock: Stock(none) }
}

fn Lot.record(edit self, message: Number, what: Happening) {
  @events.push(Event { message, what, balance: @stock.balance() })
}

pub spec fn has_gap_for_sale(lot: Lot) -> Bool {
  any event in lot.events { event.what is :lost(_, gap) and gap.may_hold_whole_sale() }
}

// Whether the lots have a blind spot just if one of their gaps has room for a whole sale.
pub spec fn blind_spots_match_gaps(lots: [Lot]) -> Bool {
  (any lot in lots { not lot.stock.blind_spots.is_empty() })
    == any lot in lots { has_gap_for_sale(lot) }
}

pub fn gaps_in(lots: [Lot]) -> List<(Span, Gap)> {
  claim result.any(((_, gap)) => gap.may_hold_whole_sale())
    == any lot in lots { has_gap_for_sale(lot) }

  var gaps = List<(Span, Gap)>()
  for lot in lots {
    for event in lot.events {
      if event.what is :lost(span, gap) { gaps.push((span, gap)) }
    }
  }

  gaps
}

// Whether the message comes in its turn, and agrees with all that's known about the lot.
pub spec fn can_follow(lot: Lot, signal: Signal) -> Bool {
  lot.clock.phase() == kind_of(signal).from and match (lot.clock, signal) {
    (:running(some(round)), :tick(count)) =>
      round.step.units * (round.ticks + count) <= round.start.units
    (_, :stop(_)) => lot.stock.sold + 1 <= (lot.description.boxes else Int.max_value())
    (_, :take(boxes)) => lot.stock.sold + boxes <= (lot.description.boxes else Int.max_value())
    (_, :void(sale)) => can_void(lot.stock, sale)
    else => true
  }
}

// A lot message or an end is only checked for its turn here. The caller acts on it.
pub fn Lot.hear(edit self, number: Number, signal: Signal) {
  claim succeeds == can_follow(old self, signal)
  claim @number == old @number and @description == old @description
  claim if succeeds {
    (old @clock).phase() == kind_of(signal).from and @clock.phase() == kind_of(signal).to
  }

  // The round that is started, and then ticked, is the one that the buyer's sale records.
  claim if succeeds and signal is :start(price) and @clock is :running(some(round)) {
    round.start == (price else @description.price)
      and round.step == @description.step
      and round.ticks == 0
  }

  // A price is unknown only if its start, its step or its ticks so far are.
  claim if succeeds and signal is :start(price) {
    (@clock == :running(none))
      == ((price else @description.price) is none or @description.step is none)
  }

  claim if succeeds and signal is :tick(_) and old @clock == :running(none) {
    @clock == :running(none)
  }

  claim if succeeds and signal is :tick(count) and old @clock is :running(some(round)) {
    @clock is :running(some(next)) and next == round.after(count)
  }

  claim if succeeds and signal is :stop(buyer) and old @clock is :running(round) {
    @clock is :stopped(sale)
      and sale.round == round
      and sale.buyer == buyer
      and sale.number == number
  }

  claim if succeeds and signal is :take(boxes) and old @clock is :stopped(sale) {
    @stock.sales == old @stock.sales + [Sale { ..sale, boxes }]
  }

  // An end comes just between rounds, and changes nothing.
  claim if signal is :end {
    succeeds == (old @clock == :idle) and identical(self, old self)
  }

  // Only a take or a void changes a sale, and a void changes just the one that it names.
  claim if signal is not :take(_) | :void(_) { identical(@stock, old @stock) }
  claim @stock.blind_spots == old @stock.blind_spots
  claim if succeeds and signal is :void(named) {
    not can_void(@stock, named)
      and @stock.sales.size == (old @stock.sales).size
      and every i, sale in old @stock.sales {
        @stock.sales[i]
          == if sale.number == named { Sale { ..sale, standing: :voided } } else { sale }
      }
  }

  match (@clock, signal) {
    (:idle, :lot(_, _) | :end) => {}
    (:idle, :void(sale)) => {
      voided = @stock.void(sale)
      @record(number, :voided(sale, voided))
    }
    (:idle, :start(price)) => @clock = :running(@new_round(price))
    (:running(none), :tick(_)) => {}
    (:running(some(round)), :tick(count)) => {
      next = round.after(count) else fail Problem.below_zero
      @clock = :running(next)
    }
    (:running(round), :pass) => {
      @clock = :idle
      @record(number, :passed(round))
    }
    (:running(round), :stop(buyer)) => {
      if @stock.is_sold_out() { fail Problem.oversold }
      @clock = :stopped(Sale { number, buyer, boxes: none, round })
    }
    (:stopped(sale), :take(boxes)) => @settle(Sale { ..sale, boxes })
    else => fail out_of_turn(@clock.phase())
  }
}

fn Lot.new_round(self, price: Price?) -> Round? {
  Round(try (price else @description.price), try @description.step)
}

fn Lot.settle(edit self, sale: Sale) {
  @stock.sell(sale)
  @clock = :idle
  @record(sale.number, :sold(sale))
}

// The lot's sales, and any that is still waiting for its take.
pub spec fn sales_begun(lot: Lot) -> [Sale] {
  if lot.clock is :stopped(sale) { lot.stock.sales + [sale] } else { lot.stock.sales }
}

// If a buyer has stopped the clock, records the sale without its number of boxes.
pub fn Lot.give_up_on_take(edit self) {
  claim @stock.sales == sales_begun(old self)

  if @clock is :stopped(sale) {
    @settle(sale) catch _ {
      panic("a buyer's stop is accepted only if a box may be left")
    }
  }
}

// Forgets all that the lost messages may have changed. `resume` is the phase that the next message
// finds the clock in.
pub fn Lot.miss(edit self, lost: Span, resume: Phase) -> Gap {
  spec missed = Gap { from: (old @clock).phase(), to: resume, size: lost.size() }

  claim succeeds == missed.is_possible()
  claim if succeeds { result == missed }
  claim @number == old @number and @description == old @description
  claim if succeeds { @clock.phase() == resume }

  // A gap drops no sale, undoes no void, and doubts nothing unless it has room for a void.
  claim if succeeds {
    @stock.sales.size == sales_begun(old self).size and every i, sale in sales_begun(old self) {
      @stock.sales[i] == if result.may_hold(:void) { doubted(sale) } else { sale }
    }
  }

  claim if succeeds and result.blind_spot(lost) is some(spot) {
    @stock.blind_spots == old @stock.blind_spots + [spot]
  }

  claim if succeeds and not result.may_hold_whole_sale() {
    @stock.blind_spots == old @stock.blind_spots
  }

  // A price outlives a gap if, and only if, all that was lost is the buyer's stop.
  claim if succeeds and @clock is :running(round) { round is none }
  claim if succeeds and @clock is :stopped(sale) {
    sale.buyer is none
      and (sale.round is none or (lost.first == lost.last and old @clock == :running(sale.round)))
  }

  claim if succeeds
      and old @clock is :running(round)
      and resume == :stopped
      and lost.first == lost.last {
    @clock == :stopped(Sale { number: lost.last, buyer: none, boxes: none, round })
  }

  gap = Gap { from: @clock.phase(), to: resume, size: lost.size() }
  if not gap.is_possible() { fail Problem.gap_too_short }

  may_have_moved = gap.may_hold(:tick) or gap.may_hold(:start)
  round: Round? = if @clock is :running(before) and not may_have_moved { before } else { none }
  @give_up_on_take()
  if gap.may_hold(:void) { @stock.doubt_sales() }
  if gap.blind_spot(lost) is some(spot) { @stock.add_blind_spot(spot) }
  @record(lost.first, :lost(lost, gap))
  @clock = match resume {
    :idle => :idle
    :running => :running(round)
    :stopped => :stopped(Sale { number: lost.last, buyer: none, boxes: none, round })
  }

  gap
}

// After `miss`, passes the clock to an unknown lot that the lost messages may have opened.
pub fn Lot.hand_over(edit self, lost: Span) -> Lot {
  claim result.number is none and result.description == Description {}
  claim result.opened_at is none
  claim result.clock == old @clock and result.stock.sales.is_empty()
  claim @clock == :idle and identical(self, Lot { ..old self, clock: :idle })

  // The new lot's voids can name only a sale that these lost messages had room for.
  claim every number: Number {
    if can_void(result.stock, number) {
      number >= lost.first and any spot in @stock.blind_spots { spot.first <= number <= spot.last }
    }
  }

  claim if @stock.blind_spots.last() is some(spot) and spot.first >= lost.first {
    result.stock.blind_spots == [spot] and result.stock.voided_unheard.is_empty()
  }

  var next = Lot.unknown()
  next.clock = replace(edit @clock, :idle)
  if @stock.blind_spots.last() is some(spot) and spot.first >= lost.first {
    next.stock.add_blind_spot(spot)
  }

  next
}
