// One run of the clock, and the price that it shows.

pub type Money = Decimal(2)
pub type Price = Money where it >= 0
pub type Step = Money where it > 0
pub type Count = Int where it >= 0

pub type Round { pub readonly start: Price, pub readonly step: Step, pub readonly ticks: Count }
  // The clock never runs below zero.
  claim @step.units * @ticks <= @start.units

pub fn Round.new(start: Price, step: Step) -> Round {
  claim result.start == start and result.step == step and result.ticks == 0

  Round { start, step, ticks: 0 }
}

pub fn Round.price(self) -> Price {
  claim result.units == @start.units - @step.units * @ticks
  claim 0 <= result <= @start
  claim never panics

  @start - @step * @ticks
}

// Returns none if that many more ticks would take the price below zero.
pub fn Round.after(self, ticks: Count) -> Round? {
  claim (result is none) == (@step.units * ticks > @price().units)
  claim if result is some(next) {
    next.start == @start and next.step == @step and next.ticks == @ticks + ticks
  }

  // A buyer who waits never pays more for it.
  claim if result is some(next) { next.price() <= @price() }
  claim never panics

  if ticks > @price().units / @step.units { return none }
  Round { ..self, ticks: @ticks + ticks }
}

expect Round(60.00, 0.25).price() == 60.00
expect Round(60.00, 0.25).after(12)?.price() == 57.00
expect Round(0.30, 0.10).after(3)?.price() == 0.00
expect Round(0.29, 0.10).after(3) is none
expect Round(60.00, 0.25).after(Int.max_value()) is none
