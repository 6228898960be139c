// What a run of lost messages may have held. Messages come in a fixed order, so a short gap has
// room for only a few kinds: one message lost between two ticks can only have been a tick.
import ./message { Signal, Span }
import ./turns { Kind, Phase, kind_of }

// `from` and `to` are the clock's phases just before and just after the lost messages.
pub data Gap { from: Phase, to: Phase, size: Int }

pub fn Gap.between(before: Signal, lost: Span, after: Signal) -> Gap {
  Gap { from: kind_of(before).to, to: kind_of(after).from, size: lost.size() }
}

table fewest_messages(from: Phase, to: Phase) -> Int {
  :idle    | :idle    => 0
  :idle    | :running => 1
  :idle    | :stopped => 2
  :running | :idle    => 1
  :running | :running => 0
  :running | :stopped => 1
  :stopped | :idle    => 1
  :stopped | :running => 2
  :stopped | :stopped => 0
}

pub fn Gap.is_possible(self) -> Bool {
  if @size == 0 { @from == @to } else { Kind.all.any(kind => @may_hold(kind)) }
}

pub fn Gap.may_hold(self, kind: Kind) -> Bool {
  fewest_messages(@from, kind.from) + 1 + fewest_messages(kind.to, @to) <= @size
}

// Whether there's room for both a buyer's stop and its take.
pub fn Gap.may_hold_whole_sale(self) -> Bool {
  // If the clock was stopped, the first lost message ends a sale that is already known.
  rest = if @from == :stopped { Gap { ..self, from: :idle, size: @size - 1 } } else { self }
  rest.may_hold(:take)
}

// The numbers that such a sale can have. Its stop needs a running clock before it, and after it
// come its take and the way to `to`.
pub fn Gap.blind_spot(self, lost: Span) -> Span? {
  require lost.size() == @size
  claim (result is not none) == @may_hold_whole_sale()
  claim if result is some(spot) {
    lost.first <= spot.first and spot.last < lost.last and every stop in spot.first..=spot.last {
      Gap { from: @from, to: :running, size: stop - lost.first }.is_possible()
        and Gap { from: :idle, to: @to, size: lost.last - stop - 1 }.is_possible()
    }
  }

  if not @may_hold_whole_sale() { return none }
  Span {
    first: lost.first + fewest_messages(@from, :running),
    last: lost.last - 1 - fewest_messages(:idle, @to),
  }
}

// Whether these messages, each in its turn, take the clock from one phase to the other.
pub spec fn leads(from: Phase, kinds: [Kind], to: Phase) -> Bool {
  first = kinds.first() else return from == to
  first.from == from and leads(first.to, kinds[1..], to)
}

// Whatever was really lost, none of it is ruled out.
pub proof fn nothing_is_overlooked(from: Phase, lost: [Kind], to: Phase) {
  require leads(from, lost, to) and lost.size <= Int.max_value()
  claim Gap { from, to, size: lost.size }.is_possible()
  claim every kind in lost { Gap { from, to, size: lost.size }.may_hold(kind) }

  if lost.first() is some(first) { nothing_is_overlooked(first.to, lost[1..], to) }
}

// A sale that was really lost whole, with its stop at `lost[at]`, is always in the blind spot.
pub proof fn no_sale_is_overlooked(gap: Gap, numbers: Span, lost: [Kind], at: Int) {
  require leads(gap.from, lost, gap.to) and gap.size == lost.size and gap.size == numbers.size()
  require 0 <= at < lost.size - 1 and lost[at] == :stop
  claim gap.may_hold_whole_sale()
  claim gap.blind_spot(numbers) is some(spot) and spot.first <= numbers.first + at <= spot.last

  room_around(gap.from, lost, gap.to, at + 1)
}

proof fn room_around(from: Phase, lost: [Kind], to: Phase, at: Int) {
  require leads(from, lost, to) and 0 <= at < lost.size
  claim fewest_messages(from, lost[at].from) <= at
  claim fewest_messages(lost[at].to, to) < lost.size - at
  claim if at > 0 { lost[at - 1].to == lost[at].from }

  if at > 0 { room_around(lost[0].to, lost[1..], to, at - 1) }
  if at == 0 and lost.size > 1 { room_around(lost[0].to, lost[1..], to, 0) }
}

spec fn rest_after(gap: Gap, first: Kind) -> Gap {
  Gap { from: first.to, to: gap.to, size: max(gap.size, 1) - 1 }
}

spec fn has_room(gap: Gap, wanted: Kind?) -> Bool {
  if wanted is some(kind) { gap.may_hold(kind) } else { gap.is_possible() }
}

spec fn still_wanted(wanted: Kind?, first: Kind) -> Kind? {
  if wanted == first { none } else { wanted }
}

// One way to fill the gap, which includes a message of the wanted kind.
pub spec fn filling(gap: Gap, wanted: Kind?) -> [Kind] {
  decreases gap.size

  if gap.size <= 0 { return [] }
  first = Kind.all.first_where(
    kind => kind.from == gap.from and has_room(rest_after(gap, kind), still_wanted(wanted, kind))
  ) else return []
  [first] + filling(rest_after(gap, first), still_wanted(wanted, first))
}

// A kind that isn't ruled out really fits, so no doubt comes from miscounting the room.
pub proof fn nothing_is_imagined(gap: Gap, wanted: Kind?) {
  require has_room(gap, wanted)
  decreases gap.size
  claim leads(gap.from, filling(gap, wanted), gap.to) and filling(gap, wanted).size == gap.size
  claim if wanted is some(kind) { filling(gap, wanted).has(kind) }

  if gap.size > 0 and filling(gap, wanted).first() is some(first) {
    nothing_is_imagined(rest_after(gap, first), still_wanted(wanted, first))
  }
}
