// What a run of lost messages may have held. Messages come in a fixed order, so a short gap has
// room for only a few kinds: one message lost between two ticks can only have been a tick.
import ./message { Span }
import ./turns { Kind, Phase }

// `from` and `to` are the clock's phases just before and just after the lost messages.
pub data Gap { from: Phase, to: Phase, size: Int }

table fewest_messages(from: Phase, to: Phase) -> Int {
  :idle    | :idle    => 0
  :idle    | :running => 1
  :idle    | :stopped => 2
  :running | :idle    => 1
  :running | :running => 0
  :running | :stopped => 1
  :stopped | :idle    => 1
  :stopped | :running => 2
  :stopped | :stopped => 0
}

pub fn Gap.is_possible(self) -> Bool {
  if @size == 0 { @from == @to } else { Kind.all.any(kind => @may_hold(kind)) }
}

pub fn Gap.may_hold(self, kind: Kind) -> Bool {
  fewest_messages(@from, kind.from) + 1 + fewest_messages(kind.to, @to) <= @size
}

// Whether there's room for both a buyer's stop and its take.
pub fn Gap.may_hold_whole_sale(self) -> Bool {
  // If the clock was stopped, the first lost message ends a sale that is already known.
  rest = if @from == :stopped { Gap { ..self, from: :idle, size: @size - 1 } } else { self }
  rest.may_hold(:sale)
}

// The numbers that such a sale can have. Its stop needs a running clock before it, and after it
// come its take and the way to `to`.
pub fn Gap.blind_spot(self, lost: Span) -> Span? {
  require lost.size() == @size

  if not @may_hold_whole_sale() { return none }
  Span {
    first: lost.first + fewest_messages(@from, :running),
    last: lost.last - 1 - fewest_messages(:idle, @to),
  }
}

// Whether these messages, each in its turn, take the clock from one phase to the other.
pub spec fn leads(from: Phase, kinds: [Kind], to: Phase) -> Bool {
  first = kinds.first() else return from == to
  first.from == from and leads(first.to, kinds[1..], to)
}

// Whatever was really lost, none of it is ruled out.
pub proof fn nothing_is_overlooked(from: Phase, lost: [Kind], to: Phase) {
  require leads(from, lost, to) and lost.size <= Int.max_value()
  claim Gap { from, to, size: lost.size }.is_possible()
  claim every kind in lost { Gap { from, to, size: lost.size }.may_hold(kind) }

  if lost.first() is some(first) { nothing_is_overlooked(first.to, lost[1..], to) }
}
