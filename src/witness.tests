// What someone who heard only some of the model auction's lines can know, by README.md's rules.
// It searches the whole feed for each answer, and shares no code with the decoder.
import ./harbor { Action, Changes, Harbor, Outage, TrueSale }

pub type Stage = between_rounds | falling | awaiting_take | over

pub table Turn | before: Stage   | after: Stage {
  lot          | :between_rounds | :between_rounds
  void         | :between_rounds | :between_rounds
  start        | :between_rounds | :falling
  tick         | :falling        | :falling
  no_buyer     | :falling        | :between_rounds
  stop         | :falling        | :awaiting_take
  boxes        | :awaiting_take  | :between_rounds
  end          | :between_rounds | :over
}

fn turn_of(line: Str) -> Turn {
  match line.words().list()[1..] {
    ["stop"] => :no_buyer
    ["take", _] => :boxes
    [word, ..] => Turn.from_name(word) else panic("the model sent an unknown message")
    else => panic("the model sent an empty message")
  }
}

fn can_lead(from: Stage, messages: Int, to: Stage) -> Bool {
  if messages == 0 { return from == to }
  Turn.all.any(turn => turn.before == from and can_lead(turn.after, messages - 1, to))
}

// A run of lost messages, and the stage on either side of it.
pub data Silence { first: Int, last: Int, before: Stage, after: Stage }

fn Silence.could_be(self, number: Int, turn: Turn) -> Bool {
  @first <= number <= @last
    and can_lead(@before, number - @first, turn.before)
    and can_lead(turn.after, @last - number, @after)
}

fn Silence.could_hold(self, turn: Turn) -> Bool {
  for number in @first..=@last {
    if @could_be(number, turn) { return true }
  }

  false
}

// Whether this message could have been a buyer's stop whose take was lost too.
pub fn Silence.could_hide_sale_at(self, number: Int) -> Bool {
  @could_be(number, :stop) and @could_be(number + 1, :boxes)
}

pub fn Silence.could_hide_sale(self) -> Bool {
  for number in @first..=@last {
    if @could_hide_sale_at(number) { return true }
  }

  false
}

// Each of these is in the line of a lot message that gives that field.
const fields: List<Text> = [" species=", " grade=", " vessel=", " boxes=", " price=", " step="]

pub data Witness {
  truth: Harbor,
  heard: List<Int>,  // The numbers of the lines that arrived, in order.
  turns: List<Turn>,
  silences: List<Silence> = [],
}

pub fn Witness.new(truth: Harbor, heard: [Int]) -> Witness {
  var witness = Witness { truth, heard, turns: truth.lines.map(line => turn_of(line)) }
  var previous = 0
  for number in heard {
    begins_in_full = previous == 0 and fields.all(field => witness.line(number).contains(field))
    if number > previous + 1 and not begins_in_full {
      before: Stage = if previous == 0 { :between_rounds } else { witness.turn(previous).after }
      after = witness.turn(number).before
      witness.silences.push(Silence { first: previous + 1, last: number - 1, before, after })
    }

    previous = number
  }

  witness
}

pub fn Witness.line(self, number: Int) -> Str { @truth.lines[number - 1] }

pub fn Witness.turn(self, number: Int) -> Turn { @turns[number - 1] }

pub fn Witness.feed(self) -> Text { @heard.map(number => "{@line(number)}\n").join("") }

pub fn Witness.lots_heard(self) -> List<Int> { @heard.filter(number => @turn(number) == :lot) }

// The number that a lot or a void message names.
pub fn Witness.named_by(self, number: Int) -> Int {
  @line(number).words().get(2)?.to_int() else panic("a lot or a void names a number")
}

fn Witness.may_hide_lot(self, silence: Silence) -> Bool {
  lots = @lots_heard()
  follows_on = lots.last_where(number => number < silence.first) is some(before)
    and lots.first_where(number => number > silence.last) is some(after)
    and @named_by(after) == @named_by(before) + 1
  is_crossed_by_void = @heard.any(
    number => number > silence.last and @turn(number) == :void and @named_by(number) < silence.first
  )
  silence.could_hold(:lot) and not follows_on and not is_crossed_by_void
}

// Whether a line with this text was heard by message `at`, and no lot can have been lost since.
pub fn Witness.knows(self, text: Str, at: Int) -> Bool {
  told =
    @heard.last_where(number => number <= at and @line(number).contains(text)) else return false
  not @silences.any(silence => told < silence.last <= at and @may_hide_lot(silence))
}

// The stop itself may be lost, if the take that follows it shows that it was one.
pub fn Witness.knows_price(self, stop: Int) -> Bool {
  var start = stop - 1
  while @heard.has(start) and @turn(start) == :tick { start -= 1 }
  @heard.has(start)
    and @knows(" step=", start)
    and (not @line(start).ends_with("start") or @knows(" price=", start))
}

// The sales whose stop or take was heard.
pub fn Witness.sales(self) -> List<TrueSale> {
  @truth.sales.filter(sale => @heard.has(sale.number) or @heard.has(sale.number + 1))
}

pub fn Witness.heard_void(self, sale: Int, at: Int) -> Bool {
  @heard.any(number => number <= at and @turn(number) == :void and @named_by(number) == sale)
}

pub fn Witness.begins_late(self) -> Bool {
  @heard.first() is some(first) and first > 1 and not @silences.any(silence => silence.first == 1)
}

// Whether a sale that may stand can be on no named buyer's note.
pub fn Witness.may_have_missed_sale(self) -> Bool {
  @silences.any(silence => silence.could_hide_sale())
    or @sales()
      .any(sale => not @heard.has(sale.number) and not @heard_void(sale.number, @truth.lines.size))
}

// Whether a void that was heard names a stop so near this message that it can't be one too.
pub fn Witness.rules_out_stop(self, number: Int) -> Bool {
  stops = @heard.filter(other => @turn(other) == :void).map(void => @named_by(void))
  stops.any(
    stop => stop != number and not can_lead(:awaiting_take, (stop - number).abs() - 1, :falling)
  )
}

// Whether a message that was lost after the sale, and before the next lot, could have been a void.
pub fn Witness.may_have_missed_void(self, sale: Int, at: Int) -> Bool {
  end = @lots_heard().first_where(number => sale < number <= at) else at
  @silences.any(
    silence => sale < silence.first and silence.last <= end and silence.could_hold(:void)
  )
}

// Whether the boxes that remain just after message `at` can be counted.
pub fn Witness.knows_count(self, at: Int) -> Bool {
  opening = @lots_heard().last_where(number => number <= at) else return false
  @knows(" boxes=", at)
    and not @silences.any(silence => opening < silence.last <= at and silence.could_hide_sale())
    and @sales().all(
      sale => not (opening < sale.number < at)
        or @heard_void(sale.number, at)
        or (@heard.has(sale.number + 1) and not @may_have_missed_void(sale.number, at))
    )
}

// Whether the count from before a silence is sure to outlast it.
pub fn Witness.knows_count_across(self, silence: Silence) -> Bool {
  at = silence.first - 1
  opening = @lots_heard().last_where(number => number <= at) else return false
  has_live_sale =
    @sales().any(sale => opening < sale.number <= at and not @heard_void(sale.number, at))
  @knows_count(at)
    and silence.before != :awaiting_take
    and not silence.could_hide_sale()
    and not (has_live_sale and silence.could_hold(:void))
}

pub fn after_outages(actions: [Action], outages: [Outage], has_end: Bool = false) -> Witness {
  truth = Harbor(actions, has_end)
  Witness(truth, truth.numbers_heard(outages))
}

// Hears all but one run of lines. Such a feed has the most sales that must stay confirmed.
pub fn after_one_outage(actions: [Action], position: u16, lost: Int, has_end: Bool) -> Witness {
  truth = Harbor(actions, has_end)
  first = 1 + Int(position) % truth.lines.size
  Witness(truth, truth.numbers().filter(number => not (first <= number < first + lost)))
}

const plain_sale: Action = :sell(none, [0, 0], 1, 0)

// Auctions that are short enough to try every way of losing their lines.
pub const short_auctions: List<List<Action>> = [
  [plain_sale, :void(0), :sell(1, [2, 0], 0, 3), :lot(false, Changes { grade: 1 })],
  [plain_sale, :pass([1, 1]), :void(0), :lot(true, Changes { vessel: 1 })],
  [plain_sale, :lot(false, Changes { step: 1, boxes: 1 }), :sell(1, [0, 0], 1, 0), :void(0)],
  [
    :lot(true, Changes { species: 1, grade: 1, vessel: 1, price: 1, step: 1 }),
    plain_sale,
    :lot(false, Changes { species: 2, grade: 2, vessel: 2, boxes: 2, price: 2, step: 2 }),
    plain_sale,
  ],
]

// The last lines may be lost too, so this includes each feed that is cut off before its end.
pub fn for_every_loss<E>(actions: [Action], check: fn(Witness) fails E) {
  truth = Harbor(actions, has_end: true)
  for lost in 0..(1 << truth.lines.size) {
    check(Witness(truth, truth.numbers().filter(number => (lost >> (number - 1)) % 2 == 0)))
  }
}
