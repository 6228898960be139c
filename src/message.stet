// The feed's messages, and how each is written as a line.
import ./description { Boxes, Description }
import ./problem { Problem }
import ./round { Money, Price, Step }

pub type Number = Int where it >= 1

// A run of message numbers, which includes both ends.
pub data Span { first: Number, last: Number } where first <= last

pub fn Span.size(self) -> Number { @last - @first + 1 }

pub Span is Shown {
  fn text(self) -> Text {
    if @first == @last { "{@first}" } else { "{@first}-{@last}" }
  }
}

pub type Signal =
  | lot(number: Number, changes: Description)
  | start(price: Price?)  // Without a price, the round starts at the lot's.
  | tick(count: Number)
  | stop(buyer: Text)
  | pass  // A stop with no buyer.
  | take(boxes: Boxes)
  | void(sale: Number)  // A sale goes by the number of its stop message.
  | end

// Only a tick may stand for more than one message number.
pub data Message { span: Span, signal: Signal }

pub fn parse(line: Str) -> Message {
  words = line.words().list()
  numbering = words.first() else fail Problem.bad_numbering
  span = parse_span(numbering) else fail Problem.bad_numbering
  signal = parse_signal(words[1..])
  if span.size() > 1 and signal is not :tick(_) { fail Problem.bad_numbering }
  if signal is :end and numbering.has('-') { fail Problem.bad_numbering }  // Even 7-7.
  if signal is :tick(count) and count < span.size() { fail Problem.too_few_ticks }
  Message { span, signal }
}

fn parse_span(word: Str) -> Span? {
  (from, to) = word.cut('-')
  first = try Number.of(try from.parse_digits(10))
  last = try Number.of(try (to else from).parse_digits(10))
  if first <= last { Span { first, last } } else { none }
}

fn parse_signal(words: [Str]) -> Signal {
  match words {
    ["lot", number, ..] => :lot(parse_number(number), parse_changes(words[2..]))
    ["start"] => :start(none)
    ["start", price] => :start(parse_price(price))
    ["tick"] => :tick(1)
    ["tick", count] => :tick(parse_number(count))
    ["stop"] => :pass
    ["stop", buyer] => :stop(parse_name(buyer))
    ["take", boxes] => :take(parse_number(boxes))
    ["void", sale] => :void(parse_number(sale))
    ["end"] => :end
    else => fail Problem.bad_message
  }
}

fn parse_changes(words: [Str]) -> Description {
  var changes = Description {}, seen = List<Str>()
  for word in words {
    (field, some(value)) = word.cut('=') else fail Problem.unknown_field
    if seen.has(field) { fail Problem.repeated_field }
    seen.push(field)
    match field {
      "species" => changes.species = parse_name(value)
      "grade" => changes.grade = parse_name(value)
      "vessel" => changes.vessel = parse_name(value)
      "boxes" => changes.boxes = parse_number(value)
      "price" => changes.price = parse_price(value)
      "step" => changes.step = Step.of(parse_price(value)) else fail Problem.bad_step
      else => fail Problem.unknown_field
    }
  }

  changes
}

fn parse_number(word: Str) -> Number {
  digits = word.parse_digits(10) else fail Problem.bad_number
  Number.of(digits) else fail Problem.bad_number
}

fn parse_price(word: Str) -> Price {
  // Money.read would also accept a sign or an exponent.
  if not word.bytes.all(byte => byte.is_digit() or byte == '.') { fail Problem.bad_price }
  amount = Money.read(word) else fail Problem.bad_price
  Price.of(amount) else fail Problem.bad_price
}

// A name is one word. Reports print ? for what isn't known, so that can't be a name.
pub fn is_name(text: Str) -> Bool {
  text is not "" | "?" and not text.chars.any(char => char.is_space() or char.is_unsafe_to_print())
}

fn parse_name(word: Str) -> Text {
  if not is_name(word) { fail Problem.bad_name }
  word
}

// Writes the line that `parse` reads.
pub fn Message.encode(self) -> Text {
  words: Text = match @signal {
    :lot(number, changes) => "lot {number}{encode_changes(changes)}"
    :start(none) => "start"
    :start(some(price)) => "start {price}"
    :tick(1) => "tick"
    :tick(count) => "tick {count}"
    :pass => "stop"
    :stop(buyer) => "stop {buyer}"
    :take(boxes) => "take {boxes}"
    :void(sale) => "void {sale}"
    :end => "end"
  }

  "{@span} {words}"
}

fn encode_changes(changes: Description) -> Text {
  encode_field("species", changes.species)
    + encode_field("grade", changes.grade)
    + encode_field("vessel", changes.vessel)
    + encode_field("boxes", changes.boxes)
    + encode_field("price", changes.price)
    + encode_field("step", changes.step)
}

fn encode_field<T: Shown>(name: Str, value: T?) -> Text {
  if value is some(given) { " {name}={given}" } else { "" }
}
