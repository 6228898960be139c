test "each kind of message is read" {
  expect parse("7 tick") == Message { span: Span { first: 7, last: 7 }, signal: :tick(1) }
  expect parse("3-9\ttick  12 ") == Message { span: Span { first: 3, last: 9 }, signal: :tick(12) }
  expect parse("1 lot 8").signal == :lot(8, Description {})
  expect parse("1 lot 8 step=0.5 vessel=Havørn").signal
    == :lot(8, Description { vessel: "Havørn", step: 0.50 })
  expect parse("1 start").signal == :start(none)
  expect parse("1 start 58").signal == :start(58.00)
  expect parse("1 stop").signal == :pass
  expect parse("1 stop anna").signal == :stop("anna")
  expect parse("1 take 4").signal == :take(4)
  expect parse("9 void 5").signal == :void(5)
  expect parse("7 end").signal == :end
}

test "a message needs a number" {
  line =
    each("", "tick", "0 tick", "-1 tick", "5-3 tick", "3- tick", "3-5 start", "7-8 end", "7-7 end")
  expect parse(line) fails :bad_numbering
}

test "a message has just its own words" {
  expect parse(
    each("1", "1 bid", "1 lot", "1 take", "1 void", "1 stop a b", "7 end now")
  ) fails :bad_message
}

test "a count is a positive whole number" {
  expect parse("1 take {each("0", "-1", "1.5", "9223372036854775808")}") fails :bad_number
}

test "a price is never rounded" {
  price = each("1.005", "-1", "1e2", ".", "1,50", "92233720368547758.08")
  expect parse("1 start {price}") fails :bad_price
}

test "a name is safe to print" {
  expect parse("1 lot 1 vessel={each("", "?", "a\u{1b}[2J")}") fails :bad_name
}

// The characters with Unicode's White_Space property, other than those that separate words.
const white_space =
  "\u{b}\u{85}\u{a0}\u{1680}\u{2000}\u{2001}\u{2002}\u{2003}\u{2004}\u{2005}\u{2006}\u{2007}"
    + "\u{2008}\u{2009}\u{200a}\u{2028}\u{2029}\u{202f}\u{205f}\u{3000}"

test "no kind of name has any kind of white space in it" {
  for space in white_space.chars {
    for name in ["{space}", "{space}a", "a{space}", "a{space}b"] {
      expect parse("1 stop {name}") fails :bad_name
      for field in ["species", "grade", "vessel"] {
        expect parse("1 lot 1 {field}={name}") fails :bad_name
      }
    }
  }
}

fn can_stop_the_clock(buyer: Str) -> Bool {
  message = parse("1 stop {buyer}") catch _ { return false }
  message.signal == :stop(buyer)
}

test "a name is just what a stop can give as its buyer" (text: Text) {
  expect is_name(text) == can_stop_the_clock(text)
  for code in 0..256 {
    char = Char(u8(code))
    for name in ["{char}", "{char}a", "a{char}", "a{char}b"] {
      expect is_name(name) == can_stop_the_clock(name)
    }
  }
}

expect parse("3-5 tick") fails :too_few_ticks
expect parse("1 lot 1 step=0") fails :bad_step
expect parse("1 lot 1 colour=red") fails :unknown_field
expect parse("1 lot 1 cod") fails :unknown_field
expect parse("1 lot 1 boxes=1 boxes=2") fails :repeated_field

test "a message is written as it was read" {
  line = each(
    "1 lot 7 species=cod grade=A vessel=a=b boxes=10 price=92233720368547758.07 step=0.01",
    "1 lot 8",
    "2 start",
    "2 start 0.00",
    "3 tick",
    "3-9 tick 12",
    "4 stop",
    "4 stop #9",
    "5 take 4",
    "6 void 4",
    "7 end",
  )
  expect parse(line).encode() == line
}
