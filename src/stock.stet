// One lot's sales, and the count of its boxes.
import ./description { Boxes }
import ./message { Number, Span }
import ./problem { Problem }
import ./round { Count, Round }

pub type Standing = stands | maybe_voided | voided

// A field is none if no message that was heard gives it.
pub data Sale {
  number: Number,
  buyer: Text?,
  boxes: Boxes?,
  round: Round?,
  standing: Standing = :stands,
}

// The boxes that have certainly left the lot with this sale. A lost take was for at least one.
pub fn Sale.certain_boxes(self) -> Count {
  claim if @standing == :stands and @boxes is some(boxes) { result == boxes } else { result <= 1 }
  claim (result > 0) == (@standing == :stands)

  if @standing == :stands { @boxes else 1 } else { 0 }
}

// Whether this sale leaves it open how many boxes remain.
fn Sale.is_uncounted(self) -> Bool {
  claim result != (@standing == :voided or (@standing == :stands and @boxes is not none))

  @standing == :maybe_voided or (@standing == :stands and @boxes is none)
}

pub data Balance { sold: Count, remaining: Count }

pub type Stock {
  pub readonly total: Boxes?,
  pub readonly sales: List<Sale> = [],
  pub readonly sold: Count = 0,
  // The numbers that a sale may have had if it was lost whole.
  pub readonly blind_spots: List<Span> = [],
  pub readonly voided_unheard: Set<Number> = Set(),  // The numbers in those that a void has named.
  uncounted_sales: Count = 0,
  // No sale before this index still stands, so a lot with many gaps needn't visit those again.
  first_standing: Size = 0,
}
  // No two sales share a number, and the searches in `void` can rely on the order.
  claim every j in 0..@sales.size {
    every i in 0..j { @sales[i].number < @sales[j].number }
  }
  claim every j in 0..@blind_spots.size {
    every i in 0..j { @blind_spots[i].last < @blind_spots[j].first }
  }
  // The lost sales that voids have named can all have happened, with a take and a start between.
  claim every earlier: Number, later: Number {
    if @voided_unheard.has(earlier) and @voided_unheard.has(later) and earlier < later {
      later - earlier >= 3
    }
  }
  claim @sold == @sales.sum(sale => sale.certain_boxes())
  // No box is sold twice.
  claim if @total is some(total) { @sold <= total }
  claim @uncounted_sales == @sales.count(sale => sale.is_uncounted())
  claim @first_standing <= @sales.size
  claim every i in 0..@first_standing { @sales[i].standing != :stands }
  // No sale is ever dropped or rewritten, and a void that was heard stays a void.
  claim every method {
    @sales.size >= (old @sales).size and every i, sale in old @sales {
      @sales[i] == Sale { ..sale, standing: @sales[i].standing }
        and (sale.standing != :voided or @sales[i].standing == :voided)
    }
  }
  claim every method { @voided_unheard.has_all(old @voided_unheard) }

pub fn Stock.new(total: Boxes?) -> Stock {
  claim result.total == total and result.sales.is_empty()
  claim result.blind_spots.is_empty() and result.voided_unheard.is_empty()

  Stock { total }
}

// Returns none if lost messages leave the count open.
pub fn Stock.balance(self) -> Balance? {
  claim if result is some(balance) {
    @total is some(total) and balance.sold + balance.remaining == total
  }

  claim if result is some(balance) { balance.sold == @sales.sum(sale => sale.certain_boxes()) }
  claim (result is none)
    == (@total is none or @blind_spots.size > 0 or @sales.any(sale => sale.is_uncounted()))

  total = try @total
  if @uncounted_sales > 0 or @blind_spots.size > 0 { return none }
  Balance { sold: @sold, remaining: total - @sold }
}

pub fn Stock.is_sold_out(self) -> Bool { @sold == (@total else Int.max_value()) }

pub fn Stock.sell(edit self, sale: Sale) {
  require if @sales.last() is some(last) { last.number < sale.number }
  claim fails == (old @sold + sale.certain_boxes() > (@total else Int.max_value()))
  claim if fails { identical(self, old self) } else { @sales == old @sales + [sale] }
  claim @total == old @total and @blind_spots == old @blind_spots
  claim identical(@voided_unheard, old @voided_unheard)

  sold = @sold.checked_add(sale.certain_boxes()) else fail Problem.oversold
  if @total is some(total) and sold > total { fail Problem.oversold }
  @sold = sold
  if sale.is_uncounted() { @uncounted_sales += 1 }
  @sales.push(sale)
}

// Whether a sale with this number was heard or may have been lost, and no void has named it yet.
// A void of a lost sale shows that the two messages on each side of its stop weren't stops.
pub spec fn can_void(stock: Stock, number: Int) -> Bool {
  if any sale in stock.sales { sale.number == number } {
    every sale in stock.sales { sale.number != number or sale.standing != :voided }
  } else {
    (any spot in stock.blind_spots { spot.first <= number <= spot.last }) and every named: Number {
      if stock.voided_unheard.has(named) { (named - number).abs() > 2 }
    }
  }
}

// Returns the sale, or none if it was made among lost messages.
pub fn Stock.void(edit self, number: Number) -> Sale? {
  claim @total == old @total and @sales.size == (old @sales).size
  claim @blind_spots == old @blind_spots
  claim succeeds == can_void(old self, number)
  claim if succeeds { not can_void(self, number) }
  claim if succeeds {
    (result is none) == every sale in old @sales { sale.number != number }
  }

  claim if fails { identical(self, old self) }
  claim every other: Number {
    other == number or @voided_unheard.has(other) == (old @voided_unheard).has(other)
  }

  claim if succeeds and result is none {
    identical(self, Stock { ..old self, voided_unheard: @voided_unheard })
  }

  // Just the named sale is voided, only once, and just its boxes come back.
  claim if succeeds and result is some(sale) {
    sale.number == number
      and sale.standing != :voided
      and (old @sales).has(sale)
      and @sales.has(Sale { ..sale, standing: :voided })
      and @sold == old @sold - sale.certain_boxes()
  }

  claim every i, sale in old @sales {
    if sale.number != number { @sales[i] == sale }
  }

  index = @sales.partition_point(sale => sale.number < number)
  if index == @sales.size or @sales[index].number != number {
    if not @is_in_blind_spot(number) { fail Problem.no_such_sale }
    if @voided_unheard.has(number) { fail Problem.voided_twice }
    if @is_near_voided_unheard(number) { fail Problem.no_such_sale }
    @voided_unheard.add(number)
    return none
  }

  sale = @sales[index]
  if sale.standing == :voided { fail Problem.voided_twice }
  @sold -= sale.certain_boxes()
  if sale.is_uncounted() { @uncounted_sales -= 1 }
  @sales[index].standing = :voided
  sale
}

fn Stock.is_in_blind_spot(self, number: Number) -> Bool {
  claim result == any spot in @blind_spots { spot.first <= number <= spot.last }

  index = @blind_spots.partition_point(span => span.last < number)
  @blind_spots.get(index) is some(span) and span.first <= number
}

// A take and a start come between any two buyers' stops.
fn Stock.is_near_voided_unheard(self, number: Number) -> Bool {
  claim result == any named: Number { @voided_unheard.has(named) and (named - number).abs() <= 2 }

  [-2, -1, 0, 1, 2].any(
    offset => Number.of(number + offset) is some(nearby) and @voided_unheard.has(nearby)
  )
}

// Records that sales with these numbers may have been lost whole.
pub fn Stock.add_blind_spot(edit self, spot: Span) {
  require if @blind_spots.last() is some(previous) { previous.last < spot.first }
  claim identical(self, Stock { ..old self, blind_spots: @blind_spots })
  claim @blind_spots == old @blind_spots + [spot]

  @blind_spots.push(spot)
}

// A void that was heard stays a void, and all else that's known about a sale stays known.
pub spec fn doubted(sale: Sale) -> Sale {
  if sale.standing == :voided { sale } else { Sale { ..sale, standing: :maybe_voided } }
}

// Records that a lost message may have voided any sale so far.
pub fn Stock.doubt_sales(edit self) {
  claim @total == old @total and @sales.size == (old @sales).size
  claim every i, sale in old @sales { @sales[i] == doubted(sale) }
  claim @blind_spots == old @blind_spots and identical(@voided_unheard, old @voided_unheard)

  while @first_standing < @sales.size {
    edit sale = @sales[@first_standing]
    if sale.standing == :stands {
      @sold -= sale.certain_boxes()
      if not sale.is_uncounted() { @uncounted_sales += 1 }
      sale.standing = :maybe_voided
    }

    @first_standing += 1
  }
}
