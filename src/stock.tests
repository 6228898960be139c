fn sale_of(number: Number, boxes: Boxes?) -> Sale {
  Sale { number, buyer: "anna", boxes, round: Round(60.00, 0.25) }
}

test "a void puts its boxes back on sale, once" {
  var stock = Stock(10)
  stock.sell(sale_of(5, 4))
  stock.sell(sale_of(9, 6))
  expect stock.balance() == Balance { sold: 10, remaining: 0 }
  expect stock.sell(sale_of(12, 1)) fails :oversold

  expect stock.void(5) == sale_of(5, 4)
  expect stock.void(5) fails :voided_twice
  expect stock.void(each(4, 6, 10)) fails :no_such_sale
  expect stock.balance() == Balance { sold: 6, remaining: 4 }
}

test "a sale of unknown size leaves the count open until it is voided" {
  var stock = Stock(10)
  stock.sell(sale_of(5, none))
  expect stock.balance() is none
  _ = stock.void(5)
  expect stock.balance() == Balance { sold: 0, remaining: 10 }
}

test "boxes whose sale may have been voided can be sold again" {
  var stock = Stock(10)
  stock.sell(sale_of(5, 10))
  stock.doubt_sales()
  stock.sell(sale_of(9, 10))
  expect stock.sales.map(sale => sale.standing) == [:maybe_voided, :stands]
  expect stock.balance() is none
}

test "a void may name a sale that was never heard" {
  var stock = Stock(10)
  stock.add_blind_spot(Span { first: 4, last: 7 })
  expect stock.void(each(4..=7)) is none
  expect stock.void(each(3, 8)) fails :no_such_sale
  expect stock.balance() is none
}

test "a lot of unknown size can't sell more than any lot could hold" {
  var stock = Stock(none)
  stock.sell(sale_of(5, Int.max_value()))
  expect stock.sell(sale_of(9, 1)) fails :oversold
}
