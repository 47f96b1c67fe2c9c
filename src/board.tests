import ./samples { akron, cairo, dry_freight, stop }

// Its pickup closes at hour 10.
fn post_load(edit board: Board) -> LoadId {
  freight = dry_freight(stop(akron, 0, 10), stop(cairo))
  board.post(Load { freight, customer_pays: 1_000, late_fee_per_hour: 50 })
}

fn book_load(edit board: Board, pay: Price) -> Booking {
  load = post_load(edit board)
  board.offer(Offer { load, pay, to: none })
  booking = Booking { load, carrier: CarrierId(0), pay }
  board.book(booking)
  booking
}

test "the books add up the deliveries, and a load can lose money" {
  var board = Board.new()
  first = book_load(edit board, 800)
  second = book_load(edit board, 1_100)
  expect board.books == Books { revenue: 0, carrier_pay: 0, margin: 0 }
  expect board.settle(first, 0).margin == 200
  expect board.settle(second, 0).margin == -100
  expect board.books == Books { revenue: 2_000, carrier_pay: 1_900, margin: 100 }
}

test "a late fee comes out of the margin, and is never more than the customer's price" {
  var board = Board.new()
  (hours_late, revenue): (Int, Usd) = each((1, 950), (20, 0), (21, 0))
  booking = book_load(edit board, 800)
  delivery = board.settle(booking, hours_late)
  expect delivery.revenue == revenue and delivery.carrier_pay == 800
}

test "a new offer replaces the old one, and a withdrawn one is gone" {
  var board = Board.new()
  load = post_load(edit board)
  board.offer(Offer { load, pay: 500, to: none })
  board.offer(Offer { load, pay: 600, to: none })
  expect board.offers() == [Offer { load, pay: 600, to: none }]
  board.reopen(load)
  expect board.offers().is_empty()
}

test "a load is missed once, after its pickup closes, and only if it has no carrier" {
  var board = Board.new()
  unbooked = post_load(edit board)
  booked = book_load(edit board, 800).load
  expect board.expire(10, spared: Set()).is_empty()
  expect board.expire(11, spared: Set()) == [unbooked]
  expect board.expire(12, spared: Set()).is_empty()

  board.reopen(booked)
  expect board.expire(13, spared: Set()) == [booked]
}

test "a load that's spared stays open, and is missed the next time" {
  var board = Board.new()
  (spared, other) = (post_load(edit board), post_load(edit board))
  expect board.expire(11, spared: Set.of([spared])) == [other] and board.status(spared) == :open
  expect board.expire(12, spared: Set()) == [spared]
}
