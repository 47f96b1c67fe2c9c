import ./src/carrier { Carrier }
import ./src/samples { akron, berea, cairo, carrier_in, dover, stop }
import ./tests/helpers {
  busy_lanes, first, homebody, lane, load_for, new_game, offer, other_van, quote_for, run_for,
  scenario_with, second, usual_van, van,
}

test "a fair offer is accepted, hauled and paid for once" {
  var game = new_game(carrier_in(akron))
  offer(edit game, Load { ..load_for(), customer_pays: 1_000, late_fee_per_hour: 10 }, 650)
  booking = Booking { load: first, carrier: van, pay: 650 }
  expect game.advance() == Report { acceptances: [booking] }
  expect run_for(edit game, 13) == Report { pickups: [booking] }

  delivery = Delivery {
    load: first,
    carrier: van,
    hours_late: 0,
    revenue: 1_000,
    carrier_pay: 650,
    margin: 350,
  }

  expect game.advance() == Report { deliveries: [delivery], margin: 350 }
  expect run_for(edit game, 50) == Report { margin: 350 }
  expect game.status(first) == :delivered(delivery)
}

test "carriers can't see a dock delay coming, and the broker pays for the lateness" {
  var game = new_game(carrier_in(berea))
  load = Load { ..load_for(stop(berea), stop(dover, 0, 31)), customer_pays: 1_000 }
  offer(edit game, Load { ..load, late_fee_per_hour: 10, pickup_delay: 4 }, 1_500)
  [delivery] = run_for(edit game, 60).deliveries else panic("it's delivered once")
  expect (delivery.hours_late, delivery.revenue, delivery.margin) == (4, 960, -540)
}

test "an offer can be withdrawn until it's accepted" {
  var game = new_game(carrier_in(akron))
  offer(edit game, load_for(), 900)
  game.withdraw(first)
  expect game.advance() == Report {}

  game.offer(first, 900, none)
  _ = game.advance()
  expect game.withdraw(first) fails :not_open(_)
  expect game.offer(first, 950, none) fails :not_open(_)
}

test "a quote is the least that the carrier accepts" {
  var game = new_game(carrier_in(berea))
  load = game.post(load_for())
  :asks(quote) = game.quote(load, van) else panic("it can take the load")
  is_enough = each(true, false)
  game.offer(load, Price(if is_enough { quote.asking } else { quote.asking - 0.01 }), van)
  expect game.advance().acceptances.is_empty() == not is_enough
}

test "the game can show where a truck is and what it's doing" {
  var game = new_game(carrier_in(akron))
  offer(edit game, load_for(), 900)
  _ = run_for(edit game, 5)
  expect game.miles(akron, cairo) == 500
  expect game.truck(van) == TruckView {
    place: Place { from: berea, to: cairo, miles_left: 350 },
    duty: :driving,
    driving_left: 5,
    stage: :to_delivery,
    load: first,
    next_load: none,
    free_at: 15,
    free_in: cairo,
    hours_away: 5,
    is_on_home_time: false,
  }
}

test "a carrier abandons a load for one that's better by its loyalty, and doesn't come back" {
  var game = new_game(carrier_in(berea))
  load = Load { ..load_for(stop(akron, 4, 20)), customer_pays: 1_000 }
  offer(edit game, load, 1_000)
  _ = game.advance()

  // The two loads are alike, and the carrier's loyalty is $150.
  offer(edit game, load, 1_149.99)
  expect game.quote(second, van) is :asks(quote) and quote.asking == 1_150
  expect game.advance().refusals == [Refusal { load: second, carrier: van, reason: :better_load }]

  game.offer(second, 1_150, none)
  switch = game.advance()
  expect switch.abandonments == [Abandonment { load: first, carrier: van, reason: :better_load }]
  expect switch.acceptances.map(each => each.load) == [second] and game.status(first) == :open

  game.offer(first, 9_000, none)
  expect run_for(edit game, 60).refusals
    == [Refusal { load: first, carrier: van, reason: :abandoned_before }]
  expect game.books() == Books { revenue: 1_000, carrier_pay: 1_150, margin: -150 }
}

// Returns how many of 30 games lose a booked truck to another broker before its pickup.
fn fall_offs(pay: Price) -> Int {
  var count = 0
  for seed in 0..30 {
    var game = new_game(Carrier { ..carrier_in(cairo), loyalty: 20 }, busy_lanes(640), seed)
    offer(edit game, load_for(stop(cairo, 4), stop(akron)), pay)
    count += run_for(edit game, 4).abandonments.count(each => each.reason == :better_load)
  }

  count
}

test "a thin price can lose the truck to another broker, and a generous one keeps it" {
  expect fall_offs(700) >= 5 and fall_offs(800) == 0
}

test "no pay tempts a carrier once loading has begun" {
  var game = new_game(carrier_in(akron))
  offer(edit game, load_for(), 650)
  _ = run_for(edit game, each(1, 2, 5, 14))
  offer(edit game, load_for(stop(akron, 0, 20)), 1_000_000)
  expect game.advance().refusals == [Refusal { load: second, carrier: van, reason: :busy }]
}

test "a carrier leaves a dock that outlasts its patience, and only the next carrier is paid" {
  var game =
    Simulation.new(scenario_with([carrier_in(akron), Carrier { ..carrier_in(akron), patience: 5 }]))
  load = game.post(Load { ..load_for(), pickup_delay: 5 })
  game.offer(load, 700, van)
  expect run_for(edit game, 5).abandonments.is_empty()
  expect game.advance().abandonments == [Abandonment { load, carrier: van, reason: :held_at_dock }]

  game.offer(load, 900, none)
  expect run_for(edit game, 60).deliveries.map(each => each.carrier) == [other_van]
  expect game.books().carrier_pay == 900
}

test "a load that's abandoned after its pickup has closed is missed in the next report" {
  var game = new_game(carrier_in(akron))
  offer(edit game, Load { ..load_for(stop(akron, 0, 1)), pickup_delay: 5 }, 700)
  _ = run_for(edit game, 5)
  report = game.advance()
  expect report.abandonments.size == 1 and report.missed.is_empty()
  expect game.advance() == Report { missed: [first], margin: 0 }
}

test "mistaken calls are turned down" {
  nowhere = CityId(each(-1, 4))
  expect new_game(carrier_in(nowhere)) fails :unknown_city(_)
  expect new_game(Carrier { ..carrier_in(akron), home: nowhere }) fails :unknown_city(_)
  expect Simulation.new(scenario_with([], [lane(akron, nowhere, 1)])) fails :unknown_city(_)

  var game = new_game(carrier_in(akron))
  expect game.post(load_for(stop(nowhere))) fails :unknown_city(_)
  expect game.post(load_for(delivery: stop(nowhere))) fails :unknown_city(_)
  expect game.miles(akron, nowhere) fails :unknown_city(_)
  expect game.truck(other_van) fails :unknown_carrier(_)
  expect game.offer(LoadId(0), 1, none) fails :unknown_load(_)
  expect game.offer(game.post(load_for()), 1, other_van) fails :unknown_carrier(_)

  _ = game.advance()
  expect game.post(load_for(stop(akron, 0, 0))) fails :pickup_closed
}

test "a load that's booked, delivered or missed can't be quoted, offered or withdrawn" {
  var game = new_game(carrier_in(akron))
  (pay, hours): (Price, Int) = each((900, 1), (900, 20), (1, 20))
  offer(edit game, load_for(stop(akron, 0, 5)), pay)
  _ = run_for(edit game, hours)
  expect game.quote(first, van) fails :not_open(_)
  expect game.offer(first, 950, none) fails :not_open(_)
  expect game.withdraw(first) fails :not_open(_)
}

test "a game with no cities and no carriers still runs" {
  var game = Simulation.new(Scenario { cities: [], roads: [], carriers: [] })
  expect run_for(edit game, 3) == Report {} and game.now() == 3
}
