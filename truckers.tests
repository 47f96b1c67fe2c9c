// The game's calls, and the mistakes that they turn down. tests/ has a file for each other subject.

import ./src/carrier { Carrier }
import ./src/samples { akron, berea, cairo, carrier_in, dover, stop }
import ./tests/helpers {
  first, lane, load_for, new_game, offer, other_van, run_for, run_until, scenario_with, usual_van,
  van,
}

test "a fair offer is accepted, hauled and paid for once" {
  var game = new_game(carrier_in(akron))
  offer(edit game, Load { ..load_for(), customer_pays: 1_000, late_fee_per_hour: 10 }, 650)
  booking = Booking { load: first, carrier: van, pay: 650 }
  expect game.advance() == Report { acceptances: [booking] }
  expect run_for(edit game, 13) == Report { pickups: [booking] }

  delivery = Delivery {
    load: first,
    carrier: van,
    hours_late: 0,
    revenue: 1_000,
    carrier_pay: 650,
    margin: 350,
  }

  expect game.advance() == Report { deliveries: [delivery], margin: 350 }
  expect run_for(edit game, 50) == Report { margin: 350 }
  expect game.status(first) == :delivered(delivery)
}

test "carriers can't see a dock delay coming, and the broker pays for the lateness" {
  var game = new_game(carrier_in(berea))
  load = Load { ..load_for(stop(berea), stop(dover, 0, 31)), customer_pays: 1_000 }
  offer(edit game, Load { ..load, late_fee_per_hour: 10, pickup_delay: 4 }, 1_500)
  [delivery] = run_for(edit game, 60).deliveries else panic("it's delivered once")
  expect (delivery.hours_late, delivery.revenue, delivery.margin) == (4, 960, -540)
}

test "an offer can be withdrawn until it's accepted" {
  var game = new_game(carrier_in(akron))
  offer(edit game, load_for(), 900)
  game.withdraw(first)
  expect game.advance() == Report {}

  game.offer(first, 900, none)
  _ = game.advance()
  expect game.withdraw(first) fails :not_open(_)
  expect game.offer(first, 950, none) fails :not_open(_)
}

test "an offer can be withdrawn twice, and is refused afresh if it's made again" {
  var game = new_game(usual_van())
  offer(edit game, load_for(stop(akron, 0, 10), stop(berea, 0, 30)), 100)
  expect run_until(edit game, 2) == ["1: refuses 0 for low_pay"]
  game.withdraw(first)
  expect run_until(edit game, 3) == []
  game.withdraw(first)
  expect run_until(edit game, 4) == []

  game.offer(first, 100, none)
  expect run_until(edit game, 20) == ["5: refuses 0 for low_pay", "11: misses 0"]
}

test "a quote is the least that the carrier accepts" {
  var game = new_game(carrier_in(berea))
  load = game.post(load_for())
  :asks(quote) = game.quote(load, van) else panic("it can take the load")
  is_enough = each(true, false)
  game.offer(load, Price(if is_enough { quote.asking } else { quote.asking - 0.01 }), van)
  expect game.advance().acceptances.is_empty() == not is_enough
}

test "the game can show where a truck is and what it's doing" {
  var game = new_game(carrier_in(akron))
  offer(edit game, load_for(), 900)
  _ = run_for(edit game, 5)
  expect game.miles(akron, cairo) == 500
  expect game.truck(van) == TruckView {
    place: Place { from: berea, to: cairo, miles_left: 350 },
    duty: :driving,
    driving_left: 5,
    stage: :to_delivery,
    load: first,
    next_load: none,
    free_at: 15,
    free_in: cairo,
    hours_away: 5,
    is_on_home_time: false,
  }
}

test "mistaken calls are turned down" {
  nowhere = CityId(each(-1, 4))
  expect new_game(carrier_in(nowhere)) fails :unknown_city(_)
  expect new_game(Carrier { ..carrier_in(akron), home: nowhere }) fails :unknown_city(_)
  expect Simulation.new(scenario_with([], [lane(akron, nowhere, 1)])) fails :unknown_city(_)

  var game = new_game(carrier_in(akron))
  expect game.post(load_for(stop(nowhere))) fails :unknown_city(_)
  expect game.post(load_for(delivery: stop(nowhere))) fails :unknown_city(_)
  expect game.miles(akron, nowhere) fails :unknown_city(_)
  expect game.truck(other_van) fails :unknown_carrier(_)
  expect game.offer(LoadId(0), 1, none) fails :unknown_load(_)
  expect game.offer(game.post(load_for()), 1, other_van) fails :unknown_carrier(_)

  _ = game.advance()
  expect game.post(load_for(stop(akron, 0, 0))) fails :pickup_closed
}

test "a load that's booked, delivered or missed can't be quoted, offered or withdrawn" {
  var game = new_game(carrier_in(akron))
  (pay, hours): (Price, Int) = each((900, 1), (900, 20), (1, 20))
  offer(edit game, load_for(stop(akron, 0, 5)), pay)
  _ = run_for(edit game, hours)
  expect game.quote(first, van) fails :not_open(_)
  expect game.offer(first, 950, none) fails :not_open(_)
  expect game.withdraw(first) fails :not_open(_)
}

test "a game with no cities and no carriers still runs" {
  var game = Simulation.new(Scenario { cities: [], roads: [], carriers: [] })
  expect run_for(edit game, 3) == Report {} and game.now() == 3
}
