// Other brokers' freight: which lanes a carrier counts on, and which of their loads it takes.

import /src/carrier { Carrier }
import /src/roads { Place }
import /src/samples { akron, berea, cairo, carrier_in, dover, stop }
import /src/units { Price }
import /truckers { Report }
import ./helpers { busy_lanes, first, lane, load_for, new_game, offer, run_for, usual_van, van }

// The 400 miles from Cairo to Berea cost the usual van $440.
test "a truck doesn't chase a lane that would earn it nothing, or give a discount to get there" {
  var game = new_game(usual_van(), [lane(cairo, berea, each(440, 10))])
  load = game.post(load_for(stop(akron, 0, 4), stop(cairo, 0, 60)))
  expect game.quote(load, van) is :asks(quote) and (quote.asking, quote.reload) == (797.32, 0)

  _ = run_for(edit game, 24)
  expect game.truck(van).place == Place.in_city(akron)
}

test "a lane that clears the cost of its miles by a cent counts, however far away it is" {
  var game = new_game(usual_van(), [lane(cairo, berea, 440.01)])
  load = game.post(load_for(stop(akron, 0, 4), stop(cairo, 0, 60)))
  expect game.quote(load, van) is :asks(quote) and quote.asking == 550

  _ = run_for(edit game, 11)
  expect game.truck(van).place == Place.in_city(cairo)
}

test "a lane that would earn nothing doesn't water down a good one" {
  lanes = [lane(cairo, berea, 1_500, loads_per_week: 7), lane(cairo, akron, 10)]
  var game = new_game(usual_van(cairo, home: cairo), lanes[..each(1, 2)])
  load = game.post(load_for(stop(cairo, 0, 4), stop(akron, 0, 60)))
  expect game.quote(load, van) is :asks(quote) and quote.asking == 1_960.42
}

test "a lane that would earn nothing on average is still offered, and its better loads are taken" {
  carrier = Carrier { ..usual_van(cairo, home: cairo), min_hourly: 0, home_pull: 0 }
  var game = new_game(carrier, [lane(cairo, berea, 440, loads_per_week: 168)])
  _ = run_for(edit game, 48)
  expect game.truck(van).place == Place.in_city(berea) and game.truck(van).stage is none
}

test "a carrier doesn't regret a fair price as soon as it sets out toward good freight" {
  lanes = [
    lane(cairo, dover, 2_500, loads_per_week: 28),
    lane(dover, cairo, 2_500, loads_per_week: 28),
  ]
  var game = new_game(carrier_in(berea), lanes)
  load = game.post(load_for(stop(cairo), stop(dover)))
  :asks(quote) = game.quote(load, van) else panic("it can take the load")
  game.offer(load, Price(quote.asking), van)

  report = game.advance()
  expect report.acceptances.size == 1 and report.abandonments.is_empty()
}

test "a carrier leaves with another broker's better load, which isn't on the trainee's books" {
  var game = new_game(carrier_in(akron), busy_lanes(3_000))
  offer(edit game, load_for(stop(akron, 0, 5)), 700)
  report = run_for(edit game, 6)
  expect report.refusals.map(each => each.reason) == [:low_pay, :busy] and report.missed == [first]
  expect game.truck(van).stage == :to_delivery and game.truck(van).load is none
  expect run_for(edit game, 100) == Report {}
}

test "a carrier passes up other brokers' loads that don't pay enough" {
  var game = new_game(carrier_in(akron), busy_lanes(500))
  _ = run_for(edit game, 100)
  expect game.truck(van).stage is none and game.truck(van).place == Place.in_city(akron)
}

test "other brokers call a truck from the city that it's driving to" {
  var game = new_game(carrier_in(dover), busy_lanes(3_000))
  _ = run_for(edit game, 7)
  expect game.truck(van).place == Place { from: dover, to: cairo, miles_left: 150 }
  expect game.truck(van).stage == :to_pickup
}
