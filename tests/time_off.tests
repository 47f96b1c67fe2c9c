// A driver's hours away, and its time off at home.

import /src/board { Booking }
import /src/carrier { Carrier }
import /src/roads { Place }
import /src/samples { akron, berea, cairo, dover, stop }
import /truckers { Report, Simulation }
import ./helpers {
  busy_lanes, first, homebody, lane, load_for, new_game, offer, other_van, run_for, scenario_with,
  usual_van, van,
}

test "a driver who's due home refuses a fair load, drives home, and stays for its time off" {
  var game = new_game(homebody(berea, 100))
  offer(edit game, load_for(stop(berea, 0, 25)), 600)
  expect run_for(edit game, 2).refusals.map(each => each.reason) == [:wants_home]
  expect game.truck(van).place == Place.in_city(akron) and game.truck(van).is_on_home_time

  offer(edit game, load_for(stop(akron, 0, 25)), 5_000)
  report = run_for(edit game, 24)
  expect report.acceptances.is_empty() and report.refusals.all(each => each.reason == :home_time)
  expect game.truck(van).hours_away == 0
  offer(edit game, load_for(stop(akron, 0, 26)), 5_000)
  expect game.advance().acceptances.size == 1
}

test "a driver's second time off at home is as long as its first" {
  var game = new_game(homebody(akron, 100))
  _ = run_for(edit game, 24)
  offer(edit game, load_for(stop(akron), stop(berea)), 5_000)

  // It's due after 100 hours, and Berea is two hours from home.
  _ = run_for(edit game, 101)
  expect not game.truck(van).is_on_home_time
  _ = game.advance()

  var hours_off = 0
  while game.truck(van).is_on_home_time {
    _ = game.advance()
    hours_off += 1
  }

  expect hours_off == 24
}

test "waiting at home isn't time away" {
  var game = Simulation.new(scenario_with([homebody(akron, 10), homebody(berea, 10)]))
  _ = run_for(edit game, 5)
  expect game.truck(van).hours_away == 10 and game.truck(other_van).hours_away == 15
}

test "a driver who isn't due has its time off by waiting at home, and then hauls what it accepts" {
  var game = new_game(usual_van(hours_away: 165))
  for hour in 1..=40 {
    _ = game.advance()
    expect game.truck(van).hours_away == if hour < 36 { 165 } else { 0 }
    expect not game.truck(van).is_on_home_time
  }

  offer(edit game, load_for(stop(akron, 60, 64), stop(cairo, 70, 100)), 1_127.08)
  booking = Booking { load: first, carrier: van, pay: 1_127.08 }
  expect game.quote(first, van) is :asks(quote) and quote.asking == 1_127.08
  expect game.advance() == Report { acceptances: [booking] }
  expect run_for(edit game, 20) == Report {}
  expect game.advance() == Report { pickups: [booking] } and game.now() == 62
  expect run_for(edit game, 12) == Report {}
  expect game.advance().deliveries.map(each => each.hours_late) == [0] and game.now() == 75
}

test "a load ends a wait at home, and shorter waits don't add up" {
  var game = new_game(usual_van(hours_away: 100))
  _ = run_for(edit game, 30)
  offer(edit game, load_for(stop(akron, 30, 34), stop(akron, 30, 60)), 500)
  expect game.advance().acceptances.size == 1
  expect run_for(edit game, 2).deliveries.is_empty()
  expect game.advance().deliveries.size == 1 and game.truck(van).hours_away == 104

  _ = run_for(edit game, 35)
  expect game.now() == 69 and game.truck(van).hours_away == 104
  _ = game.advance()
  expect game.truck(van).hours_away == 0
}

test "the hour in which an empty truck drives off from home is time away" {
  var game = new_game(homebody(akron, 0), [lane(cairo, dover, 2_500, loads_per_week: 28)])
  _ = game.advance()
  expect game.truck(van).duty == :driving and game.truck(van).hours_away == 1
}

test "an empty truck doesn't set out for home until it's due there" {
  var game = new_game(homebody(cairo, 99))
  _ = game.advance()
  expect game.truck(van).place == Place.in_city(cairo)

  _ = game.advance()
  expect game.truck(van).place == Place { from: cairo, to: berea, miles_left: 350 }
}

test "a carrier with steady work elsewhere still gets home" {
  var game = new_game(Carrier { ..homebody(akron, 0), home: berea }, busy_lanes(1_500))
  while not game.truck(van).is_on_home_time {
    expect game.now() < 300
    _ = game.advance()
  }
}
