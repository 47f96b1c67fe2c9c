// A customer postpones a load.

import /src/board { Load }
import /src/carrier { Carrier }
import /src/freight { Appointment, Rig }
import /src/problem { Problem }
import /src/samples { akron, berea, cairo, cities_with, dry_freight, sample_roads, stop }
import /src/scenario { Scenario }
import /src/units { CarrierId, Hours, LoadId, Period, Price }
import /truckers { Simulation }
import ./news { run_until }

const van = CarrierId(0)
const first = LoadId(0)

// The only carrier lives and starts in Akron, and has every setting at its default.
fn new_game(hours_away: Hours = 0) -> Simulation {
  rig = Rig { trailer: :dry_van }
  carrier = Carrier { rig, home: akron, starts_in: akron, starting_hours_away: hours_away }
  Simulation.new(Scenario { cities: cities_with([]), roads: sample_roads(), carriers: [carrier] })
}

fn load_for(pickup: Appointment, delivery: Appointment) -> Load {
  Load { freight: dry_freight(pickup, delivery), customer_pays: 3_000 }
}

fn offer(edit game: Simulation, load: Load, pay: Price) {
  id = game.post(load)
  game.offer(id, pay, none)
}

test "a postponed load is quoted and missed as if it had been posted with the new times" {
  var game = new_game()
  load = game.post(load_for(stop(berea, 0, 1), stop(cairo, 0, 30)))
  expect game.quote(load, van) == :refuses(:misses_pickup)

  game.postpone(load, 3)
  expect game.quote(load, van) is :asks(quote) and quote.asking == 797.32
  twin = game.post(load_for(stop(berea, 3, 4), stop(cairo, 3, 33)))
  expect game.quote(load, van) == game.quote(twin, van)
  expect run_until(edit game, 10) == ["5: misses 0", "5: misses 1"]
}

test "it's too late to postpone a load that has been missed" {
  var game = new_game()
  load = game.post(load_for(stop(berea, 0, 1), stop(cairo, 0, 30)))
  expect run_until(edit game, 2) == ["2: misses 0"]
  expect problem_with(edit game, load, 3) == :too_late(load)
}

fn problem_with(edit game: Simulation, load: LoadId, hours: Period) -> Problem? {
  game.postpone(load, hours) catch problem { return problem }
  none
}

test "an offer stands through postponements, which add up, and is refused afresh after each" {
  var game = new_game()
  offer(edit game, load_for(stop(berea, 0, 1), stop(cairo, 0, 30)), 1_500)
  expect run_until(edit game, 1) == ["1: refuses 0 for misses_pickup"]
  game.postpone(first, 1)
  expect run_until(edit game, 2) == ["2: refuses 0 for misses_pickup"]
  game.postpone(first, 2)
  expect run_until(edit game, 20) == ["3: accepts 0", "6: loads 0", "16: delivers 0, 0 late"]
}

test "a refusal isn't repeated if the postponement is turned down, or is another load's" {
  var game = new_game()
  for _ in 0..2 {
    offer(edit game, load_for(stop(akron), stop(berea, 0, 999_999)), 1)
  }

  expect run_until(edit game, 1) == ["1: refuses 0 for low_pay", "1: refuses 1 for low_pay"]
  expect problem_with(edit game, first, 2) == :past_last_hour
  game.postpone(LoadId(1), 1)
  expect run_until(edit game, 5) == ["2: refuses 1 for low_pay"]
}

test "a load that was abandoned at the dock can be postponed, and its carrier still shuns it" {
  var game = new_game()
  load = Load { ..load_for(stop(akron, 0, 8), stop(cairo, 0, 30)), pickup_delay: 9 }
  offer(edit game, load, 1_000)
  expect run_until(edit game, 7) == ["1: accepts 0", "6: abandons 0 for held_at_dock"]
  game.postpone(first, 10)
  expect game.quote(first, van) == :refuses(:abandoned_before)
  expect run_until(edit game, 30) == ["19: misses 0"]
}

test "neither appointment can be postponed past the last hour" {
  var game = new_game()
  load = game.post(
    each(
      load_for(stop(akron, 0, 4), stop(berea, 0, 999_990)),
      load_for(stop(akron, 0, 999_990), stop(berea, 0, 30)),
    )
  )

  expect problem_with(edit game, load, 11) == :past_last_hour
  game.postpone(load, 10)
  expect problem_with(edit game, load, 1) == :past_last_hour
}

test "a load that was never posted can't be postponed" {
  var game = new_game()
  _ = game.post(load_for(stop(akron), stop(berea)))
  load = LoadId(each(7, 1, -1))
  expect problem_with(edit game, load, 1) == :unknown_load(load)
}
