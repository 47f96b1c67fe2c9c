// A carrier's free hour, and the next load that it may book for then.

import /src/board { Load }
import /src/carrier { Carrier }
import /src/freight { Appointment, Rig }
import /src/samples { akron, berea, cairo, cities_with, dry_freight, sample_roads, stop }
import /src/scenario { Scenario }
import /src/units { CarrierId, CityId, Hours, LoadId, Price }
import /truckers { Simulation }
import ./news { run_until }

const van = CarrierId(0)

// The only carrier lives in Akron, and has every setting at its default.
fn new_game(starts_in: CityId = akron, hours_away: Hours = 0) -> Simulation {
  rig = Rig { trailer: :dry_van }
  carrier = Carrier { rig, home: akron, starts_in, starting_hours_away: hours_away }
  Simulation.new(Scenario { cities: cities_with([]), roads: sample_roads(), carriers: [carrier] })
}

fn load_for(pickup: Appointment, delivery: Appointment) -> Load {
  Load { freight: dry_freight(pickup, delivery), customer_pays: 3_000 }
}

fn offer(edit game: Simulation, load: Load, pay: Price) {
  id = game.post(load)
  game.offer(id, pay, none)
}

// It's hour 1, and the van has just accepted a load from Akron to Cairo.
fn game_with_first_load(pickup_delay: Hours = 0, delivery_delay: Hours = 0) -> Simulation {
  var game = new_game()
  load = load_for(stop(akron, 0, 4), stop(cairo, 0, 30))
  offer(edit game, Load { ..load, pickup_delay, delivery_delay }, 1_000)
  expect run_until(edit game, 1) == ["1: accepts 0"]
  game
}

// It's hour 1, and the van has just accepted a load that gets it home as it falls due.
fn game_heading_home() -> Simulation {
  var game = new_game(berea, 162)
  offer(edit game, load_for(stop(berea, 0, 4), stop(akron, 0, 30)), 500)
  expect run_until(edit game, 1) == ["1: accepts 0"]
  game
}

fn is_free(game: Simulation, at: Int?, city: CityId?) -> Bool {
  game.truck(van).free_at == at and game.truck(van).free_in == city
}

test "a truck with a load has a free hour, and an empty one has none" {
  expect is_free(new_game(), none, none)

  var game = game_with_first_load()
  expect is_free(game, 15, cairo)
  expect run_until(edit game, 15) == ["2: loads 0", "15: delivers 0, 0 late"]
  expect is_free(game, none, none)
}

test "a carrier foresees no delay, and expects one more hour once a dock's hours are up" {
  var game = game_with_first_load(delivery_delay: 10)
  for (now, free_at) in [(1, 15), (14, 15), (15, 16), (19, 20)] {
    _ = run_until(edit game, now)
    expect is_free(game, free_at, cairo)
  }
}

test "a driver who will be at home and due isn't free until its time off ends" {
  var game = game_heading_home()
  expect is_free(game, 42, akron)
  expect run_until(edit game, each(6, 7, 41)) == ["2: loads 0", "6: delivers 0, 0 late"]
  expect is_free(game, 42, akron)
  _ = run_until(edit game, 42)
  expect is_free(game, none, none)
}
