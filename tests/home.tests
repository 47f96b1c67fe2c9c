// How the wish to get home shows in a carrier's price.

import /src/board { Load }
import /src/carrier { Carrier }
import /src/freight { Appointment, Rig }
import /src/pricing { Quote }
import /src/samples { akron, cairo, cities_with, dry_freight, sample_roads, stop }
import /src/scenario { Scenario }
import /src/units { CarrierId, CityId, Hour, Hours, Price, Usd }
import /truckers { Simulation }
import ./news { run_until }

const van = CarrierId(0)

// It lives in Akron, and is due there once it has been away for 168 hours.
fn van_in(starts_in: CityId, starting_hours_away: Hours) -> Carrier {
  Carrier { rig: Rig { trailer: :dry_van }, home: akron, starts_in, starting_hours_away }
}

fn new_game(carrier: Carrier) -> Simulation {
  Simulation.new(Scenario { cities: cities_with([]), roads: sample_roads(), carriers: [carrier] })
}

fn load_for(pickup: Appointment, delivery: Appointment) -> Load {
  Load { freight: dry_freight(pickup, delivery), customer_pays: 3_000 }
}

fn load_home(opens: Hour = 0) -> Load {
  load_for(stop(cairo, opens, opens + 4), stop(akron, opens, opens + 40))
}

fn quote_for(game: Simulation, load: Load) -> Quote {
  var trial = copy game
  :asks(quote) = trial.quote(trial.post(load), van) else panic("it can take the load")
  quote
}

fn offer(edit game: Simulation, load: Load, pay: Price) {
  id = game.post(load)
  game.offer(id, pay, none)
}

test "the discount for going home is the same, however long the load keeps the driver away" {
  (opens, asking): (Hour, Usd) = each((0, 550), (168, 3_045))
  quote = quote_for(new_game(van_in(cairo, 168)), load_home(opens))
  expect (quote.home, quote.asking) == (-250, asking)
}

test "a driver who longs for home still charges for a long wait to go there" {
  var game = new_game(Carrier { ..van_in(cairo, 48), tour_hours: 48, home_pull: 2 })
  quote = quote_for(game, load_home(1_000))
  expect (quote.home, quote.asking) == (-1_000, 14_775)

  offer(edit game, load_home(1_000), 550)
  expect run_until(edit game, 1) == ["1: refuses 0 for long_wait"]
}
