// How the wish to get home shows in a carrier's price.

import /src/board { Load }
import /src/carrier { Carrier }
import /src/freight { Appointment, Rig }
import /src/market { Lane, LoadsPerWeek }
import /src/pricing { Quote }
import /src/samples { akron, berea, cairo, cities_with, dover, dry_freight, sample_roads, stop }
import /src/scenario { Scenario }
import /src/units { CarrierId, CityId, Hour, Hours, Price, Usd }
import /truckers { Simulation }
import ./news { run_until }

const van = CarrierId(0)

// It lives in Akron, and is due there once it has been away for 168 hours.
fn van_in(starts_in: CityId, starting_hours_away: Hours) -> Carrier {
  Carrier { rig: Rig { trailer: :dry_van }, home: akron, starts_in, starting_hours_away }
}

// Other brokers' freight for dry vans.
data Run { from: CityId, to: CityId, pay: Price, loads_per_week: LoadsPerWeek = 7 }

// It makes a van's hours dear wherever it is, but only a van in Dover is ever offered it.
const rich_run = Run { from: dover, to: cairo, pay: 5_000 }

fn new_game(carrier: Carrier, runs: [Run] = [], seed: Int = 0) -> Simulation {
  var cities = cities_with([])
  for run in runs {
    Run { from, to, pay, loads_per_week } = run
    cities[Int(from)].lanes.push(Lane { to, needs: :dry_van, pay, loads_per_week })
  }

  Simulation.new(Scenario { cities, roads: sample_roads(), carriers: [carrier], seed })
}

fn load_for(pickup: Appointment, delivery: Appointment) -> Load {
  Load { freight: dry_freight(pickup, delivery), customer_pays: 3_000 }
}

fn load_home(opens: Hour = 0) -> Load {
  load_for(stop(cairo, opens, opens + 4), stop(akron, opens, opens + 40))
}

fn quote_for(game: Simulation, load: Load) -> Quote {
  var trial = copy game
  :asks(quote) = trial.quote(trial.post(load), van) else panic("it can take the load")
  quote
}

fn offer(edit game: Simulation, load: Load, pay: Price) {
  id = game.post(load)
  game.offer(id, pay, none)
}

test "the discount for going home is the same, however long the load keeps the driver away" {
  (opens, asking): (Hour, Usd) = each((0, 550), (168, 3_045))
  quote = quote_for(new_game(van_in(cairo, 168)), load_home(opens))
  expect (quote.home, quote.asking) == (-250, asking)
}

test "a driver who longs for home still charges for a long wait to go there" {
  var game = new_game(Carrier { ..van_in(cairo, 48), tour_hours: 48, home_pull: 2 })
  quote = quote_for(game, load_home(1_000))
  expect (quote.home, quote.asking) == (-1_000, 14_775)

  offer(edit game, load_home(1_000), 550)
  expect run_until(edit game, 1) == ["1: refuses 0 for long_wait"]
}

const run_to_berea = Run { from: cairo, to: berea, pay: 1_000 }

test "a driver who's due takes a load home, and doesn't charge for the freight that it's leaving" {
  var game = new_game(van_in(cairo, 168), [run_to_berea], seed: each(0..5))
  quote = quote_for(game, load_home())
  expect (quote.asking, quote.haul, quote.reload, quote.home) == (550, 775, 0, -250)

  offer(edit game, load_home(), 1_200)
  expect run_until(edit game, 1) == ["1: accepts 0"]
}

test "a driver who's due pays no heed to the freight at either end of a load" {
  (from, to) = each((cairo, berea), (berea, cairo))
  runs = [Run { from, to, pay: 2_000 }]
  game = new_game(van_in(berea, 168), runs[..each(0, 1)])
  expect quote_for(game, load_for(stop(berea, 0, 4), stop(cairo, 0, 40))).asking == 1_262.85
}

test "a driver who isn't yet due counts on its likely loads, even if it will be due by loading" {
  quote = quote_for(new_game(van_in(cairo, 100), [run_to_berea]), load_home())
  expect (quote.asking, quote.reload, quote.home) == (1_461.20, 835, -148.80)
  expect quote_for(new_game(van_in(cairo, 167), [run_to_berea]), load_home(10)).reload == 835
}

test "for a next load, a driver counts on its likely loads unless it's due at its free hour" {
  // The first load takes 6 hours.
  hours_away: Hours = each(161, 162)
  var game = new_game(van_in(akron, hours_away), [rich_run])
  offer(edit game, load_for(stop(akron, 0, 4), stop(berea, 0, 30)), 5_000)
  expect run_until(edit game, 1) == ["1: accepts 0"]

  quote = quote_for(game, load_for(stop(berea, 6, 20), stop(cairo, 6, 60)))
  expect quote.starts_at == 6
  if hours_away == 162 {
    expect (quote.asking, quote.reload) == (1_448.57, 0)
  } else {
    expect quote.reload < 0
  }
}

test "a driver who's due takes another broker's load home, whatever freight it leaves behind" {
  // It's offered every hour, and never pays less than $560.
  run_home = Run { from: cairo, to: akron, pay: 700, loads_per_week: 168 }
  var game = new_game(van_in(cairo, 168), [run_home, rich_run])
  _ = game.advance()
  expect game.truck(van).stage == :loading
}

test "once a driver is due, a held load's gain now leaves out the likely loads" {
  var game = new_game(van_in(cairo, 164), [rich_run])
  offer(edit game, load_home(10), 5_000)
  expect run_until(edit game, 4) == ["1: accepts 0"]

  // It would now ask $550 for the miles and $315 for 21 hours, less $250 for home.
  expect quote_for(game, load_home(10)).switching == 5_000 - 615 + 150
}
