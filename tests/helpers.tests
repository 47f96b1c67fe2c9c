// What the tests in this folder use to set up a game on the samples' map, and to follow it.

import /src/board { Load }
import /src/carrier { Carrier }
import /src/freight { Appointment, Rig }
import /src/market { Lane, LoadsPerWeek }
import /src/pricing { Quote }
import /src/roads { Road }
import /src/samples {
  akron, berea, cairo, carrier_in, cities_with, dry_freight, sample_roads, stop,
}
import /src/scenario { Scenario }
import /src/truck { Verdict }
import /src/units { CarrierId, CityId, Hour, Hours, LoadId, Price, Usd }
import /truckers { Report, Simulation }

pub const van = CarrierId(0)
pub const other_van = CarrierId(1)

pub const first = LoadId(0)
pub const second = LoadId(1)

// A dry van with every setting at its default, so it's due home after 168 hours, and stays for 36.
pub fn usual_van(
  starts_in: CityId = akron,
  hours_away: Hours = 0,
  home: CityId = akron,
) -> Carrier {
  Carrier { rig: Rig { trailer: :dry_van }, home, starts_in, starting_hours_away: hours_away }
}

// It has the samples' round costs, lives in Akron, and is out for 100 hours at a time.
pub fn homebody(city: CityId, starting_hours_away: Hours) -> Carrier {
  Carrier {
    ..carrier_in(city),
    tour_hours: 100,
    home_hours: 24,
    home_pull: 0.50,
    starting_hours_away,
  }
}

pub data CityLane { city: CityId, lane: Lane }

// Other brokers' freight for dry vans.
pub fn lane(from: CityId, to: CityId, pay: Price, loads_per_week: LoadsPerWeek = 20) -> CityLane {
  CityLane { city: from, lane: Lane { to, needs: :dry_van, pay, loads_per_week } }
}

// In a `long_haul_game`, it makes a van's hours dearer as the van nears Berea.
pub const good_lane = lane(berea, cairo, 1_900)

// A run each way between Akron and Cairo, which is offered every hour.
pub fn busy_lanes(pay: Price) -> List<CityLane> {
  [lane(akron, cairo, pay, loads_per_week: 168), lane(cairo, akron, pay, loads_per_week: 168)]
}

pub fn scenario_with(carriers: [Carrier], lanes: [CityLane] = [], seed: Int = 0) -> Scenario {
  var cities = cities_with([])
  for each in lanes { cities[Int(each.city)].lanes.push(each.lane) }
  Scenario { cities, roads: sample_roads(), carriers, seed }
}

// A game whose only carrier is `van`.
pub fn new_game(carrier: Carrier, lanes: [CityLane] = [], seed: Int = 0) -> Simulation {
  Simulation.new(scenario_with([carrier], lanes, seed))
}

// The same with longer roads, which leave more time before a pickup, and with each of three seeds.
//
//   Akron --300-- Berea --700-- Cairo
pub fn long_haul_game(carrier: Carrier, lanes: [CityLane] = []) -> Simulation {
  var scenario = scenario_with([carrier], lanes, seed: each(0..3))
  scenario.cities.truncate(3)
  scenario.roads = [
    Road { from: akron, to: berea, miles: 300 },
    Road { from: berea, to: cairo, miles: 700 },
  ]
  Simulation.new(scenario)
}

pub fn load_for(pickup: Appointment = stop(akron), delivery: Appointment = stop(cairo)) -> Load {
  Load { freight: dry_freight(pickup, delivery), customer_pays: 3_000 }
}

// A load from Berea to Cairo that allows for the 700 miles of a `long_haul_game`.
pub fn long_haul(opens: Hour) -> Load {
  load_for(stop(berea, opens, opens + 4), stop(cairo, opens + 20, opens + 40))
}

// Posts a load, and offers it to every carrier.
pub fn offer(edit game: Simulation, load: Load, pay: Price) {
  id = game.post(load)
  game.offer(id, pay, none)
}

// Checks what the van asks for a load, and when it would set out, and offers that.
pub fn offer_asking(edit game: Simulation, load: Load, asking: Price, starts_at: Int) {
  quote = quote_for(game, load)
  expect quote.asking == asking and quote.starts_at == starts_at and quote.switching == 0
  offer(edit game, load, asking)
}

pub fn offer_with_gain(edit game: Simulation, load: Load, gain: Usd) {
  quote = quote_for(game, load)
  offer(edit game, load, Price(quote.asking - quote.switching + gain))
}

// What the van would say to a load, if it were posted now.
pub fn verdict_on(game: Simulation, load: Load) -> Verdict {
  var trial = copy game
  trial.quote(trial.post(load), van)
}

pub fn quote_for(game: Simulation, load: Load) -> Quote {
  :asks(quote) = verdict_on(game, load) else panic("it can take the load")
  quote
}

// What it would take to win the van from a long haul, with a load that can't follow it.
pub fn switching_cost(game: Simulation) -> Usd {
  quote_for(game, load_for(stop(berea, 10, 40), stop(akron, 10, 90))).switching
}

// Runs the game, and returns a line for each event, with the time after its report.
pub fn run_until(edit game: Simulation, hour: Int) -> List<Text> {
  var news = List<Text>()
  while game.now() < hour {
    report = game.advance()
    lines = report.acceptances.map(each => "accepts {Int(each.load)}")
      + report.refusals.map(each => "refuses {Int(each.load)} for {each.reason.name}")
      + report.abandonments.map(each => "abandons {Int(each.load)} for {each.reason.name}")
      + report.pickups.map(each => "loads {Int(each.load)}")
      + report.deliveries.map(each => "delivers {Int(each.load)}, {each.hours_late} late")
      + report.missed.map(load => "misses {Int(load)}")
    news += lines.map(line => "{game.now()}: {line}")
  }

  news
}

// Runs some hours, and joins their reports.
pub fn run_for(edit game: Simulation, hours: Int) -> Report {
  var all = Report {}
  for _ in 0..hours {
    report = game.advance()
    all.acceptances += report.acceptances
    all.refusals += report.refusals
    all.abandonments += report.abandonments
    all.pickups += report.pickups
    all.deliveries += report.deliveries
    all.missed += report.missed
    all.margin = report.margin
  }

  all
}
