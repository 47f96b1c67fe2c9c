// Audits games in which the trainee posts, offers, withdraws and postpones loads at random.

import /src/board { Load }
import /src/freight { Freight, Trailer }
import /src/samples { Digit, Few, Town, cities_with, stop }
import /src/scenario { Scenario }
import /src/units { CarrierId, CityId, LoadId, Price, Usd }
import ./auditor { Auditor }
import ./scenarios { Country, small_scenario }

// A load that's posted and offered to every carrier.
data Haul {
  from: Town,
  to: Town,
  needs: Trailer,
  weight: Digit,
  // How long from now the pickup opens.
  notice: Digit,
  // How much time both appointments leave.
  slack: Digit,
  pickup_delay: Digit,
  delivery_delay: Digit,
}

fn Haul.load(self, now: Int) -> Load {
  opens = now + @notice
  due = opens + 10 + @slack * 6
  freight = Freight {
    needs: @needs,
    pounds: 40_000 + @weight * 600,  // The heaviest only fits the largest of the five trailers.
    pickup: stop(CityId(@from), opens, opens + @slack * 2),
    delivery: stop(CityId(@to), due - 10, due),
  }

  Load {
    freight,
    customer_pays: 2_000,
    late_fee_per_hour: 150,
    pickup_delay: @pickup_delay,
    delivery_delay: @delivery_delay,
  }
}

type Step =
  | post(Haul, Digit)
  | offer(Digit, Digit, Digit?)
  | withdraw(Digit)
  | postpone(Digit, Few)
  | wait(Few)

fn Auditor.take_step(edit self, step: Step) {
  match step {
    :post(haul, pay) => {
      id = @post(haul.load(@game.now()))
      @offer(id, Price(Usd(500 + pay * 400)), none)
    }
    :offer(load, pay, to) => @offer(
      LoadId(load),
      Price(Usd(pay * 500)),
      to.map(n => CarrierId(n)),
    ) catch _ {}
    :withdraw(load) => @withdraw(LoadId(load)) catch _ {}
    :postpone(load, hours) => @postpone(LoadId(load), hours)
    :wait(hours) => for _ in 0..hours { @advance() }
  }
}

fn play(scenario: Scenario, steps: [Step]) {
  var auditor = Auditor.new(scenario)
  for step in steps.first_items(40) { auditor.take_step(step) }
  auditor.finish()
}

test "the rules hold when five carriers compete for generated loads" (
  limits: [Few; 7]?,
  seed: u8,
  steps: List<Step>,
) {
  play(small_scenario(limits, none, seed), steps)
}

test "the rules hold for generated loads on any map, at any speed" (
  limits: [Few; 7]?,
  country: Country,
  seed: u8,
  steps: List<Step>,
) {
  play(small_scenario(limits, country, seed), steps)
}

data Homebody { tour_hours: Few, home_hours: Few, hours_away: Digit }

test "the rules hold for drivers who start at home, and are never far from being due" (
  limits: [Few; 7]?,
  country: Country,
  drivers: [Homebody; 5],
  has_lanes: Bool,
  seed: u8,
  steps: List<Step>,
) {
  var scenario = small_scenario(limits, country, seed)
  if not has_lanes { scenario.cities = cities_with([]) }
  for index, driver in drivers {
    edit carrier = scenario.carriers[index]
    carrier.starts_in = carrier.home
    carrier.tour_hours = driver.tour_hours
    carrier.home_hours = driver.home_hours
    carrier.starting_hours_away = driver.hours_away
  }

  play(scenario, steps)
}

test "the rules hold when the trainee postpones each load that comes back, and offers it again" (
  limits: [Few; 7]?,
  country: Country?,
  seed: u8,
  hauls: [Haul; 6],
  postponements: [Few; 6],
) {
  var scenario = small_scenario(limits, country, seed)
  scenario.carriers.truncate(2)
  var auditor = Auditor.new(scenario)
  for haul in hauls {
    auditor.take_step(:post(Haul { ..haul, needs: :dry_van }, 9))
  }

  for hours in postponements {
    while auditor.open_loads().is_empty() and auditor.finished.size < hauls.size {
      expect auditor.game.now() < 2_000
      auditor.advance()
    }

    for load in auditor.open_loads() {
      auditor.postpone(load, hours)
      auditor.offer(load, 4_000, none)
    }
  }

  auditor.finish()
}

fn Auditor.open_loads(self) -> List<LoadId> {
  List.filled_by(@loads.size, index => LoadId(index)).filter(load => @game.status(load) == :open)
}
