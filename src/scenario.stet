// What the game supplies when it starts a simulation.

import ./carrier { Carrier }
import ./market { City }
import ./rest { RestRules }
import ./roads { Road }
import ./units { CityId, MilesPerHour }

pub data Scenario {
  cities: List<City>,
  roads: List<Road>,
  carriers: List<Carrier>,
  rules: RestRules = RestRules {},
  speed: MilesPerHour = 50,
  // The same scenario and the same calls always give the same game.
  seed: Int = 0,
}

// Returns a city that a lane or a carrier names but that isn't in the list, if there is one.
pub fn Scenario.unknown_city(self) -> CityId? {
  mentioned = @cities.flat_map(city => city.lanes.map(lane => lane.to))
    + @carriers.flat_map(carrier => [carrier.home, carrier.starts_in])

  mentioned.first_where(city => not 0 <= Int(city) < @cities.size)
}
