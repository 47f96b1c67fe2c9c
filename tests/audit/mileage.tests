// The auditor's own table of the miles between cities.

import /src/roads { Place, Road }
import /src/scenario { Scenario }
import /src/units { CityId }
import /truckers { Simulation }

pub type Mileage { roads: List<Road>, miles: List<List<Int>> }

pub fn Mileage.new(scenario: Scenario) -> Mileage {
  miles = List.filled_by(scenario.cities.size, from => shortest_from(CityId(from), scenario))
  Mileage { roads: scenario.roads, miles }
}

// This is the Bellman-Ford algorithm, which the library doesn't use.
fn shortest_from(start: CityId, scenario: Scenario) -> List<Int> {
  var miles = List.filled(scenario.cities.size, 1_000_000)
  miles[Int(start)] = 0
  for _ in scenario.cities {
    for road in scenario.roads {
      (a, b) = (Int(road.from), Int(road.to))
      miles[a] = min(miles[a], miles[b] + road.miles)
      miles[b] = min(miles[b], miles[a] + road.miles)
    }
  }

  miles
}

pub fn Mileage.check_routes(self, game: Simulation) {
  for from, row in @miles {
    for to, expected in row { expect game.miles(CityId(from), CityId(to)) == expected }
  }
}

pub fn Mileage.between(self, from: CityId, to: CityId) -> Int { @miles[Int(from)][Int(to)] }

pub fn Mileage.from_place(self, place: Place, to: CityId) -> Int {
  place.miles_left + @between(place.to, to)
}

pub fn Mileage.is_on_the_map(self, place: Place) -> Bool {
  place.miles_left == 0 or @roads.any(road => {
    [(road.from, road.to), (road.to, road.from)].has((place.from, place.to))
      and 0 < place.miles_left < road.miles
  })
}
