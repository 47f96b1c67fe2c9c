// A small country for the tests. Its four cities lie along one road, which trucks drive at 50 mph:
//
//   Akron --100-- Berea --400-- Cairo --500-- Dover

import ./carrier { Carrier }
import ./forecast { Highways }
import ./freight { Appointment, Freight, Rig, Trailer }
import ./market { City, Lane }
import ./rest { RestRules }
import ./roads { Atlas, Road }
import ./units { CityId, Hour, Price }

pub const akron = CityId(0)
pub const berea = CityId(1)
pub const cairo = CityId(2)
pub const dover = CityId(3)

pub fn sample_roads() -> List<Road> {
  [
    Road { from: akron, to: berea, miles: 100 },
    Road { from: berea, to: cairo, miles: 400 },
    Road { from: cairo, to: dover, miles: 500 },
  ]
}

pub fn sample_highways() -> Highways { Highways { atlas: Atlas.new(4, sample_roads()), speed: 50 } }

pub fn stop(city: CityId, opens: Hour = 0, closes: Hour = 1_000) -> Appointment {
  Appointment { city, opens, closes }
}

pub fn dry_freight(pickup: Appointment, delivery: Appointment) -> Freight {
  Freight { needs: :dry_van, pounds: 40_000, pickup, delivery }
}

// It costs $1 a mile to run, wants $10 an hour, and doesn't miss its home in Akron. With no other
// freight, it asks $650 for Akron to Cairo, if it's rested and in Akron.
pub fn carrier_in(city: CityId, trailer: Trailer = :dry_van) -> Carrier {
  Carrier {
    rig: Rig { trailer },
    home: akron,
    starts_in: city,
    cost_per_mile: 1,
    min_hourly: 10,
    tour_hours: 10_000,
    home_pull: 0,
  }
}

// The four cities, with a lane for dry vans for each (from, to, pay). It's offered every 6 hours.
pub fn cities_with(lanes: [(CityId, CityId, Price)]) -> List<City> {
  var cities = List.filled(4, City { lanes: [] })
  for (from, to, pay) in lanes {
    cities[Int(from)].lanes.push(Lane { to, needs: :dry_van, pay, loads_per_week: 28 })
  }

  cities
}

// Generated numbers have small ranges, so that carriers and loads often meet.
pub type Digit = Int where 0 <= it <= 9
pub type Few = Int where 1 <= it <= 12
pub type Town = Int where 0 <= it < 4

pub fn rules_from(limits: [Few; 7]) -> RestRules {
  RestRules {
    max_driving: limits[0],
    max_shift: limits[1],
    rest_hours: limits[2],
    max_without_break: limits[3],
    break_hours: limits[4],
    max_cycle: limits[5],
    restart_hours: limits[6],
  }
}
