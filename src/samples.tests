// A small country for the tests. Its four cities lie along one road, which trucks drive at 50 mph:
//
//   Akron --100-- Berea --400-- Cairo --500-- Dover

import ./forecast { Highways }
import ./freight { Appointment, Freight }
import ./roads { Atlas, Road }
import ./units { CityId, Hour }

pub const akron = CityId(0)
pub const berea = CityId(1)
pub const cairo = CityId(2)
pub const dover = CityId(3)

pub fn sample_roads() -> List<Road> {
  [
    Road { from: akron, to: berea, miles: 100 },
    Road { from: berea, to: cairo, miles: 400 },
    Road { from: cairo, to: dover, miles: 500 },
  ]
}

pub fn sample_highways() -> Highways { Highways { atlas: Atlas.new(4, sample_roads()), speed: 50 } }

pub fn stop(city: CityId, opens: Hour = 0, closes: Hour = 1_000) -> Appointment {
  Appointment { city, opens, closes }
}

pub fn dry_freight(pickup: Appointment, delivery: Appointment) -> Freight {
  Freight { needs: :dry_van, pounds: 40_000, pickup, delivery }
}
