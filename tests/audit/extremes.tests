// Audits short games whose numbers come from the whole of their ranges.

import /src/board { Load }
import /src/carrier { Carrier }
import /src/market { City, Lane, LoadsPerWeek }
import /src/rest { RestRules }
import /src/roads { Road }
import /src/scenario { Scenario }
import /src/units { CityId, LoadId, Miles, MilesPerHour, Period, Price }
import ./auditor { Auditor }

test "the rules hold, and nothing overflows, for any numbers that the game can pass" (
  rules: RestRules,
  speed: MilesPerHour,
  miles: Miles,
  carriers: [Carrier; 2],
  lanes: [(Price, LoadsPerWeek); 2],
  loads: [(Load, Price); 3],
  postponements: [Period; 3],
) {
  var cities = List<City>()
  for index, (pay, loads_per_week) in lanes {
    cities.push(City {
      lanes: [Lane { to: CityId(1 - index), needs: :dry_van, pay, loads_per_week }],
    })
  }

  var auditor = Auditor.new(Scenario {
    cities,
    roads: [Road { from: CityId(0), to: CityId(1), miles }],
    carriers: carriers.map(each => Carrier {
      ..each,
      home: either(each.home),
      starts_in: either(each.starts_in),
    }),
    rules,
    speed,
  })

  for (generated, pay) in loads {
    var load = generated
    load.freight.pickup.city = either(load.freight.pickup.city)
    load.freight.delivery.city = either(load.freight.delivery.city)
    id = auditor.post(load)
    auditor.offer(id, pay, none)
  }

  for _ in 0..12 { auditor.advance() }
  for index, hours in postponements { auditor.postpone(LoadId(index), hours) }
  for _ in 0..2 { auditor.advance() }
}

fn either(city: CityId) -> CityId { CityId(Int(city).floor_mod(2)) }
