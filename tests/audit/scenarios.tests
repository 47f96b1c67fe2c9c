// The generated scenarios that most audited games begin with.

import /src/carrier { Carrier }
import /src/freight { Rig, Trailer }
import /src/rest { RestRules }
import /src/roads { Road }
import /src/samples { Few, Town, cities_with, rules_from, sample_roads }
import /src/scenario { Scenario }
import /src/units { CityId, MilesPerHour, Price, Usd }

// A road's length, in tenths of an hour of driving, so that loads can be made at any speed.
pub type Tenths = Int where 0 <= it <= 80

// Three roads join the four towns in a row, and the others go anywhere.
pub data Country { speed: MilesPerHour, row: [Tenths; 3], others: [(Town, Town, Tenths); 3] }

fn Country.roads(self) -> List<Road> {
  var roads = List<Road>()
  for town, tenths in @row { roads.push(@road(town, town + 1, tenths)) }
  for (from, to, tenths) in @others { roads.push(@road(from, to, tenths)) }
  roads
}

fn Country.road(self, from: Int, to: Int, tenths: Tenths) -> Road {
  Road { from: CityId(from), to: CityId(to), miles: max(1, tenths * @speed / 10) }
}

// With no country, it's the samples' at 90 mph.
pub fn small_scenario(limits: [Few; 7]?, country: Country?, seed: Int) -> Scenario {
  rules = match limits {
    none => RestRules {}
    some(drawn) => RestRules { ..rules_from(drawn), max_cycle: drawn[5] * 3 }
  }

  carriers = List.filled_by(5, index => Carrier {
    rig: Rig { trailer: Trailer.all[index % 3], max_pounds: 42_000 + index * 1_000 },
    home: CityId(index % 4),
    starts_in: CityId(index / 2),
    loyalty: Price(Usd(index * 50)),
    patience: index * 2,
    tour_hours: 30 + index * 20,
    home_hours: 5,
  })

  cities = cities_with([(CityId(0), CityId(2), 1_000), (CityId(2), CityId(1), 700)])
  roads = country?.roads() else sample_roads()
  Scenario { cities, roads, carriers, rules, speed: country?.speed else 90, seed }
}
