import ./samples { akron, berea, cairo, carrier_in, cities_with, dover, sample_highways }

fn likely(cities: [City], from: CityId, trailer: Trailer = :dry_van) -> LikelyLoad? {
  likely_loads(carrier_in(akron, trailer), cities, sample_highways(), RestRules {})[Int(from)]
}

test "a likely load counts the wait, the docks and the usual rest" {
  // It waits 6 hours, spends 4 at docks, drives 10 and rests 9.
  expect likely(cities_with([(akron, cairo, 1_100)]), akron)
    == LikelyLoad { found_in: akron, profit: 600, hours: 29 }
}

test "lanes are averaged by how often they're offered, and more of them shorten the wait" {
  var cities = cities_with([(akron, cairo, 1_100), (akron, berea, 400)])
  cities[0].lanes[1].loads_per_week = 56
  expect likely(cities, akron) == LikelyLoad { found_in: akron, profit: 400, hours: 2 + 12 }
}

test "a carrier expects to run empty from a city with no freight, or with poor freight" {
  from_akron = LikelyLoad { found_in: akron, profit: 500, hours: 32 }
  expect likely(cities_with([(akron, cairo, 1_100)]), berea) == from_akron
  expect likely(cities_with([(akron, cairo, 1_100), (berea, cairo, 450)]), berea) == from_akron
}

test "when every load loses money, it expects the smallest loss" {
  cities = cities_with([(akron, berea, 10), (dover, cairo, 1_300)])
  expect likely(cities, akron) == LikelyLoad { found_in: akron, profit: -90, hours: 13 }
}

test "only lanes that suit the trailer count" {
  cities = cities_with([(akron, cairo, 1_100)])
  expect likely(cities, akron, :reefer) is not none
  expect likely(cities, akron, :flatbed) is none
}
