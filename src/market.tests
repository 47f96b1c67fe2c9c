import ./samples { Town, akron, berea, cairo, carrier_in, cities_with, dover, sample_highways }
import ./units { PerMile }

fn likely(cities: [City], from: CityId, trailer: Trailer = :dry_van) -> LikelyLoad? {
  likely_loads(carrier_in(akron, trailer), cities, sample_highways(), RestRules {})[Int(from)]
}

test "a likely load counts the wait, the docks and the usual rest" {
  // It waits 6 hours, spends 4 at docks, drives 10 and rests 9.
  expect likely(cities_with([(akron, cairo, 1_100)]), akron)
    == LikelyLoad { found_in: akron, profit: 600, hours: 29 }
}

test "lanes are averaged by how often they're offered, and more of them shorten the wait" {
  var cities = cities_with([(akron, cairo, 1_100), (akron, berea, 400)])
  cities[0].lanes[1].loads_per_week = 56
  expect likely(cities, akron) == LikelyLoad { found_in: akron, profit: 400, hours: 2 + 12 }
}

test "a carrier expects to run empty from a city with no freight, or with poor freight" {
  from_akron = LikelyLoad { found_in: akron, profit: 500, hours: 32 }
  expect likely(cities_with([(akron, cairo, 1_100)]), berea) == from_akron
  expect likely(cities_with([(akron, cairo, 1_100), (berea, cairo, 450)]), berea) == from_akron
}

test "when the empty run makes every load a loss, it expects the smallest loss" {
  cities = cities_with([(berea, akron, 110), (dover, cairo, 1_300)])
  expect likely(cities, akron) == LikelyLoad { found_in: berea, profit: -90, hours: 16 }
}

const cent: Usd = 0.01

type Cents = Int where 0 <= it <= 300

// A lane's pay is given by the mile, and is then moved by some cents, so that ties are common.
type Nudge = Int where -1 <= it <= 1
data Run { from: Town, to: Town, per_mile: Cents?, nudge: Nudge, loads_per_week: LoadsPerWeek }

test "a carrier expects the same with or without the lanes that would earn it nothing" (
  cost: Cents,
  runs: List<Run>,
) {
  carrier = Carrier { ..carrier_in(akron), cost_per_mile: PerMile(cent * cost) }
  highways = sample_highways()
  var all = cities_with([]), earning = cities_with([])
  for run in runs {
    miles = highways.atlas.miles(CityId(run.from), CityId(run.to))
    cents = max(0, (run.per_mile else cost) * miles + run.nudge)
    pay = Price(cent * cents)
    lane = Lane { to: CityId(run.to), needs: :dry_van, pay, loads_per_week: run.loads_per_week }
    all[run.from].lanes.push(lane)
    if cents > cost * miles { earning[run.from].lanes.push(lane) }
  }

  expected = likely_loads(carrier, earning, highways, RestRules {})
  expect likely_loads(carrier, all, highways, RestRules {}) == expected
  expect expected.has(none) == earning.all(city => city.lanes.is_empty())
}

test "only lanes that suit the trailer count" {
  cities = cities_with([(akron, cairo, 1_100)])
  expect likely(cities, akron, :reefer) is not none
  expect likely(cities, akron, :flatbed) is none
}

test "offers come about as often as their lanes say, and pay within a fifth of the average" {
  var city = copy cities_with([(akron, cairo, 1_000), (akron, berea, 500)])[0], rng = random.new(1)
  city.lanes[1].loads_per_week = 7
  city.lanes.push(Lane { to: dover, needs: :flatbed, pay: 3_000, loads_per_week: 100 })

  var pays = Map<CityId, List<Usd>>()
  for _ in 0..100 * hours_per_week {
    offer = city.draw_offer(akron, Rig { trailer: :dry_van }, edit rng) else continue
    pays.get_or_insert(offer.freight.delivery.city, []).push(offer.pay)
  }

  expect 2_650 < pays[cairo].size < 2_950 and 620 < pays[berea].size < 780 and not pays.has(dover)
  expect pays[cairo].min() == 800 and pays[cairo].max() == 1_200
}

test "lanes share the hours when together they have more loads than a week has hours" {
  var city = copy cities_with([(akron, cairo, 1_000), (akron, berea, 500)])[0], rng = random.new(1)
  for edit lane in city.lanes { lane.loads_per_week = hours_per_week }

  var to_berea = 0
  for _ in 0..1_000 {
    offer = city.draw_offer(akron, Rig { trailer: :dry_van }, edit rng)
      else panic("there's one each hour")
    if offer.freight.delivery.city == berea { to_berea += 1 }
  }

  expect 440 < to_berea < 560
}
