// The freight that carriers can get from other brokers, and what they expect of it.

import random
import ./carrier { Carrier }
import ./forecast { Highways }
import ./freight { Appointment, Freight, Rig, Trailer, can_haul }
import ./rest { RestRules }
import ./units { CityId, Price, Usd, last_hour }

const hours_per_week = 168

// How long other brokers' loads take at each dock.
const usual_dock_hours = 2

// How far a load's pay can be from its lane's average.
const pay_spread_percent = 20

pub type LoadsPerWeek = Int where 1 <= it <= hours_per_week

// A run that other brokers offer regularly.
pub data Lane {
  to: CityId,
  needs: Trailer,
  // What a carrier gets for it, on average.
  pay: Price,
  // How often a truck that's in the city is offered it, on average.
  loads_per_week: LoadsPerWeek,
}

// The average pay, less the cost of the loaded miles.
fn Lane.profit(self, carrier: Carrier, from: CityId, highways: Highways) -> Usd {
  @pay - carrier.cost_per_mile * highways.atlas.miles(from, @to)
}

// A city with no lanes has no freight but the trainee's.
pub data City { lanes: List<Lane> }

// A load from another broker. The carrier has to take it or leave it within the hour.
pub data RivalOffer { freight: Freight, pay: Usd }

// Draws this hour's offer to a truck in the city `from`, if there is one.
pub fn City.draw_offer(self, from: CityId, rig: Rig, edit rng: random.Rng) -> RivalOffer? {
  var ticket = rng.below(max(hours_per_week, @weekly_loads(rig)))
  for lane in @lanes {
    if not can_haul(rig.trailer, lane.needs) { continue }
    ticket -= lane.loads_per_week
    if ticket >= 0 { continue }

    percent = 100 - pay_spread_percent + rng.below(2 * pay_spread_percent + 1)
    (pickup, delivery) = (any_time(from), any_time(lane.to))
    freight = Freight { needs: lane.needs, pounds: rig.max_pounds, pickup, delivery }
    return RivalOffer { freight, pay: (lane.pay * percent).div(100, :down) }
  }

  none
}

fn City.weekly_loads(self, rig: Rig) -> Int {
  @lanes.sum(lane => if can_haul(rig.trailer, lane.needs) { lane.loads_per_week } else { 0 })
}

fn any_time(city: CityId) -> Appointment {
  Appointment { city, opens: 0, closes: last_hour, dock_hours: usual_dock_hours }
}

// The load that a carrier expects to get next, if it's empty in some city.
pub data LikelyLoad {
  // Where it would find the load, which may take an empty run.
  found_in: CityId,
  // The pay, less the cost of all the miles.
  profit: Usd,
  // From now until it's delivered, including the wait to be offered it.
  hours: Int,
}

pub fn LikelyLoad.hourly(self) -> Usd { @profit.div(@hours, :down) }

// Returns the same load as it looks from some miles away.
pub fn LikelyLoad.after_empty_run(
  self,
  miles: Int,
  carrier: Carrier,
  highways: Highways,
  rules: RestRules,
) -> LikelyLoad {
  LikelyLoad {
    found_in: @found_in,
    profit: @profit - carrier.cost_per_mile * miles,
    hours: @hours + road_hours(miles, highways, rules),
  }
}

// The rest that some hours of driving call for, on average.
pub fn usual_rest(rules: RestRules, driving_hours: Int) -> Int {
  driving_hours * rules.rest_hours / rules.max_driving
}

// Returns the carrier's next likely load from each city. It's none if no lane anywhere would earn
// it something.
pub fn likely_loads(
  carrier: Carrier,
  cities: [City],
  highways: Highways,
  rules: RestRules,
) -> List<LikelyLoad?> {
  // **Lanes.** It expects a load just when some lane would earn it something, and only looks for
  // one where there's such a lane.
  claim result.size == cities.size and every likely in result {
    match likely {
      some(load) => cities.get(Int(load.found_in)) is some(city)
        and any lane in city.lanes { would_earn(carrier, load.found_in, lane, highways) }
      none => every index, city in cities {
        every lane in city.lanes { not would_earn(carrier, CityId(index), lane, highways) }
      }
    }
  }

  var local_loads = List<LikelyLoad>()
  for index, city in cities {
    invariant every load in local_loads {
      cities.get(Int(load.found_in)) is some(found_in)
        and any lane in found_in.lanes { would_earn(carrier, load.found_in, lane, highways) }
    }

    invariant not local_loads.is_empty() or every earlier in 0..index {
      every lane in cities[earlier].lanes {
        not would_earn(carrier, CityId(earlier), lane, highways)
      }
    }

    from = CityId(index)
    lanes = city.lanes.filter(lane => {
      can_haul(carrier.rig.trailer, lane.needs) and lane.profit(carrier, from, highways) > 0
    })

    if average_load(carrier, from, lanes, highways, rules) is some(load) { local_loads.push(load) }
  }

  List.filled_by(cities.size, index => {
    reachable = local_loads.map(load => {
      empty_miles = highways.atlas.miles(CityId(index), load.found_in)
      load.after_empty_run(empty_miles, carrier, highways, rules)
    })

    // Losses aren't compared by the hour, since that would favor the longest.
    reachable.max_by(load => (max(load.hourly(), 0), load.profit))
  })
}

// Whether a carrier can haul a lane's loads, and their average pay is more than their miles cost
// it.
spec fn would_earn(carrier: Carrier, from: CityId, lane: Lane, highways: Highways) -> Bool {
  can_haul(carrier.rig.trailer, lane.needs)
    and highways.atlas.has(from)
    and highways.atlas.has(lane.to)
    and lane.pay > carrier.cost_per_mile * highways.atlas.miles(from, lane.to)
}

// The average of the loads on some lanes from one city.
fn average_load(
  carrier: Carrier,
  from: CityId,
  lanes: [Lane],
  highways: Highways,
  rules: RestRules,
) -> LikelyLoad? {
  // **Lanes.** This is the only way for a lane to count toward a likely load.
  proved require every lane in lanes { would_earn(carrier, from, lane, highways) }
  claim (result is none) == lanes.is_empty()
  claim if result is some(load) { load.found_in == from and load.profit > 0 }

  var loads = 0, profit: Usd = 0, hours = 0
  for lane in lanes {
    miles = highways.atlas.miles(from, lane.to)
    loads += lane.loads_per_week
    profit += lane.profit(carrier, from, highways) * lane.loads_per_week
    hours += (road_hours(miles, highways, rules) + 2 * usual_dock_hours) * lane.loads_per_week
  }

  if loads == 0 { return none }
  wait = hours_per_week / loads
  LikelyLoad { found_in: from, profit: profit.div(loads, :down), hours: wait + hours / loads }
}

fn road_hours(miles: Int, highways: Highways, rules: RestRules) -> Int {
  driving = highways.driving_hours(miles)
  driving + usual_rest(rules, driving)
}
