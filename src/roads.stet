// The shortest routes between cities, and a truck's progress along them.

import ./problem { Problem }
import ./units { CityId, Miles, max_miles }

// A two-way road.
pub data Road { from: CityId, to: CityId, miles: Miles }

// Where a truck is: on the road between two neighboring cities, or in `to` if no miles are left.
pub data Place { from: CityId, to: CityId, miles_left: Int }

pub fn Place.in_city(city: CityId) -> Place { Place { from: city, to: city, miles_left: 0 } }

pub fn Place.is_in(self, city: CityId) -> Bool { @to == city and @miles_left == 0 }

type Route { miles: Int, next: CityId }

// Has a route from every city to every other.
pub type Atlas { routes: List<List<Route>> }

pub fn Atlas.new(cities: Size, roads: [Road]) -> Atlas fails Problem {
  var routes = List.filled_by(cities, from => List.filled_by(cities, to => Route {
    miles: if from == to { 0 } else { max_miles + 1 },
    next: CityId(to),
  }))

  for road in roads {
    for (from, to) in [(road.from, road.to), (road.to, road.from)] {
      if not 0 <= Int(from) < cities { fail :unknown_city(from) }
      edit route = routes[Int(from)].get(Int(to)) else fail :unknown_city(to)
      route.miles = min(route.miles, road.miles)
    }
  }

  // This is the Floyd-Warshall algorithm.
  for via in 0..cities {
    onward = copy routes[via]
    for edit row in routes {
      first = copy row[via]
      for to, rest in onward {
        miles = first.miles + rest.miles
        if miles < row[to].miles { row[to] = Route { miles, next: first.next } }
      }
    }
  }

  for from, row in routes {
    if row.find_where(route => route.miles > max_miles) is some(to) {
      fail :no_route(CityId(from), CityId(to))
    }
  }

  Atlas { routes }
}

pub fn Atlas.has(self, city: CityId) -> Bool { 0 <= Int(city) < @routes.size }

pub fn Atlas.miles(self, from: CityId, to: CityId) -> Int { @routes[Int(from)][Int(to)].miles }

// A truck can't turn around between cities, so this includes the rest of the road that it's on.
pub fn Atlas.miles_from(self, place: Place, to: CityId) -> Int {
  place.miles_left + @miles(place.to, to)
}

// Returns where a truck is after driving some miles toward a city. It stops when it gets there.
pub fn Atlas.drive(self, start: Place, goal: CityId, miles: Int) -> Place {
  var place = start, left = miles
  while left > place.miles_left and place.to != goal {
    left -= place.miles_left
    next = @routes[Int(place.to)][Int(goal)].next
    place = Place { from: place.to, to: next, miles_left: @miles(place.to, next) }
  }

  if left >= place.miles_left { return Place.in_city(place.to) }
  Place { ..place, miles_left: place.miles_left - left }
}
