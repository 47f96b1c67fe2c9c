// The shortest routes between cities, and a truck's progress along them.

part proofs/roads

import ./problem { Problem }
import ./units { CityId, Miles, max_miles }

// A two-way road.
pub data Road { from: CityId, to: CityId, miles: Miles }

// Where a truck is: on the road between two neighboring cities, or in `to` if no miles are left.
pub data Place { from: CityId, to: CityId, miles_left: Int }

pub fn Place.in_city(city: CityId) -> Place { Place { from: city, to: city, miles_left: 0 } }

pub fn Place.is_in(self, city: CityId) -> Bool { @to == city and @miles_left == 0 }

type Route { miles: Int, next: CityId }

// Has a route from every city to every other.
pub type Atlas { routes: List<List<Route>> }
  claim is_table(@routes)
  claim every row in @routes {
    every route in row { route.miles <= max_miles }
  }
  claim has_no_shortcut(@routes, @routes.size)
  // A route is as long as its first leg and the route from there.
  claim follows_roads(@routes, @routes)

pub fn Atlas.new(cities: Size, roads: [Road]) -> Atlas fails Problem {
  claim if succeeds { result.routes.size == cities and result.is_map_of(roads) }

  var routes = direct_routes(cities, roads)
  spec direct = routes

  // This is the Floyd-Warshall algorithm.
  for via in 0..cities {
    // Once every city has been tried, these two leave each route just as long as its roads.
    invariant has_no_shortcut(routes, via) and follows_roads(routes, direct)

    shorten_routes(edit routes, via)
  }

  for from, row in routes {
    if row.find_where(route => route.miles > max_miles) is some(to) {
      fail :no_route(CityId(from), CityId(to))
    }
  }

  Atlas { routes }
}

// The routes that take just one road. Where there's none, the route is too long to be allowed.
fn direct_routes(cities: Size, roads: [Road]) -> List<List<Route>> fails Problem {
  claim if succeeds {
    result.size == cities and is_direct(result, roads) and beats_no_route(roads, result)
  }

  var routes = List.filled_by(cities, from => List.filled_by(cities, to => Route {
    miles: if from == to { 0 } else { max_miles + 1 },
    next: CityId(to),
  }))

  for road in roads {
    if not 0 <= Int(road.from) < cities { fail :unknown_city(road.from) }
    if not 0 <= Int(road.to) < cities { fail :unknown_city(road.to) }
    (from, to) = (Int(road.from), Int(road.to))
    routes[from][to].miles = min(routes[from][to].miles, road.miles)
    routes[to][from].miles = min(routes[to][from].miles, road.miles)
  }

  routes
}

// Sends each route through a city, if that's shorter.
fn shorten_routes(edit routes: List<List<Route>>, via: Size) {
  proved require is_table(routes) and via < routes.size
  claim is_shortened(routes, old routes, via)

  onward = copy routes[via]
  for edit row in routes { shorten_row(edit row, via, onward) }
}

fn shorten_row(edit row: List<Route>, via: Size, onward: [Route]) {
  proved require via < row.size == onward.size
  claim row.size == old row.size
  claim every to in 0..row.size { is_shorter(row[to], old row[to], old row[via], onward[to]) }

  first = copy row[via]
  for to, rest in onward {
    miles = first.miles + rest.miles
    if miles < row[to].miles { row[to] = Route { miles, next: first.next } }
  }
}

pub fn Atlas.has(self, city: CityId) -> Bool { 0 <= Int(city) < @routes.size }

pub fn Atlas.miles(self, from: CityId, to: CityId) -> Int { @routes[Int(from)][Int(to)].miles }

// A truck can't turn around between cities, so this includes the rest of the road that it's on.
pub fn Atlas.miles_from(self, place: Place, to: CityId) -> Int {
  place.miles_left + @miles(place.to, to)
}

pub proof fn Atlas.no_shortcut(self, from: CityId, via: CityId, to: CityId) {
  require @has(from) and @has(via) and @has(to)
  claim @miles(from, to) <= @miles(from, via) + @miles(via, to)
}

pub spec fn Atlas.has_place(self, place: Place) -> Bool {
  @has(place.to) and 0 <= place.miles_left <= max_miles
}

// Whether a move brings a truck no more than some miles nearer to any city at all.
pub spec fn Atlas.is_within(self, miles: Int, start: Place, end: Place) -> Bool {
  require @has_place(start) and @has_place(end)

  every city in 0..@routes.size {
    start.miles_left + @routes[Int(start.to)][city].miles
      <= miles + end.miles_left + @routes[Int(end.to)][city].miles
  }
}

// Returns where a truck is after driving some miles toward a city. It stops when it gets there.
pub fn Atlas.drive(self, start: Place, goal: CityId, miles: Int) -> Place {
  proved require @has_place(start) and miles >= 0
  claim @has_place(result)
  claim if @has(goal) {
    @miles_from(result, goal) == max(0, @miles_from(start, goal) - miles)
  }

  claim @is_within(miles, start, result)

  var place = start, left = miles
  while left > place.miles_left and place.to != goal {
    invariant if @has(goal) {
      @miles_from(place, goal) - left == @miles_from(start, goal) - miles
    }

    invariant @is_within(miles - left, start, place)

    left -= place.miles_left
    next = @routes[Int(place.to)][Int(goal)].next
    place = Place { from: place.to, to: next, miles_left: @miles(place.to, next) }
  }

  if left >= place.miles_left { return Place.in_city(place.to) }
  Place { ..place, miles_left: place.miles_left - left }
}

// Whether the routes are the shortest: each begins with a real road, and no road beats one.
pub spec fn Atlas.is_map_of(self, roads: [Road]) -> Bool {
  opaque
  beats_no_route(roads, @routes) and every from in 0..@routes.size {
    every to in 0..@routes.size {
      next = Int(@routes[from][to].next)
      from == to or has_road(roads, from, next, @routes[from][next].miles)
    }
  }
}

spec fn has_road(roads: [Road], from: Int, to: Int, miles: Int) -> Bool {
  any road in roads {
    road.miles == miles
      and ((Int(road.from) == from and Int(road.to) == to)
        or (Int(road.from) == to and Int(road.to) == from))
  }
}

spec fn beats_no_route(roads: [Road], routes: [List<Route>]) -> Bool {
  require is_table(routes)

  every road in roads {
    (from, to) = (Int(road.from), Int(road.to))
    0 <= from < routes.size
      and 0 <= to < routes.size
      and routes[from][to].miles <= road.miles
      and routes[to][from].miles <= road.miles
  }
}

// Whether there's a route for each pair of cities, which is only empty from a city to itself.
spec fn is_table(routes: [List<Route>]) -> Bool {
  every from in 0..routes.size {
    routes[from].size == routes.size and every to in 0..routes.size {
      route = routes[from][to]
      0 <= Int(route.next) < routes.size
        and if from == to { route.miles == 0 } else { route.miles > 0 and Int(route.next) != from }
    }
  }
}

// Whether no route is longer than the way through any of the first `cities`.
spec fn has_no_shortcut(routes: [List<Route>], cities: Int) -> Bool {
  opaque

  require is_table(routes) and cities <= routes.size

  every from in 0..routes.size {
    every via in 0..cities {
      every to in 0..routes.size {
        routes[from][to].miles <= routes[from][via].miles + routes[via][to].miles
      }
    }
  }
}

// Whether each route is no longer than the direct one, and allows for a direct first leg and the
// route from there.
spec fn follows_roads(routes: [List<Route>], direct: [List<Route>]) -> Bool {
  opaque

  require is_table(routes) and is_table(direct) and routes.size == direct.size

  every from in 0..routes.size {
    every to in 0..routes.size {
      Route { miles, next } = routes[from][to]
      miles <= direct[from][to].miles
        and (from == to or miles >= direct[from][Int(next)].miles + routes[Int(next)][to].miles)
    }
  }
}
