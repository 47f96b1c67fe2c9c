// What each pass over an atlas does, for the proof that it ends with the shortest routes.

part of roads

// Whether each route is just one road, or else too long to be allowed.
spec fn is_direct(routes: [List<Route>], roads: [Road]) -> Bool {
  is_table(routes) and every from in 0..routes.size {
    every to in 0..routes.size {
      Route { miles, next } = routes[from][to]
      Int(next) == to and (from == to or miles > max_miles or has_road(roads, from, to, miles))
    }
  }
}

// Whether a route is the shorter of what it was before, and the way by `first` and `rest`.
spec fn is_shorter(route: Route, before: Route, first: Route, rest: Route) -> Bool {
  if first.miles + rest.miles < before.miles {
    route.miles == first.miles + rest.miles and route.next == first.next
  } else {
    route == before
  }
}

spec fn is_shortened(routes: [List<Route>], before: [List<Route>], via: Int) -> Bool {
  require is_table(before) and 0 <= via < before.size

  routes.size == before.size and every from in 0..routes.size {
    routes[from].size == routes.size and every to in 0..routes.size {
      is_shorter(routes[from][to], before[from][to], before[from][via], before[via][to])
    }
  }
}
