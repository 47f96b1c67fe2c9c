// What the claims say of the prices of a driver who wants to get home.

part of truck

// **Home.** A driver who's due names the same price whatever its likely loads are, so it's the one
// that it would name on a map with no lanes.
pub proof fn due_driver_ignores_lanes(
  one: Truck,
  other: Truck,
  highways: Highways,
  now: Int,
  freight: Freight,
) {
  require one.hours_away >= one.carrier.tour_hours
  require other.carrier == one.carrier and other.hours_away == one.hours_away
  require other.place == one.place and identical(other.logbook, one.logbook)
  claim if one.price(highways, now, freight) returns a
      and other.price(highways, now, freight) returns b {
    a == b
  }
}

// **Home.** From the same start, later appointments never earn a bigger discount for going home.
pub proof fn later_load_earns_no_bigger_discount(
  truck: Truck,
  highways: Highways,
  now: Int,
  sooner: Freight,
  later: Freight,
  first: Quote,
  second: Quote,
) {
  require truck.is_at(highways, now)
  require later.pickup.city == sooner.pickup.city and later.delivery.city == sooner.delivery.city

  // The delivery's times and the hours at the docks can be anything.
  require later.pickup.opens >= sooner.pickup.opens
  require truck.price(highways, now, sooner) == :asks(first)
  require truck.price(highways, now, later) == :asks(second)
  claim min(second.home, 0) >= min(first.home, 0)

  prove if truck.outlook(highways, sooner) returns a and truck.outlook(highways, later) returns b {
    a == b
  }
}
