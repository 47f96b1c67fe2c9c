// What the claims say of the wish to get home: a driver's prices, its time away and falling due.

part of truck

// **Lanes.** A driver who's due names the same price whatever its likely loads are, so it's the one
// that it would name on a map with no lanes.
pub proof fn due_driver_ignores_lanes(
  one: Truck,
  other: Truck,
  highways: Highways,
  now: Int,
  freight: Freight,
) {
  require one.hours_away >= one.carrier.tour_hours
  require other.carrier == one.carrier and other.hours_away == one.hours_away
  require other.place == one.place and identical(other.logbook, one.logbook)
  claim if one.price(highways, now, freight) returns a
      and other.price(highways, now, freight) returns b {
    a == b
  }
}

// **Home.** From the same start, later appointments never earn a bigger discount for going home.
pub proof fn later_load_earns_no_bigger_discount(
  truck: Truck,
  highways: Highways,
  now: Int,
  sooner: Freight,
  later: Freight,
  first: Quote,
  second: Quote,
) {
  require truck.is_at(highways, now)
  require later.pickup.city == sooner.pickup.city and later.delivery.city == sooner.delivery.city

  // The delivery's times and the hours at the docks can be anything.
  require later.pickup.opens >= sooner.pickup.opens
  require truck.price(highways, now, sooner) == :asks(first)
  require truck.price(highways, now, later) == :asks(second)
  claim min(second.home, 0) >= min(first.home, 0)

  prove if truck.outlook(highways, sooner) returns a and truck.outlook(highways, later) returns b {
    a == b
  }
}

// Whether the last hour was counted as time away, unless the truck spent it at home with no load.
// The count starts again just when there have been `home_hours` of those in a row.
spec fn Truck.has_counted_time_away(self, before: Truck) -> Bool {
  if before.trip is none and before.place.is_in(@carrier.home) and @place == before.place {
    @hours_away == (if @hours_at_home >= @carrier.home_hours { 0 } else { before.hours_away })
      and @hours_at_home == before.hours_at_home + 1
  } else {
    @hours_away == before.hours_away + 1 and @hours_at_home == 0
  }
}

// Whether a trip is the one that was weighed, and records whether the driver is due already.
pub spec fn Truck.has_accepted_as(self, held: Trip, weighed: Trip) -> Bool {
  held == Trip { ..weighed, falling_due: held.falling_due } and match held.falling_due {
    :possible => @hours_away < @carrier.tour_hours
    :after_time_off => @hours_away >= @carrier.tour_hours
    :priced_in => true
  }
}

// Whether a driver who sets out now will be due home by the hour that loading begins.
spec fn Truck.would_load_when_due(self, highways: Highways, freight: Freight) -> Bool {
  if not highways.has_run(@place, freight) { return false }
  until_loading = planned_loading(highways, @place, @logbook, freight) - @logbook.hours.size
  @hours_away + until_loading >= @carrier.tour_hours
}

spec fn Truck.fell_due_during(self, trip: Trip) -> Bool {
  @hours_away >= @carrier.tour_hours and trip.falling_due is not :priced_in | :after_time_off
}

// Whether a schedule has the true miles and end of a trip that sets out now.
spec fn Truck.has_planned(self, highways: Highways, freight: Freight, schedule: Schedule) -> Bool {
  highways.has_run(@place, freight)
    and schedule.empty_miles == highways.atlas.miles_from(@place, freight.pickup.city)
    and schedule.loaded_miles == highways.atlas.miles(freight.pickup.city, freight.delivery.city)
    and schedule.ends == @logbook.hours.size + planned_hours(highways, @place, @logbook, freight)
}

// Whether a charge is no more than the wish for home, as it will be when the trip ends, makes of
// the miles that the trip adds to the way home. It allows a cent for rounding.
spec fn Truck.being_due_explains(self, highways: Highways, freight: Freight, charge: Usd) -> Bool {
  opaque

  if not highways.has_run(@place, freight) or not highways.atlas.has(@carrier.home) { return false }
  Freight { pickup, delivery, .. } = freight
  detour = highways.atlas.miles_from(@place, pickup.city)
    + highways.atlas.miles(pickup.city, delivery.city)
    + highways.atlas.miles(delivery.city, @carrier.home)
    - highways.atlas.miles_from(@place, @carrier.home)
  away_by_then = @hours_away + planned_hours(highways, @place, @logbook, freight)
  (charge - 0.01) * @carrier.tour_hours <= @carrier.home_pull * detour * away_by_then
}
