// What the claims say of a trip that's under way: when it will end, and that it isn't late unless
// its pickup held it.

part of truck

// The hour at which work begins at the delivery dock, or began, worked out from how things stand.
pub spec fn Truck.docks_for_delivery(self, highways: Highways, trip: Trip) -> Int {
  opaque

  require highways.has_run(@place, trip.freight)

  Freight { pickup, delivery, .. } = trip.freight
  Logbook { hours: log, rules, .. } = @logbook
  loading = repeated(:at_dock, pickup.dock_hours + trip.pickup_delay - trip.hours_at_dock)
  haul = highways.hours_from(Place.in_city(pickup.city), delivery.city)
  match trip.stage {
    :to_pickup => {
      at_pickup = until_docked(log, rules, highways.hours_from(@place, pickup.city), pickup.opens)
      until_docked(at_pickup + loading, rules, haul, delivery.opens).size
    }
    :loading => until_docked(log + loading, rules, haul, delivery.opens).size
    :to_delivery =>
      until_docked(log, rules, highways.hours_from(@place, delivery.city), delivery.opens).size
    :unloading => log.size - trip.hours_at_dock
  }
}

// The hour by which a load is sure to be unloaded, however tired its driver is. Only a
// postponement can change it.
pub spec fn latest_delivery(trip: Trip, highways: Highways, rules: RestRules) -> Int {
  opaque

  require highways.atlas.has(trip.freight.pickup.city)
    and highways.atlas.has(trip.freight.delivery.city)

  Freight { pickup, delivery, .. } = trip.freight
  haul = highways.hours_from(Place.in_city(pickup.city), delivery.city)
  arrives = pickup.closes + pickup.dock_hours + trip.pickup_delay + slowest_run(rules, haul)
  max(arrives, delivery.opens) + delivery.dock_hours + trip.delivery_delay
}

// Whether the truck is where it should be in its trip, if it has one.
pub spec fn Truck.is_on_course(self, highways: Highways) -> Bool {
  opaque

  claim if result and @trip is some(trip) {
    highways.has_run(@place, trip.freight)
      and @logbook.hours.size < latest_delivery(trip, highways, @logbook.rules)
  }

  trip = @trip else return true
  if not highways.has_run(@place, trip.freight) { return false }

  Freight { pickup, delivery, .. } = trip.freight
  docked = @logbook.hours.size - trip.hours_at_dock
  docks = @docks_for_delivery(highways, trip)
  (trip.pickup_delay > 0 or docks <= delivery.closes)
    and docks + delivery.dock_hours + trip.delivery_delay
      <= latest_delivery(trip, highways, @logbook.rules)
    and match trip.stage {
      :to_pickup =>
        trip.hours_at_dock == 0 and would_be_on_time(highways, @place, @logbook, trip.freight)
      :loading => @place.is_in(pickup.city)
        and pickup.opens <= docked <= pickup.closes
        and 0 < trip.hours_at_dock < pickup.dock_hours + trip.pickup_delay
      :to_delivery => trip.hours_at_dock == 0
      :unloading => @place.is_in(delivery.city)
        and delivery.opens <= docked
        and 0 < trip.hours_at_dock < delivery.dock_hours + trip.delivery_delay
        and trip.hours_late == max(0, docked - delivery.closes)
    }
}

// Whether the truck is on the map and on course, and has logged each hour until now.
pub spec fn Truck.is_at(self, highways: Highways, now: Int) -> Bool {
  highways.atlas.has_place(@place) and @logbook.hours.size == now and @is_on_course(highways)
}

// Whether the truck has just finished loading at the pickup, which it reached in time.
pub spec fn Truck.has_just_loaded(self, freight: Freight, delay: Int) -> Bool {
  docked = @logbook.hours.size - freight.pickup.dock_hours - delay
  @place.is_in(freight.pickup.city) and freight.pickup.opens <= docked <= freight.pickup.closes
}

// Whether the truck has just finished unloading at the delivery, which it reached this late.
pub spec fn Truck.has_just_unloaded(self, freight: Freight, delay: Int, hours_late: Int) -> Bool {
  docked = @logbook.hours.size - freight.delivery.dock_hours - delay
  @place.is_in(freight.delivery.city)
    and freight.delivery.opens <= docked
    and hours_late == max(0, docked - freight.delivery.closes)
}

// The trainee's load that's on the trailer, if any.
pub spec fn Truck.on_board(self) -> Booking? {
  if @is_loaded() { @booking() } else { none }
}

// Whether the truck has logged just one more hour, only moved if that was an hour of driving, and
// went no further than the speed allows.
pub spec fn Truck.is_an_hour_after(self, before: Truck, highways: Highways) -> Bool {
  @logbook.hours == before.logbook.hours + [@last_duty]
    and @logbook.rules == before.logbook.rules
    and (@last_duty == :driving or @place == before.place)
    and highways.atlas.has_place(before.place)
    and highways.atlas.has_place(@place)
    and highways.atlas.is_within(highways.speed, before.place, @place)
}
