// What the claims say of a truck's free hour. Like the timetable, it reads the log hour by hour,
// and shares no code with the trip that's made on paper.

part of truck

// The log when the trailer is empty, if no dock holds the truck any longer than it already has.
spec fn Truck.log_when_empty(self, highways: Highways) -> [Duty] {
  opaque

  claim result.size >= @logbook.hours.size

  Logbook { hours: log, rules, .. } = @logbook
  trip = @trip else return log
  if not highways.has_run(@place, trip.freight) { return log }

  Freight { pickup, delivery, .. } = trip.freight
  haul = highways.hours_from(Place.in_city(pickup.city), delivery.city)
  match trip.stage {
    :to_pickup => {
      loaded = after_call(log, rules, highways.hours_from(@place, pickup.city), pickup)
      after_call(loaded, rules, haul, delivery)
    }
    :loading => after_call(log + rest_of_visit(pickup, trip), rules, haul, delivery)
    :to_delivery => after_call(log, rules, highways.hours_from(@place, delivery.city), delivery)
    :unloading => log + rest_of_visit(delivery, trip)
  }
}

spec fn rest_of_visit(appointment: Appointment, trip: Trip) -> [Duty] {
  left = appointment.dock_hours - trip.hours_at_dock
  repeated(:at_dock, if left > 0 { left } else { 1 })
}

spec fn Truck.place_when_free(self) -> Place {
  if @trip is some(trip) { Place.in_city(trip.freight.delivery.city) } else { @place }
}

spec fn Truck.away_when_empty(self, highways: Highways) -> Int {
  @hours_away + @log_when_empty(highways).size - @logbook.hours.size
}

spec fn Truck.expects_time_off(self, highways: Highways) -> Bool {
  @place_when_free().is_in(@carrier.home) and @away_when_empty(highways) >= @carrier.tour_hours
}

spec fn Truck.log_when_free(self, highways: Highways) -> [Duty] {
  if not @expects_time_off(highways) { return @log_when_empty(highways) }
  taken = if @trip is none { @hours_at_home } else { 0 }
  @log_when_empty(highways) + repeated(:off, @carrier.home_hours - taken)
}

// Whether the truck would keep both appointments, if it set out as soon as it's free.
pub spec fn Truck.expects_to_keep(self, highways: Highways, freight: Freight) -> Bool {
  opaque

  claim if result { @logbook.hours.size <= freight.pickup.closes }

  if not highways.has_run(@place_when_free(), freight) { return false }
  empty_hours = highways.hours_from(@place_when_free(), freight.pickup.city)
  loaded_hours = highways.hours_from(Place.in_city(freight.pickup.city), freight.delivery.city)
  is_on_time(@log_when_free(highways), @logbook.rules, empty_hours, loaded_hours, freight)
}

// Whether `free` is just what the truck expects to be at its free hour.
pub spec fn Truck.foresees(self, highways: Highways, free: Free) -> Bool {
  opaque

  claim if result {
    every freight: Freight {
      @expects_to_keep(highways, freight)
        == would_be_on_time(highways, free.truck.place, free.truck.logbook, freight)
    }
  }

  later = free.truck
  not @is_free()
    and later.is_free()
    and later.is_at(highways, free.hour)
    and free.hour > @logbook.hours.size
    and later.place == @place_when_free()
    and later.logbook.hours == @log_when_free(highways)
    and later.hours_away
      == (if @expects_time_off(highways) { 0 } else { @away_when_empty(highways) })
    and later.hours_at_home == (if @expects_time_off(highways) { @carrier.home_hours } else { 0 })
    and later.last_duty == @last_duty
    and later.logbook.rules == @logbook.rules
    and later.carrier == @carrier
    and later.next == @next
    and identical(later.likely, @likely)
}

// The same, where none means that the truck is free already.
pub spec fn Truck.has_free_hour(self, highways: Highways, free: Free?) -> Bool {
  if free is some(later) { @foresees(highways, later) } else { @is_free() }
}

// Whether the truck may accept a trip, for the gain that's recorded, as it expects to be when free.
pub spec fn Truck.may_book_ahead(self, highways: Highways, trip: Trip) -> Bool {
  any free: Free {
    @foresees(highways, free)
      and free.truck.may_accept(highways, free.hour, trip.freight, trip.pay)
      and free.truck.gains_as_recorded(highways, free.hour, trip)
  }
}

// The truck that weighs some freight, and when: at its free hour, if that would be in time.
pub spec fn Truck.setting_out(
  self,
  highways: Highways,
  now: Int,
  free: Free?,
  freight: Freight,
) -> Free {
  if free is some(later) and @next is none and @expects_to_keep(highways, freight) { return later }
  Free { hour: now, truck: self }
}

// Whether the truck's next load is out of reach, or else no longer covers the miles now that the
// load before it has been abandoned.
pub spec fn Truck.has_lost_next(self, highways: Highways, has_abandoned: Bool) -> Bool {
  next = @next else return false
  not @expects_to_keep(highways, next.freight)
    or (has_abandoned and not @covers_costs(highways, next.freight, next.pay))
}

// Whether any next load is still expected to be on time, and is only waiting for the free hour.
pub spec fn Truck.has_next_in_hand(self, highways: Highways) -> Bool {
  next = @next else return true
  @expects_to_keep(highways, next.freight) and not @is_free()
}

pub spec fn Truck.holds(self, load: LoadId) -> Bool {
  @booking()?.load == load or @next_booking()?.load == load
}
