// Booking ahead: when a truck expects to be free, and the next load that it may hold for then.

part of truck

// A truck as it expects to be at its free hour: empty, and done with any time off that's then due.
pub data Free { hour: Int, truck: Truck }

pub fn Truck.is_free(self) -> Bool { @trip is none and not @is_on_home_time() }

// It's none if the truck is free already. It will still hold any next load.
pub fn Truck.when_free(self, highways: Highways, now: Int) -> Free? {
  if @is_free() { return none }

  var run = DryRun { now, logbook: @logbook }
  var truck = Truck { ..self, trip: none }
  if @trip is some(trip) {
    finish_on_paper(edit run, highways, @place, trip)
    truck.place = Place.in_city(trip.freight.delivery.city)
    truck.hours_away += run.now - now
    truck.hours_at_home = 0
  }

  if truck.is_on_home_time() {
    run.spend(:off, @carrier.home_hours - truck.hours_at_home)
    truck.hours_away = 0
    truck.hours_at_home = @carrier.home_hours
  }

  truck.logbook = run.logbook
  Free { hour: run.now, truck }
}

// Runs the rest of a trip as the carrier expects it to go. This must never read the trip's delays.
fn finish_on_paper(edit run: DryRun, highways: Highways, place: Place, trip: Trip) {
  Freight { pickup, delivery, .. } = trip.freight
  match trip.stage {
    :to_pickup => run.call_at(highways, place, pickup)
    :loading => run.finish_at_dock(pickup, trip.hours_at_dock)
    :to_delivery => run.call_at(highways, place, delivery)
    :unloading => run.finish_at_dock(delivery, trip.hours_at_dock)
  }

  if trip.stage is :to_pickup | :loading {
    run.call_at(highways, Place.in_city(pickup.city), delivery)
  }
}

pub fn Truck.next_booking(self) -> Booking? { (try @next).booking }

pub fn Truck.book_ahead(edit self, highways: Highways, free: Free, trip: Trip) {
  is_priced_as_due = free.truck.prices_as_due(highways, free.hour, trip.freight)
  @next = Trip { ..trip, hours_away_when_accepted: @hours_away, is_priced_as_due }
}

// `has_abandoned` says whether the carrier has just abandoned its present load.
pub fn Truck.must_give_back_next(self, highways: Highways, now: Int, has_abandoned: Bool) -> Bool {
  next = @next else return false
  free = @when_free(highways, now) else Free { hour: now, truck: self }
  :asks(quote) = free.truck.price(highways, free.hour, next.freight) else return true
  has_abandoned and next.pay < quote.running_cost
}

pub fn Truck.give_back_next(edit self) { @next = none }

// Makes the next load the present one.
pub fn Truck.start_next(edit self) {
  next = @next.take() else return

  // A driver who was due when it accepted, but has since had its time off, can fall due anew.
  @trip = Trip { ..next, hours_away_when_accepted: min(next.hours_away_when_accepted, @hours_away) }
}
