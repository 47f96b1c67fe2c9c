// Booking ahead: when a truck expects to be free, and the next load that it may hold for then.

part of truck

// A truck as it expects to be at its free hour: empty, and done with any time off that's then due.
pub data Free { hour: Int, truck: Truck }

pub fn Truck.is_free(self) -> Bool { @trip is none and not @is_on_home_time() }

// It's none if the truck is free already. It will still hold any next load.
pub fn Truck.when_free(self, highways: Highways, now: Int) -> Free? {
  proved require @is_at(highways, now)
  claim @has_free_hour(highways, result)

  if @is_free() { return none }

  var run = DryRun { now, logbook: @logbook }
  var truck = Truck { ..self, trip: none }
  if @trip is some(trip) {
    @finish_on_paper(edit run, highways, trip)
    truck.place = Place.in_city(trip.freight.delivery.city)
    truck.hours_away += run.now - now
    truck.hours_at_home = 0
  }

  if truck.is_on_home_time() {
    run.spend(:off, @carrier.home_hours - truck.hours_at_home)
    truck.hours_away = 0
    truck.hours_at_home = @carrier.home_hours
  }

  truck.logbook = run.logbook
  Free { hour: run.now, truck }
}

// When and how the truck would set out for a next load, which is at once if it has just come free.
fn Truck.next_start(self, highways: Highways, now: Int) -> Free {
  proved require @is_at(highways, now)

  @when_free(highways, now) else Free { hour: now, truck: self }
}

// Runs the rest of a trip as the carrier expects it to go. This must never read the trip's delays.
fn Truck.finish_on_paper(self, edit run: DryRun, highways: Highways, trip: Trip) {
  proved require @is_at(highways, run.now) and @trip == trip and identical(run.logbook, @logbook)
  claim run.logbook.hours == @log_when_empty(highways) and run.logbook.rules == @logbook.rules
  claim run.now == run.logbook.hours.size and run.now > old run.now

  Freight { pickup, delivery, .. } = trip.freight
  match trip.stage {
    :to_pickup => run.call_at(highways, @place, pickup)
    :loading => run.finish_at_dock(pickup, trip.hours_at_dock)
    :to_delivery => run.call_at(highways, @place, delivery)
    :unloading => run.finish_at_dock(delivery, trip.hours_at_dock)
  }

  if trip.stage is :to_pickup | :loading {
    run.call_at(highways, Place.in_city(pickup.city), delivery)
  }
}

pub fn Truck.next_booking(self) -> Booking? { (try @next).booking }

pub fn Truck.book_ahead(edit self, highways: Highways, now: Int, trip: Trip) {
  // **Fit,** **Reach** and **Cost,** as the truck expects to be when it's free.
  proved require @may_book_ahead(highways, trip)
  proved require @is_at(highways, now) and @next is none and trip.booking is not none
  proved require trip.stage == :to_pickup and trip.hours_at_dock == 0
  claim @next is some(next) and @has_accepted_as(next, trip)

  // **Cause.** A driver who expects to be due by the time of loading has priced that in.
  claim any expected: Free {
    (old self).foresees(highways, expected)
      and (@next?.falling_due == :priced_in)
        == expected.truck.would_load_when_due(highways, trip.freight)
  }

  free = @next_start(highways, now)
  @next = @as_accepted(highways, trip, setting_out: free.truck, hour: free.hour)
}

// `has_abandoned` says whether the carrier has just abandoned its present load.
pub fn Truck.must_give_back_next(self, highways: Highways, now: Int, has_abandoned: Bool) -> Bool {
  proved require @is_at(highways, now) and (not has_abandoned or @trip is none)
  claim result == @has_lost_next(highways, has_abandoned)

  next = @next else return false
  free = @next_start(highways, now)
  :asks(quote) = free.truck.price(highways, free.hour, next.freight) else return true
  has_abandoned and next.pay < quote.running_cost
}

pub fn Truck.give_back_next(edit self, highways: Highways, has_abandoned: Bool) {
  // **Next load.** This is the only way for a truck to lose one.
  proved require @has_lost_next(highways, has_abandoned)

  @next = none
}

// Makes the next load the present one.
pub fn Truck.start_next(edit self, highways: Highways) {
  proved require @is_free() and @next is some(next) and @expects_to_keep(highways, next.freight)
  claim old @next is some(next)
    and @trip is some(trip)
    and if next.falling_due == :after_time_off and @hours_away < @carrier.tour_hours {
      trip == Trip { ..next, falling_due: :possible }
    } else {
      trip == next
    }

  claim @next is none and @is_on_course(highways)

  next = @next.take() else panic("it holds a next load")
  proof ends_in_time(self, highways, next)
  @trip = @as_taken_up(next)
}
