// New appointments for a load that a truck holds, as its present load or its next one.

part of truck

pub fn Truck.has_begun_loading(self, load: LoadId) -> Bool {
  @booking()?.load == load and @trip?.stage != :to_pickup
}

// Whether new appointments would put a load out of reach. Later ones can, because a wait that's too
// short for a rest uses up the shift.
pub fn Truck.would_be_made_late(
  self,
  highways: Highways,
  now: Int,
  load: LoadId,
  freight: Freight,
) -> Bool {
  proved require @is_at(highways, now)
  claim result == @loses_reach_of(highways, load, freight)

  if @next is some(next) and next.booking?.load == load {
    // If the present load has just been postponed, this one may be out of reach already.
    free = @next_start(highways, now)
    return free.truck.can_keep(highways, free.hour, next.freight)
      and not free.truck.can_keep(highways, free.hour, freight)
  }

  not @can_keep(highways, now, freight)
}

// The same by the timetable, as the claims use it.
pub spec fn Truck.loses_reach_of(self, highways: Highways, load: LoadId, freight: Freight) -> Bool {
  if @next is some(next) and next.booking?.load == load {
    @expects_to_keep(highways, next.freight) and not @expects_to_keep(highways, freight)
  } else {
    not would_be_on_time(highways, @place, @logbook, freight)
  }
}

fn Truck.can_keep(self, highways: Highways, now: Int, freight: Freight) -> Bool {
  proved require @is_at(highways, now)
  claim result == would_be_on_time(highways, @place, @logbook, freight)

  forecast(highways, now, @place, @logbook, freight) is :on_time(_)
}

pub fn Truck.reschedule(edit self, highways: Highways, load: LoadId, freight: Freight) {
  // **Reach.** This is the only way for a truck's appointments to change.
  proved require @is_on_course(highways) and @holds(load) and not @has_begun_loading(load)
  proved require not @loses_reach_of(highways, load, freight)
  claim @is_on_course(highways)

  if edit @next is some(next) and next.booking?.load == load {
    next.freight = freight
    return
  }

  var trip = @trip else panic("it holds the load")
  trip.freight = freight
  proof ends_in_time(self, highways, trip)
  @trip = trip
}

// The truck as it is, but with other freight for one load, if it holds that.
pub spec fn Truck.with_freight(self, load: LoadId, freight: Freight) -> Truck {
  Truck {
    ..self,
    trip: @trip?.with_freight(load, freight),
    next: @next?.with_freight(load, freight),
  }
}

spec fn Trip.with_freight(self, load: LoadId, freight: Freight) -> Trip {
  if @booking?.load == load { Trip { ..self, freight } } else { self }
}

// **No foresight.** Whether a postponement is granted doesn't depend on the delays still to come.
pub proof fn postponing_hides_delays(
  one: Truck,
  other: Truck,
  highways: Highways,
  load: LoadId,
  freight: Freight,
) {
  require one.is_twin_of(other)
  claim one.has_begun_loading(load) == other.has_begun_loading(load)
  claim one.loses_reach_of(highways, load, freight) == other.loses_reach_of(highways, load, freight)
}
