// New appointments for a load that a truck holds, as its present load or its next one.

part of truck

pub fn Truck.has_begun_loading(self, load: LoadId) -> Bool {
  @booking()?.load == load and @trip?.stage != :to_pickup
}

// Whether new appointments would put a load out of reach. Later ones can, because a wait that's too
// short for a rest uses up the shift.
pub fn Truck.would_be_made_late(
  self,
  highways: Highways,
  now: Int,
  load: LoadId,
  freight: Freight,
) -> Bool {
  proved require @is_at(highways, now)
  claim result == @loses_reach_of(highways, load, freight)

  if @next is some(next) and next.booking?.load == load {
    // If the present load has just been postponed, this one may be out of reach already.
    free = @next_start(highways, now)
    return free.truck.can_keep(highways, free.hour, next.freight)
      and not free.truck.can_keep(highways, free.hour, freight)
  }

  not @can_keep(highways, now, freight)
}

fn Truck.can_keep(self, highways: Highways, now: Int, freight: Freight) -> Bool {
  proved require @is_at(highways, now)
  claim result == would_be_on_time(highways, @place, @logbook, freight)

  forecast(highways, now, @place, @logbook, freight) is :on_time(_)
}

pub fn Truck.reschedule(edit self, highways: Highways, load: LoadId, freight: Freight) {
  // **Postponing.** This is the only way for a truck's appointments to change.
  proved require @is_on_course(highways) and @holds(load) and not @has_begun_loading(load)
  proved require not @loses_reach_of(highways, load, freight)
  claim @is_on_course(highways)

  if edit @next is some(next) and next.booking?.load == load {
    next.freight = freight
    return
  }

  var trip = @trip else panic("it holds the load")
  trip.freight = freight
  proof ends_in_time(self, highways, trip)
  @trip = trip
}
