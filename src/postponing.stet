// New appointments for a load that a truck holds, as its present load or its next one.

part of truck

pub fn Truck.has_begun_loading(self, load: LoadId) -> Bool {
  @booking()?.load == load and @trip?.stage != :to_pickup
}

// Whether new appointments would put a load out of reach. Later ones can, because a wait that's too
// short for a rest uses up the shift.
pub fn Truck.would_be_made_late(
  self,
  highways: Highways,
  now: Int,
  load: LoadId,
  freight: Freight,
) -> Bool {
  if @next is some(next) and next.booking?.load == load {
    // If the present load has just been postponed, this one may be out of reach already.
    free = @when_free(highways, now) else Free { hour: now, truck: self }
    return free.truck.can_keep(highways, free.hour, next.freight)
      and not free.truck.can_keep(highways, free.hour, freight)
  }

  not @can_keep(highways, now, freight)
}

fn Truck.can_keep(self, highways: Highways, now: Int, freight: Freight) -> Bool {
  forecast(highways, now, @place, @logbook, freight) is :on_time(_)
}

pub fn Truck.reschedule(edit self, load: LoadId, freight: Freight) {
  if edit @trip is some(trip) and trip.booking?.load == load { trip.freight = freight }
  if edit @next is some(next) and next.booking?.load == load { next.freight = freight }
}
