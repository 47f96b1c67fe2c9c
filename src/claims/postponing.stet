// What the claims say of new appointments for a load that a truck holds.

part of truck

// Whether new appointments would put a load out of reach, by the timetable.
pub spec fn Truck.loses_reach_of(self, highways: Highways, load: LoadId, freight: Freight) -> Bool {
  if @next is some(next) and next.booking?.load == load {
    @expects_to_keep(highways, next.freight) and not @expects_to_keep(highways, freight)
  } else {
    not would_be_on_time(highways, @place, @logbook, freight)
  }
}

// The truck as it is, but with other freight for one load, if it holds that.
pub spec fn Truck.with_freight(self, load: LoadId, freight: Freight) -> Truck {
  Truck {
    ..self,
    trip: @trip?.with_freight(load, freight),
    next: @next?.with_freight(load, freight),
  }
}

spec fn Trip.with_freight(self, load: LoadId, freight: Freight) -> Trip {
  if @booking?.load == load { Trip { ..self, freight } } else { self }
}
